// The owner's own cases of making room, and of the way back. Each result is for the loss of nuc,
// unless it says otherwise.
import system { FakeDisk }
import ./desk { Desk }
import ./folder { Folder }
import ./plan
import ./replay { Scenario, forecast }
import ./sheet { Importance, Machine, Name, Preference, Service, Sheet, Slot }

with Fs, Disk, FileInfo, FileControl = FakeDisk.new()

const nuc = 0
const pi = 1
const nas = 2

// Amounts are in gigabytes.
fn cluster(
  take services: List<Service>,
  pi_has: Int = 4,
  nas_has: Int = 4,
  nuc_has: Int = 4,
) -> Sheet {
  machines = [
    Machine { name: "nuc", memory: 1024 * nuc_has },
    Machine { name: "pi", memory: 1024 * pi_has },
    Machine { name: "nas", memory: 1024 * nas_has },
  ]
  Sheet.of(machines, services)
}

fn service(name: Name, importance: Importance, gigabytes: Int, on: Slot) -> Service {
  var preferences: [Preference; 3] = [:unranked, :unranked, :unranked]
  preferences[on] = :first
  Service { name, memory: 1024 * gigabytes, importance, preferences }
}

fn Service.marked(self) -> Service { Service { ..self, may_stop: true } }

fn Service.never_on(self, slot: Slot) -> Service {
  var changed = self
  changed.preferences[slot] = :forbidden
  changed
}

fn without_pi(services: [Service]) -> List<Service> { services.map(one => one.never_on(pi)) }

// The plan's lines for the loss of nuc, without their heading.
fn told(sheet: Sheet) -> Text {
  plan.text(sheet).split_text("\n\n").list()[2].lines()[2..].join("\n")
}

fn down(sheet: Sheet) -> List<Text> {
  forecast(sheet).outages[nuc].placements
    .filter(placed => placed.health() is :down)
    .map(placed => "{placed.service.name}")
}

// Opens the sheet in 80 columns, on this row of the column for the loss of nuc.
fn desk_on(sheet: Sheet, name: Str) -> Desk {
  var desk = Desk(sheet)
  desk.at(name, :outcome(nuc))
}

fn lights_and_films(films_is: Importance = :low) -> Sheet {
  cluster([service("lights", :critical, 3, nuc), service("films", films_is, 3, nas)], pi_has: 2)
}

test "a service that isn't marked keeps running, and is named as what would make room" {
  expect down(lights_and_films()) == ["lights"]
  expect desk_on(lights_and_films(), "lights").screen().contains("""
    lights is down, with nowhere to run.
      - nuc is unplugged
      - pi has only 2G in all, and it needs 3G
      - nas has 1G free at its turn, and it needs 3G
      Stopping films on nas would make room.
    """)
  expect told(lights_and_films()).contains("3G\n    Stopping films on nas would make room.\n")
}

test "once it's marked it's stopped, and still is after a save and a new start" {
  var desk = Desk(lights_and_films())
  _ = desk.at("films", :may_stop).press("ys")
  sheet: Sheet = Folder.open("home").saved
  expect desk_on(sheet, "films").screen().contains("""
    C nas           4G                                     │ 1G    1G    1G    off
                                                │ Prefers  │ If this is lost
    Service     Memory Hardware Imp. # Maj Stop │ A  B  C  │ none  A nuc B pi  C nas
    lights          3G          crit 1 no  no   │ 1○ ·  ·+ │ ok    → nas ok    ok
    films           3G          low  1 no  yes  │ ·  ·  1□ │ ok    DOWN  ok    DOWN
    Down                                        │          │ 0     1     0     1
    """)
  expect desk_on(sheet, "films").screen().contains("""
    films is down, with nowhere to run.
      - nuc is unplugged
      - pi has only 2G in all, and it needs 3G
      - nas stopped it for lights
    It's stopped on nas for lights.
    """)
  expect desk_on(sheet, "lights").screen().contains("is down until then.\nIt stops films on nas.")
}

test "a service of the same importance is neither stopped nor named" {
  sheet = lights_and_films(:critical)
  sheet_marked = sheet.with_service(1, sheet.services[1].marked())
  for one in [sheet, sheet_marked] {
    expect down(one) == ["lights"] and not told(one).contains("Stop")
  }
}

test "each copy is kept that still leaves enough room" {
  photos = service("photos", :normal, 1, nas)
  lesser: List<Service> = [
    service("films", :low, 2, nas).marked(),
    service("games", :low, 1, nas).marked(),
  ]
  small = cluster(without_pi([service("lights", :critical, 2, nuc), photos.marked()] + lesser))
  expect down(small) == ["films"] and told(small).contains("""
    Stops, before any restart:
      Stop films on nas for lights.
    Restarts, in this order:
      lights restarts on nas,
    """)
  expect told(small).contains("nas has 0M free")

  large = cluster(without_pi([service("lights", :critical, 4, nuc), photos] + lesser))
  expect down(large) == ["lights"] and not told(large).contains("Stops")
  expect told(large).contains("Stopping photos, films and games on nas would make room.")
}

test "the machine with the least important stops is chosen, and then the ranking decides" {
  lights = Service {
    ..service("lights", :critical, 3, nuc),
    preferences: [:first, :second, :third],
  }

  films = service("films", :low, 4, nas).marked()
  unequal = cluster([lights, service("photos", :normal, 4, pi).marked(), films])
  expect down(unequal) == ["films"] and told(unequal).contains("lights restarts on nas")

  equal = cluster([lights, service("photos", :low, 4, pi).marked(), films])
  expect down(equal) == ["photos"] and told(equal).contains("lights restarts on pi")
}

test "nothing stops for a spare copy, but it does for a majority" {
  database = Service {
    ..service("database", :high, 2, nuc),
    copies: 2,
    preferences: [:first, :second, :unranked],
  }

  films = service("films", :low, 4, nas).marked()
  spare = cluster([database, films])
  expect down(spare).is_empty() and desk_on(spare, "nuc").screen().contains("│ ok    1/2 ")

  quorum = cluster([Service { ..database, needs_majority: true }, films])
  expect down(quorum) == ["films"] and told(quorum).contains("database restarts on nas")
}

test "a stopped copy makes room in its turn, and all the stops come before the restarts" {
  sheet = cluster([
    service("lights", :critical, 4, nuc).never_on(pi),
    service("photos", :normal, 2, nas).marked(),
    service("films", :low, 3, pi).marked(),
  ])
  expect down(sheet) == ["films"] and told(sheet).ends_with("""
    Stops, before any restart:
      Stop photos on nas for lights.
      Stop films on pi for photos.
    Restarts, in this order:
      lights restarts on nas, and is down until then.
      photos restarts on pi, and is down until then.
    Memory:
      pi has 2G free of 4G.
      nas has 0M free of 4G.
    When nuc is back, in this order:
      Stop lights on nas.
      Start lights on nuc.
      Stop photos on pi.
      Start photos on nas.
      Start films on pi.
    """)
}

test "a copy that ends where it began was never stopped" {
  services = without_pi([
    service("lights", :critical, 1, nuc),
    service("database", :high, 2, nuc),
    service("films", :low, 4, nas).marked(),
    service("games", :low, 1, nas).marked(),
  ])
  sheet = cluster(services, nas_has: 5)
  expect told(sheet).contains("restart:\n  Stop films on nas for database.\nRestarts")
  expect told(sheet).contains("games stays on nas.") and told(sheet).contains("nas has 1G free of")
  expect desk_on(sheet, "nuc")
    .screen()
    .contains("games           1G          low  1 no  yes  │ ·  x  1● │ ok    ok ")
  expect not desk_on(sheet, "lights").screen().contains("It stops")
}

test "leftover room doesn't start a copy that's down on a normal day" {
  sheet = cluster(without_pi([
    service("lights", :critical, 1, nuc),
    service("photos", :normal, 4, nas).marked(),
    service("games", :low, 2, nas).never_on(nuc),
  ]))
  expect down(sheet) == ["photos", "games"] and told(sheet).contains("nas has 3G free of 4G.")
  expect told(sheet)
    .contains("- nas has room at its turn, but this copy doesn't run on a normal day")
}

test "a service that only regains its majority by a restart is said to be down until then" {
  services: List<Service> = [
    service("lights", :critical, 1, nuc).never_on(pi),
    service("films", :high, 4, nas).marked(),
    Service { name: "etcd", memory: 2048, copies: 3, needs_majority: true },
  ]
  sheet = cluster(services, pi_has: 2, nuc_has: 8)
  said = "etcd regains its majority with 2 of 3 copies, on pi and nas, and is down until then."
  expect told(sheet).contains("""
    Up, but short of copies:
      {said}
        - nuc is unplugged
        - pi already has a copy
        - nas already has a copy
    """)
  expect told(sheet).contains("\n  A copy of etcd restarts on nas.\n") and down(sheet) == ["films"]
  expect desk_on(sheet, "etcd").unwrapped().contains(said)
  expect desk_on(sheet, "etcd").unwrapped().contains("│ 2/3 2/3 DOWN 2/3 Down │ │ 0 1 ")
}

test "so is one that comes back short of copies" {
  photos = Service {
    ..service("photos", :normal, 1, nuc).marked(),
    copies: 2,
    preferences: [:first, :second, :unranked],
  }

  sheet = cluster([service("lights", :critical, 3, nuc).never_on(nas), photos], pi_has: 3)
  said = "photos comes back with 1 of 2 copies, on nas, and is down until then."
  expect told(sheet).contains("copies:\n  {said}\n")
    and desk_on(sheet, "photos").screen().contains(said)
}

// The plan's one line of advice, which is also below the grid on the row of lights.
fn advice(sheet: Sheet) -> Text {
  [line] = told(sheet).lines().filter(one => one.contains("would make room"))
    else panic("it has none, or several")
  expect desk_on(sheet, "lights").unwrapped().contains(line.trim())
  line.trim()
}

test "advice names a later restart that takes the room it would make" {
  services = without_pi([
    service("lights", :critical, 3, nuc),
    service("photos", :normal, 2, nuc),
    service("films", :low, 2, nas),
  ])
  expect advice(cluster(services, nuc_has: 8))
    == "Stopping films on nas would make room. "
      + "After the restarts, photos on nas would have to stop too."
}

test "each later restart is kept that still leaves enough room" {
  (lights_needs, more) =
    each((5, " After the restarts, wiki on nas would have to stop too."), (4, ""))
  services = without_pi([
    service("lights", :critical, lights_needs, nuc),
    service("photos", :normal, 1, nuc),
    service("wiki", :normal, 1, nuc),
    service("films", :low, 4, nas),
  ])
  expect advice(cluster(services, nas_has: 6, nuc_has: 8))
    == "Stopping films on nas would make room.{more}"
}

// lights stops games, and database stops films. games goes back after wiki's turn.
test "advice names a copy that was stopped before the service's turn, and then goes back" {
  services = without_pi([
    service("lights", :critical, 1, nuc),
    service("database", :high, 2, nuc),
    service("wiki", :normal, 3, nuc),
    service("films", :low, 3, nas).marked(),
    service("games", :low, 1, nas).marked(),
    service("backups", :low, 2, nas),
  ])
  expect told(cluster(services, nas_has: 6, nuc_has: 8)).contains(
    "Stopping backups on nas would make room. "
      + "After the restarts, games on nas would have to stop too.\n"
  )
}

test "a copy that the advice names frees nothing more if a later row has stopped it" {
  services = without_pi([
    service("lights", :critical, 4, nuc),
    service("photos", :normal, 1, nuc),
    service("wiki", :normal, 1, nuc),
    service("backups", :low, 2, nas),
    service("films", :low, 2, nas).marked(),
  ])
  expect advice(cluster(services, nuc_has: 8))
    == "Stopping backups and films on nas would make room. "
      + "After the restarts, photos and wiki on nas would have to stop too."
}

// The steps that end the plan's part for the loss of a machine, or none if it has no such heading.
fn way_back(sheet: Sheet, lost: Slot = nuc) -> Text? {
  part = plan.text(sheet).split_text("\n\n").list()[2 + lost]
  (_, steps) = part.cut_text("\nWhen {sheet.machines[lost].name} is back, in this order:")
  (try steps).trim().replace("\n  ", " ")
}

test "a stopped copy starts again on the way back, and an outage with no steps has no heading" {
  sheet = lights_and_films()
  sheet_marked = sheet.with_service(1, sheet.services[1].marked())
  expect way_back(sheet_marked) == "Stop lights on nas. Start lights on nuc. Start films on nas."
  expect way_back(sheet_marked, pi) is none
}

test "a service's stop comes before all its starts, which go in the machines' order" {
  photos = Service {
    ..service("photos", :normal, 1, nuc).marked(),
    copies: 2,
    preferences: [:first, :second, :unranked],
  }

  sheet = cluster([service("lights", :critical, 3, nuc).never_on(nas), photos], pi_has: 3)
  expect way_back(sheet)
    == "Stop lights on pi. Start lights on nuc. "
      + "Stop photos on nas. Start photos on nuc. Start photos on pi."
}

test "a copy that ends where it began gets no step" {
  services = without_pi([
    service("lights", :critical, 1, nuc),
    service("database", :high, 2, nuc),
    service("films", :low, 4, nas).marked(),
    service("games", :low, 1, nas).marked(),
  ])
  expect way_back(cluster(services, nas_has: 5))
    == "Stop lights on nas. Start lights on nuc. Stop database on nas. Start database on nuc. "
      + "Start films on nas."
}

test "nor does a service that's down on a normal day" {
  sheet = cluster([
    Service { ..service("lights", :critical, 1, nuc), preferences: [:first, :second, :unranked] },
    Service { name: "games", memory: 5 * 1024, importance: :low },
  ])
  expect way_back(sheet) == "Stop lights on pi. Start lights on nuc."
  expect way_back(sheet, each(pi, nas)) is none
}

// lights stops photos, and the last three restart in the room that's left over.
test "a stop comes early if an earlier row's start needs its room" {
  services = without_pi([
    service("lights", :critical, 1, nuc),
    service("photos", :normal, 4, nas).marked(),
    service("wiki", :normal, 1, nuc),
    service("films", :low, 1, nuc),
    service("games", :low, 1, nuc),
  ])
  expect way_back(cluster(services))
    == "Stop lights on nas. Start lights on nuc. "
      + "Stop games on nas. Stop films on nas. Stop wiki on nas. Start photos on nas. "
      + "Start wiki on nuc. Start films on nuc. Start games on nuc."
}

test "only as many come early as have to, and the more important stay on" {
  services = without_pi([
    service("lights", :critical, 2, nuc),
    service("photos", :normal, 4, nas).marked(),
    service("films", :low, 1, nuc),
    service("games", :low, 1, nuc),
  ])
  expect way_back(cluster(services, nas_has: 5))
    == "Stop lights on nas. Start lights on nuc. Stop games on nas. Start photos on nas. "
      + "Stop films on nas. Start films on nuc. Start games on nuc."
}
