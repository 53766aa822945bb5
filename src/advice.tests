// The owner's own cases of advice. Each result is for the loss of nuc.
import system { FakeDisk }
import ./cases {
  cluster, desk_on, down, lights_and_films, nas, nuc, outage_plan, pi, service, without_pi,
}
import ./sheet { Service, Sheet }

with Fs, Disk, FileInfo, FileControl = FakeDisk.new()

test "a service that isn't marked keeps running, and is named as what would make room" {
  expect down(lights_and_films()) == ["lights"]
  expect desk_on(lights_and_films(), "lights").screen().contains("""
    lights is down, with nowhere to run.
      - nuc is unplugged
      - pi has only 2G in all, and it needs 3G
      - nas has 1G free at its turn, and it needs 3G
      Stopping films on nas would make room.
    """)
  expect outage_plan(lights_and_films())
    .contains("3G\n    Stopping films on nas would make room.\n")
}

// The plan's one line of advice, which is also below the grid on this service's row.
fn advice_line(sheet: Sheet, name: Str = "lights", rows: Int = 24) -> Text {
  [line] = outage_plan(sheet).lines().filter(one => one.contains("would make room"))
    else panic("it has none, or several")
  expect desk_on(sheet, name, rows).unwrapped().contains(line.trim())
  line.trim()
}

test "advice names a later restart that takes the room it would make" {
  services = without_pi([
    service("lights", :critical, 3, nuc),
    service("photos", :normal, 2, nuc),
    service("films", :low, 2, nas),
  ])
  expect advice_line(cluster(services, nuc_has: 8))
    == "Stopping films on nas would make room. "
      + "After the restarts, photos on nas would have to stop too."
}

test "advice leaves out each later restart that still leaves enough room" {
  (lights_needs, more) =
    each((5, " After the restarts, wiki on nas would have to stop too."), (4, ""))
  services = without_pi([
    service("lights", :critical, lights_needs, nuc),
    service("photos", :normal, 1, nuc),
    service("wiki", :normal, 1, nuc),
    service("films", :low, 4, nas),
  ])
  expect advice_line(cluster(services, nas_has: 6, nuc_has: 8))
    == "Stopping films on nas would make room.{more}"
}

// lights stops games, and database stops films. games goes back after wiki's turn.
test "advice names a copy that was stopped before the service's turn, and then goes back" {
  services = without_pi([
    service("lights", :critical, 1, nuc),
    service("database", :high, 2, nuc),
    service("wiki", :normal, 3, nuc),
    service("films", :low, 3, nas, may_stop: true),
    service("games", :low, 1, nas, may_stop: true),
    service("backups", :low, 2, nas),
  ])
  expect outage_plan(cluster(services, nas_has: 6, nuc_has: 8)).contains(
    "Stopping backups on nas would make room. "
      + "After the restarts, games on nas would have to stop too.\n"
  )
}

test "a copy that the advice names frees nothing more if a later row has stopped it" {
  services = without_pi([
    service("lights", :critical, 4, nuc),
    service("photos", :normal, 1, nuc),
    service("wiki", :normal, 1, nuc),
    service("backups", :low, 2, nas),
    service("films", :low, 2, nas, may_stop: true),
  ])
  expect advice_line(cluster(services, nuc_has: 8))
    == "Stopping backups and films on nas would make room. "
      + "After the restarts, photos and wiki on nas would have to stop too."
}

test "advice names both machines where a majority needs room, in each of its sentences" {
  var services: List<Service> = [
    service("alarm", :critical, 1, nuc, never_on: nas),
    service("lights", :critical, 1, nuc, never_on: pi),
    Service {
      name: "database",
      memory: 4096,
      importance: :high,
      copies: 3,
      needs_majority: true,
      may_stop: true,
    },
    service("films", :low, 1, pi),
    service("games", :low, 1, nas),
  ]
  at_turn = "Stopping films on pi, and games on nas would make room."
  sheet = cluster(services, pi_has: 5, nas_has: 5, nuc_has: 8)
  expect down(sheet) == ["database"] and advice_line(sheet, "database") == at_turn

  services.push(service("photos", :normal, 1, nuc, never_on: nas))
  services.push(service("wiki", :normal, 1, nuc, never_on: pi))

  // The lines below the grid get a third of the screen, and 24 rows would cut this one short.
  expect advice_line(cluster(services, pi_has: 5, nas_has: 5, nuc_has: 8), "database", rows: 30)
    == "{at_turn} After the restarts, photos on pi, and wiki on nas would have to stop too."
}

test "two services that are down can each be advised to take the same room" {
  services = without_pi([
    service("lights", :critical, 3, nuc),
    service("alarm", :high, 3, nuc),
    service("photos", :normal, 2, nuc),
    service("films", :low, 2, nas),
  ])
  sheet = cluster(services, nuc_has: 8)
  said = "Stopping films on nas would make room. After the restarts, photos on nas would have to stop too."
  expect down(sheet) == ["lights", "alarm"] and outage_plan(sheet).count("    {said}\n") == 2
  expect desk_on(sheet, each("lights", "alarm")).unwrapped().contains(said)
}
