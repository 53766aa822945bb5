// The owner's own cases of making room. Each result is for the loss of nuc.
import system { FakeDisk }
import ./cases {
  cluster, desk_on, down, lights_and_films, nas, nuc, outage_plan, pi, service, without_pi,
}
import ./desk { Desk }
import ./folder { Folder }
import ./sheet { Service, Sheet }

with Fs, Disk, FileInfo, FileControl = FakeDisk.new()

test "a service that's marked on the screen is stopped, after a save and a new start" {
  var desk = Desk(lights_and_films())
  _ = desk.at("films", :may_stop).press("ys")
  sheet: Sheet = Folder.open("home").saved()
  expect desk_on(sheet, "films").screen().contains("""
    C nas           4G                                     │ 1G    1G    1G    off
                                                │ Prefers  │ If this is lost
    Service     Memory Hardware Imp. # Maj Stop │ A  B  C  │ none  A nuc B pi  C nas
    lights          3G          crit 1 no  no   │ 1○ ·  ·+ │ ok    → nas ok    ok
    films           3G          low  1 no  yes  │ ·  ·  1□ │ ok    DOWN  ok    DOWN
    Down                                        │          │ 0     1     0     1
    """)
  expect desk_on(sheet, "films").screen().contains("""
    films is down, with nowhere to run.
      - nuc is unplugged
      - pi has only 2G in all, and it needs 3G
      - nas stopped it for lights
    It's stopped on nas for lights.
    """)
  expect desk_on(sheet, "lights").screen().contains("is down until then.\nIt stops films on nas.")
}

test "a service of the same importance is neither stopped nor named" {
  sheet = lights_and_films(:critical, may_stop: each(false, true))
  expect down(sheet) == ["lights"] and not outage_plan(sheet).contains("Stop")
}

test "an outage stops no marked copy that still leaves enough room" {
  photos = service("photos", :normal, 1, nas)
  lesser: List<Service> = [
    service("films", :low, 2, nas, may_stop: true),
    service("games", :low, 1, nas, may_stop: true),
  ]
  marked_photos = Service { ..photos, may_stop: true }
  small = cluster(without_pi([service("lights", :critical, 2, nuc), marked_photos] + lesser))
  expect down(small) == ["films"] and outage_plan(small).contains("""
    Stops, before any restart:
      Stop films on nas for lights.
    Restarts, in this order:
      lights restarts on nas,
    """)
  expect outage_plan(small).contains("nas has 0M free")

  large = cluster(without_pi([service("lights", :critical, 4, nuc), photos] + lesser))
  expect down(large) == ["lights"] and not outage_plan(large).contains("Stops")
  expect outage_plan(large).contains("Stopping photos, films and games on nas would make room.")
}

test "the machine with the least important stops is chosen, and then the ranking decides" {
  lights = Service {
    ..service("lights", :critical, 3, nuc),
    preferences: [:first, :second, :third],
  }

  films = service("films", :low, 4, nas, may_stop: true)
  unequal = cluster([lights, service("photos", :normal, 4, pi, may_stop: true), films])
  expect down(unequal) == ["films"] and outage_plan(unequal).contains("lights restarts on nas")

  equal = cluster([lights, service("photos", :low, 4, pi, may_stop: true), films])
  expect down(equal) == ["photos"] and outage_plan(equal).contains("lights restarts on pi")
}

test "nothing stops for a spare copy, but it does for a majority" {
  database = Service {
    ..service("database", :high, 2, nuc),
    copies: 2,
    preferences: [:first, :second, :unranked],
  }

  films = service("films", :low, 4, nas, may_stop: true)
  spare = cluster([database, films])
  expect down(spare).is_empty() and desk_on(spare, "nuc").screen().contains("│ ok    1/2 ")

  quorum = cluster([Service { ..database, needs_majority: true }, films])
  expect down(quorum) == ["films"] and outage_plan(quorum).contains("database restarts on nas")
}

test "a stopped copy makes room in its turn, and all the stops come before the restarts" {
  sheet = cluster([
    service("lights", :critical, 4, nuc, never_on: pi),
    service("photos", :normal, 2, nas, may_stop: true),
    service("films", :low, 3, pi, may_stop: true),
  ])
  expect down(sheet) == ["films"] and outage_plan(sheet).ends_with("""
    Stops, before any restart:
      Stop photos on nas for lights.
      Stop films on pi for photos.
    Restarts, in this order:
      lights restarts on nas, and is down until then.
      photos restarts on pi, and is down until then.
    Memory:
      pi has 2G free of 4G.
      nas has 0M free of 4G.
    When nuc is back, in this order:
      Stop lights on nas.
      Start lights on nuc.
      Stop photos on pi.
      Start photos on nas.
      Start films on pi.
    """)
}

test "a copy that ends where it began was never stopped" {
  services = without_pi([
    service("lights", :critical, 1, nuc),
    service("database", :high, 2, nuc),
    service("films", :low, 4, nas, may_stop: true),
    service("games", :low, 1, nas, may_stop: true),
  ])
  sheet = cluster(services, nas_has: 5)
  expect outage_plan(sheet).contains("restart:\n  Stop films on nas for database.\nRestarts")
  expect outage_plan(sheet).contains("games stays on nas.")
    and outage_plan(sheet).contains("nas has 1G free of")
  expect desk_on(sheet, "nuc")
    .screen()
    .contains("games           1G          low  1 no  yes  │ ·  x  1● │ ok    ok ")
  expect not desk_on(sheet, "lights").screen().contains("It stops")
}

test "leftover room doesn't start a copy that's down on a normal day" {
  sheet = cluster(without_pi([
    service("lights", :critical, 1, nuc),
    service("photos", :normal, 4, nas, may_stop: true),
    service("games", :low, 2, nas, never_on: nuc),
  ]))
  expect down(sheet) == ["photos", "games"]
    and outage_plan(sheet).contains("nas has 3G free of 4G.")
  expect outage_plan(sheet)
    .contains("- nas has room at its turn, but this copy doesn't run on a normal day")
}
