import system { FakeDisk }
import ./cases { cluster, desk_on, down, nas, nuc, outage_plan, pi, service }
import ./household { household }
import ./replay { forecast }
import ./sheet { Service, Sheet }

with Fs, Disk, FileInfo, FileControl = FakeDisk.new()

fn explained(sheet: Sheet, name: Str, lost: Slot?) -> Text {
  whole = forecast(sheet)
  scenario = whole.scenario(lost)
  placed =
    scenario.placements.first_where(one => one.service.name == name) else panic("no such row")
  ([summary(scenario, placed)] + reasons(scenario, placed)).join(" / ")
}

test "a service that isn't touched says where it runs" {
  expect explained(household(), "etcd", none) == "etcd runs on nuc, pi and nas."
  expect explained(household(), "dns", 2) == "dns stays on nuc and pi."
}

test "a service that moves says whether there's a gap" {
  expect explained(household(), "dns", 0) == "dns restarts on nas, and stays up on pi meanwhile."
  expect explained(household(), "passwords", 0)
    == "passwords restarts on nas, and is down until then."

  pair = Sheet.new().with_added(Service { name: "db", memory: 1, copies: 2, needs_majority: true })
  expect explained(pair, "db", 0)
    == "db restarts on three, and its copy on two has no majority until then."
}

test "a stranded service has a reason for each machine" {
  expect explained(household(), "lights", 1)
    == "lights is down, with nowhere to run. / nuc has no zigbee / pi is unplugged / nas has no zigbee"
  expect explained(household(), "films", 0)
    == "films is down, with nowhere to run. / nuc is unplugged"
      + " / pi has only 2G in all, and it needs 3G / nas has 0M free at its turn, and it needs 3G"
}

test "a service that needs a majority is told how many copies it has" {
  expect explained(household(), "database", 0)
    == "database is down: it has 1 of 2 copies, on nas, and a majority is 2."
      + " / nuc is unplugged / pi is ruled out by an x / nas already has a copy"
  expect explained(household(), "etcd", 1)
    == "etcd keeps its majority with 2 of 3 copies, on nuc and nas."
      + " / nuc already has a copy / pi is unplugged / nas already has a copy"
}

test "a service can be short of copies on a normal day" {
  sheet = household().with_added(Service { name: "cctv", memory: 1, hardware: ["GPU"], copies: 2 })
  expect explained(sheet, "cctv", none)
    == "cctv is up with 1 of 2 copies, on nuc. / nuc already has a copy / pi has no GPU / nas has no GPU"
}

test "a service that only regains its majority by a restart is said to be down until then" {
  services: List<Service> = [
    service("lights", :critical, 1, nuc, never_on: pi),
    service("films", :high, 4, nas, may_stop: true),
    Service { name: "etcd", memory: 2048, copies: 3, needs_majority: true },
  ]
  sheet = cluster(services, pi_has: 2, nuc_has: 8)
  said = "etcd regains its majority with 2 of 3 copies, on pi and nas, and is down until then."
  expect outage_plan(sheet).contains("""
    Up, but short of copies:
      {said}
        - nuc is unplugged
        - pi already has a copy
        - nas already has a copy
    """)
  expect outage_plan(sheet).contains("\n  A copy of etcd restarts on nas.\n")
    and down(sheet) == ["films"]
  expect desk_on(sheet, "etcd").unwrapped().contains(said)
  expect desk_on(sheet, "etcd").unwrapped().contains("│ 2/3 2/3 DOWN 2/3 Down │ │ 0 1 ")
}

test "a service that comes back short of copies is said to be down until then" {
  photos = Service {
    ..service("photos", :normal, 1, nuc, may_stop: true),
    copies: 2,
    preferences: [:first, :second, :unranked],
  }

  sheet = cluster([service("lights", :critical, 3, nuc, never_on: nas), photos], pi_has: 3)
  said = "photos comes back with 1 of 2 copies, on nas, and is down until then."
  expect outage_plan(sheet).contains("copies:\n  {said}\n")
    and desk_on(sheet, "photos").screen().contains(said)
}
