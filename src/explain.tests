import ./household { household }
import ./replay { forecast }
import ./sheet { Service, Sheet }

fn told(sheet: Sheet, name: Str, lost: Slot?) -> Text {
  whole = forecast(sheet)
  scenario = whole.scenario(lost)
  placed =
    scenario.placements.first_where(one => one.service.name == name) else panic("no such row")
  ([summary(scenario, placed)] + reasons(scenario, placed)).join(" / ")
}

test "a service that isn't touched says where it runs" {
  expect told(household(), "etcd", none) == "etcd runs on nuc, pi and nas."
  expect told(household(), "dns", 2) == "dns stays on nuc and pi."
}

test "a service that moves says whether there's a gap" {
  expect told(household(), "dns", 0) == "dns restarts on nas, and stays up on pi meanwhile."
  expect told(household(), "passwords", 0) == "passwords restarts on nas, and is down until then."

  pair = Sheet.new().with_added(Service { name: "db", memory: 1, copies: 2, needs_majority: true })
  expect told(pair, "db", 0)
    == "db restarts on three, and its copy on two has no majority until then."
}

test "a stranded service has a reason for each machine" {
  expect told(household(), "lights", 1)
    == "lights is down, with nowhere to run. / nuc has no zigbee / pi is unplugged / nas has no zigbee"
  expect told(household(), "films", 0)
    == "films is down, with nowhere to run. / nuc is unplugged"
      + " / pi has only 2G in all, and it needs 3G / nas has 0M free at its turn, and it needs 3G"
}

test "a majority is counted" {
  expect told(household(), "database", 0)
    == "database is down: it has 1 of 2 copies, on nas, and a majority is 2."
      + " / nuc is unplugged / pi is ruled out by an x / nas already has a copy"
  expect told(household(), "etcd", 1)
    == "etcd keeps its majority with 2 of 3 copies, on nuc and nas."
      + " / nuc already has a copy / pi is unplugged / nas already has a copy"
}

test "a service can be short of copies on a normal day" {
  sheet = household().with_added(Service { name: "cctv", memory: 1, hardware: ["GPU"], copies: 2 })
  expect told(sheet, "cctv", none)
    == "cctv is up with 1 of 2 copies, on nuc. / nuc already has a copy / pi has no GPU / nas has no GPU"
}
