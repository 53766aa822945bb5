import ./model { Drawn, Running, crowded, losses, service_name }
import ./sheet { Machine, Preference, Service, all_slots }

fn sheet_in_megabytes(memories: [Int; 3], take services: List<Service>) -> Sheet {
  machines = per_machine(slot => Machine { name: "m{slot}", memory: memories[slot] })
  Sheet.of(machines, services)
}

const on_first: [Preference; 3] = [:first, :second, :forbidden]
const on_second: [Preference; 3] = [:second, :first, :forbidden]

test "the more important of two displaced services gets the last room" {
  sheet = sheet_in_megabytes(
    [200, 150, 900],
    [
      Service { name: "films", memory: 100, importance: :low, preferences: on_first },
      Service { name: "dns", memory: 100, importance: :critical, preferences: on_first },
    ],
  )
  outage = forecast(sheet).outages[0]
  expect outage.placements[0].spots == [:lost, :starts, :blocked(:forbidden)]
  expect outage.placements[1].spots == [:lost, :blocked(:no_room(50)), :blocked(:forbidden)]
  expect outage.placements[1].service.name == "films" and outage.down_count() == 1
  expect outage.free == [200, 50, 900]
}

test "a survivor that isn't marked isn't pushed out, even for something critical" {
  sheet = sheet_in_megabytes(
    [100, 100, 900],
    [
      Service { name: "dns", memory: 100, importance: :critical, preferences: on_first },
      Service { name: "films", memory: 100, importance: :low, preferences: on_second },
    ],
  )
  expect forecast(sheet).outages[0].placements.map(each => each.health()) == [:down, :whole]
}

test "a small service still starts after a large one didn't fit" {
  sheet = sheet_in_megabytes(
    [300, 150, 900],
    [
      Service { name: "photos", memory: 200, importance: :high, preferences: on_first },
      Service { name: "wiki", memory: 100, importance: :low, preferences: on_first },
    ],
  )
  expect forecast(sheet).outages[0].placements.map(each => each.health()) == [:down, :whole]
}

test "a pair that needs a majority is down unless its lost copy restarts" {
  pair = Service { name: "db", memory: 100, copies: 2, needs_majority: true }
  expect forecast(sheet_in_megabytes([100, 100, 100], [pair])).outages[0].down_count() == 0
  expect forecast(sheet_in_megabytes([100, 100, 99], [pair])).outages[0].down_count() == 1
}

// Crowded sheets don't reach this. On each machine, the first two services stop the database and
// then the archive, which leaves the database a megabyte short.
test "a majority that's stopped on both machines makes room on both, and counts as never stopped" {
  pair = Service {
    name: "games",
    memory: 1,
    importance: :low,
    copies: 2,
    may_stop: true,
    preferences: [:forbidden, :first, :second],
  }

  on_third: [Preference; 3] = [:first, :forbidden, :second]
  sheet = sheet_in_megabytes(
    [10, 8, 8],
    [
      Service { name: "lights", memory: 2, importance: :critical, preferences: on_first },
      Service { name: "alarm", memory: 2, importance: :critical, preferences: on_third },
      Service { name: "dns", memory: 3, importance: :high, preferences: on_first },
      Service { name: "vpn", memory: 3, importance: :high, preferences: on_third },
      Service { ..pair, name: "archive", memory: 4, importance: :normal },
      Service { ..pair, name: "database", memory: 3, importance: :normal, needs_majority: true },
      pair,
    ],
  )
  outage = forecast(sheet).outages[0]
  expect outage.placements[4].spots == [:blocked(:unplugged), :stopped(2), :stopped(3)]
  expect outage.placements[5].spots == [:blocked(:unplugged), :stays(some(0)), :stays(some(1))]
  expect outage.placements[6].spots == [:blocked(:unplugged), :stopped(5), :stopped(5)]
  expect outage.free == [10, 0, 0]
}

test "the largest amounts don't overflow when one is stopped for another" {
  huge = Int.max_value()
  sheet = sheet_in_megabytes(
    [huge, huge, huge],
    [
      Service { name: "a", memory: huge, importance: :high, preferences: on_first },
      Service { name: "b", memory: huge, may_stop: true, preferences: on_second },
    ],
  )
  expect forecast(sheet).outages[0].placements.map(each => each.health()) == [:whole, :down]
}

test "the largest amounts don't overflow" {
  huge = Int.max_value()
  machines = per_machine(slot => Machine { name: "m{slot}", memory: huge })
  services: List<Service> = [
    Service { name: "a", memory: huge, copies: 2 },
    Service { name: "b", memory: huge },
  ]
  expect forecast(Sheet.of(machines, services)).outages.map(outage => outage.down_count())
    == [0, 0, 1]
}

fn check_against_model(drawn: Drawn) {
  actual = forecast(drawn.sheet())
  for lost in losses {
    played = drawn.play(lost)
    expected = played.running
    scenario = actual.scenario(lost)
    expect scenario.lost == lost and scenario.placements.size == drawn.services.size
    expect scenario.free == per_machine(slot => drawn.free(expected, slot))
    for row, index in drawn.order() {
      found = scenario.placements[row]
      expect found.service.name == service_name(index)
      for slot in all_slots {
        one = Running { service: index, slot }
        expect found.spots[slot].is_running() == expected.has(one)
        stopped_for = if found.spots[slot] is :stopped(by) { some(drawn.order()[by]) } else { none }
        expect stopped_for == played.stops.first_where(stop => stop.stopped == one)?.for_service
        advised = scenario.advice(row)
            .map(given => given.at_turn[slot].map(other => drawn.order()[other]))
          else []
        expect advised
          == played.advice_at_turn
            .filter(stop => stop.for_service == index and stop.stopped.slot == slot)
            .map(stop => stop.stopped.service)
      }

      expect (found.health() is :down) == drawn.is_down(expected, index)
    }
  }
}

test "every scenario matches the model" (drawn: Drawn) { check_against_model(drawn) }

test "every scenario of a crowded sheet matches the model" {
  set_time_limit(120s)
  for seed in 0..3000 { check_against_model(crowded(u64(seed))) }
}

test "the marks never change the normal day" (seed: u64) {
  sheet = crowded(seed).sheet()
  unmarked =
    Sheet.of(sheet.machines, sheet.services.map(service => Service { ..service, may_stop: false }))
  expect forecast(sheet).normal.placements.map(placed => placed.spots)
    == forecast(unmarked).normal.placements.map(placed => placed.spots)
}
