import ./sheet { Copies, Importance, Machine, Preference, Service, all_slots }

fn cluster(memories: [Int; 3], take services: List<Service>) -> Sheet {
  machines = per_machine(slot => Machine { name: "m{slot}", memory: memories[slot] })
  Sheet.of(machines, services)
}

const on_first: [Preference; 3] = [:first, :second, :forbidden]
const on_second: [Preference; 3] = [:second, :first, :forbidden]

test "the more important of two displaced services gets the last room" {
  sheet = cluster(
    [200, 150, 900],
    [
      Service { name: "films", memory: 100, importance: :low, preferences: on_first },
      Service { name: "dns", memory: 100, importance: :critical, preferences: on_first },
    ],
  )
  outage = forecast(sheet).outages[0]
  expect outage.placements[0].spots == [:lost, :starts, :blocked(:forbidden)]
  expect outage.placements[1].spots == [:lost, :blocked(:no_room(50)), :blocked(:forbidden)]
  expect outage.placements[1].service.name == "films" and outage.down_count() == 1
  expect outage.free == [200, 50, 900]
}

test "a survivor isn't pushed out, even for something critical" {
  sheet = cluster(
    [100, 100, 900],
    [
      Service { name: "dns", memory: 100, importance: :critical, preferences: on_first },
      Service { name: "films", memory: 100, importance: :low, preferences: on_second },
    ],
  )
  expect forecast(sheet).outages[0].placements.map(each => each.health()) == [:down, :whole]
}

test "a small service still starts after a large one didn't fit" {
  sheet = cluster(
    [300, 150, 900],
    [
      Service { name: "photos", memory: 200, importance: :high, preferences: on_first },
      Service { name: "wiki", memory: 100, importance: :low, preferences: on_first },
    ],
  )
  expect forecast(sheet).outages[0].placements.map(each => each.health()) == [:down, :whole]
}

test "a pair that needs a majority is down unless its lost copy restarts" {
  pair = Service { name: "db", memory: 100, copies: 2, needs_majority: true }
  expect forecast(cluster([100, 100, 100], [pair])).outages[0].down_count() == 0
  expect forecast(cluster([100, 100, 99], [pair])).outages[0].down_count() == 1
}

test "the largest amounts don't overflow" {
  huge = Int.max_value()
  machines = per_machine(slot => Machine { name: "m{slot}", memory: huge })
  services: List<Service> = [
    Service { name: "a", memory: huge, copies: 2 },
    Service { name: "b", memory: huge },
  ]
  expect forecast(Sheet.of(machines, services)).outages.map(outage => outage.down_count())
    == [0, 0, 1]
}

// The generated sheets use small amounts and few devices, so that services compete.
type Amount = Int where 1 <= it <= 6

// One name begins another, and each is spelled in two ways.
table Device | on_machine: Str | on_service: Str {
  disk       | "DISK"          | "disk"
  disks      | "disks"         | "Disks"
  camera     | "CAMÉRA"        | "came\u{301}ra"
}

type Needs = List<Device> where it.size <= 3

data DrawnMachine { memory: Amount, hardware: List<Device> }

data DrawnService {
  memory: Amount,
  hardware: Needs,
  importance: Importance,
  copies: Copies,
  needs_majority: Bool,
  preferences: [Preference; 3],
}

// A model, written from the spec's words. It starts one copy at a time, and only keeps a list of
// which service runs where.
data Running { service: Int, slot: Slot }

fn model_free(
  machines: [DrawnMachine],
  services: [DrawnService],
  running: [Running],
  slot: Slot,
) -> Int {
  3 * machines[slot].memory
    - running.filter(one => one.slot == slot).sum(one => services[one.service].memory)
}

fn model_start(
  machines: [DrawnMachine],
  services: [DrawnService],
  lost: Slot?,
  before: [Running],
) -> List<Running> {
  var running = before.filter(one => lost != one.slot)
  for importance in [Importance.critical, :high, :normal, :low] {
    for index, service in services {
      if service.importance != importance { continue }
      while running.count(one => one.service == index) < service.copies {
        usable = all_slots.filter(
          slot => lost != slot
            and service.preferences[slot] != :forbidden
            and service.hardware.all(device => machines[slot].hardware.has(device))
            and not running.has(Running { service: index, slot })
            and model_free(machines, services, running, slot) >= service.memory
        )
        best = usable.min_by(
          slot => (Int(service.preferences[slot]), -model_free(machines, services, running, slot))
        ) else break
        running.push(Running { service: index, slot: best })
      }
    }
  }

  running
}

fn drawn_sheet(machines: [DrawnMachine; 3], services: [DrawnService]) -> Sheet {
  Sheet.of(
    per_machine(slot => Machine {
      name: "m{slot}",
      memory: 3 * machines[slot].memory,
      hardware: machines[slot].hardware.map(device => device.on_machine),
    }),
    List.filled_by(services.size, index => {
      drawn = services[index]
      Service {
        name: "{index}",
        memory: drawn.memory,
        hardware: drawn.hardware.map(device => device.on_service),
        importance: drawn.importance,
        copies: drawn.copies,
        needs_majority: drawn.needs_majority,
        preferences: drawn.preferences,
      }
    }),
  )
}

test "every scenario matches the model" (
  machines: [DrawnMachine; 3],
  services: List<DrawnService>,
) {
  actual = forecast(drawn_sheet(machines, services))
  normal = model_start(machines, services, none, [])
  losses: List<Slot?> = [none, 0, 1, 2]
  for lost in losses {
    expected = if lost is none { normal } else { model_start(machines, services, lost, normal) }
    scenario = actual.scenario(lost)
    expect scenario.lost == lost and scenario.placements.size == services.size
    expect scenario.free == per_machine(slot => model_free(machines, services, expected, slot))
    for found in scenario.placements {
      index = found.service.name.to_int() else panic("services are named by their index")
      for slot in all_slots {
        expect found.spots[slot].is_running() == expected.has(Running { service: index, slot })
      }

      alive = expected.count(one => one.service == index)
      half_or_fewer = F64(alive) <= F64(services[index].copies) / 2.0
      expect (found.health() is :down)
        == (alive == 0 or (services[index].needs_majority and half_or_fewer))
    }
  }
}
