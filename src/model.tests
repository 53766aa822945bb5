// Sheets for the tests to draw, and a model of what happens to them, written from the spec's words.
// The model starts one copy at a time, and only keeps a list of which service runs where. It must
// call none of the program's own code.
import ./sheet {
  Copies, Importance, Machine, Preference, Service, Sheet, Slot, all_slots, per_machine,
}

// There are few amounts and few devices, so that services compete.
type Amount = Int where 1 <= it <= 6

// What an amount counts. The larger ones are shown now in megabytes and now in gigabytes.
pub table Unit | megabytes: Int {
  single       | 1
  eighth       | 128
  quarter      | 256
  large        | 5000
}

// One name begins another, and each is spelled in two ways.
pub table Device | on_machine: Str | on_service: Str {
  disk           | "DISK"          | "disk"
  disks          | "disks"         | "Disks"
  camera         | "CAMÉRA"        | "came\u{301}ra"
}

type Needs = List<Device> where it.size <= 3

pub data DrawnMachine { memory: Amount, hardware: List<Device> }

pub data DrawnService {
  memory: Amount,
  hardware: Needs,
  importance: Importance,
  copies: Copies,
  needs_majority: Bool,
  preferences: [Preference; 3],
}

pub data Drawn { unit: Unit, machines: [DrawnMachine; 3], services: List<DrawnService> }

// The last is too long for a narrow side column.
pub const machine_names = ["nuc", "pi", "cellar"]

pub const losses: List<Slot?> = [none, 0, 1, 2]

// A service is known by its index in `Drawn.services`, which isn't its row.
pub fn service_name(index: Int) -> Text { "s{index}" }

pub fn Drawn.capacity(self, slot: Slot) -> Int { 3 * @machines[slot].memory * @unit.megabytes }

pub fn Drawn.need(self, index: Int) -> Int { @services[index].memory * @unit.megabytes }

pub fn Drawn.sheet(self) -> Sheet {
  Sheet.of(
    per_machine(slot => Machine {
      name: machine_names[slot],
      memory: @capacity(slot),
      hardware: @machines[slot].hardware.map(device => device.on_machine),
    }),
    List.filled_by(@services.size, index => {
      service = @services[index]
      Service {
        name: service_name(index),
        memory: @need(index),
        hardware: service.hardware.map(device => device.on_service),
        importance: service.importance,
        copies: service.copies,
        needs_majority: service.needs_majority,
        preferences: service.preferences,
      }
    }),
  )
}

pub data Running { service: Int, slot: Slot }

// The services' indexes, in the order that they start.
pub fn Drawn.order(self) -> List<Int> {
  var order = List<Int>()
  for importance in [Importance.critical, :high, :normal, :low] {
    for index, service in @services {
      if service.importance == importance { order.push(index) }
    }
  }

  order
}

pub fn Drawn.free(self, running: [Running], slot: Slot) -> Int {
  @capacity(slot) - running.filter(one => one.slot == slot).sum(one => @need(one.service))
}

// The survivors come first, and then the other copies in the order that they start.
pub fn Drawn.running(self, lost: Slot?) -> List<Running> {
  var running = List<Running>()
  if lost is not none { running = @running(none).filter(one => lost != one.slot) }
  for index in @order() {
    service = @services[index]
    while running.count(one => one.service == index) < service.copies {
      usable = all_slots.filter(
        slot => lost != slot
          and service.preferences[slot] != :forbidden
          and service.hardware.all(device => @machines[slot].hardware.has(device))
          and not running.has(Running { service: index, slot })
          and @free(running, slot) >= @need(index)
      )
      best =
        usable.min_by(slot => (Int(service.preferences[slot]), -@free(running, slot))) else break
      running.push(Running { service: index, slot: best })
    }
  }

  running
}

pub fn Drawn.is_down(self, running: [Running], index: Int) -> Bool {
  alive = running.count(one => one.service == index)
  half_or_fewer = F64(alive) <= F64(@services[index].copies) / 2.0
  alive == 0 or (@services[index].needs_majority and half_or_fewer)
}
