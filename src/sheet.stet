// What the user has typed in: three machines, and the services that run on them.
part proofs/sheet

import json { Json }
import unicode
import ./memory { Megabytes }

pub const machine_count = 3

// A machine's position on the sheet.
pub type Slot = Int where 0 <= it < machine_count

pub const all_slots: [Slot; machine_count] = [0, 1, 2]

pub inline fn per_machine<T>(value_for: fn(Slot) -> T) -> [T; machine_count] {
  [value_for(0), value_for(1), value_for(2)]
}

// Copies never share a machine, so a fourth could never run.
pub type Copies = Int where 1 <= it <= machine_count

// Names go into the plan's file as they are, so they can't hold line breaks or terminal codes.
pub type Name = Text
  where not it.is_blank() and it.char_list().all(char => not char.is_unsafe_to_print()),
    "must be a name, on one line"

pub table Importance | rank: Int {
  critical           | 1
  high               | 2
  normal             | 3
  low                | 4
}

// How much a service wants a machine. The lowest rank is tried first.
pub table Preference | rank: Int | mark: Str {
  first              | 1         | "1"
  second             | 2         | "2"
  third              | 3         | "3"
  unranked           | 4         | "·"
  forbidden          | 5         | "x"
}

pub data Machine { name: Name, memory: Megabytes, hardware: List<Name> = [] }
pub type Machines = [Machine; machine_count]

pub data Service {
  name: Name,
  memory: Megabytes,  // for each copy
  hardware: List<Name> = [],
  importance: Importance = :normal,
  copies: Copies = 1,
  needs_majority: Bool = false,
  may_stop: Bool = false,  // to make room for a more important service, in an outage
  preferences: [Preference; machine_count] = [:unranked, :unranked, :unranked],
}

pub Machine is Json { memory as "memory_mb" }
pub Service is Json { memory as "memory_mb" }

pub fn is_same_name(a: Str, b: Str) -> Bool { unicode.name_key(a) == unicode.name_key(b) }

// The claims use this in place of `Machine.has`, so that a slip there can't change them too.
pub spec fn is_attached(machine: Machine, device: Str) -> Bool {
  any attached in machine.hardware { unicode.name_key(attached) == unicode.name_key(device) }
}

pub fn Machine.has(self, device: Str) -> Bool {
  claim result == is_attached(self, device)

  @hardware.any(attached => is_same_name(attached, device))
}

// The services are kept in the order in which they start, which is also how the grid shows them.
pub type Sheet { pub readonly machines: Machines, pub readonly services: List<Service> = [] }
  claim every later in 0..@services.size {
    every earlier in 0..later {
      @services[earlier].importance.rank <= @services[later].importance.rank
    }
  }
  claim has_distinct_names(@machines, @services)

// No two machines share a name, and nor do two services.
pub spec fn has_distinct_names(machines: [Machine], services: [Service]) -> Bool {
  machines.all_distinct(machine => unicode.name_key(machine.name))
    and services.all_distinct(service => unicode.name_key(service.name))
}

spec fn outranks(service: Service, other: Service) -> Bool {
  service.importance.rank < other.importance.rank
}

// `rows` has the service, and apart from that just the others, unchanged and in the same order.
pub spec fn is_put_among(rows: [Service], service: Service, others: [Service]) -> Bool {
  any row in 0..rows.size { rows[row] == service and rows.without(row) == others }
}

pub data NameTaken { name: Text }

NameTaken is Shown {
  fn text(self) -> Text { "the name {@name} is used twice" }
}

pub fn Sheet.new() -> Sheet {
  machines = [
    Machine { name: "one", memory: 8192 },
    Machine { name: "two", memory: 8192 },
    Machine { name: "three", memory: 8192 },
  ]
  Sheet.of(machines, []) catch _ { panic("a new sheet's machines have different names") }
}

// Services of the same importance keep the order that they're given in.
pub fn Sheet.of(take machines: Machines, take services: List<Service>) -> Sheet {
  claim succeeds == has_distinct_names(machines, old services)
  claim if succeeds {
    result.machines == machines and keeps_ties(result.services, old services, outranks)
  }

  refuse_repeats(machines.map(machine => machine.name[..]))
  refuse_repeats(services.map(service => service.name[..]))
  services.sort_by(service => service.importance.rank)
  Sheet { machines, services }
}

fn refuse_repeats(names: [Str]) {
  claim succeeds == names.all_distinct(name => unicode.name_key(name))

  var seen = Set<Text>()
  for at, name in names {
    invariant names[..at].all_distinct(earlier => unicode.name_key(earlier))
    invariant every known: Text {
      seen.has(known) == any earlier in 0..at { unicode.name_key(names[earlier]) == known }
    }

    key = unicode.name_key(name)
    if seen.has(key) { fail NameTaken { name } }
    seen.add(key)
  }
}

pub fn Sheet.has_service(self, name: Str) -> Bool {
  claim result
    == any service in @services { unicode.name_key(service.name) == unicode.name_key(name) }

  @services.any(service => is_same_name(service.name, name))
}

pub fn Sheet.row_of(self, name: Str) -> Size {
  claim result < @services.size
  claim every row, service in @services { (service.name == name) == (row == result) }

  @services.find_where(service => service.name == name) else panic("no service has that name")
}

// Each edit claims when it's refused, and that the rest of the sheet is as it was.

pub fn Sheet.with_machine(self, slot: Slot, take machine: Machine) -> Sheet {
  claim succeeds == has_distinct_names(@machines.with_item_at(slot, machine), @services)
  claim if succeeds {
    result.machines == @machines.with_item_at(slot, machine) and result.services == @services
  }

  var machines = @machines
  machines[slot] = machine
  Sheet.of(machines, @services)
}

pub fn Sheet.with_added(self, take service: Service) -> Sheet {
  claim succeeds == has_distinct_names(@machines, @services + [service])
  claim if succeeds {
    result.machines == @machines and is_put_among(result.services, service, @services)
  }

  spec unsorted = @services + [service]
  changed = Sheet.of(@machines, @services + [service])
  proof sort_moves_one_row(changed.services, unsorted, @services.size)
  changed
}

// The service moves to another row if its importance has changed.
pub fn Sheet.with_service(self, row: Size, take service: Service) -> Sheet {
  require row < @services.size
  claim succeeds == has_distinct_names(@machines, @services.with_item_at(row, service))
  claim if succeeds {
    result.machines == @machines and is_put_among(result.services, service, @services.without(row))
  }

  claim if succeeds and service.importance == @services[row].importance {
    result.services == @services.with_item_at(row, service)
  }

  var services = @services
  services[row] = service
  spec unsorted = services
  changed = Sheet.of(@machines, services)
  proof sort_moves_one_row(changed.services, unsorted, row)
  changed
}

pub fn Sheet.without(self, row: Size) -> Sheet {
  require row < @services.size
  claim result.machines == @machines and result.services == @services.without(row)

  var services = @services
  _ = services.remove(row)
  Sheet { machines: @machines, services }
}

// Returns none unless both rows hold services of the same importance.
pub fn Sheet.with_swapped(self, row: Int, other: Int) -> Sheet? {
  claim (result is not none)
    == (0 <= row < @services.size
      and 0 <= other < @services.size
      and @services[row].importance == @services[other].importance)
  claim if result is some(changed) {
    changed.machines == @machines and changed.services == @services.swapped(row, other)
  }

  if (try @services.get(row)).importance != (try @services.get(other)).importance { return none }

  var services = @services
  services.swap(row, other)
  Sheet { machines: @machines, services }
}
