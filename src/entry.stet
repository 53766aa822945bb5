// What can be typed into each column.
import unicode
import ./cursor { Column }
import ./memory { Megabytes, Rounding, is_rounded_down, is_rounded_up }
import ./sheet {
  Copies, Importance, Machine, Name, Preference, Service, is_same_name, machine_count,
}

pub table hint_for(column: Column) -> Str {
  :name          => "Enter renames it."
  :memory        => "Type an amount, such as 512M or 1.5G. A service needs that for each copy."
  :hardware      => "Enter lists what a machine has or a service needs, such as zigbee, gpu."
  :importance    => "Type 1 for critical, 2 high, 3 normal or 4 low. Higher rows start first."
  :copies        => "Type 1, 2 or 3 for its number of copies. Two never share a machine."
  :majority      => "Type y if it's down with half or fewer of its copies, or else n."
  :may_stop      => "Type y if a more important service may stop it in an outage, or else n."
  :preference(_) => "Type 1, 2 or 3 for its choice of machine, x for never, or 0. ● is a copy."
  :outcome(_)    => "● is a copy that runs, ○ one lost, □ one stopped and + one restarted."
}

// Every cell of the service's row is as it was, apart from the one in `column`.
spec fn keeps_other_cells(before: Service, column: Column, after: Service) -> Bool {
  (column is :name or after.name == before.name)
    and (column is :memory or after.memory == before.memory)
    and (column is :hardware or after.hardware == before.hardware)
    and (column is :importance or after.importance == before.importance)
    and (column is :copies or after.copies == before.copies)
    and (column is :majority or after.needs_majority == before.needs_majority)
    and (column is :may_stop or after.may_stop == before.may_stop)
    and every slot in 0..machine_count {
      column == :preference(slot) or after.preferences[slot] == before.preferences[slot]
    }
}

// Sets a cell that takes one key. Returns none if the key means nothing in that column.
pub fn with_key(service: Service, column: Column, key: Char) -> Service? {
  claim if result is some(changed) { keeps_other_cells(service, column, changed) }

  match column {
    :importance => Service { ..service, importance: try importance_for(key) }
    :copies => Service { ..service, copies: try Copies.of(try key.to_digit(10)) }
    :majority if key is 'y' | 'n' => Service { ..service, needs_majority: key == 'y' }
    :may_stop if key is 'y' | 'n' => Service { ..service, may_stop: key == 'y' }
    :preference(slot) => {
      var changed = service
      changed.preferences[slot] = try preference_for(key)
      changed
    }
    else => none
  }
}

table importance_for(key: Char) -> Importance? {
  '1'  => :critical
  '2'  => :high
  '3'  => :normal
  '4'  => :low
  else => none
}

table preference_for(key: Char) -> Preference? {
  '1'        => :first
  '2'        => :second
  '3'        => :third
  '0' or '.' => :unranked
  'x'        => :forbidden
  else       => none
}

// Steps a cell that takes one key to its next value. Returns none for the other columns.
pub fn with_next(service: Service, column: Column) -> Service? {
  claim if result is some(changed) {
    changed != service and keeps_other_cells(service, column, changed)
  }

  var changed = service
  match column {
    :importance =>
      changed.importance = Importance.all[(Int(service.importance) + 1) % Importance.all.size]
    :copies => changed.copies = service.copies % machine_count + 1
    :majority => changed.needs_majority = not service.needs_majority
    :may_stop => changed.may_stop = not service.may_stop
    :preference(slot) => changed.preferences[slot] = next_preference(service.preferences[slot])
    :name | :memory | :hardware | :outcome(_) => return none
  }

  changed
}

table next_preference(preference: Preference) -> Preference {
  :unranked  => :first
  :first     => :second
  :second    => :third
  :third     => :forbidden
  :forbidden => :unranked
}

// Whether the key opens the prompt on a memory cell. That includes signs that the prompt refuses,
// and other scripts' digits and signs, or the digits after one would be taken for the whole amount.
pub fn begins_amount(key: Char) -> Bool {
  key is '0'..='9' | '.' | ',' | '+' | '-' or (key.utf8_size() > 1 and not unicode.is_letter(key))
}

// The cells that take a line of text. Machines and services both have them.
pub type Field = name | memory | hardware

pub table field_of(column: Column) -> Field? {
  :name     => :name
  :memory   => :memory
  :hardware => :hardware
  else      => none
}

pub table Problem | message: Str {
  blank_name      | "Type a name."
  unprintable     | "A name can't have control characters in it."
  bad_amount      | "Type an amount of 1M or more, such as 512M or 1.5G."
}

pub fn parse_name(typed: Str) -> Name {
  trimmed = unicode.trim(typed)
  if trimmed.is_empty() { fail Problem.blank_name }
  Name.of(trimmed) else fail Problem.unprintable
}

fn parse_hardware(typed: Str) -> List<Name> {
  var devices = List<Name>()
  for part in typed.split(',') {
    if unicode.trim(part).is_empty() { continue }
    device = parse_name(part)
    if not devices.any(listed => is_same_name(listed, device)) { devices.push(device) }
  }

  devices
}

fn parse_memory(typed: Str, rounding: Rounding) -> Megabytes {
  memory.parse(typed, rounding) else fail Problem.bad_amount
}

// What a service needs is rounded up, and what a machine has is rounded down, so that rounding
// never makes something fit.
pub fn service_with(take service: Service, field: Field, typed: Str) -> Service {
  claim if succeeds and field is :memory { is_rounded_up(result.memory, typed) }
  claim every column: Column {
    if succeeds and field_of(column) == field { keeps_other_cells(service, column, result) }
  }

  match field {
    :name => Service { ..service, name: parse_name(typed) }
    :memory => Service { ..service, memory: parse_memory(typed, :up) }
    :hardware => Service { ..service, hardware: parse_hardware(typed) }
  }
}

pub fn machine_with(take machine: Machine, field: Field, typed: Str) -> Machine {
  claim if succeeds and field is :memory { is_rounded_down(result.memory, typed) }
  claim if succeeds {
    (field is :name or result.name == machine.name)
      and (field is :memory or result.memory == machine.memory)
      and (field is :hardware or result.hardware == machine.hardware)
  }

  match field {
    :name => Machine { ..machine, name: parse_name(typed) }
    :memory => Machine { ..machine, memory: parse_memory(typed, :down) }
    :hardware => Machine { ..machine, hardware: parse_hardware(typed) }
  }
}

pub fn new_service(name: Name, typed_memory: Str) -> Service {
  claim if succeeds {
    result.name == name and is_rounded_up(result.memory, typed_memory)
  }

  Service { name, memory: parse_memory(typed_memory, :up) }
}
