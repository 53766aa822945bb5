// What the grid, the lines below it and the plan should say of a drawn sheet, with every amount in
// megabytes. It goes by the model, and must call none of the program's own code.
import ./model { Drawn, Played, Running, machine_names, service_name }
import ./sheet { Slot, all_slots }

// The model's answer for a normal day, or for one outage.
pub data Truth {
  drawn: Drawn,
  lost: Slot?,
  normal: List<Running>,
  running: List<Running>,
  played: Played,
}

pub fn Truth.new(drawn: Drawn, lost: Slot?) -> Truth {
  played = drawn.play(lost)
  Truth { drawn, lost, normal: drawn.running(none), running: played.running, played }
}

fn Truth.hosts(self, index: Int) -> List<Slot> {
  all_slots.filter(slot => @running.has(Running { service: index, slot }))
}

fn Truth.had_copy(self, index: Int, slot: Slot) -> Bool {
  @normal.has(Running { service: index, slot })
}

fn Truth.restarts_on(self, index: Int) -> Slot? {
  @hosts(index).filter(slot => not @had_copy(index, slot)).first()
}

fn Truth.stopped_for(self, index: Int, slot: Slot) -> Int? {
  @played.stops.first_where(stop => stop.stopped == Running { service: index, slot })?.for_service
}

fn Truth.is_down(self, index: Int) -> Bool { @drawn.is_down(@running, index) }

fn Truth.is_short(self, index: Int) -> Bool { @hosts(index).size < @drawn.services[index].copies }

pub fn Truth.down(self) -> List<Int> { @drawn.order().filter(index => @is_down(index)) }

pub fn Truth.harm(self, index: Int) -> Int {
  if @is_down(index) { 2 } else if @is_short(index) { 1 } else { 0 }
}

pub fn Truth.side_cell(self, index: Int, is_narrow: Bool) -> Text {
  if @is_down(index) { return "DOWN" }
  if @is_short(index) {
    return "{@hosts(index).size}/{@drawn.services[index].copies}"
  }

  slot = @restarts_on(index) else return "ok"
  if is_narrow and slot == 2 { "→C" } else { "→{machine_names[slot]}" }
}

pub fn Truth.marked_cell(self, index: Int, slot: Slot) -> Text {
  choice = ["1", "2", "3", "·", "x"][Int(@drawn.services[index].preferences[slot])]
  mark = match (@had_copy(index, slot), @hosts(index).has(slot)) {
    (true, true) => "●"
    (true, false) => if @lost == slot { "○" } else { "□" }
    (false, true) => "+"
    (false, false) => ""
  }

  "{choice}{mark}"
}

pub fn Truth.title(self) -> Text {
  if @lost is some(slot) { "If {machine_names[slot]} is lost" } else { "On a normal day" }
}

pub fn Truth.losses(self) -> Text {
  names = @down().map(index => service_name(index))
  match names.size {
    0 => "Nothing is down."
    1 => "1 service is down ({names[0]})."
    else => "{names.size} services are down ({names.join(", ")})."
  }
}

fn Truth.section(self, index: Int) -> Text {
  if @is_down(index) { return "Down:" }
  if @is_short(index) { return "Up, but short of copies:" }
  if @restarts_on(index) is none { "Runs as usual:" } else { "Restarts, in this order:" }
}

fn joined(names: [Text]) -> Text {
  if names.size <= 2 { names.join(" and ") } else { "{names[0]}, {joined(names[1..])}" }
}

fn listed(slots: [Slot]) -> Text { joined(slots.map(slot => "{machine_names[slot]}")) }

fn Truth.sentence(self, index: Int) -> Text {
  service = @drawn.services[index]
  hosts = @hosts(index)
  share = "{hosts.size} of {service.copies} copies, on {listed(hosts)}"
  if hosts.is_empty() { return "is down, with nowhere to run" }
  if @is_down(index) { return "is down: it has {share}, and a majority is 2" }
  if @is_short(index) {
    without_restarts = @running.filter(one => @normal.has(one))
    return match (service.needs_majority, @drawn.is_down(without_restarts, index)) {
      (true, true) => "regains its majority with {share}, and is down until then"
      (false, true) => "comes back with {share}, and is down until then"
      (true, false) => "keeps its majority with {share}"
      (false, false) => "is up with {share}"
    }
  }

  slot = @restarts_on(index)
    else return "{if @lost is none { "runs" } else { "stays" }} on {listed(hosts)}"
  restarts = "restarts on {machine_names[slot]}, and"
  survivors = hosts.filter(host => host != slot)
  if survivors.is_empty() { return "{restarts} is down until then" }
  if @drawn.is_down(@normal.filter(one => @lost != one.slot), index) {
    "{restarts} its copy on {listed(survivors)} has no majority until then"
  } else {
    "{restarts} stays up on {listed(survivors)} meanwhile"
  }
}

fn Truth.free_at_turn(self, index: Int, slot: Slot) -> Int {
  @drawn.free(@played.at_turn.get(index) else panic("every service has a turn"), slot)
}

// The first reason that applies, in the order that NOTES.md gives.
fn Truth.reason(self, index: Int, slot: Slot) -> Text {
  service = @drawn.services[index]
  if @lost == slot { return "is unplugged" }
  if @hosts(index).has(slot) { return "already has a copy" }
  if @stopped_for(index, slot) is some(other) { return "stopped it for {service_name(other)}" }
  if service.preferences[slot] == :forbidden { return "is ruled out by an x" }
  for device in service.hardware {
    if not @drawn.machines[slot].hardware.has(device) { return "has no {device.on_service}" }
  }

  needs = @drawn.need(index)
  if @free_at_turn(index, slot) >= needs {
    expect @hosts(index).size == @normal.count(one => one.service == index)
    return "has room at its turn, but this copy doesn't run on a normal day"
  }

  if @drawn.capacity(slot) < needs {
    "has only {@drawn.capacity(slot)} in all, and it needs {needs}"
  } else {
    "has {@free_at_turn(index, slot)} free at its turn, and it needs {needs}"
  }
}

// What the screen first says of a service below the grid. The plan indents the same lines.
fn Truth.story(self, index: Int) -> List<Text> {
  var lines: List<Text> = ["{service_name(index)} {@sentence(index)}."]
  if @is_short(index) {
    for slot in all_slots {
      lines.push("  - {machine_names[slot]} {@reason(index, slot)}")
    }
  }

  advised =
    @played.advice_at_turn.filter(stop => stop.for_service == index).map(stop => stop.stopped)
  if advised.is_empty() { return lines }

  var advice = "  Stopping {by_machine(advised)} would make room."
  late = @advice_after_restarts(index)
  if not late.is_empty() {
    advice.add(" After the restarts, {by_machine(late)} would have to stop too.")
  }

  lines + [advice]
}

pub fn Truth.advice_after_restarts(self, index: Int) -> List<Running> {
  all_slots.flat_map(slot => @drawn.advice_after_restarts(@played, index, slot))
}

fn by_machine(copies: [Running]) -> Text {
  parts = all_slots.filter_map(slot => {
    names = copies.filter(one => one.slot == slot).map(one => service_name(one.service))
    if names.is_empty() { return none }
    "{joined(names)} on {machine_names[slot]}"
  })

  parts.join(", and ")
}

fn Truth.partial_restart(self, index: Int) -> List<Text> {
  slot = @restarts_on(index) else return []
  if not @is_short(index) { return [] }
  ["A copy of {service_name(index)} restarts on {machine_names[slot]}."]
}

pub fn Truth.screen_story(self, index: Int) -> List<Text> {
  var lines = @story(index)
  for slot, machine in machine_names {
    if @stopped_for(index, slot) is some(other) {
      lines.push("It's stopped on {machine} for {service_name(other)}.")
    }

    stopped = @drawn.order().filter(other => @stopped_for(other, slot) == index)
    if not stopped.is_empty() {
      lines.push("It stops {joined(stopped.map(other => service_name(other)))} on {machine}.")
    }
  }

  lines + @partial_restart(index)
}

fn Truth.entry(self, index: Int, section: Str) -> List<Text> {
  if section == @section(index) { return @story(index) }
  if section == "Restarts, in this order:" { return @partial_restart(index) }
  if section != "Stops, before any restart:" { return [] }
  all_slots.filter_map(slot => {
    other = try @stopped_for(index, slot)
    "Stop {service_name(index)} on {machine_names[slot]} for {service_name(other)}."
  })
}

fn Truth.free_memory(self, slot: Slot) -> Text {
  "{machine_names[slot]} has {@drawn.free(@running, slot)} free of {@drawn.capacity(slot)}."
}

pub fn Truth.plan_part(self) -> List<Text> {
  var lines: List<Text> = [@title(), "-".repeat(@title().size)]
  for section in [
    "Down:",
    "Up, but short of copies:",
    "Stops, before any restart:",
    "Restarts, in this order:",
    "Runs as usual:",
  ] {
    entries = @drawn.order().flat_map(index => @entry(index, section))
    if not entries.is_empty() { lines.push(section) }
    lines += entries.map(line => "  {line}")
  }

  lines.push("Memory:")
  for slot in all_slots {
    if @lost != slot { lines.push("  {@free_memory(slot)}") }
  }

  moves = @drawn.way_back(@lost)
  if @lost is some(slot) and not moves.is_empty() {
    lines.push("When {machine_names[slot]} is back, in this order:")
  }

  for move in moves {
    verb = if move.is_start { "Start" } else { "Stop" }
    lines.push("  {verb} {service_name(move.moved.service)} on {machine_names[move.moved.slot]}.")
  }

  lines
}

pub fn Truth.machine_story(self, slot: Slot) -> List<Text> {
  if @lost == slot { return [@losses()] }
  guests = @drawn.order()
    .filter(index => @hosts(index).has(slot))
    .map(index => "{service_name(index)} {@drawn.need(index)}")
  var lines: List<Text> = [@free_memory(slot)]
  if not guests.is_empty() { lines.push("It runs {guests.join(", ")}.") }
  lines
}
