// Puts what happens to a service into words. The screen and the saved plan both use these.
import ./advice { Advice, Rows }
import ./memory
import ./placement { Placement, Spot, copies_needed, ran_before }
import ./replay { Scenario }
import ./sheet { Slot, all_slots, is_attached }

// What a scenario does to a service, from worst to best.
pub type Outcome = down | reduced | moves(to: Slot) | unaffected

pub fn outcome(placed: Placement) -> Outcome {
  claim (result is :down) == (placed.health() is :down)
  claim (result is :reduced) == (placed.health() is :reduced)
  claim if result is :moves(slot) { placed.spots[slot] is :starts and has_moved(placed) }
  claim if result is :unaffected { not has_moved(placed) }

  match placed.health() {
    :down => :down
    :reduced => :reduced
    :whole if restart(placed) is some(slot) => :moves(slot)
    :whole => :unaffected
  }
}

pub spec fn has_moved(placed: Placement) -> Bool {
  placed.spots.has(:starts) and placed.spots.any(spot => spot is :lost | :stopped(_))
}

// An outage leaves two machines, so a service has at most one copy to restart on another.
fn restart(placed: Placement) -> Slot? {
  if placed.spots.any(spot => spot.is_displaced()) { placed.spots.find(:starts) } else { none }
}

// Whether a copy restarts, and the ones that stay are too few to keep the service up until then.
fn needs_restart(placed: Placement) -> Bool {
  restart(placed) is not none
    and placed.spots.count(spot => spot is :stays(_)) < copies_needed(placed.service)
}

pub fn title(scenario: Scenario) -> Text {
  slot = scenario.lost else return "On a normal day"
  "If {scenario.machines[slot].name} is lost"
}

pub fn losses(scenario: Scenario) -> Text {
  down = scenario.placements.filter(placed => placed.health() is :down)
  if down.is_empty() { return "Nothing is down." }
  names = down.map(placed => placed.service.name[..]).join(", ")
  "{down.size.with_noun("service is", "services are")} down ({names})."
}

pub fn free_memory(scenario: Scenario, slot: Slot) -> Text {
  machine = scenario.machines[slot]
  "{machine.name} has {memory.text(scenario.free[slot])} free of {memory.text(machine.memory)}."
}

// Adds what happens to a service, and below that its reasons and any advice. The screen and the
// plan differ only in how far they indent it.
pub fn add_account(edit lines: List<Text>, scenario: Scenario, row: Size, indent: Str = "") {
  placed = scenario.placements[row]
  lines.push("{indent}{summary(scenario, placed)}")
  for why in reasons(scenario, placed) { lines.push("{indent}  - {why}") }
  if scenario.advice(row) is some(given) { lines.push("{indent}  {advice_line(scenario, given)}") }
}

// A sentence that begins with the service's name.
fn summary(scenario: Scenario, placed: Placement) -> Text {
  service = placed.service
  hosts = names_where(scenario, placed, spot => spot.is_running())
  share = "{placed.running()} of {service.copies} copies"
  what = match outcome(placed) {
    :down if placed.running() == 0 => "is down, with nowhere to run"
    :down => "is down: it has {share}, on {hosts}, and a majority is {copies_needed(service)}"
    :reduced if needs_restart(placed) and service.needs_majority =>
      "regains its majority with {share}, on {hosts}, and is down until then"
    :reduced if needs_restart(placed) =>
      "comes back with {share}, on {hosts}, and is down until then"
    :reduced if service.needs_majority => "keeps its majority with {share}, on {hosts}"
    :reduced => "is up with {share}, on {hosts}"
    :moves(slot) => "restarts on {scenario.machines[slot].name}, and {meanwhile(scenario, placed)}"
    :unaffected if scenario.lost is none => "runs on {hosts}"
    :unaffected => "stays on {hosts}"
  }

  "{service.name} {what}."
}

fn meanwhile(scenario: Scenario, placed: Placement) -> Text {
  survivors = names_where(scenario, placed, spot => spot is :stays(_))
  if not needs_restart(placed) {
    "stays up on {survivors} meanwhile"
  } else if placed.spots.any(spot => spot is :stays(_)) {
    "its copy on {survivors} has no majority until then"
  } else {
    "is down until then"
  }
}

// If the service is short of copies, says for each machine why it doesn't take another.
fn reasons(scenario: Scenario, placed: Placement) -> List<Text> {
  proved require scenario.placements.has(placed)
  claim result.size == if placed.running() < placed.service.copies { 3 } else { 0 }
  claim every slot in 0..result.size { is_true_reason(result[slot], scenario, placed, slot) }

  if placed.health() is :whole { return [] }
  all_slots.map(slot => reason(scenario, placed, slot))
}

fn reason(scenario: Scenario, placed: Placement, slot: Slot) -> Text {
  proved require scenario.placements.has(placed) and placed.running() < placed.service.copies
  claim is_true_reason(result, scenario, placed, slot)
  claim never panics

  machine = scenario.machines[slot]
  needed = memory.text(placed.service.memory)
  why = match placed.spots[slot] {
    :stays(_) | :starts => "already has a copy"
    :lost | :blocked(:unplugged) => "is unplugged"
    :blocked(:forbidden) => "is ruled out by an x"
    :blocked(:lacks(device)) => "has no {device}"
    :blocked(:no_room(_)) if machine.memory < placed.service.memory =>
      "has only {memory.text(machine.memory)} in all, and it needs {needed}"
    :blocked(:no_room(free)) => "has {memory.text(free)} free at its turn, and it needs {needed}"
    :stopped(row) => "stopped it for {scenario.placements[row].service.name}"
    :spare => "has room at its turn, but this copy doesn't run on a normal day"
  }

  "{machine.name} {why}"
}

// Each thing that may be said of a machine, beside the fact that makes it true.
spec fn is_true_reason(said: Text, scenario: Scenario, placed: Placement, slot: Slot) -> Bool {
  name = scenario.machines[slot].name
  total = scenario.machines[slot].memory
  service = placed.service
  needs = memory.text(service.memory)
  (said == "{name} already has a copy" and placed.spots[slot] is :stays(_) | :starts)
    or (said == "{name} is unplugged" and scenario.lost == slot)
    or (said == "{name} is ruled out by an x" and service.preferences[slot] is :forbidden)
    or (any device in service.hardware {
      said == "{name} has no {device}" and not is_attached(scenario.machines[slot], device)
    })
    or (said == "{name} has only {memory.text(total)} in all, and it needs {needs}"
      and total < service.memory)
    or (placed.spots[slot] is :blocked(:no_room(free))
      and said == "{name} has {memory.text(free)} free at its turn, and it needs {needs}"
      and free < service.memory)
    or (placed.spots[slot] is :stopped(row)
      and row < scenario.placements.size
      and said == "{name} stopped it for {scenario.placements[row].service.name}")
    or (said == "{name} has room at its turn, but this copy doesn't run on a normal day"
      and placed.spots[slot] is :spare
      and scenario.lost is not none
      and placed.running() == ran_before(placed.spots))
}

fn advice_line(scenario: Scenario, given: Advice) -> Text {
  var line = "Stopping {by_machine(scenario, given.at_turn)} would make room."
  if given.after_restarts.any(rows => not rows.is_empty()) {
    late = by_machine(scenario, given.after_restarts)
    line.add(" After the restarts, {late} would have to stop too.")
  }

  line
}

// Names some rows on each machine, as in "photos and films on pi, and games on nas".
fn by_machine(scenario: Scenario, rows: Rows) -> Text {
  parts = all_slots.filter(slot => not rows[slot].is_empty()).map(slot => {
    names = rows[slot].map(row => scenario.placements[row].service.name[..])
    "{listed(names)} on {scenario.machines[slot].name}"
  })

  parts.join(", and ")
}

// What the service stops, and where it's stopped itself.
pub fn stops(scenario: Scenario, row: Size) -> List<Text> {
  var lines = List<Text>()
  for slot, machine in scenario.machines {
    if scenario.placements[row].spots[slot] is :stopped(for_row) {
      lines.push("It's stopped on {machine.name} for {scenario.placements[for_row].service.name}.")
    }

    stopped = scenario.placements.filter_map(other => if other.spots[slot] == :stopped(row) {
      some(other.service.name[..])
    } else {
      none
    })

    if not stopped.is_empty() { lines.push("It stops {listed(stopped)} on {machine.name}.") }
  }

  lines
}

// A summary only tells of a restart that makes its service whole. This tells of any other.
pub fn partial_restart(scenario: Scenario, placed: Placement) -> Text? {
  if placed.health() is :whole { return none }
  "A copy of {placed.service.name} restarts on {scenario.machines[try restart(placed)].name}."
}

fn names_where(scenario: Scenario, placed: Placement, wanted: fn(Spot) -> Bool) -> Text {
  slots = all_slots.filter(slot => wanted(placed.spots[slot]))
  listed(slots.map(slot => scenario.machines[slot].name[..]))
}

// Joins names, as in "nuc, pi and nas".
fn listed(names: [Str]) -> Text {
  if names.size < 2 { return names.join("") }
  "{names[..names.size - 1].join(", ")} and {names[names.size - 1]}"
}
