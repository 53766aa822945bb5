// What each cell of the grid says.
import extra/tui { Style }
import ./cursor { Column }
import ./explain
import ./memory
import ./placement { Placement, is_down }
import ./replay { Forecast, Scenario }
import ./sheet { Importance, Machines, Slot, all_slots, is_same_name, machine_count }

// `brief` is shown if the column is too narrow for `text`.
pub data Cell { text: Text, brief: Text? = none, style: Style = Style {} }

const muted = Style { dim: true }
const alarm = Style { color: :red, bold: true }
const good = Style { color: :green }

// Narrow columns call the machines by these letters.
const letters = ["A", "B", "C"]

pub fn machine_label(machines: Machines, slot: Slot) -> Text {
  "{letters[slot]} {machines[slot].name}"
}

pub fn header(machines: Machines, first: Str, column: Column) -> Cell {
  cell = match column {
    :name => Cell { text: first }
    :memory => Cell { text: "Memory" }
    :hardware => Cell { text: "Hardware" }
    :importance => Cell { text: "Importance", brief: "Imp." }
    :copies => Cell { text: "Copies", brief: "#" }
    :majority => Cell { text: "Majority", brief: "Maj" }
    :may_stop => Cell { text: "May stop", brief: "Stop" }
    :outcome(none) => Cell { text: "none" }
    :preference(slot) | :outcome(some(slot)) => Cell {
      text: machine_label(machines, slot),
      brief: letters[slot],
    }
  }

  Cell { ..cell, style: Style { bold: true } }
}

pub fn of_machine(forecast: Forecast, slot: Slot, column: Column) -> Cell {
  claim if column is :outcome(lost) {
    if lost == slot {
      result.text == "off"
    } else {
      result.text == memory.text(forecast.scenario(lost).free[slot])
    }
  }

  machine = forecast.normal.machines[slot]
  match column {
    :name => Cell { text: machine_label(forecast.normal.machines, slot) }
    :memory => Cell { text: memory.text(machine.memory) }
    :hardware => Cell { text: machine.hardware.join(", ") }
    :outcome(lost) if lost == slot => Cell { text: "off", style: muted }
    :outcome(lost) => Cell { text: memory.text(forecast.scenario(lost).free[slot]) }
    :importance | :copies | :majority | :may_stop | :preference(_) => Cell { text: "" }
  }
}

// The preference columns also show where the copies run once `viewed` is lost.
pub fn of_service(forecast: Forecast, row: Size, column: Column, viewed: Slot?) -> Cell {
  claim if column is :outcome(lost) { tells_outcome(result, forecast.scenario(lost), row) }
  claim if column is :preference(slot) {
    marks_copy(result, forecast.scenario(viewed).placements[row], slot, viewed is not none)
  }

  placed = forecast.scenario(viewed).placements[row]
  service = placed.service
  match column {
    :name => Cell { text: service.name }
    :memory => Cell { text: memory.text(service.memory) }
    :hardware => Cell { text: service.hardware.join(", ") }
    :importance => Cell { text: service.importance.name, brief: abbreviation(service.importance) }
    :copies => Cell { text: "{service.copies}" }
    :majority => yes_or_no(service.needs_majority)
    :may_stop => yes_or_no(service.may_stop)
    :preference(slot) => {
      mark = service.preferences[slot].mark
      match placed.spots[slot] {
        :starts if viewed is not none => Cell { text: "{mark}+", style: Style { color: :cyan } }
        :stays(_) | :starts => Cell { text: "{mark}●", style: good }
        :lost => Cell { text: "{mark}○", style: Style { color: :red } }
        :stopped(_) => Cell { text: "{mark}□", style: Style { color: :magenta } }
        :spare | :blocked(_) => Cell { text: mark, style: muted }
      }
    }
    :outcome(lost) => of_outcome(forecast, row, lost)
  }
}

fn yes_or_no(is_set: Bool) -> Cell {
  if is_set { Cell { text: "yes" } } else { Cell { text: "no", style: muted } }
}

table abbreviation(importance: Importance) -> Str {
  :critical => "crit"
  :high     => "high"
  :normal   => "norm"
  :low      => "low"
}

fn of_outcome(forecast: Forecast, row: Size, lost: Slot?) -> Cell {
  scenario = forecast.scenario(lost)
  placed = scenario.placements[row]
  match explain.outcome(placed) {
    :down => Cell { text: "DOWN", style: alarm }
    :reduced => Cell {
      text: "{placed.running()}/{placed.service.copies}",
      style: Style { color: :yellow },
    }
    :moves(slot) => Cell { ..arrow_to(scenario.machines, slot), style: Style { color: :cyan } }
    :unaffected => Cell { text: "ok", style: good }
  }
}

// If a machine is named like another's letter, neither a name nor a letter is clear by itself.
fn arrow_to(machines: Machines, slot: Slot) -> Cell {
  is_confusing = all_slots.any(
    named => all_slots.any(
      other => other != named and is_same_name(machines[named].name, letters[other])
    )
  )
  if is_confusing {
    return Cell { text: "→ {letters[slot]} {machines[slot].name}" }
  }

  Cell { text: "→ {machines[slot].name}", brief: "→ {letters[slot]}" }
}

pub fn of_total(forecast: Forecast, column: Column) -> Cell {
  claim if column is :outcome(lost) {
    result.text == "{forecast.scenario(lost).placements.count(placed => is_down(placed))}"
  }

  match column {
    :name => Cell { text: "Down", style: Style { bold: true } }
    :outcome(lost) => {
      count = forecast.scenario(lost).down_count()
      Cell { text: "{count}", style: if count == 0 { good } else { alarm } }
    }
    else => Cell { text: "" }
  }
}

// The rest of this file is the help page's key to the grid, for the claims.

spec fn tells_outcome(cell: Cell, scenario: Scenario, row: Size) -> Bool {
  placed = scenario.placements[row]
  running = placed.spots.count(spot => spot is :stays(_) | :starts)
  if is_down(placed) {
    cell.text == "DOWN" and cell.brief is none
  } else if running < placed.service.copies {
    cell.text == "{running}/{placed.service.copies}" and cell.brief is none
  } else if explain.has_moved(placed) {
    any slot in 0..machine_count {
      placed.spots[slot] is :starts
        and points_to(cell, ["A", "B", "C"][slot], scenario.machines[slot].name)
    }
  } else {
    cell.text == "ok" and cell.brief is none
  }
}

spec fn points_to(cell: Cell, letter: Str, name: Str) -> Bool {
  (cell.text == "→ {name}" and cell.brief == "→ {letter}")
    or (cell.text == "→ {letter} {name}" and cell.brief is none)
}

spec fn marks_copy(cell: Cell, placed: Placement, slot: Slot, is_outage: Bool) -> Bool {
  choice = placed.service.preferences[slot].mark
  cell.brief is none and match placed.spots[slot] {
    :starts if is_outage => cell.text == "{choice}+"
    :stays(_) | :starts => cell.text == "{choice}●"
    :lost => cell.text == "{choice}○"
    :stopped(_) => cell.text == "{choice}□"
    :spare | :blocked(_) => cell.text == choice
  }
}
