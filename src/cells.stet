// What each cell of the grid says.
import extra/tui { Style }
import ./cursor { Column }
import ./explain
import ./memory
import ./replay { Forecast }
import ./sheet { Importance, Machines, Slot }

// `brief` is shown if the column is too narrow for `text`.
pub data Cell { text: Text, brief: Text? = none, style: Style = Style {} }

const muted = Style { dim: true }
const alarm = Style { color: :red, bold: true }
const good = Style { color: :green }

// Narrow columns call the machines by these letters.
const letters = ["A", "B", "C"]

fn machine_label(machines: Machines, slot: Slot) -> Cell {
  Cell { text: "{letters[slot]} {machines[slot].name}", brief: letters[slot] }
}

pub fn header(machines: Machines, first: Str, column: Column) -> Cell {
  cell = match column {
    :name => Cell { text: first }
    :memory => Cell { text: "Memory" }
    :hardware => Cell { text: "Hardware" }
    :importance => Cell { text: "Importance", brief: "Imp." }
    :copies => Cell { text: "Copies" }
    :majority => Cell { text: "Majority", brief: "Maj" }
    :outcome(none) => Cell { text: "none" }
    :preference(slot) | :outcome(some(slot)) => machine_label(machines, slot)
  }

  Cell { ..cell, style: Style { bold: true } }
}

pub fn of_machine(forecast: Forecast, slot: Slot, column: Column) -> Cell {
  machine = forecast.normal.machines[slot]
  match column {
    :name => Cell { text: "{letters[slot]} {machine.name}" }
    :memory => Cell { text: memory.text(machine.memory) }
    :hardware => Cell { text: machine.hardware.join(", ") }
    :outcome(lost) if lost == slot => Cell { text: "off", style: muted }
    :outcome(lost) => Cell { text: memory.text(forecast.scenario(lost).free[slot]) }
    :importance | :copies | :majority | :preference(_) => Cell { text: "" }
  }
}

// The preference columns also show where the copies run once `viewed` is lost.
pub fn of_service(forecast: Forecast, row: Size, column: Column, viewed: Slot?) -> Cell {
  placed = forecast.scenario(viewed).placements[row]
  service = placed.service
  match column {
    :name => Cell { text: service.name }
    :memory => Cell { text: memory.text(service.memory) }
    :hardware => Cell { text: service.hardware.join(", ") }
    :importance => Cell { text: service.importance.name, brief: abbreviation(service.importance) }
    :copies => Cell { text: "{service.copies}" }
    :majority if service.needs_majority => Cell { text: "yes" }
    :majority => Cell { text: "no", style: muted }
    :preference(slot) => {
      mark = service.preferences[slot].mark
      match placed.spots[slot] {
        :starts if viewed is not none => Cell { text: "{mark}+", style: Style { color: :cyan } }
        :stays | :starts => Cell { text: "{mark}●", style: good }
        :lost => Cell { text: "{mark}○", style: Style { color: :red } }
        :spare | :blocked(_) => Cell { text: mark, style: muted }
      }
    }
    :outcome(lost) => of_outcome(forecast, row, lost)
  }
}

table abbreviation(importance: Importance) -> Str {
  :critical => "crit"
  :high     => "high"
  :normal   => "norm"
  :low      => "low"
}

fn of_outcome(forecast: Forecast, row: Size, lost: Slot?) -> Cell {
  scenario = forecast.scenario(lost)
  placed = scenario.placements[row]
  match explain.outcome(placed) {
    :down => Cell { text: "DOWN", style: alarm }
    :reduced => Cell {
      text: "{placed.running()}/{placed.service.copies}",
      style: Style { color: :yellow },
    }
    :moves(slot) => Cell {
      text: "→ {scenario.machines[slot].name}",
      brief: "→ {letters[slot]}",
      style: Style { color: :cyan },
    }
    :unaffected => Cell { text: "ok", style: good }
  }
}

pub fn of_total(forecast: Forecast, column: Column) -> Cell {
  match column {
    :name => Cell { text: "Down", style: Style { bold: true } }
    :outcome(lost) => {
      count = forecast.scenario(lost).down_count()
      Cell { text: "{count}", style: if count == 0 { good } else { alarm } }
    }
    else => Cell { text: "" }
  }
}
