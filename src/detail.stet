// The lines below the grid, which explain the row that the cursor is on.
import ./cursor { Cursor }
import ./explain
import ./memory
import ./replay { Forecast, Scenario }
import ./sheet { Slot, all_slots }

pub data Detail { title: Text, lines: List<Text> }

pub fn at(forecast: Forecast, cursor: Cursor) -> Detail {
  match cursor.row {
    :machine(slot) => of_machine(forecast.scenario(cursor.lost()), slot)
    :service(row) => {
      lost = if cursor.column is :outcome(chosen) { chosen } else { worst_loss(forecast, row) }
      of_service(forecast.scenario(lost), row)
    }
  }
}

// While the user is editing a service, the case to show is the first that hurts it most.
fn worst_loss(forecast: Forecast, row: Size) -> Slot? {
  var worst: Slot? = none
  for slot in all_slots {
    so_far = forecast.scenario(worst).placements[row].health()
    if Int(forecast.outages[slot].placements[row].health()) > Int(so_far) { worst = slot }
  }

  worst
}

fn of_service(scenario: Scenario, row: Size) -> Detail {
  placed = scenario.placements[row]
  var lines = List<Text>()
  explain.add_account(edit lines, scenario, row)
  lines += explain.stops(scenario, row)
  if explain.partial_restart(scenario, placed) is some(line) { lines.push(line) }
  Detail { title: explain.title(scenario), lines }
}

fn of_machine(scenario: Scenario, slot: Slot) -> Detail {
  title = explain.title(scenario)
  if scenario.lost == slot { return Detail { title, lines: [explain.losses(scenario)] } }

  var lines: List<Text> = [explain.free_memory(scenario, slot)]
  running = scenario.placements
    .filter(placed => placed.spots[slot].is_running())
    .map(placed => "{placed.service.name} {memory.text(placed.service.memory)}")
  if not running.is_empty() { lines.push("It runs {running.join(", ")}.") }
  Detail { title, lines }
}
