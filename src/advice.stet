// A service that's down is told what would have made room at its turn. Later rows may take that
// room, so this finds which of them would have to stop too, once the restarts are done.
import ./placement { Spot }
import ./replay { Scenario }
import ./room { Guest, Guests, is_top_down }
import ./sheet { Slot, machine_count, per_machine }

// The copies that start on each machine at their own turn, including stopped ones that go back.
// With these, a line of advice needn't look at every row.
pub type Arrivals { guests: Guests }
  claim every slot in 0..machine_count { is_top_down(@guests[slot]) }

pub fn Arrivals.new(scenario: Scenario) -> Arrivals {
  rows = scenario.placements
  guests =
    per_machine(slot => room.guests_on(rows, slot, spot => spot is :starts | :stays(some(_))))
  Arrivals { guests }
}

// Whether an arrival in a lower row was running as this turn began, and was only stopped later.
fn was_running(arrival: Spot, turn: Size) -> Bool {
  arrival is :stays(some(paused_for)) and paused_for >= turn
}

// The rows that would have to stop on a machine as well as `named`, for the service in `row` to fit
// there at the end of the outage.
pub fn late_stops(
  scenario: Scenario,
  arrivals: Arrivals,
  row: Size,
  slot: Slot,
  named: [Size],
) -> List<Size> {
  if named.is_empty() { return [] }

  // One that a later row has stopped already has no more room to give.
  rows = scenario.placements
  freed =
    named.sum(at => if rows[at].spots[slot].is_running() { rows[at].service.memory } else { 0 })
  shortfall = rows[row].service.memory - scenario.free[slot] - freed
  if shortfall <= 0 { return [] }

  // Once these hold enough, any above them are sure to be kept.
  var late = List<Guest>(), held = 0
  guests = arrivals.guests[slot]
  for at, guest in reverse guests {
    invariant every one in late {
      every above in 0..at { guests[above].row < one.row }
    }

    if held >= shortfall or guest.row <= row { break }
    if not was_running(rows[guest.row].spots[slot], row) {
      late.push(guest)
      held += guest.memory
    }
  }

  if held < shortfall {
    panic("only copies that came after a turn can have taken its room")
  }

  late.reverse()
  room.choose_stops(late, held - shortfall).map(guest => guest.row)
}
