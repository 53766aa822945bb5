// What a service that's down is advised to stop, so that it could come up.
import ./placement { Placement, Spot }
import ./room { Guest, Guests, is_top_down }
import ./sheet { Slot, machine_count, per_machine }

// Some rows for each machine, from the top down.
pub type Rows = [List<Size>; machine_count]

pub data Advice {
  // What the service would have stopped at its turn, had every lesser one been marked.
  at_turn: Rows,
  // Later rows may take that room. These would have to stop too, once the restarts are done.
  after_restarts: Rows,
}

// The first half of the advice, which only the service's turn can tell. It has taken the free room
// that it can, and `guests` are all the copies that have run since before the outage.
pub fn at_turn(placed: Placement, free: [Int; machine_count], guests: Guests) -> Rows? {
  proved require every slot in 0..machine_count {
    is_top_down(guests[slot])
      and if placed.spots[slot].lacks_room() { 0 <= free[slot] < placed.service.memory }
  }

  stops = try room.stops_for(placed, free, guests)
  per_machine(slot => stops[slot].map(guest => guest.row))
}

// What a scenario keeps for its advice. The second half is only worked out for a row that's shown.
pub type Adviser {
  at_turns: Map<Size, Rows>,  // by row
  // The copies that start on each machine at their own turn, including stopped ones that go back.
  // With these, a line of advice needn't look at every row.
  arrivals: Guests,
}
  claim every slot in 0..machine_count { is_top_down(@arrivals[slot]) }

pub fn Adviser.new(rows: [Placement], take at_turns: Map<Size, Rows>) -> Adviser {
  if at_turns.is_empty() { return Adviser { at_turns, arrivals: [[], [], []] } }

  arrivals =
    per_machine(slot => room.guests_on(rows, slot, spot => spot is :starts | :stays(some(_))))
  Adviser { at_turns, arrivals }
}

// `rows` and `free` are as the outage ends.
pub fn Adviser.advise(self, row: Size, rows: [Placement], free: [Int; machine_count]) -> Advice? {
  named = try @at_turns.get(row)
  after_restarts = per_machine(slot => {
    if named[slot].is_empty() { return List<Size>() }

    shortfall = rows[row].service.memory - free[slot] - still_held(named[slot], rows, slot)
    @after_restarts(row, rows, slot, shortfall)
  })

  Advice { at_turn: named, after_restarts }
}

// A named copy that a later row has stopped already has no more room to give.
fn still_held(named: [Size], rows: [Placement], slot: Slot) -> Int {
  named.sum(at => if rows[at].spots[slot].is_running() { rows[at].service.memory } else { 0 })
}

// Chooses stops among the copies that came to a machine after this row's turn.
fn Adviser.after_restarts(
  self,
  row: Size,
  rows: [Placement],
  slot: Slot,
  shortfall: Int,
) -> List<Size> {
  // Once these hold enough, any above them are sure to be kept.
  var late = List<Guest>(), slack = -shortfall
  arrivals = @arrivals[slot]
  for at, guest in reverse arrivals {
    invariant every one in late {
      every above in 0..at { arrivals[above].row < one.row }
    }

    if slack >= 0 or guest.row <= row { break }
    if not was_running(rows[guest.row].spots[slot], turn: row) {
      late.push(guest)
      slack += guest.memory
    }
  }

  if slack < 0 {
    panic("only copies that came after a turn can have taken its room")
  }

  late.reverse()
  room.choose_stops(late, slack).map(guest => guest.row)
}

// Whether an arrival in a lower row was running as this turn began, and was only stopped later.
fn was_running(arrival: Spot, turn: Size) -> Bool {
  arrival is :stays(some(paused_for)) and paused_for >= turn
}
