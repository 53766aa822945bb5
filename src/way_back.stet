// The steps from the end of an outage to a normal day, once the lost machine is plugged in again.
import ./placement { Placement }
import ./replay { Scenario }
import ./room { Guest, Guests }
import ./sheet { Slot, all_slots, machine_count, per_machine }

pub table Action | verb: Str {
  stop           | "Stop"
  start          | "Start"
}

pub data Step { action: Action, row: Size, slot: Slot }

// Starts each copy that was lost or stopped, from the top row down. A copy that was restarted runs
// until its own service starts, or until an earlier row needs its room.
pub fn steps(outage: Scenario) -> List<Step> {
  rows = outage.placements
  var way = Way { free: outage.free, visitors: per_machine(slot => visitors_on(rows, slot)) }
  for row, placed in rows {
    for slot in all_slots {
      if placed.spots[slot].is_displaced() { way.bring_home(row, placed.service.memory, slot) }
    }
  }

  way.steps
}

// The steps so far, and the machines as they leave them.
type Way {
  steps: List<Step> = [],
  free: [Int; machine_count],
  visitors: Guests,  // the restarted copies that still run
}

fn visitors_on(rows: [Placement], slot: Slot) -> List<Guest> {
  var visitors = List<Guest>()
  for row, placed in rows {
    if placed.spots[slot] is :starts { visitors.push(Guest(row, placed.service)) }
  }

  visitors
}

// The stops go from the bottom row up, so that the most important service is off most briefly.
fn Way.bring_home(edit self, row: Size, memory: Int, slot: Slot) {
  if @free[slot] < memory {
    in_the_way = room.stops_to_free(@visitors[slot], memory - @free[slot], _ => true)
    for visitor in reverse in_the_way { @stop(visitor, slot) }
  }

  for other in all_slots {
    if @visitors[other].first() is some(own) and own.row == row { @stop(own, other) }
  }

  @steps.push(Step { action: :start, row, slot })
  @free[slot] -= memory
}

fn Way.stop(edit self, visitor: Guest, slot: Slot) {
  @steps.push(Step { action: :stop, row: visitor.row, slot })
  @free[slot] += visitor.memory
  room.remove(edit @visitors[slot], visitor)
}
