// The steps from the end of an outage to a normal day, once the lost machine is plugged in again.
part proofs/way_back

import ./placement { Placement }
import ./replay { Scenario, forecast, restarts_only_what_it_lost, used, used_before }
import ./room { Guest, Guests, has_row, is_top_down, total }
import ./sheet { Sheet, Slot, machine_count, per_machine }

pub table Action | verb: Str {
  stop           | "Stop"
  start          | "Start"
}

pub data Step { action: Action, row: Size, slot: Slot }

// Starts each copy that was lost or stopped, from the top row down. A copy that was restarted runs
// until its own service starts, or until an earlier row needs its room.
pub fn steps(outage: Scenario) -> List<Step> {
  proved require outage.lost is not none
  claim every step in result { step.row < outage.placements.size }
  claim every row, placed in outage.placements {
    every slot in 0..machine_count {
      times(result, :stop, row, slot) == one_if(placed.spots[slot] is :starts)
        and times(result, :start, row, slot) == one_if(placed.spots[slot] is :lost | :stopped(_))
    }
  }

  claim is_in_order(result)

  // No machine is over its memory after any step.
  claim every slot in 0..machine_count {
    every done in 0..=result.size {
      used(outage.placements, slot) + added(result[..done], outage.placements, slot)
        <= outage.machines[slot].memory
    }
  }

  rows = outage.placements
  visitors = per_machine(slot => room.guests_on(rows, slot, spot => spot is :starts))
  var way = Way { free: outage.free, visitors }
  proof room_for_all(rows)
  for row, placed in rows {
    invariant way.is_true_to(outage) and way.has_reached(rows, row, 0)
    invariant every slot in 0..machine_count { way.room(slot) >= away(rows[row..], slot) }

    for slot in 0..machine_count {
      invariant way.is_true_to(outage) and way.has_reached(rows, row, slot)
      invariant every done in 0..slot {
        if placed.spots[done].is_displaced() { way.has_only_visitors_below(row) }
      }

      invariant every other in 0..machine_count {
        way.room(other) >= away(rows[if other < slot { row + 1 } else { row }..], other)
      }

      if placed.spots[slot].is_displaced() { way.bring_home(outage, row, slot) }
    }

    // A service that restarted a copy had one to bring home, so that restart has been stopped.
    prove restarts_only_what_it_lost(placed)
    prove if placed.spots.has(:starts) { way.has_only_visitors_below(row) }
    prove way.has_only_visitors_below(row)
  }

  way.steps
}

pub proof fn ends_as_a_normal_day(sheet: Sheet, lost: Slot) {
  claim if forecast(sheet) returns whole {
    if steps(whole.outages[lost]) returns taken {
      leads_to(whole.normal, whole.outages[lost], taken)
    }
  }
}

// The steps so far, and the machines as they leave them.
type Way {
  steps: List<Step> = [],
  free: [Int; machine_count],
  visitors: Guests,  // the restarted copies that still run
}

// The stops go from the bottom row up, so that the most important service is off most briefly.
fn Way.bring_home(edit self, outage: Scenario, row: Size, slot: Slot) {
  proved require row < outage.placements.size
    and outage.placements[row].spots[slot] is :lost | :stopped(_)
  proved require @is_true_to(outage) and @has_reached(outage.placements, row, slot)
  proved require @room(slot) >= outage.placements[row].service.memory
  claim @is_true_to(outage) and @has_reached(outage.placements, row, slot + 1)
  claim @has_only_visitors_below(row)
  claim every other in 0..machine_count {
    @room(other)
      == (old self).room(other)
        - if other == slot { outage.placements[row].service.memory } else { 0 }
  }

  memory = outage.placements[row].service.memory
  if @free[slot] < memory {
    in_the_way = room.stops_to_free(@visitors[slot], memory - @free[slot])
    for at, visitor in reverse in_the_way {
      invariant @is_true_to(outage) and @follows(old self)
      invariant @free[slot] == (old @free)[slot] + total(in_the_way[at..])
      invariant every earlier in 0..at { @visitors[slot].has(in_the_way[earlier]) }

      @stop(visitor, slot, proof_only(outage))
    }
  }

  for other in 0..machine_count {
    invariant @is_true_to(outage) and @follows(old self) and @free[slot] >= memory
    invariant every done in 0..other {
      every visitor in @visitors[done] { visitor.row > row }
    }

    if @visitors[other].first() is some(own) and own.row == row {
      @stop(own, other, proof_only(outage))
    }
  }

  @start(outage, row, slot)
}

fn Way.start(edit self, outage: Scenario, row: Size, slot: Slot) {
  proved require row < outage.placements.size
    and outage.placements[row].spots[slot] is :lost | :stopped(_)
  proved require @is_true_to(outage) and @has_reached(outage.placements, row, slot)
  proved require @free[slot] >= outage.placements[row].service.memory
  proved require @has_only_visitors_below(row)
  claim @is_true_to(outage) and @has_reached(outage.placements, row, slot + 1)
  claim @visitors == old @visitors
    and @free
      == (old @free).with_item_at(slot, (old @free)[slot] - outage.placements[row].service.memory)

  @steps.push(Step { action: :start, row, slot })
  @free[slot] -= outage.placements[row].service.memory
}

fn Way.stop(edit self, visitor: Guest, slot: Slot, outage: ProofOnly<Scenario>) {
  proved require @is_true_to(outage) and @visitors[slot].has(visitor)
  claim @is_true_to(outage) and @follows(old self)
  claim @free[slot] == (old @free)[slot] + visitor.memory
  claim every guest: Guest {
    @visitors[slot].has(guest) == ((old @visitors)[slot].has(guest) and guest.row != visitor.row)
  }

  @steps.push(Step { action: :stop, row: visitor.row, slot })
  @free[slot] += visitor.memory
  room.remove(edit @visitors[slot], visitor)
}

// The rest of this file defines the terms that the claims use.

// After the last step, the copies that run are those of a normal day. One that ends the outage
// where it began gets no step.
spec fn leads_to(normal: Scenario, outage: Scenario, taken: [Step]) -> Bool {
  normal.placements.size == outage.placements.size and every row, placed in outage.placements {
    every slot in 0..machine_count {
      runs = placed.spots[slot] is :stays(_) | :starts
      usually_runs = normal.placements[row].spots[slot] is :stays(_) | :starts
      times(taken, :stop, row, slot) == one_if(runs and not usually_runs)
        and times(taken, :start, row, slot) == one_if(usually_runs and not runs)
    }
  }
}

spec fn one_if(holds: Bool) -> Int {
  if holds { 1 } else { 0 }
}

spec fn times(taken: [Step], action: Action, row: Int, slot: Slot) -> Int {
  taken.count(step => step.action == action and step.row == row and step.slot == slot)
}

// After a start, the steps are for the rows below it, or start that service on a later machine.
spec fn is_in_order(taken: [Step]) -> Bool {
  every later in 0..taken.size {
    every earlier in 0..later {
      if taken[earlier].action is :start {
        taken[earlier].row < taken[later].row
          or (taken[earlier].row == taken[later].row
            and taken[later].action is :start
            and taken[earlier].slot < taken[later].slot)
      }
    }
  }
}

// The memory that the steps start on a machine, less what they stop there.
spec fn added(taken: [Step], rows: [Placement], slot: Slot) -> Int {
  taken.sum(step => if step.slot == slot and rows.get(step.row) is some(placed) {
    if step.action is :start { Int(placed.service.memory) } else { -placed.service.memory }
  } else {
    0
  })
}
