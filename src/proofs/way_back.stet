// What holds between the steps of the way back.
part of way_back

spec fn restarted(rows: [Placement], slot: Slot) -> Int {
  rows.sum(placed => if placed.spots[slot] is :starts { Int(placed.service.memory) } else { 0 })
}

// The memory of the copies that have to come back to a machine.
spec fn away(rows: [Placement], slot: Slot) -> Int {
  rows.sum(placed => if placed.spots[slot] is :lost | :stopped(_) {
    Int(placed.service.memory)
  } else {
    0
  })
}

// Without the restarted copies, and with those that are away, a machine holds what it did before.
proof fn room_for_all(rows: [Placement]) {
  claim every slot in 0..machine_count {
    used(rows, slot) - restarted(rows, slot) + away(rows, slot) == used_before(rows, slot)
  }
}

// What would be free if every restarted copy were stopped.
spec fn Way.room(self, slot: Slot) -> Int { @free[slot] + total(@visitors[slot]) }

spec fn is_visitor(guest: Guest, rows: [Placement], slot: Slot) -> Bool {
  guest.row < rows.size
    and rows[guest.row].spots[slot] is :starts
    and guest.memory == rows[guest.row].service.memory
}

// The steps so far are sound, and lead from the outage to these machines.
spec fn Way.is_true_to(self, outage: Scenario) -> Bool {
  rows = outage.placements
  is_in_order(@steps)
    and (every step in @steps { step.row < rows.size })
    and every slot in 0..machine_count {
      is_top_down(@visitors[slot])
        and (every visitor in @visitors[slot] { is_visitor(visitor, rows, slot) })
        and (every visitor in @visitors[slot] {
          every step in @steps { step.action is :stop or step.row < visitor.row }
        })
        and @free[slot] >= 0
        and @free[slot] == outage.free[slot] - added(@steps, rows, slot)
        and (every done in 0..=@steps.size {
          added(@steps[..done], rows, slot) <= outage.free[slot]
        })
        and every row in 0..rows.size {
          times(@steps, :stop, row, slot)
            == one_if(rows[row].spots[slot] is :starts and not has_row(@visitors[slot], row))
        }
    }
}

spec fn Way.has_only_visitors_below(self, row: Int) -> Bool {
  every slot in 0..machine_count {
    every visitor in @visitors[slot] { visitor.row > row }
  }
}

spec fn is_before(row: Int, slot: Int, next_row: Int, next_slot: Int) -> Bool {
  row < next_row or (row == next_row and slot < next_slot)
}

// Just the copies before this row and machine are home, and their services' restarts have stopped.
spec fn Way.has_reached(self, rows: [Placement], next_row: Int, next_slot: Int) -> Bool {
  (every step in @steps {
    step.action is :stop or is_before(step.row, step.slot, next_row, next_slot)
  })
    and (every slot in 0..machine_count {
      every visitor in @visitors[slot] { visitor.row >= next_row }
    })
    and every slot in 0..machine_count {
      every row in 0..rows.size {
        is_home =
          rows[row].spots[slot] is :lost | :stopped(_) and is_before(row, slot, next_row, next_slot)
        times(@steps, :start, row, slot) == one_if(is_home)
      }
    }
}

// Only stops have been added since then.
spec fn Way.follows(self, earlier: Way) -> Bool {
  (every step in @steps { step.action is :stop or earlier.steps.has(step) })
    and every slot in 0..machine_count {
      @room(slot) == earlier.room(slot)
        and @free[slot] >= earlier.free[slot]
        and (every visitor in @visitors[slot] { earlier.visitors[slot].has(visitor) })
        and every row: Int {
          times(@steps, :start, row, slot) == times(earlier.steps, :start, row, slot)
        }
    }
}
