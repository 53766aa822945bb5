// One service's turn in a replay, and the machines as they are between turns.
part of replay

data Stop { for_row: Size, memory: Megabytes }

// The machines between one turn and the next.
type Cluster {
  free: [Int; machine_count],
  // The copies that were running at the start and haven't been stopped, and the marked ones among
  // them. With these, a turn needn't look at every row.
  guests: Guests,
  marked: Guests,
  // By machine and then by row, the stopped copies whose turn is still to come.
  pending: [List<Stop?>; machine_count],
  advice: Map<Size, advice.Rows> = Map(),  // by row, as at its turn
}

fn Cluster.new(before: [Placement], free: [Int; machine_count]) -> Cluster {
  proved require every slot in 0..machine_count { free[slot] >= 0 }
  claim every lost: Slot? { result.is_in_step(before, lost, 0) }
  claim every slot in 0..machine_count { result.unclaimed(slot) == free[slot] }

  guests = per_machine(slot => room.guests_on(before, slot, spot => spot.is_running()))
  marked = per_machine(slot => room.marked_among(guests[slot]))
  Cluster { free, guests, marked, pending: per_machine(_ => List.filled(before.size, none)) }
}

// The service takes the free room that it can, and then makes room if it would still be down.
fn Cluster.take_turn(
  edit self,
  before: [Placement],
  row: Size,
  machines: Machines,
  lost: Slot?,
) -> Placement {
  proved require row < before.size and @is_in_step(before, lost, row)
  proved require is_allowed(before[row], machines) and is_by_importance(before)
  proved require if lost is none { is_idle(before) }
  claim @is_in_step(before, lost, row + 1)
  claim is_allowed(result, machines) and is_explained(result, machines, lost)
  claim keeps_survivors(before[row], result)
  claim if lost is not none { restarts_only_what_it_lost(result) }
  claim every slot in 0..machine_count {
    @unclaimed(slot) + held(result, slot) == (old self).unclaimed(slot) + held(before[row], slot)
  }

  claim every slot in 0..machine_count {
    (if result.spots[slot] is :blocked(:no_room(offered)) { offered == (old @free)[slot] })
      and gave_way_to(result.spots[slot]) == (old @pending)[slot][row]?.for_row
  }

  // The stops that it makes change nothing that an earlier turn counted.
  claim every slot in 0..machine_count {
    every turn in 0..=row {
      pending_freed_before(turn, @pending[slot]) + freed_before(turn, [result], slot)
        == pending_freed_before(turn, (old @pending)[slot])
    }
  }

  claim every slot in 0..machine_count {
    every later in 0..before.size {
      if @pending[slot][later] is some(stop) and (old @pending)[slot][later] != stop {
        stop.for_row == row
          and depends_on(result, slot)
          and (old @free)[slot] < result.service.memory
      }
    }
  }

  own_stops = @remove_pending(row)
  prove @is_in_step(before, lost, row + 1)
  var placed = try_turn(before[row], own_stops, machines, lost, @free)
  if room.stops_for(placed, @free, @marked) is some(stops) {
    spec first = placed
    spec free = @free
    @make_room(stops, before, row, lost)
    placed = try_turn(before[row], own_stops, machines, lost, @free)
    proof comes_up(before[row], own_stops, machines, lost, first, free, stops, placed, @free)
  } else if advice.at_turn(placed, @free, @guests) is some(rows) {
    @advice[row] = rows
  }

  take_memory(placed, edit @free)
  placed
}

// The row's turn has come, so its stopped copies are no longer pending. Returns their stops.
fn Cluster.remove_pending(edit self, row: Size) -> [Stop?; machine_count] {
  proved require every slot in 0..machine_count { row < @pending[slot].size }
  claim @free == old @free and @guests == old @guests and @marked == old @marked
  claim every slot in 0..machine_count {
    result[slot] == (old @pending)[slot][row]
      and @pending[slot] == (old @pending)[slot].with_item_at(row, none)
      and @unclaimed(slot) == (old self).unclaimed(slot) + pending_memory([result[slot]])
  }

  per_machine(slot => @pending[slot][row].take())
}

// What the service gets from the room that's free now.
fn try_turn(
  previous: Placement,
  own_stops: [Stop?; machine_count],
  machines: Machines,
  lost: Slot?,
  free: [Int; machine_count],
) -> Placement {
  proved require is_allowed(previous, machines)
  proved require every slot in 0..machine_count {
    if own_stops[slot] is not none { lost is not none }
  }

  claim is_turn(result, previous, own_stops, machines, lost, free)

  sites = per_machine(slot => Site {
    machine: machines[slot],
    is_unplugged: lost == slot,
    had_copy: previous.spots[slot].is_running(),
    stopped_for: own_stops[slot]?.for_row,
    free: free[slot],
  })

  Placement { service: previous.service, spots: place(previous.service, sites) }
}

fn Cluster.make_room(edit self, stops: Guests, before: [Placement], row: Size, lost: Slot?) {
  proved require row < before.size
    and is_by_importance(before)
    and @is_in_step(before, lost, row + 1)
  proved require every slot in 0..machine_count {
    are_lesser(stops[slot], @marked[slot], before[row].service.importance)
      and (stops[slot].is_empty() or lost != slot)
  }

  claim @is_in_step(before, lost, row + 1)
  claim every slot in 0..machine_count {
    @free[slot] == (old @free)[slot] + total(stops[slot])
      and @unclaimed(slot) == (old self).unclaimed(slot)
      and is_stopped_from((old @pending)[slot], stops[slot], row, @pending[slot])
  }

  claim every slot in 0..machine_count {
    every turn in 0..=row {
      pending_freed_before(turn, @pending[slot]) == pending_freed_before(turn, (old @pending)[slot])
    }
  }

  for slot in 0..machine_count {
    invariant every later in slot..machine_count { @is_same_on(old self, later) }
    invariant every done in 0..slot {
      @free[done] == (old @free)[done] + total(stops[done])
        and @unclaimed(done) == (old self).unclaimed(done)
    }

    @stop(slot, stops[slot], row)
  }
}

fn Cluster.stop(edit self, slot: Slot, stops: [Guest], for_row: Size) {
  proved require @is_tidy(slot) and is_top_down(stops)
  proved require every guest in stops { @marked[slot].has(guest) }
  claim @is_tidy(slot) and every guest in @marked[slot] { (old @marked)[slot].has(guest) }
  claim @free[slot] == (old @free)[slot] + total(stops)
    and @unclaimed(slot) == (old self).unclaimed(slot)
  claim is_stopped_from((old @pending)[slot], stops, for_row, @pending[slot])
  claim every turn in 0..=for_row {
    pending_freed_before(turn, @pending[slot]) == pending_freed_before(turn, (old @pending)[slot])
  }

  claim every other in 0..machine_count { other == slot or @is_same_on(old self, other) }

  for at, guest in stops {
    invariant @is_tidy(slot) and every kept in @marked[slot] { (old @marked)[slot].has(kept) }
    invariant every later in at..stops.size { @marked[slot].has(stops[later]) }
    invariant @free[slot] == (old @free)[slot] + total(stops[..at])
      and @unclaimed(slot) == (old self).unclaimed(slot)

    @pending[slot][guest.row] = Stop { for_row, memory: guest.memory }
    @free[slot] += guest.memory
    room.remove(edit @guests[slot], guest)
    room.remove(edit @marked[slot], guest)
  }
}

fn take_memory(placed: Placement, edit free: [Int; machine_count]) {
  claim every slot in 0..machine_count {
    free[slot]
      == (old free)[slot] + match placed.spots[slot] {
        :starts | :stays(some(_)) => -placed.service.memory
        :lost => placed.service.memory
        else => 0
      }
  }

  for slot in 0..machine_count {
    match placed.spots[slot] {
      :starts | :stays(some(_)) => free[slot] -= placed.service.memory
      :lost => free[slot] += placed.service.memory
      :stays(none) | :stopped(_) | :spare | :blocked(_) => {}
    }
  }
}
