// The lemmas behind the claims on a replay.
part of replay

// At its second try, the service takes each machine where room was made, and that brings it up.
proof fn comes_up(
  previous: Placement,
  own_stops: [Stop?; machine_count],
  machines: Machines,
  lost: Slot?,
  first: Placement,
  free: [Int; machine_count],
  stops: Guests,
  second: Placement,
  more_free: [Int; machine_count],
) {
  require lost is not none
  require is_turn(first, previous, own_stops, machines, lost, free)
  require is_turn(second, previous, own_stops, machines, lost, more_free)
  require every slot in 0..machine_count {
    if stops[slot].is_empty() {
      more_free[slot] == free[slot]
    } else {
      first.spots[slot].lacks_room() and more_free[slot] >= first.service.memory
    }
  }

  require is_down(first), copies_needed(first.service) <= ran_before(first.spots)
  require first.running() + stops.count(guests => not guests.is_empty())
    == copies_needed(first.service)
  claim every slot in 0..machine_count { stops[slot].is_empty() or depends_on(second, slot) }
}

// A turn moves the service's own stop from the waiting ones to its row, so each is counted once.
proof fn stays_exact(
  machines: Machines,
  before: [Placement],
  done: [Placement],
  next: Placement,
  pending: [Stop?],
  later_pending: [Stop?],
  slot: Slot,
) {
  require done.size < before.size, quote_free_so_far(machines, before, done, pending, slot)
  require every entry in pending {
    if entry is some(stop) { stop.for_row < done.size }
  }

  require if next.spots[slot] is :blocked(:no_room(free)) {
    free
      == machines[slot].memory
        - used(done, slot)
        - used(before[done.size..], slot)
        + pending_memory(pending)
  }

  require every turn in 0..=done.size {
    pending_freed_before(turn, later_pending) + freed_before(turn, [next], slot)
      == pending_freed_before(turn, pending)
  }

  claim quote_free_so_far(machines, before, done + [next], later_pending, slot)

  prove pending_freed_before(done.size, pending) == pending_memory(pending)
}

// Nothing runs before the normal day, so only the rows above a service have taken memory.
proof fn starts_from_nothing(normal: Scenario, idle: [Placement]) {
  require is_idle(idle), is_replay_of(normal, normal.machines, idle)
  claim every row, placed in normal.placements {
    every slot in 0..machine_count {
      if placed.spots[slot] is :blocked(:no_room(free)) {
        free == normal.machines[slot].memory - used(normal.placements[..row], slot)
      }
    }
  }

  prove every row in 0..idle.size {
    every slot in 0..machine_count { used(idle[row..], slot) == 0 }
  }

  prove every placed in normal.placements {
    every slot in 0..machine_count { gave_way_to(placed.spots[slot]) is none }
  }

  prove every row in 0..idle.size {
    every slot in 0..machine_count { freed_before(row, normal.placements[row..], slot) == 0 }
  }
}
