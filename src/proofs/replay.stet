// What holds between the turns of a replay, and the lemmas behind the claims on `forecast`.
part of replay

spec fn is_by_importance(rows: [Placement]) -> Bool {
  every later in 0..rows.size {
    every earlier in 0..later {
      rows[earlier].service.importance.rank <= rows[later].service.importance.rank
    }
  }
}

spec fn is_idle(rows: [Placement]) -> Bool {
  every placed in rows {
    every slot in 0..machine_count { placed.spots[slot] is :spare }
  }
}

// The memory of the stopped copies on a machine whose turn is still to come.
spec fn pending_memory(pending: [Stop?]) -> Int {
  pending.sum(entry => if entry is some(stop) { Int(stop.memory) } else { 0 })
}

// The part of that which was stopped before this turn. Once a copy has had its own turn, it counts
// in `freed_before` instead.
spec fn pending_freed_before(turn: Int, pending: [Stop?]) -> Int {
  pending.sum(entry => if entry is some(stop) and stop.for_row < turn {
    Int(stop.memory)
  } else {
    0
  })
}

// What would be free if the stopped copies that are waiting for their turn still ran.
spec fn Cluster.unclaimed(self, slot: Slot) -> Int { @free[slot] - pending_memory(@pending[slot]) }

// A machine's lists agree with each other.
spec fn Cluster.is_tidy(self, slot: Slot) -> Bool {
  is_top_down(@guests[slot]) and is_top_down(@marked[slot]) and every guest in @marked[slot] {
    guest.may_stop
      and @guests[slot].has(guest)
      and guest.row < @pending[slot].size
      and @pending[slot][guest.row] is none
  }
}

// They also agree with the rows, when it's this one's turn.
spec fn Cluster.is_in_step(self, before: [Placement], lost: Slot?, turn: Int) -> Bool {
  every slot in 0..machine_count {
    @is_tidy(slot)
      and @free[slot] >= 0
      and @pending[slot].size == before.size
      and (every guest in @guests[slot] {
        is_guest_of(guest, before) and before[guest.row].spots[slot] is :stays(_) | :starts
      })
      and every row in 0..before.size {
        if @pending[slot][row] is some(stop) {
          stop.for_row < turn <= row
            and lost != slot
            and before[row].spots[slot] is :stays(_) | :starts
            and stop.memory == before[row].service.memory
            and yields_to(before[row].service, before[stop.for_row].service)
        }
      }
  }
}

spec fn Cluster.is_same_on(self, other: Cluster, slot: Slot) -> Bool {
  @free[slot] == other.free[slot]
    and @guests[slot] == other.guests[slot]
    and @marked[slot] == other.marked[slot]
    and @pending[slot] == other.pending[slot]
}

// Any entry that's new is for one of these stops.
spec fn is_stopped_from(before: [Stop?], stops: [Guest], for_row: Size, after: [Stop?]) -> Bool {
  after.size == before.size and every row in 0..after.size {
    after[row] == before[row] or any guest in stops {
      guest.row == row and after[row] == Stop { for_row, memory: guest.memory }
    }
  }
}

// `placed` is what the service gets from this much free memory.
spec fn is_turn(
  placed: Placement,
  previous: Placement,
  own_stops: [Stop?; machine_count],
  machines: Machines,
  lost: Slot?,
  free: [Int; machine_count],
) -> Bool {
  is_allowed(placed, machines)
    and is_explained(placed, machines, lost)
    and keeps_survivors(previous, placed)
    and (lost is none or restarts_only_what_it_lost(placed))
    and every slot in 0..machine_count {
      fits = placed.service.memory <= free[slot]
      match placed.spots[slot] {
        :stays(paused_for) =>
          own_stops[slot]?.for_row == paused_for and (paused_for is none or fits)
        :stopped(row) => own_stops[slot]?.for_row == row and not fits
        :starts | :spare => fits and is_open(placed.service, machines, slot)
        :blocked(:no_room(offered)) =>
          offered == free[slot] and is_open(placed.service, machines, slot)
        else => true
      }
    }
}

spec fn is_open(service: Service, machines: Machines, slot: Slot) -> Bool {
  service.preferences[slot] is not :forbidden
    and every device in service.hardware { is_attached(machines[slot], device) }
}

// At its second try, the service takes each machine where room was made, and that brings it up.
proof fn comes_up(
  previous: Placement,
  own_stops: [Stop?; machine_count],
  machines: Machines,
  lost: Slot?,
  first: Placement,
  free: [Int; machine_count],
  stops: Guests,
  second: Placement,
  more_free: [Int; machine_count],
) {
  require lost is not none
  require is_turn(first, previous, own_stops, machines, lost, free)
  require is_turn(second, previous, own_stops, machines, lost, more_free)
  require every slot in 0..machine_count {
    if stops[slot].is_empty() {
      more_free[slot] == free[slot]
    } else {
      first.spots[slot].lacks_room() and more_free[slot] >= first.service.memory
    }
  }

  require is_down(first), copies_needed(first.service) <= ran_before(first.spots)
  require first.running() + stops.count(guests => not guests.is_empty())
    == copies_needed(first.service)
  claim every slot in 0..machine_count { stops[slot].is_empty() or depends_on(second, slot) }
}

// `quotes_free_at_turn` for the rows that are done, while some stopped copies still wait for their
// turn.
spec fn quote_free_so_far(
  machines: Machines,
  before: [Placement],
  done: [Placement],
  pending: [Stop?],
  slot: Slot,
) -> Bool {
  done.size <= before.size and every row in 0..done.size {
    if done[row].spots[slot] is :blocked(:no_room(free)) {
      free
        == room_without_stops(machines, before, done, row, slot)
          + freed_before(row, done[row..], slot)
          + pending_freed_before(row, pending)
    }
  }
}

// A turn moves the service's own stop from the waiting ones to its row, so each is counted once.
proof fn stays_exact(
  machines: Machines,
  before: [Placement],
  done: [Placement],
  next: Placement,
  pending: [Stop?],
  later_pending: [Stop?],
  slot: Slot,
) {
  require done.size < before.size, quote_free_so_far(machines, before, done, pending, slot)
  require every entry in pending {
    if entry is some(stop) { stop.for_row < done.size }
  }

  require if next.spots[slot] is :blocked(:no_room(free)) {
    free
      == machines[slot].memory
        - used(done, slot)
        - used(before[done.size..], slot)
        + pending_memory(pending)
  }

  require every turn in 0..=done.size {
    pending_freed_before(turn, later_pending) + freed_before(turn, [next], slot)
      == pending_freed_before(turn, pending)
  }

  claim quote_free_so_far(machines, before, done + [next], later_pending, slot)

  prove pending_freed_before(done.size, pending) == pending_memory(pending)
}

// Nothing runs before the normal day, so only the rows above a service have taken memory.
proof fn starts_from_nothing(normal: Scenario, idle: [Placement]) {
  require is_idle(idle), is_replay_of(normal, normal.machines, idle)
  claim every row, placed in normal.placements {
    every slot in 0..machine_count {
      if placed.spots[slot] is :blocked(:no_room(free)) {
        free == normal.machines[slot].memory - used(normal.placements[..row], slot)
      }
    }
  }

  prove every row in 0..idle.size {
    every slot in 0..machine_count { used(idle[row..], slot) == 0 }
  }

  prove every placed in normal.placements {
    every slot in 0..machine_count { gave_way_to(placed.spots[slot]) is none }
  }

  prove every row in 0..idle.size {
    every slot in 0..machine_count { freed_before(row, normal.placements[row..], slot) == 0 }
  }
}
