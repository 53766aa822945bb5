// The terms that the claims on a replay use: first those for a finished scenario, then those for
// stopped memory, and then what holds between turns.
part of replay

// A finished scenario.

spec fn held(placed: Placement, slot: Slot) -> Int {
  if placed.spots[slot] is :stays(_) | :starts { placed.service.memory } else { 0 }
}

pub spec fn used(placements: [Placement], slot: Slot) -> Int {
  placements.sum(placed => held(placed, slot))
}

// In an outage, the memory that was in use on a normal day.
pub spec fn used_before(placements: [Placement], slot: Slot) -> Int {
  placements.sum(placed => if placed.spots[slot] is :stays(_) | :lost | :stopped(_) {
    Int(placed.service.memory)
  } else {
    0
  })
}

// The service has no copy too many, and none on a machine that's marked x or lacks its hardware.
spec fn is_allowed(placed: Placement, machines: Machines) -> Bool {
  placed.running() <= placed.service.copies and every slot in 0..machine_count {
    if placed.spots[slot] is :stays(_) | :starts {
      placed.service.preferences[slot] is not :forbidden
        and every device in placed.service.hardware { is_attached(machines[slot], device) }
    }
  }
}

// Nothing runs on the lost machine. A service that's short of a copy has a true reason for every
// machine that doesn't run it.
spec fn is_explained(placed: Placement, machines: Machines, lost: Slot?) -> Bool {
  every slot in 0..machine_count {
    match placed.spots[slot] {
      :stays(_) | :starts => lost != slot
      :stopped(_) => lost is not none and lost != slot
      :spare => lost != slot
        and placed.running()
          == if lost is none { placed.service.copies } else { ran_before(placed.spots) }
      :lost | :blocked(:unplugged) => lost == slot
      :blocked(:forbidden) => placed.service.preferences[slot] is :forbidden
      :blocked(:lacks(device)) => placed.service.hardware.any(needed => needed == device)
        and not is_attached(machines[slot], device)
      :blocked(:no_room(free)) => lost != slot and free < placed.service.memory
    }
  }
}

spec fn finds_no_more_room(placed: Placement, slot: Slot, free: Int) -> Bool {
  if placed.spots[slot] is :blocked(:no_room(_)) { free < placed.service.memory }
}

// So it has no more copies than on a normal day.
pub spec fn restarts_only_what_it_lost(placed: Placement) -> Bool {
  placed.spots.count(spot => spot is :starts)
    <= placed.spots.count(spot => spot is :lost | :stopped(_))
}

spec fn is_replay_of(after: Scenario, machines: Machines, before: [Placement]) -> Bool {
  after.machines == machines
    and after.placements.size == before.size
    and (every row in 0..before.size { keeps_survivors(before[row], after.placements[row]) })
    and (every row in 0..before.size {
      quotes_free_at_turn(machines, before, after.placements, row)
    })
    and every row in 0..before.size { is_stopped_fairly(machines, before, after.placements, row) }
}

// The copies that were running stay where they were, unless their machine is lost or they're
// stopped.
spec fn keeps_survivors(before: Placement, after: Placement) -> Bool {
  after.service == before.service and every slot in 0..machine_count {
    (after.spots[slot] is :stays(_) | :lost | :stopped(_))
      == (before.spots[slot] is :stays(_) | :starts)
  }
}

// All the memory but what the rows above have now, and what was running already.
spec fn room_without_stops(
  machines: Machines,
  before: [Placement],
  after: [Placement],
  row: Int,
  slot: Slot,
) -> Int {
  machines[slot].memory - used(after[..row], slot) - used(before[row..], slot)
}

// A service that finds no room was offered all of that, so no row below it was started in room that
// it could have had. It's told exactly that much, and what the stops before its turn had freed.
spec fn quotes_free_at_turn(
  machines: Machines,
  before: [Placement],
  after: [Placement],
  row: Int,
) -> Bool {
  every slot in 0..machine_count {
    if after[row].spots[slot] is :blocked(:no_room(free)) {
      free
        == room_without_stops(machines, before, after, row, slot)
          + freed_before(row, after[row..], slot)
    }
  }
}

// A copy is stopped only if it's marked, and only for a more important service that needed the
// room. That goes for one that later went back, too.
spec fn is_stopped_fairly(
  machines: Machines,
  before: [Placement],
  after: [Placement],
  row: Int,
) -> Bool {
  every slot in 0..machine_count {
    if gave_way_to(after[row].spots[slot]) is some(for_row) {
      for_row < row
        and yields_to(before[row].service, before[for_row].service)
        and needed_room(machines, before, after, for_row, slot)
    }
  }
}

spec fn yields_to(service: Service, other: Service) -> Bool {
  service.may_stop and other.importance.rank < service.importance.rank
}

spec fn needed_room(
  machines: Machines,
  before: [Placement],
  after: [Placement],
  row: Int,
  slot: Slot,
) -> Bool {
  depends_on(after[row], slot)
    and room_without_stops(machines, before, after, row, slot) < after[row].service.memory
}

// The service is up, and would be down without its copy on this machine. No other had free room.
spec fn depends_on(placed: Placement, slot: Slot) -> Bool {
  others = placed.spots.count(spot => spot is :stays(_) | :starts) - 1
  placed.spots[slot] is :stays(_) | :starts
    and not is_down(placed)
    and (others == 0 or (placed.service.needs_majority and 2 * others <= placed.service.copies))
    and not placed.spots.has(:spare)
}

// Stopped memory. A copy counts in the first two sums once it has had its own turn, and in the last
// two until then.

// The row that a copy was stopped for, even if it went back at its own turn.
spec fn gave_way_to(spot: Spot) -> Size? {
  match spot {
    :stopped(for_row) => for_row
    :stays(paused_for) => paused_for
    else => none
  }
}

// The memory of those rows' copies that are stopped on a machine, and haven't gone back.
spec fn left_stopped(rows: [Placement], slot: Slot) -> Int {
  rows.sum(placed => if placed.spots[slot] is :stopped(_) { Int(placed.service.memory) } else { 0 })
}

// The memory of those that were stopped before this turn, whether or not they went back.
spec fn freed_before(turn: Int, rows: [Placement], slot: Slot) -> Int {
  rows.sum(placed => if gave_way_to(placed.spots[slot]) is some(for_row) and for_row < turn {
    Int(placed.service.memory)
  } else {
    0
  })
}

// The memory of the stopped copies on a machine whose turn is still to come.
spec fn pending_memory(pending: [Stop?]) -> Int {
  pending.sum(entry => if entry is some(stop) { Int(stop.memory) } else { 0 })
}

// The part of that which was stopped before this turn.
spec fn pending_freed_before(turn: Int, pending: [Stop?]) -> Int {
  pending.sum(entry => if entry is some(stop) and stop.for_row < turn {
    Int(stop.memory)
  } else {
    0
  })
}

// Between turns.

spec fn is_by_importance(rows: [Placement]) -> Bool {
  every later in 0..rows.size {
    every earlier in 0..later {
      rows[earlier].service.importance.rank <= rows[later].service.importance.rank
    }
  }
}

spec fn is_idle(rows: [Placement]) -> Bool {
  every placed in rows {
    every slot in 0..machine_count { placed.spots[slot] is :spare }
  }
}

// What would be free if the stopped copies that are waiting for their turn still ran.
spec fn Cluster.unclaimed(self, slot: Slot) -> Int { @free[slot] - pending_memory(@pending[slot]) }

// A machine's lists agree with each other.
spec fn Cluster.is_tidy(self, slot: Slot) -> Bool {
  is_top_down(@guests[slot]) and is_top_down(@marked[slot]) and every guest in @marked[slot] {
    guest.may_stop
      and @guests[slot].has(guest)
      and guest.row < @pending[slot].size
      and @pending[slot][guest.row] is none
  }
}

// They also agree with the rows, when it's this one's turn.
spec fn Cluster.is_in_step(self, before: [Placement], lost: Slot?, turn: Int) -> Bool {
  every slot in 0..machine_count {
    @is_tidy(slot)
      and @free[slot] >= 0
      and @pending[slot].size == before.size
      and (every guest in @marked[slot] {
        is_guest_of(guest, before) and before[guest.row].spots[slot] is :stays(_) | :starts
      })
      and every row in 0..before.size {
        if @pending[slot][row] is some(stop) {
          stop.for_row < turn <= row
            and lost != slot
            and before[row].spots[slot] is :stays(_) | :starts
            and stop.memory == before[row].service.memory
            and yields_to(before[row].service, before[stop.for_row].service)
        }
      }
  }
}

spec fn Cluster.is_same_on(self, other: Cluster, slot: Slot) -> Bool {
  @free[slot] == other.free[slot]
    and @guests[slot] == other.guests[slot]
    and @marked[slot] == other.marked[slot]
    and @pending[slot] == other.pending[slot]
}

// Any entry that's new is for one of these stops.
spec fn is_stopped_from(before: [Stop?], stops: [Guest], for_row: Size, after: [Stop?]) -> Bool {
  after.size == before.size and every row in 0..after.size {
    after[row] == before[row] or any guest in stops {
      guest.row == row and after[row] == Stop { for_row, memory: guest.memory }
    }
  }
}

// `placed` is what the service gets from this much free memory.
spec fn is_turn(
  placed: Placement,
  previous: Placement,
  own_stops: [Stop?; machine_count],
  machines: Machines,
  lost: Slot?,
  free: [Int; machine_count],
) -> Bool {
  is_allowed(placed, machines)
    and is_explained(placed, machines, lost)
    and keeps_survivors(previous, placed)
    and (lost is none or restarts_only_what_it_lost(placed))
    and every slot in 0..machine_count {
      fits = placed.service.memory <= free[slot]
      match placed.spots[slot] {
        :stays(paused_for) =>
          own_stops[slot]?.for_row == paused_for and (paused_for is none or fits)
        :stopped(row) => own_stops[slot]?.for_row == row and not fits
        :starts | :spare => fits and is_open(placed.service, machines, slot)
        :blocked(:no_room(offered)) =>
          offered == free[slot] and is_open(placed.service, machines, slot)
        else => true
      }
    }
}

spec fn is_open(service: Service, machines: Machines, slot: Slot) -> Bool {
  service.preferences[slot] is not :forbidden
    and every device in service.hardware { is_attached(machines[slot], device) }
}

// `quotes_free_at_turn` for the rows that are done, while some stopped copies still wait for their
// turn.
spec fn quote_free_so_far(
  machines: Machines,
  before: [Placement],
  done: [Placement],
  pending: [Stop?],
  slot: Slot,
) -> Bool {
  done.size <= before.size and every row in 0..done.size {
    if done[row].spots[slot] is :blocked(:no_room(free)) {
      free
        == room_without_stops(machines, before, done, row, slot)
          + freed_before(row, done[row..], slot)
          + pending_freed_before(row, pending)
    }
  }
}
