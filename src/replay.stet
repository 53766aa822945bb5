// Starts the whole sheet on a normal day, and then replays the loss of each machine.
part proofs/replay

import ./advice { Advice, Adviser }
import ./memory { Megabytes }
import ./placement { Placement, Site, Spot, copies_needed, is_down, place, ran_before }
import ./room { Guest, Guests, are_lesser, is_guest_of, is_top_down, total }
import ./sheet { Machines, Service, Sheet, Slot, is_attached, machine_count, per_machine }

// The cluster once everything that can start has started. It has a placement for each of the
// sheet's rows. `lost` is none on a normal day.
pub type Scenario {
  pub readonly machines: Machines,
  pub readonly lost: Slot?,
  pub readonly placements: List<Placement>,
  pub readonly free: [Int; machine_count],
  adviser: Adviser,
}
  // No machine is given more than its memory, and what's shown as free is the rest.
  claim every slot in 0..machine_count {
    used(@placements, slot) + @free[slot] == @machines[slot].memory and @free[slot] >= 0
  }
  claim every slot in 0..machine_count { used_before(@placements, slot) <= @machines[slot].memory }
  // An outage starts a copy only in place of one that was on the lost machine or was stopped.
  claim if @lost is not none {
    every placed in @placements { restarts_only_what_it_lost(placed) }
  }
  claim every placed in @placements { is_allowed(placed, @machines) }
  claim every placed in @placements { is_explained(placed, @machines, @lost) }
  // A service that's told there's no room wouldn't fit in what's free at the end, either, but for
  // the room that stops have made there.
  claim every slot in 0..machine_count {
    every placed in @placements {
      finds_no_more_room(placed, slot, @free[slot] - left_stopped(@placements, slot))
    }
  }
  claim every placed in @placements {
    every spot in placed.spots {
      if spot is :stopped(row) { row < @placements.size }
    }
  }

pub data Forecast { normal: Scenario, outages: [Scenario; machine_count] }

pub fn forecast(sheet: Sheet) -> Forecast {
  claim result.normal.lost is none and result.normal.machines == sheet.machines
  claim result.normal.placements.size == sheet.services.size
  claim every row, service in sheet.services { result.normal.placements[row].service == service }
  claim every row, placed in result.normal.placements {
    every slot in 0..machine_count {
      if placed.spots[slot] is :blocked(:no_room(free)) {
        free == sheet.machines[slot].memory - used(result.normal.placements[..row], slot)
      }
    }
  }

  claim every slot in 0..machine_count {
    result.outages[slot].lost == slot
      and is_replay_of(result.outages[slot], sheet.machines, result.normal.placements)
  }

  machines = sheet.machines
  idle = sheet.services.map(service => Placement { service, spots: [:spare, :spare, :spare] })
  normal = replay(machines, idle, per_machine(slot => Int(machines[slot].memory)), none)
  proof starts_from_nothing(normal, idle)
  outages = per_machine(slot => replay(machines, normal.placements, normal.free, slot))
  Forecast { normal, outages }
}

pub fn Forecast.scenario(self, lost: Slot?) -> read Scenario {
  claim if lost is some(slot) { result == @outages[slot] } else { result == @normal }

  if lost is some(slot) { @outages[slot] } else { @normal }
}

pub fn Scenario.down_count(self) -> Int {
  claim result == @placements.count(placed => is_down(placed))

  @placements.count(placed => placed.health() is :down)
}

// It's none unless the service is down, and stopping lesser ones could bring it up.
pub fn Scenario.advice(self, row: Size) -> Advice? { @adviser.advise(row, @placements, @free) }

// Unplugs a machine, if one is given, and lets each service in turn start the copies that it lacks.
// One that would be down may stop copies in the rows below it.
fn replay(
  machines: Machines,
  before: [Placement],
  free_before: [Int; machine_count],
  lost: Slot?,
) -> Scenario {
  proved require every placed in before { is_allowed(placed, machines) }
  proved require every slot in 0..machine_count {
    used(before, slot) + free_before[slot] == machines[slot].memory and free_before[slot] >= 0
  }

  proved require is_by_importance(before)
  proved require if lost is none { is_idle(before) }
  claim result.lost == lost and is_replay_of(result, machines, before)

  var placements = List<Placement>(), cluster = Cluster.new(before, free_before)
  placements.reserve(before.size)
  for row in 0..before.size {
    invariant placements.size == row and cluster.is_in_step(before, lost, row)
    invariant every slot in 0..machine_count {
      used(placements, slot) + used(before[row..], slot) + cluster.unclaimed(slot)
        == machines[slot].memory
    }

    invariant every slot in 0..machine_count {
      used_before(placements, slot) == used(before[..row], slot)
    }

    invariant every placed in placements { is_allowed(placed, machines) }
    invariant every placed in placements { is_explained(placed, machines, lost) }
    invariant if lost is not none {
      every placed in placements { restarts_only_what_it_lost(placed) }
    }

    invariant every done in 0..row { keeps_survivors(before[done], placements[done]) }
    invariant every slot in 0..machine_count {
      quote_free_so_far(machines, before, placements, cluster.pending[slot], slot)
    }

    invariant every slot in 0..machine_count {
      every placed in placements {
        finds_no_more_room(placed, slot, cluster.unclaimed(slot) - left_stopped(placements, slot))
      }
    }

    invariant every slot in 0..machine_count {
      every later in 0..before.size {
        if cluster.pending[slot][later] is some(stop) {
          needed_room(machines, before, placements, stop.for_row, slot)
        }
      }
    }

    invariant every done in 0..row { is_stopped_fairly(machines, before, placements, done) }

    spec pending = cluster.pending
    placed = cluster.take_turn(before, row, machines, lost)
    prove every slot in 0..machine_count {
      pending_memory(pending[slot]) >= 0 and left_stopped(placements, slot) >= 0
    }

    prove every slot in 0..machine_count {
      quote_free_so_far(machines, before, placements + [placed], cluster.pending[slot], slot)
    } by {
      stays_exact(machines, before, placements, placed, pending[slot], cluster.pending[slot], slot)
    }

    placements.push(placed)
  }

  prove every slot in 0..machine_count {
    every turn in 0..before.size { pending_freed_before(turn, cluster.pending[slot]) == 0 }
  }

  adviser = Adviser(placements, take cluster.advice)
  Scenario { machines, lost, placements, free: cluster.free, adviser }
}

data Stop { for_row: Size, memory: Megabytes }

// The machines between one turn and the next.
type Cluster {
  free: [Int; machine_count],
  // The copies that were running at the start and haven't been stopped, and the marked ones among
  // them. With these, a turn needn't look at every row.
  guests: Guests,
  marked: Guests,
  // By machine and then by row, the stopped copies whose turn is still to come.
  pending: [List<Stop?>; machine_count],
  advice: Map<Size, advice.Rows> = Map(),  // by row, as at its turn
}

fn Cluster.new(before: [Placement], free: [Int; machine_count]) -> Cluster {
  proved require every slot in 0..machine_count { free[slot] >= 0 }
  claim every lost: Slot? { result.is_in_step(before, lost, 0) }
  claim every slot in 0..machine_count { result.unclaimed(slot) == free[slot] }

  guests = per_machine(slot => room.guests_on(before, slot, spot => spot.is_running()))
  marked = per_machine(slot => room.marked_among(guests[slot]))
  Cluster { free, guests, marked, pending: per_machine(_ => List.filled(before.size, none)) }
}

// The service takes the free room that it can, and then makes room if it would still be down.
fn Cluster.take_turn(
  edit self,
  before: [Placement],
  row: Size,
  machines: Machines,
  lost: Slot?,
) -> Placement {
  proved require row < before.size and @is_in_step(before, lost, row)
  proved require is_allowed(before[row], machines) and is_by_importance(before)
  proved require if lost is none { is_idle(before) }
  claim @is_in_step(before, lost, row + 1)
  claim is_allowed(result, machines) and is_explained(result, machines, lost)
  claim keeps_survivors(before[row], result)
  claim if lost is not none { restarts_only_what_it_lost(result) }
  claim every slot in 0..machine_count {
    @unclaimed(slot) + held(result, slot) == (old self).unclaimed(slot) + held(before[row], slot)
  }

  claim every slot in 0..machine_count {
    (if result.spots[slot] is :blocked(:no_room(offered)) { offered == (old @free)[slot] })
      and gave_way_to(result.spots[slot]) == (old @pending)[slot][row]?.for_row
  }

  // The stops that it makes change nothing that an earlier turn counted.
  claim every slot in 0..machine_count {
    every turn in 0..=row {
      pending_freed_before(turn, @pending[slot]) + freed_before(turn, [result], slot)
        == pending_freed_before(turn, (old @pending)[slot])
    }
  }

  claim every slot in 0..machine_count {
    every later in 0..before.size {
      if @pending[slot][later] is some(stop) and (old @pending)[slot][later] != stop {
        stop.for_row == row
          and depends_on(result, slot)
          and (old @free)[slot] < result.service.memory
      }
    }
  }

  own_stops = @remove_pending(row)
  prove @is_in_step(before, lost, row + 1)
  var placed = try_turn(before[row], own_stops, machines, lost, @free)
  if room.stops_for(placed, @free, @marked) is some(stops) {
    spec first = placed
    spec free = @free
    @make_room(stops, before, row, lost)
    placed = try_turn(before[row], own_stops, machines, lost, @free)
    proof comes_up(before[row], own_stops, machines, lost, first, free, stops, placed, @free)
  } else if advice.at_turn(placed, @free, @guests) is some(rows) {
    @advice[row] = rows
  }

  take_memory(placed, edit @free)
  placed
}

// The row's turn has come, so its stopped copies are no longer pending. Returns their stops.
fn Cluster.remove_pending(edit self, row: Size) -> [Stop?; machine_count] {
  proved require every slot in 0..machine_count { row < @pending[slot].size }
  claim @free == old @free and @guests == old @guests and @marked == old @marked
  claim every slot in 0..machine_count {
    result[slot] == (old @pending)[slot][row]
      and @pending[slot] == (old @pending)[slot].with_item_at(row, none)
      and @unclaimed(slot) == (old self).unclaimed(slot) + pending_memory([result[slot]])
  }

  per_machine(slot => @pending[slot][row].take())
}

// What the service gets from the room that's free now.
fn try_turn(
  previous: Placement,
  own_stops: [Stop?; machine_count],
  machines: Machines,
  lost: Slot?,
  free: [Int; machine_count],
) -> Placement {
  proved require is_allowed(previous, machines)
  proved require every slot in 0..machine_count {
    if own_stops[slot] is not none { lost is not none }
  }

  claim is_turn(result, previous, own_stops, machines, lost, free)

  sites = per_machine(slot => Site {
    machine: machines[slot],
    is_unplugged: lost == slot,
    had_copy: previous.spots[slot].is_running(),
    stopped_for: own_stops[slot]?.for_row,
    free: free[slot],
  })

  Placement { service: previous.service, spots: place(previous.service, sites) }
}

fn Cluster.make_room(edit self, stops: Guests, before: [Placement], row: Size, lost: Slot?) {
  proved require row < before.size
    and is_by_importance(before)
    and @is_in_step(before, lost, row + 1)
  proved require every slot in 0..machine_count {
    are_lesser(stops[slot], @marked[slot], before[row].service.importance)
      and (stops[slot].is_empty() or lost != slot)
  }

  claim @is_in_step(before, lost, row + 1)
  claim every slot in 0..machine_count {
    @free[slot] == (old @free)[slot] + total(stops[slot])
      and @unclaimed(slot) == (old self).unclaimed(slot)
      and is_stopped_from((old @pending)[slot], stops[slot], row, @pending[slot])
  }

  claim every slot in 0..machine_count {
    every turn in 0..=row {
      pending_freed_before(turn, @pending[slot]) == pending_freed_before(turn, (old @pending)[slot])
    }
  }

  for slot in 0..machine_count { @stop(slot, stops[slot], row) }
}

fn Cluster.stop(edit self, slot: Slot, stops: [Guest], for_row: Size) {
  proved require @is_tidy(slot) and is_top_down(stops)
  proved require every guest in stops { @marked[slot].has(guest) }
  claim @is_tidy(slot) and every guest in @marked[slot] { (old @marked)[slot].has(guest) }
  claim every guest in @guests[slot] { (old @guests)[slot].has(guest) }
  claim @free[slot] == (old @free)[slot] + total(stops)
    and @unclaimed(slot) == (old self).unclaimed(slot)
  claim is_stopped_from((old @pending)[slot], stops, for_row, @pending[slot])
  claim every turn in 0..=for_row {
    pending_freed_before(turn, @pending[slot]) == pending_freed_before(turn, (old @pending)[slot])
  }

  claim every other in 0..machine_count { other == slot or @is_same_on(old self, other) }

  for at, guest in stops {
    invariant @is_tidy(slot) and every kept in @marked[slot] { (old @marked)[slot].has(kept) }
    invariant every kept in @guests[slot] { (old @guests)[slot].has(kept) }
    invariant every later in at..stops.size { @marked[slot].has(stops[later]) }
    invariant @free[slot] == (old @free)[slot] + total(stops[..at])
      and @unclaimed(slot) == (old self).unclaimed(slot)

    @pending[slot][guest.row] = Stop { for_row, memory: guest.memory }
    @free[slot] += guest.memory
    room.remove(edit @guests[slot], guest)
    room.remove(edit @marked[slot], guest)
  }
}

fn take_memory(placed: Placement, edit free: [Int; machine_count]) {
  claim every slot in 0..machine_count {
    free[slot]
      == (old free)[slot] + match placed.spots[slot] {
        :starts | :stays(some(_)) => -placed.service.memory
        :lost => placed.service.memory
        else => 0
      }
  }

  for slot in 0..machine_count {
    match placed.spots[slot] {
      :starts | :stays(some(_)) => free[slot] -= placed.service.memory
      :lost => free[slot] += placed.service.memory
      :stays(none) | :stopped(_) | :spare | :blocked(_) => {}
    }
  }
}

// The rest of this file defines the terms that the claims use.

spec fn held(placed: Placement, slot: Slot) -> Int {
  if placed.spots[slot] is :stays(_) | :starts { placed.service.memory } else { 0 }
}

pub spec fn used(placements: [Placement], slot: Slot) -> Int {
  placements.sum(placed => held(placed, slot))
}

// In an outage, the memory that was in use on a normal day.
pub spec fn used_before(placements: [Placement], slot: Slot) -> Int {
  placements.sum(placed => if placed.spots[slot] is :stays(_) | :lost | :stopped(_) {
    Int(placed.service.memory)
  } else {
    0
  })
}

// The service has no copy too many, and none on a machine that's marked x or lacks its hardware.
spec fn is_allowed(placed: Placement, machines: Machines) -> Bool {
  placed.running() <= placed.service.copies and every slot in 0..machine_count {
    if placed.spots[slot] is :stays(_) | :starts {
      placed.service.preferences[slot] is not :forbidden
        and every device in placed.service.hardware { is_attached(machines[slot], device) }
    }
  }
}

// Nothing runs on the lost machine. A service that's short of a copy has a true reason for every
// machine that doesn't run it.
spec fn is_explained(placed: Placement, machines: Machines, lost: Slot?) -> Bool {
  every slot in 0..machine_count {
    match placed.spots[slot] {
      :stays(_) | :starts => lost != slot
      :stopped(_) => lost is not none and lost != slot
      :spare => lost != slot
        and placed.running()
          == if lost is none { placed.service.copies } else { ran_before(placed.spots) }
      :lost | :blocked(:unplugged) => lost == slot
      :blocked(:forbidden) => placed.service.preferences[slot] is :forbidden
      :blocked(:lacks(device)) => placed.service.hardware.any(needed => needed == device)
        and not is_attached(machines[slot], device)
      :blocked(:no_room(free)) => lost != slot and free < placed.service.memory
    }
  }
}

spec fn finds_no_more_room(placed: Placement, slot: Slot, free: Int) -> Bool {
  if placed.spots[slot] is :blocked(:no_room(_)) { free < placed.service.memory }
}

// So it has no more copies than on a normal day.
pub spec fn restarts_only_what_it_lost(placed: Placement) -> Bool {
  placed.spots.count(spot => spot is :starts)
    <= placed.spots.count(spot => spot is :lost | :stopped(_))
}

spec fn is_replay_of(after: Scenario, machines: Machines, before: [Placement]) -> Bool {
  after.machines == machines
    and after.placements.size == before.size
    and (every row in 0..before.size { keeps_survivors(before[row], after.placements[row]) })
    and (every row in 0..before.size {
      quotes_free_at_turn(machines, before, after.placements, row)
    })
    and every row in 0..before.size { is_stopped_fairly(machines, before, after.placements, row) }
}

// The copies that were running stay where they were, unless their machine is lost or they're
// stopped.
spec fn keeps_survivors(before: Placement, after: Placement) -> Bool {
  after.service == before.service and every slot in 0..machine_count {
    (after.spots[slot] is :stays(_) | :lost | :stopped(_))
      == (before.spots[slot] is :stays(_) | :starts)
  }
}

// All the memory but what the rows above have now, and what was running already.
spec fn room_without_stops(
  machines: Machines,
  before: [Placement],
  after: [Placement],
  row: Int,
  slot: Slot,
) -> Int {
  machines[slot].memory - used(after[..row], slot) - used(before[row..], slot)
}

// A service that finds no room was offered all of that, so no row below it was started in room that
// it could have had. It's told exactly that much, and what the stops before its turn had freed.
spec fn quotes_free_at_turn(
  machines: Machines,
  before: [Placement],
  after: [Placement],
  row: Int,
) -> Bool {
  every slot in 0..machine_count {
    if after[row].spots[slot] is :blocked(:no_room(free)) {
      free
        == room_without_stops(machines, before, after, row, slot)
          + freed_before(row, after[row..], slot)
    }
  }
}

// The row that a copy was stopped for, even if it went back at its own turn.
spec fn gave_way_to(spot: Spot) -> Size? {
  match spot {
    :stopped(for_row) => for_row
    :stays(paused_for) => paused_for
    else => none
  }
}

// The memory of those rows' copies that are stopped on a machine, and haven't gone back.
spec fn left_stopped(rows: [Placement], slot: Slot) -> Int {
  rows.sum(placed => if placed.spots[slot] is :stopped(_) { Int(placed.service.memory) } else { 0 })
}

// The memory of those that were stopped before this turn, whether or not they went back.
spec fn freed_before(turn: Int, rows: [Placement], slot: Slot) -> Int {
  rows.sum(placed => if gave_way_to(placed.spots[slot]) is some(for_row) and for_row < turn {
    Int(placed.service.memory)
  } else {
    0
  })
}

// A copy is stopped only if it's marked, and only for a more important service that needed the
// room. That goes for one that later went back, too.
spec fn is_stopped_fairly(
  machines: Machines,
  before: [Placement],
  after: [Placement],
  row: Int,
) -> Bool {
  every slot in 0..machine_count {
    if gave_way_to(after[row].spots[slot]) is some(for_row) {
      for_row < row
        and yields_to(before[row].service, before[for_row].service)
        and needed_room(machines, before, after, for_row, slot)
    }
  }
}

spec fn yields_to(service: Service, other: Service) -> Bool {
  service.may_stop and other.importance.rank < service.importance.rank
}

spec fn needed_room(
  machines: Machines,
  before: [Placement],
  after: [Placement],
  row: Int,
  slot: Slot,
) -> Bool {
  depends_on(after[row], slot)
    and room_without_stops(machines, before, after, row, slot) < after[row].service.memory
}

// The service is up, and would be down without its copy on this machine. No other had free room.
spec fn depends_on(placed: Placement, slot: Slot) -> Bool {
  others = placed.spots.count(spot => spot is :stays(_) | :starts) - 1
  placed.spots[slot] is :stays(_) | :starts
    and not is_down(placed)
    and (others == 0 or (placed.service.needs_majority and 2 * others <= placed.service.copies))
    and not placed.spots.has(:spare)
}
