// Starts the whole sheet on a normal day, and then replays the loss of each machine.
part proofs/replay

import ./memory { Megabytes }
import ./placement { Placement, Site, is_down, place, ran_before }
import ./room { Guest }
import ./sheet { Machines, Service, Sheet, Slot, is_attached, machine_count, per_machine }

// The cluster once everything that can start has started. It has a placement for each of the
// sheet's rows. `lost` is none on a normal day.
pub type Scenario {
  pub readonly machines: Machines,
  pub readonly lost: Slot?,
  pub readonly placements: List<Placement>,
  pub readonly free: [Int; machine_count],
}
  // No machine is given more than its memory, and what's shown as free is the rest.
  claim every slot in 0..machine_count {
    used(@placements, slot) + @free[slot] == @machines[slot].memory and @free[slot] >= 0
  }
  claim every placed in @placements { is_allowed(placed, @machines) }
  claim every placed in @placements { is_explained(placed, @machines, @lost) }
  // A service that's told there's no room wouldn't fit in what's free at the end, either.
  claim every placed in @placements { finds_no_more_room(placed, @free) }

pub data Forecast { normal: Scenario, outages: [Scenario; machine_count] }

pub fn forecast(sheet: Sheet) -> Forecast {
  claim result.normal.lost is none and result.normal.machines == sheet.machines
  claim result.normal.placements.size == sheet.services.size
  claim every row, service in sheet.services { result.normal.placements[row].service == service }
  claim every row, placed in result.normal.placements {
    every slot in 0..machine_count {
      if placed.spots[slot] is :blocked(:no_room(free)) {
        free == sheet.machines[slot].memory - used(result.normal.placements[..row], slot)
      }
    }
  }

  claim every slot in 0..machine_count {
    result.outages[slot].lost == slot
      and is_replay_of(result.outages[slot], sheet.machines, result.normal.placements)
  }

  // An outage starts a copy only in place of one that was on the lost machine.
  claim every outage in result.outages {
    every placed in outage.placements { restarts_only_what_it_lost(placed) }
  }

  machines = sheet.machines
  idle = sheet.services.map(service => Placement { service, spots: [:spare, :spare, :spare] })
  normal = replay(machines, idle, per_machine(slot => Int(machines[slot].memory)), none)
  proof starts_from_nothing(normal, idle)
  outages = per_machine(slot => replay(machines, normal.placements, normal.free, slot))
  proof only_replaces(normal, outages[0])
  proof only_replaces(normal, outages[1])
  proof only_replaces(normal, outages[2])
  Forecast { normal, outages }
}

pub fn Forecast.scenario(self, lost: Slot?) -> read Scenario {
  claim if lost is some(slot) { result == @outages[slot] } else { result == @normal }

  if lost is some(slot) { @outages[slot] } else { @normal }
}

pub fn Scenario.down_count(self) -> Int {
  claim result == @placements.count(placed => is_down(placed))

  @placements.count(placed => placed.health() is :down)
}

// Unplugs a machine, if one is given, and lets each service in turn start the copies that it lacks.
// One that would be down may stop copies in the rows below it.
fn replay(
  machines: Machines,
  before: [Placement],
  free_before: [Int; machine_count],
  lost: Slot?,
) -> Scenario {
  proved require every placed in before { is_allowed(placed, machines) }
  proved require every slot in 0..machine_count {
    used(before, slot) + free_before[slot] == machines[slot].memory and free_before[slot] >= 0
  }

  claim result.lost == lost and is_replay_of(result, machines, before)
  claim every placed in result.placements { starts_within(placed, free_before) }

  var placements = List<Placement>(), free = free_before
  var guests = per_machine(slot => guests_on(before, slot))
  var marked = per_machine(slot => guests[slot].filter(guest => guest.may_stop))
  var stopped: Stopped = per_machine(_ => List.filled(before.size, none))
  placements.reserve(before.size)
  for row, previous in before {
    own_stops = per_machine(slot => stopped[slot][row].take())
    var placed = try_turn(previous, own_stops, machines, lost, free)
    if room.stops_for(placed, free, marked) is some(stops) {
      for slot in 0..machine_count {
        stop(stops[slot], row, edit stopped[slot], edit marked[slot], edit free[slot])
        for guest in reverse stops[slot] { room.remove(edit guests[slot], guest) }
      }

      placed = try_turn(previous, own_stops, machines, lost, free)
    } else if room.stops_for(placed, free, guests) is some(stops) {
      placed.would_stop = per_machine(slot => stops[slot].map(guest => guest.row))
    }

    take_memory(placed, own_stops, edit free)
    placements.push(placed)
  }

  Scenario { machines, lost, placements, free }
}

data Stop { for_row: Size, memory: Megabytes }

// By machine and then by row, the stopped copies whose turn is still to come.
type Stopped = [List<Stop?>; machine_count]

fn guests_on(rows: [Placement], slot: Slot) -> List<Guest> {
  var guests = List<Guest>()
  for row, placed in rows {
    if placed.spots[slot].is_running() {
      Service { importance, memory, may_stop, .. } = placed.service
      guests.push(Guest { row, importance, memory, may_stop })
    }
  }

  guests
}

// What the service gets from the room that's free now.
fn try_turn(
  previous: Placement,
  own_stops: [Stop?; machine_count],
  machines: Machines,
  lost: Slot?,
  free: [Int; machine_count],
) -> Placement {
  sites = per_machine(slot => Site {
    machine: machines[slot],
    is_unplugged: lost == slot,
    had_copy: previous.spots[slot].is_running(),
    stopped_for: own_stops[slot]?.for_row,
    free: free[slot],
  })

  Placement { service: previous.service, spots: place(previous.service, sites) }
}

// Stops some of one machine's guests.
fn stop(
  stops: [Guest],
  for_row: Size,
  edit stopped: List<Stop?>,
  edit marked: List<Guest>,
  edit free: Int,
) {
  for guest in stops {
    stopped[guest.row] = Stop { for_row, memory: guest.memory }
    free += guest.memory
    room.remove(edit marked, guest)
  }
}

fn take_memory(
  placed: Placement,
  own_stops: [Stop?; machine_count],
  edit free: [Int; machine_count],
) {
  for slot in 0..machine_count {
    match placed.spots[slot] {
      :starts => free[slot] -= placed.service.memory
      :stays => if own_stops[slot] is not none { free[slot] -= placed.service.memory }
      :lost => free[slot] += placed.service.memory
      :stopped(_) | :spare | :blocked(_) => {}
    }
  }
}

// The rest of this file defines the terms that the claims use.

spec fn held(placed: Placement, slot: Slot) -> Int {
  if placed.spots[slot] is :stays | :starts { placed.service.memory } else { 0 }
}

spec fn used(placements: [Placement], slot: Slot) -> Int {
  placements.sum(placed => held(placed, slot))
}

// The service has no copy too many, and none on a machine that's marked x or lacks its hardware.
spec fn is_allowed(placed: Placement, machines: Machines) -> Bool {
  placed.running() <= placed.service.copies and every slot in 0..machine_count {
    if placed.spots[slot] is :stays | :starts {
      placed.service.preferences[slot] is not :forbidden
        and every device in placed.service.hardware { is_attached(machines[slot], device) }
    }
  }
}

// Nothing runs on the lost machine. A service that's short of a copy has a true reason for every
// machine that doesn't run it.
spec fn is_explained(placed: Placement, machines: Machines, lost: Slot?) -> Bool {
  every slot in 0..machine_count {
    match placed.spots[slot] {
      :stays | :starts => lost != slot
      :stopped(_) => lost is not none and lost != slot
      :spare => lost != slot
        and placed.running()
          == if lost is none { placed.service.copies } else { ran_before(placed.spots) }
      :lost | :blocked(:unplugged) => lost == slot
      :blocked(:forbidden) => placed.service.preferences[slot] is :forbidden
      :blocked(:lacks(device)) => placed.service.hardware.any(needed => needed == device)
        and not is_attached(machines[slot], device)
      :blocked(:no_room(free)) => lost != slot and free < placed.service.memory
    }
  }
}

spec fn finds_no_more_room(placed: Placement, free: [Int; machine_count]) -> Bool {
  every slot in 0..machine_count {
    if placed.spots[slot] is :blocked(:no_room(_)) { free[slot] < placed.service.memory }
  }
}

spec fn starts_within(placed: Placement, free: [Int; machine_count]) -> Bool {
  every slot in 0..machine_count {
    if placed.spots[slot] is :starts { placed.service.memory <= free[slot] }
  }
}

spec fn restarts_only_what_it_lost(placed: Placement) -> Bool {
  placed.spots.count(spot => spot is :starts) <= placed.spots.count(spot => spot is :lost)
}

spec fn is_replay_of(after: Scenario, machines: Machines, before: [Placement]) -> Bool {
  after.machines == machines
    and after.placements.size == before.size
    and (every row in 0..before.size { keeps_survivors(before[row], after.placements[row]) })
    and every row in 0..before.size { had_its_turn(machines, before, after.placements, row) }
}

// The copies that were running stay where they were, unless their machine is lost.
spec fn keeps_survivors(before: Placement, after: Placement) -> Bool {
  after.service == before.service and every slot in 0..machine_count {
    (after.spots[slot] is :stays | :lost) == (before.spots[slot] is :stays | :starts)
  }
}

// A service that finds no room was offered all the memory but what the rows above it have now, and
// what was running already. So no row below it was started in room that it needed.
spec fn had_its_turn(
  machines: Machines,
  before: [Placement],
  after: [Placement],
  row: Int,
) -> Bool {
  every slot in 0..machine_count {
    if after[row].spots[slot] is :blocked(:no_room(free)) {
      free == machines[slot].memory - used(after[..row], slot) - used(before[row..], slot)
    }
  }
}
