// Starts the whole sheet on a normal day, and then replays the loss of each machine.
part scenario, turn, proofs/replay_terms, proofs/replay

import ./advice { Advice, Adviser }
import ./memory { Megabytes }
import ./placement { Placement, Site, Spot, copies_needed, is_down, place, ran_before }
import ./room { Guest, Guests, are_lesser, is_guest_of, is_top_down, total }
import ./sheet { Machines, Service, Sheet, Slot, is_attached, machine_count, per_machine }

pub fn forecast(sheet: Sheet) -> Forecast {
  claim result.normal.lost is none and result.normal.machines == sheet.machines
  claim result.normal.placements.size == sheet.services.size
  claim every row, service in sheet.services { result.normal.placements[row].service == service }
  claim every row, placed in result.normal.placements {
    every slot in 0..machine_count {
      if placed.spots[slot] is :blocked(:no_room(free)) {
        free == sheet.machines[slot].memory - used(result.normal.placements[..row], slot)
      }
    }
  }

  claim every slot in 0..machine_count {
    result.outages[slot].lost == slot
      and is_replay_of(result.outages[slot], sheet.machines, result.normal.placements)
  }

  machines = sheet.machines
  idle = sheet.services.map(service => Placement { service, spots: [:spare, :spare, :spare] })
  normal = replay(machines, idle, per_machine(slot => Int(machines[slot].memory)), none)
  proof starts_from_nothing(normal, idle)
  outages = per_machine(slot => replay(machines, normal.placements, normal.free, slot))
  Forecast { normal, outages }
}

// Unplugs a machine, if one is given, and lets each service in turn start the copies that it lacks.
// One that would be down may stop copies in the rows below it.
fn replay(
  machines: Machines,
  before: [Placement],
  free_before: [Int; machine_count],
  lost: Slot?,
) -> Scenario {
  proved require every placed in before { is_allowed(placed, machines) }
  proved require every slot in 0..machine_count {
    used(before, slot) + free_before[slot] == machines[slot].memory and free_before[slot] >= 0
  }

  proved require is_by_importance(before)
  proved require if lost is none { is_idle(before) }
  claim result.lost == lost and is_replay_of(result, machines, before)

  var placements = List<Placement>(), cluster = Cluster.new(before, free_before)
  placements.reserve(before.size)
  for row in 0..before.size {
    invariant placements.size == row and cluster.is_in_step(before, lost, row)
    invariant every slot in 0..machine_count {
      used(placements, slot) + used(before[row..], slot) + cluster.unclaimed(slot)
        == machines[slot].memory
    }

    invariant every slot in 0..machine_count {
      used_before(placements, slot) == used(before[..row], slot)
    }

    invariant every placed in placements { is_allowed(placed, machines) }
    invariant every placed in placements { is_explained(placed, machines, lost) }
    invariant if lost is not none {
      every placed in placements { restarts_only_what_it_lost(placed) }
    }

    invariant every done in 0..row { keeps_survivors(before[done], placements[done]) }
    invariant every slot in 0..machine_count {
      quote_free_so_far(machines, before, placements, cluster.pending[slot], slot)
    }

    invariant every slot in 0..machine_count {
      every placed in placements {
        finds_no_more_room(placed, slot, cluster.unclaimed(slot) - left_stopped(placements, slot))
      }
    }

    invariant every slot in 0..machine_count {
      every later in 0..before.size {
        if cluster.pending[slot][later] is some(stop) {
          needed_room(machines, before, placements, stop.for_row, slot)
        }
      }
    }

    invariant every done in 0..row { is_stopped_fairly(machines, before, placements, done) }

    spec pending = cluster.pending
    placed = cluster.take_turn(before, row, machines, lost)
    prove every slot in 0..machine_count {
      pending_memory(pending[slot]) >= 0 and left_stopped(placements, slot) >= 0
    }

    prove every slot in 0..machine_count {
      quote_free_so_far(machines, before, placements + [placed], cluster.pending[slot], slot)
    } by {
      stays_exact(machines, before, placements, placed, pending[slot], cluster.pending[slot], slot)
    }

    placements.push(placed)
  }

  prove every slot in 0..machine_count {
    every turn in 0..before.size { pending_freed_before(turn, cluster.pending[slot]) == 0 }
  }

  adviser = Adviser(placements, take cluster.advice)
  Scenario { machines, lost, placements, free: cluster.free, adviser }
}
