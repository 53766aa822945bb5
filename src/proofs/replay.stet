// The lemmas behind the claims on `forecast`.
part of replay

// A service that was short of a copy on the normal day was blocked on each of its other machines,
// and losing one machine frees nothing on the rest.
proof fn only_replaces(normal: Scenario, outage: Scenario) {
  require normal.lost is none, is_replay_of(outage, normal.machines, normal.placements)
  require every placed in outage.placements { starts_within(placed, normal.free) }
  claim every placed in outage.placements { restarts_only_what_it_lost(placed) }

  prove every row, placed in outage.placements { restarts_only_what_it_lost(placed) } by {
    row_only_replaces(normal.placements[row], placed, normal.machines, normal.free)
  }
}

proof fn row_only_replaces(
  before: Placement,
  after: Placement,
  machines: Machines,
  free: [Int; machine_count],
) {
  require is_explained(before, machines, none), finds_no_more_room(before, free)
  require keeps_survivors(before, after), is_allowed(after, machines), starts_within(after, free)
  claim restarts_only_what_it_lost(after)
}

// Nothing runs before the normal day, so only the rows above a service have taken memory.
proof fn starts_from_nothing(normal: Scenario, idle: [Placement]) {
  require every placed in idle {
    every slot in 0..machine_count { placed.spots[slot] is :spare }
  }

  require is_replay_of(normal, normal.machines, idle)
  claim every row, placed in normal.placements {
    every slot in 0..machine_count {
      if placed.spots[slot] is :blocked(:no_room(free)) {
        free == normal.machines[slot].memory - used(normal.placements[..row], slot)
      }
    }
  }

  prove every row in 0..idle.size {
    every slot in 0..machine_count { used(idle[row..], slot) == 0 }
  }
}
