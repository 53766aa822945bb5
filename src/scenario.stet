// What a forecast holds, and what's true of every one.
part of replay

// The cluster once everything that can start has started. It has a placement for each of the
// sheet's rows. `lost` is none on a normal day.
pub type Scenario {
  pub readonly machines: Machines,
  pub readonly lost: Slot?,
  pub readonly placements: List<Placement>,
  pub readonly free: [Int; machine_count],
  adviser: Adviser,
}
  // No machine is given more than its memory, and what's shown as free is the rest.
  claim every slot in 0..machine_count {
    used(@placements, slot) + @free[slot] == @machines[slot].memory and @free[slot] >= 0
  }
  claim every slot in 0..machine_count { used_before(@placements, slot) <= @machines[slot].memory }
  // An outage starts a copy only in place of one that was on the lost machine or was stopped.
  claim if @lost is not none {
    every placed in @placements { restarts_only_what_it_lost(placed) }
  }
  claim every placed in @placements { is_allowed(placed, @machines) }
  claim every placed in @placements { is_explained(placed, @machines, @lost) }
  // A service that's told there's no room wouldn't fit in what's free at the end, either, but for
  // the room that stops have made there.
  claim every slot in 0..machine_count {
    every placed in @placements {
      finds_no_more_room(placed, slot, @free[slot] - left_stopped(@placements, slot))
    }
  }
  claim every placed in @placements {
    every spot in placed.spots {
      if spot is :stopped(row) { row < @placements.size }
    }
  }

pub data Forecast { normal: Scenario, outages: [Scenario; machine_count] }

pub fn Forecast.scenario(self, lost: Slot?) -> read Scenario {
  claim if lost is some(slot) { result == @outages[slot] } else { result == @normal }

  if lost is some(slot) { @outages[slot] } else { @normal }
}

pub fn Scenario.down_count(self) -> Int {
  claim result == @placements.count(placed => is_down(placed))

  @placements.count(placed => placed.health() is :down)
}

// It's none unless the service is down, and stopping lesser ones could bring it up.
pub fn Scenario.advice(self, row: Size) -> Advice? { @adviser.advise(row, @placements, @free) }
