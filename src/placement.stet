// Where one service's copies go when its turn comes, and whether that's enough to keep it up.
import ./sheet { Machine, Service, Slot, all_slots, is_attached, machine_count, per_machine }

// Why a machine can't take a copy.
pub type Obstacle =
  | unplugged
  | forbidden
  | lacks(device: Text)
  | no_room(free: Int)  // with the memory that was free at the service's turn

// What one machine does for one service. There's no way to say that it runs two copies.
pub type Spot =
  // It was running a copy, and still is. One that was stopped for a row, and went back at its own
  // turn, counts as never stopped, but its memory was free in between.
  | stays(paused_for: Size?)
  | starts
  | lost                    // It was running a copy when it was unplugged.
  | stopped(for_row: Size)  // It was running a copy, and stopped it to make room.
  | spare                   // It could take a copy, but the service has all that it may.
  | blocked(Obstacle)

pub fn Spot.is_running(self) -> Bool { self is :stays(_) | :starts }

// Whether the copy that it was running has gone, and may be restarted on another machine.
pub fn Spot.is_displaced(self) -> Bool { self is :lost | :stopped(_) }

// Whether only memory keeps a copy off the machine.
pub fn Spot.lacks_room(self) -> Bool { self is :stopped(_) | :blocked(:no_room(_)) }

pub data Placement { service: Service, spots: [Spot; machine_count] }

// A service that's `reduced` is up, with fewer copies than it should have. The cases go from
// best to worst.
pub type Health = whole | reduced | down

pub fn Placement.running(self) -> Int {
  claim result == @spots.count(spot => spot is :stays(_) | :starts)

  @spots.count(spot => spot.is_running())
}

// In an outage, how many copies the service runs on a normal day.
pub fn Placement.copies_before(self) -> Int {
  claim result == ran_before(@spots)

  @spots.count(spot => spot is :stays(_) | :lost | :stopped(_))
}

pub spec fn ran_before(spots: [Spot; machine_count]) -> Int {
  spots.count(spot => spot is :stays(_) | :lost | :stopped(_))
}

pub fn Placement.health(self) -> Health {
  claim if @service.needs_majority {
    (result is :down) == (2 * @running() <= @service.copies)
  } else {
    (result is :down) == (@running() == 0)
  }

  claim (result is :whole) == (@running() >= @service.copies)

  running = @running()
  if running < copies_needed(@service) { return :down }
  if running < @service.copies { :reduced } else { :whole }
}

// The spec's rule, for the claims about what the user is shown.
pub spec fn is_down(placed: Placement) -> Bool {
  running = placed.spots.count(spot => spot is :stays(_) | :starts)
  running == 0 or (placed.service.needs_majority and 2 * running <= placed.service.copies)
}

// The fewest copies with which the service is up.
pub fn copies_needed(service: Service) -> Int {
  if service.needs_majority { service.copies / 2 + 1 } else { 1 }
}

// A machine as a service finds it at its turn.
pub data Site {
  machine: Machine,
  is_unplugged: Bool,
  had_copy: Bool,
  stopped_for: Size? = none,  // the row that has stopped that copy, whose memory is then in `free`
  free: Int,
}

// The machine could take a copy, if it had the memory.
spec fn suits(site: Site, service: Service, slot: Slot) -> Bool {
  not site.is_unplugged
    and service.preferences[slot] is not :forbidden
    and every device in service.hardware { is_attached(site.machine, device) }
}

// Whether what a spot says about a machine is so.
pub spec fn is_truthful(spot: Spot, site: Site, service: Service, slot: Slot) -> Bool {
  match spot {
    :stays(paused_for) => site.had_copy
      and not site.is_unplugged
      and site.stopped_for == paused_for
      and (site.stopped_for is none or service.memory <= site.free)
    :stopped(row) => site.had_copy
      and not site.is_unplugged
      and site.stopped_for == row
      and site.free < service.memory
    :lost => site.had_copy and site.is_unplugged
    :starts | :spare =>
      not site.had_copy and suits(site, service, slot) and service.memory <= site.free
    :blocked(why) => not site.had_copy and match why {
      :unplugged => site.is_unplugged
      :forbidden => service.preferences[slot] is :forbidden
      :lacks(device) =>
        service.hardware.any(needed => needed == device) and not is_attached(site.machine, device)
      :no_room(free) => suits(site, service, slot) and free == site.free and free < service.memory
    }
  }
}

// An outage gives a service no more copies than it runs on a normal day.
spec fn allowance(service: Service, sites: [Site; machine_count]) -> Int {
  if sites.any(site => site.is_unplugged) {
    sites.count(site => site.had_copy)
  } else {
    service.copies
  }
}

// Starts as many of the service's missing copies as there are machines that can take one. A copy
// that was stopped goes back first, if it can.
pub fn place(service: Service, sites: [Site; machine_count]) -> [Spot; machine_count] {
  claim every slot in 0..machine_count { is_truthful(result[slot], sites[slot], service, slot) }
  claim every slot in 0..machine_count {
    if sites[slot].is_unplugged { result[slot] is :lost | :blocked(:unplugged) }
  }

  // It starts no copy too many, and passes over no machine while it's short of one.
  claim if result.has(:starts) {
    result.count(spot => spot is :stays(_) | :starts) <= allowance(service, sites)
  }

  claim if result.has(:spare) {
    result.count(spot => spot is :stays(_) | :starts) >= allowance(service, sites)
  }

  // No machine is passed over for one that the user likes less.
  claim every chosen in 0..machine_count {
    every passed in 0..machine_count {
      if result[chosen] is :starts and result[passed] is :spare {
        service.preferences[chosen].rank <= service.preferences[passed].rank
      }
    }
  }

  found = per_machine(slot => survey(service, sites[slot], slot))
  is_outage = sites.any(site => site.is_unplugged)
  allowed = if is_outage { sites.count(site => site.had_copy) } else { service.copies }
  missing = allowed - found.count(spot => spot is :stays(_))
  var spots = found
  for slot in 0..machine_count {
    better =
      all_slots.count(other => found[other] is :spare and is_better(service, sites, other, slot))
    if found[slot] is :spare and better < missing { spots[slot] = :starts }
  }

  spots
}

// What the machine does for the service if no copy is started.
fn survey(service: Service, site: Site, slot: Slot) -> Spot {
  claim is_truthful(result, site, service, slot) and result is not :starts

  if site.had_copy {
    if site.is_unplugged { return :lost }
    if site.stopped_for is some(row) and site.free < service.memory { return :stopped(row) }
    return :stays(site.stopped_for)
  }

  if site.is_unplugged { return :blocked(:unplugged) }
  if service.preferences[slot] is :forbidden { return :blocked(:forbidden) }
  if service.hardware.first_where(device => not site.machine.has(device)) is some(device) {
    return :blocked(:lacks(device))
  }

  if site.free < service.memory { :blocked(:no_room(site.free)) } else { :spare }
}

// The user's preference decides, then the most free memory, and then the order on the sheet.
fn is_better(service: Service, sites: [Site; machine_count], slot: Slot, other: Slot) -> Bool {
  (service.preferences[slot].rank, sites[other].free, slot)
    < (service.preferences[other].rank, sites[slot].free, other)
}
