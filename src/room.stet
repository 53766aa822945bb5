// Which copies a service would stop in an outage, and where, so that it can come up.
import ./memory { Megabytes }
import ./placement { Placement, copies_needed }
import ./sheet { Importance, Service, Slot, all_slots, machine_count, per_machine }

// A copy that's running on a machine.
pub data Guest { row: Size, importance: Importance, memory: Megabytes, may_stop: Bool }

// Some of each machine's copies, from the top row down.
pub type Guests = [List<Guest>; machine_count]

// `placed` has taken the free room that it can. Returns which of the guests it would stop, or none
// if it's up already or can't come up that way.
pub fn stops_for(placed: Placement, free: [Int; machine_count], guests: Guests) -> Guests? {
  service = placed.service
  missing = copies_needed(service) - placed.running()
  if missing <= 0 or placed.copies_before() < copies_needed(service) { return none }

  var stops = per_machine(slot => if placed.spots[slot].lacks_room() {
    stops_on(guests[slot], service.importance, service.memory - free[slot])
  } else {
    List<Guest>()
  })

  costs = per_machine(slot => cost(service, slot, stops[slot]))
  if costs.count(offer => offer is not none) < missing { return none }

  for slot in all_slots {
    own = costs[slot] else continue
    if costs.count(offer => offer is some(other) and other < own) >= missing { stops[slot].clear() }
  }

  stops
}

// Goes down the lesser guests, and keeps each that still lets `shortfall` be freed. Returns the
// rest, or no guests if stopping them all wouldn't be enough.
fn stops_on(guests: [Guest], importance: Importance, shortfall: Int) -> List<Guest> {
  // A guest is sure to be kept if those below it can free enough. So start at the last that isn't,
  // or each turn would have to go through a long sheet.
  var first = guests.size, slack = -shortfall
  while slack < 0 {
    if first == 0 or guests[first - 1].importance.rank <= importance.rank { return [] }
    first -= 1
    slack += guests[first].memory
  }

  var stops = List<Guest>()
  for guest in guests[first..] {
    if guest.memory <= slack { slack -= guest.memory } else { stops.push(guest) }
  }

  stops
}

// The lowest is chosen. It's none if no room can be made on that machine.
fn cost(service: Service, slot: Slot, stops: [Guest]) -> (Int, Int, Int, Slot)? {
  most_important = try stops.first()
  freed = stops.sum(guest => Int(guest.memory))
  (-most_important.importance.rank, service.preferences[slot].rank, freed, slot)
}

pub fn remove(edit guests: List<Guest>, gone: Guest) {
  _ = guests.remove(guests.partition_point(guest => guest.row < gone.row))
}
