// Which copies a service would stop in an outage, and where, so that it can come up.
import ./memory { Megabytes }
import ./placement { Placement, Spot, copies_needed, is_down, ran_before }
import ./sheet { Importance, Service, Slot, all_slots, machine_count, per_machine }

// A copy that's running on a machine.
pub data Guest { row: Size, importance: Importance, memory: Megabytes, may_stop: Bool }

fn Guest.new(row: Size, service: Service) -> Guest {
  Service { importance, memory, may_stop, .. } = service
  Guest { row, importance, memory, may_stop }
}

// Some of each machine's copies, from the top row down.
pub type Guests = [List<Guest>; machine_count]

// The rows' copies on one machine, wherever the row's spot there is wanted.
pub fn guests_on(rows: [Placement], slot: Slot, is_wanted: fn(Spot) -> Bool) -> List<Guest> {
  claim is_top_down(result)
  claim every guest in result {
    is_guest_of(guest, rows) and is_wanted(rows[guest.row].spots[slot])
  }

  claim every row, placed in rows { has_row(result, row) == is_wanted(placed.spots[slot]) }
  claim total(result) == rows.sum(placed => if is_wanted(placed.spots[slot]) {
    Int(placed.service.memory)
  } else {
    0
  })

  var guests = List<Guest>()
  for row, placed in rows {
    if is_wanted(placed.spots[slot]) { guests.push(Guest(row, placed.service)) }
  }

  guests
}

// `placed` has taken the free room that it can. Returns which of the guests it would stop, or none
// if it's up already or can't come up that way.
pub fn stops_for(placed: Placement, free: [Int; machine_count], guests: Guests) -> Guests? {
  proved require every slot in 0..machine_count { is_top_down(guests[slot]) }
  proved require every slot in 0..machine_count {
    if placed.spots[slot].lacks_room() { 0 <= free[slot] < placed.service.memory }
  }

  claim if result is some(stops) {
    every slot in 0..machine_count {
      are_lesser(stops[slot], guests[slot], placed.service.importance)
        and (stops[slot].is_empty()
          or (placed.spots[slot].lacks_room()
            and free[slot] + total(stops[slot]) >= placed.service.memory))
    }
  }

  // It makes room for just the copies that bring the service up.
  claim if result is some(stops) {
    is_down(placed)
      and placed.running() + stops.count(some_guests => not some_guests.is_empty())
        == copies_needed(placed.service)
      and copies_needed(placed.service) <= ran_before(placed.spots)
  }

  service = placed.service
  missing = copies_needed(service) - placed.running()
  if missing <= 0 or placed.copies_before() < copies_needed(service) { return none }

  var stops = per_machine(slot => if placed.spots[slot].lacks_room() {
    stops_to_free(guests[slot], service.memory - free[slot], lesser_than: service.importance)
  } else {
    List<Guest>()
  })

  costs = per_machine(slot => cost(service, slot, stops[slot]))
  if costs.count(offer => offer is not none) < missing { return none }

  for slot in all_slots {
    own = costs[slot] else continue
    if costs.count(offer => offer is some(other) and other < own) >= missing { stops[slot].clear() }
  }

  stops
}

// Chooses stops that free `shortfall`, or no guests if stopping all that may isn't enough. With
// `lesser_than`, only those of a lower level may, and the rows' order makes them the last ones.
pub fn stops_to_free(
  guests: [Guest],
  shortfall: Int,
  lesser_than: Importance? = none,
) -> List<Guest> {
  proved require is_top_down(guests) and shortfall > 0
  claim is_top_down(result) and every stop in result { guests.has(stop) }
  claim result.is_empty() or total(result) >= shortfall
  claim if lesser_than is some(level) { are_lesser(result, guests, level) }
  claim if result.is_empty() {
    total(guests) < shortfall
      or (lesser_than is some(level)
        and any guest in guests { guest.importance.rank <= level.rank })
  }

  // A guest is sure to be kept if those below it can free enough. So start at the last that isn't,
  // or each turn would have to go through a long sheet.
  var first = guests.size, slack = -shortfall
  while slack < 0 {
    // The slack is what stopping all from `first` down would free beyond the shortfall.
    invariant 0 <= first <= guests.size and slack == total(guests[first..]) - shortfall
    invariant every at in first..guests.size { guests[at].is_below(lesser_than) }

    if first == 0 or not guests[first - 1].is_below(lesser_than) { return [] }
    first -= 1
    slack += guests[first].memory
  }

  choose_stops(guests[first..], slack)
}

fn Guest.is_below(self, level: Importance?) -> Bool {
  if level is some(other) { @importance.rank > other.rank } else { true }
}

// Goes down the guests, and keeps each that fits in `slack` beside those already kept. Returns the
// rest.
pub fn choose_stops(guests: [Guest], slack: Int) -> List<Guest> {
  proved require is_top_down(guests) and slack >= 0
  claim is_top_down(result) and every stop in result { guests.has(stop) }
  claim total(guests) - total(result) <= slack

  var stops = List<Guest>(), left = slack
  for at, guest in guests {
    invariant left >= 0 and total(guests[..at]) - total(stops) == slack - left

    if guest.memory <= left { left -= guest.memory } else { stops.push(guest) }
  }

  stops
}

// The lowest is chosen. It's none if no room can be made on that machine.
fn cost(service: Service, slot: Slot, stops: [Guest]) -> (Int, Int, Int, Slot)? {
  most_important = try stops.first()
  freed = stops.sum(guest => Int(guest.memory))
  (-most_important.importance.rank, service.preferences[slot].rank, freed, slot)
}

pub fn marked_among(guests: [Guest]) -> List<Guest> {
  proved require is_top_down(guests)
  claim is_top_down(result) and every guest in result { guest.may_stop and guests.has(guest) }

  guests.filter(guest => guest.may_stop)
}

pub fn remove(edit guests: List<Guest>, gone: Guest) {
  proved require is_top_down(guests) and guests.has(gone)
  claim is_top_down(guests) and total(guests) == total(old guests) - gone.memory
  claim every guest: Guest {
    guests.has(guest) == ((old guests).has(guest) and guest.row != gone.row)
  }

  _ = guests.remove(guests.partition_point(guest => guest.row < gone.row))
}

pub spec fn total(guests: [Guest]) -> Int { guests.sum(guest => Int(guest.memory)) }

pub spec fn has_row(guests: [Guest], row: Int) -> Bool {
  any guest in guests { guest.row == row }
}

pub spec fn is_guest_of(guest: Guest, rows: [Placement]) -> Bool {
  guest.row < rows.size
    and guest.importance == rows[guest.row].service.importance
    and guest.memory == rows[guest.row].service.memory
    and guest.may_stop == rows[guest.row].service.may_stop
}

pub spec fn is_top_down(guests: [Guest]) -> Bool {
  every later in 0..guests.size {
    every earlier in 0..later { guests[earlier].row < guests[later].row }
  }
}

// The stops are some of the guests, and each has a lower level of importance than this.
pub spec fn are_lesser(stops: [Guest], guests: [Guest], importance: Importance) -> Bool {
  is_top_down(stops)
    and every stop in stops { guests.has(stop) and stop.importance.rank > importance.rank }
}
