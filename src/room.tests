import ./placement { Spot }

// Numbers the guests' rows from 0.
fn guests(each_one: [(Importance, Megabytes)]) -> List<Guest> {
  List.filled_by(each_one.size, row => Guest {
    row,
    importance: each_one[row].0,
    memory: each_one[row].1,
    may_stop: true,
  })
}

fn rows(stops: [Guest]) -> List<Size> { stops.map(guest => guest.row) }

test "each guest is kept if it still leaves enough room, from the top down" {
  three = guests([(:normal, 1), (:low, 2), (:low, 1)])
  expect rows(stops_to_free(three, 1, lesser_than: :critical)) == [2]
  expect rows(stops_to_free(three, 2, lesser_than: :critical)) == [1]
  expect rows(stops_to_free(three, 3, lesser_than: :critical)) == [1, 2]
  expect rows(stops_to_free(three, 4, lesser_than: :critical)) == [0, 1, 2]
  expect stops_to_free(three, 5, lesser_than: :critical).is_empty()
}

test "a guest of the same importance isn't stopped" {
  two = guests([(:normal, 1), (:low, 1)])
  expect rows(stops_to_free(two, 1, lesser_than: :normal)) == [1]
    and stops_to_free(two, 2, lesser_than: :normal).is_empty()
}

const lights = Service { name: "lights", memory: 3, importance: :critical }
const full: Spot = :blocked(:no_room(0))

// The machines where a service makes room once it has lost its copy on the first. The other two
// are full, and have a guest each.
fn chosen(
  service: Service,
  second: (Importance, Megabytes),
  third: (Importance, Megabytes),
) -> List<Slot> {
  placed = Placement { service, spots: [:lost, full, full] }
  stops = stops_for(placed, [0, 0, 0], [[], guests([second]), guests([third])]) else return []
  all_slots.filter(slot => not stops[slot].is_empty())
}

test "room is made by the lowest level, then the ranking, the least memory and the first machine" {
  prefers_second = Service { ..lights, preferences: [:first, :second, :third] }
  expect chosen(prefers_second, (:normal, 3), (:low, 4)) == [2]
  expect chosen(prefers_second, (:low, 4), (:low, 3)) == [1]
  expect chosen(lights, (:low, 4), (:low, 3)) == [2]
  expect chosen(lights, (:low, 3), (:low, 3)) == [1]
}

test "a machine that can't free enough isn't chosen" {
  expect chosen(lights, (:low, 2), (:high, 3)) == [2]
  expect chosen(lights, (:low, 2), (:critical, 3)) == []
}

test "no room is made for a spare copy, or for one that doesn't run on a normal day" {
  films: Guests = [[], [], guests([(:low, 3)])]
  pair = Service { ..lights, copies: 2 }
  quorum = Service { ..pair, needs_majority: true }
  expect stops_for(
    Placement { service: quorum, spots: [:lost, :stays(none), full] },
    [0, 0, 0],
    films,
  ) == films
  (service, spots): (Service, [Spot; 3]) =
    each((pair, [:lost, :stays(none), full]), (quorum, [:blocked(:unplugged), :stays(none), full]))
  expect stops_for(Placement { service, spots }, [0, 0, 0], films) is none
}
