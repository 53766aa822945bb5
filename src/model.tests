// Sheets for the tests to draw, and a model of what happens to them, written from the spec's words.
// The model starts one copy at a time, and only keeps a list of which service runs where. It must
// call none of the program's own code.
import random
import ./sheet {
  Copies, Importance, Machine, Preference, Service, Sheet, Slot, all_slots, per_machine,
}

// There are few amounts and few devices, so that services compete.
type Amount = Int where 1 <= it <= 6

// What an amount counts. The larger ones are shown now in megabytes and now in gigabytes.
pub table Unit | megabytes: Int {
  single       | 1
  eighth       | 128
  quarter      | 256
  large        | 5000
}

// One name begins another, and each is spelled in two ways.
pub table Device | on_machine: Str | on_service: Str {
  disk           | "DISK"          | "disk"
  disks          | "disks"         | "Disks"
  camera         | "CAMÉRA"        | "came\u{301}ra"
}

type Needs = List<Device> where it.size <= 3

pub data DrawnMachine { memory: Amount, hardware: List<Device> }

pub data DrawnService {
  memory: Amount,
  hardware: Needs,
  importance: Importance,
  copies: Copies,
  needs_majority: Bool,
  may_stop: Bool,
  preferences: [Preference; 3],
}

pub data Drawn { unit: Unit, machines: [DrawnMachine; 3], services: List<DrawnService> }

// A drawn sheet seldom makes a service stop another, and one of these usually does.
pub fn crowded(seed: u64) -> Drawn {
  var rng = random.new(seed)
  machines = per_machine(_ => DrawnMachine { memory: 2 + rng.below(3), hardware: [] })
  services = List.filled_by(5 + rng.below(8), _ => DrawnService {
    memory: 1 + rng.below(5),
    hardware: if rng.below(30) == 0 { [:disk] } else { [] },
    importance: Importance.all[rng.below(4)],
    copies: if rng.below(2) == 0 { 1 } else { 1 + rng.below(3) },
    needs_majority: rng.below(2) == 0,
    may_stop: rng.below(4) > 0,
    preferences: per_machine(_ => Preference.all[rng.below(5)]),
  })

  Drawn { unit: :quarter, machines, services }
}

// The last is too long for a narrow side column.
pub const machine_names = ["nuc", "pi", "cellar"]

pub const losses: List<Slot?> = [none, 0, 1, 2]

// A service is known by its index in `Drawn.services`, which isn't its row.
pub fn service_name(index: Int) -> Text { "s{index}" }

pub fn Drawn.capacity(self, slot: Slot) -> Int { 3 * @machines[slot].memory * @unit.megabytes }

pub fn Drawn.need(self, index: Int) -> Int { @services[index].memory * @unit.megabytes }

pub fn Drawn.sheet(self) -> Sheet {
  Sheet.of(
    per_machine(slot => Machine {
      name: machine_names[slot],
      memory: @capacity(slot),
      hardware: @machines[slot].hardware.map(device => device.on_machine),
    }),
    List.filled_by(@services.size, index => {
      service = @services[index]
      Service {
        name: service_name(index),
        memory: @need(index),
        hardware: service.hardware.map(device => device.on_service),
        importance: service.importance,
        copies: service.copies,
        needs_majority: service.needs_majority,
        may_stop: service.may_stop,
        preferences: service.preferences,
      }
    }),
  )
}

pub data Running { service: Int, slot: Slot }

// The services' indexes, in the order that they start.
pub fn Drawn.order(self) -> List<Int> {
  var order = List<Int>()
  for importance in [Importance.critical, :high, :normal, :low] {
    for index, service in @services {
      if service.importance == importance { order.push(index) }
    }
  }

  order
}

pub fn Drawn.free(self, running: [Running], slot: Slot) -> Int {
  @capacity(slot) - running.filter(one => one.slot == slot).sum(one => @need(one.service))
}

pub data Stop { stopped: Running, for_service: Int }

pub data Played {
  running: List<Running>,
  stops: List<Stop> = [],
  // By service, what was running as its turn began.
  at_turn: Map<Int, List<Running>> = Map(),
  // What the services that are down would have stopped, had every lesser one been marked.
  advice_at_turn: List<Stop> = [],
}

pub fn Drawn.running(self, lost: Slot?) -> List<Running> { @play(lost).running }

// The survivors are running at first, and then each service has its turn.
pub fn Drawn.play(self, lost: Slot?) -> Played {
  normal = if lost is none { List<Running>() } else { @running(none) }
  all_marked = Drawn {
    ..self,
    services: @services.map(one => DrawnService { ..one, may_stop: true }),
  }

  var played = Played { running: normal.filter(one => lost != one.slot) }
  for index in @order() {
    played.at_turn[index] = played.running
    service = @services[index]
    most = if lost is none { service.copies } else { normal.count(one => one.service == index) }
    while played.running.count(one => one.service == index) < most {
      usable = @open_to(played.running, index, lost)
        .filter(slot => @free(played.running, slot) >= @need(index))
      best = usable.min_by(
        slot => (
          not normal.has(Running { service: index, slot }),
          Int(service.preferences[slot]),
          -@free(played.running, slot),
        )
      ) else break
      played.running.push(Running { service: index, slot: best })
    }

    if lost is none { continue }

    if @with_room_made(played, index, lost, most) is some(after) {
      played = after
    } else if all_marked.with_room_made(played, index, lost, most) is some(imagined) {
      played.advice_at_turn += imagined.stops.filter(stop => stop.for_service == index)
    }
  }

  played.stops = played.stops.filter(stop => not played.running.has(stop.stopped))
  played
}

// The machines that could take another copy, if they had the memory.
fn Drawn.open_to(self, running: [Running], index: Int, lost: Slot?) -> List<Slot> {
  service = @services[index]
  all_slots.filter(
    slot => lost != slot
      and service.preferences[slot] != :forbidden
      and service.hardware.all(device => @machines[slot].hardware.has(device))
      and not running.has(Running { service: index, slot })
  )
}

// Returns none if the service can't come up, with at most `most` copies.
fn Drawn.with_room_made(self, before: Played, index: Int, lost: Slot?, most: Int) -> Played? {
  var played = before
  while @is_down(played.running, index) {
    if played.running.count(one => one.service == index) >= most { return none }

    offers = @open_to(played.running, index, lost)
      .filter_map(slot => @victims(played.running, index, slot).map(victims => (slot, victims)))
    (slot, victims) = try offers.min_by(
      ((slot, victims)) => (
        victims.map(one => -Int(@services[one.service].importance)).max() else 0,
        Int(@services[index].preferences[slot]),
        victims.sum(one => @need(one.service)),
      )
    )
    played.running = played.running.filter(one => not victims.has(one))
    played.running.push(Running { service: index, slot })
    for stopped in victims { played.stops.push(Stop { stopped, for_service: index }) }
  }

  played
}

// Takes away every copy that may be stopped, and puts back each that still leaves enough room.
fn Drawn.victims(self, running: [Running], index: Int, slot: Slot) -> List<Running>? {
  stoppable = @order()
    .filter(other => @services[other].may_stop)
    .filter(other => Int(@services[other].importance) > Int(@services[index].importance))
    .map(other => Running { service: other, slot })
    .filter(one => running.has(one))
  var kept = running.filter(one => not stoppable.has(one))
  if @free(kept, slot) < @need(index) { return none }

  for one in stoppable {
    if @free(kept + [one], slot) >= @need(index) { kept.push(one) }
  }

  stoppable.filter(one => not kept.has(one))
}

// The copies on a machine that would have to stop after the restarts, as well as those advised at
// the service's turn. Takes away all that came since then, and puts back each that still leaves
// enough room.
pub fn Drawn.advice_after_restarts(self, played: Played, index: Int, slot: Slot) -> List<Running> {
  advised =
    played.advice_at_turn.filter(stop => stop.for_service == index).map(stop => stop.stopped)
  if not advised.any(one => one.slot == slot) { return [] }

  at_turn = played.at_turn.get(index) else panic("every service has a turn")
  late = @order()
    .map(service => Running { service, slot })
    .filter(one => played.running.has(one) and not at_turn.has(one))
  var kept = played.running.filter(one => not advised.has(one) and not late.has(one))
  for one in late {
    if @free(kept + [one], slot) >= @need(index) { kept.push(one) }
  }

  late.filter(one => not kept.has(one))
}

pub fn Drawn.is_down(self, running: [Running], index: Int) -> Bool {
  alive = running.count(one => one.service == index)
  half_or_fewer = F64(alive) <= F64(@services[index].copies) / 2.0
  alive == 0 or (@services[index].needs_majority and half_or_fewer)
}

pub data Move { is_start: Bool, moved: Running }

// Each copy of a normal day that isn't running starts in turn. Before it, its service's restarted
// copy stops, and so does any on its machine that doesn't fit beside it and those already kept.
pub fn Drawn.way_back(self, lost: Slot?) -> List<Move> {
  normal = @running(none)
  in_order = @order().flat_map(service => all_slots.map(slot => Running { service, slot }))
  var running = @running(lost), moves = List<Move>()
  for home in in_order {
    if running.has(home) or not normal.has(home) { continue }

    away = in_order.filter(one => running.has(one) and not normal.has(one))
    running = running.filter(one => normal.has(one)) + [home]
    for one in away {
      if one.service != home.service and @free(running + [one], one.slot) >= 0 { running.push(one) }
    }

    for one in reverse away {
      if not running.has(one) { moves.push(Move { is_start: false, moved: one }) }
    }

    moves.push(Move { is_start: true, moved: home })
  }

  moves
}
