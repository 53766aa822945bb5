import ./cases { cluster, hosts_in, lights_and_films, nas, nuc, pi, service, without_pi }
import ./model { Drawn, Move, Running, crowded }
import ./plan
import ./sheet { Service }

// Whether the steps can be taken in this order, with no machine ever over its memory and no stop
// after a start of the same service. They have to end as a normal day.
fn works(sheet: Sheet, normal: Scenario, outage: Scenario, order: [Step]) -> Bool {
  var hosts = hosts_in(outage), free = outage.free, started = Set<Size>()
  for step in order {
    is_start = step.action is :start
    if hosts[step.row].has(step.slot) == is_start { return false }
    if is_start { started.add(step.row) } else if started.has(step.row) { return false }

    hosts[step.row].retain(host => host != step.slot)
    if is_start { hosts[step.row].push(step.slot) }
    memory = sheet.services[step.row].memory
    free[step.slot] += if is_start { -memory } else { memory }
    if free[step.slot] < 0 { return false }
  }

  hosts.map(slots => slots.sorted()) == hosts_in(normal)
}

// Returns how many stops came before the start of another service.
fn check_way_back(sheet: Sheet) -> Int {
  whole = forecast(sheet)
  var early_count = 0
  for outage in whole.outages {
    order = steps(outage)
    expect works(sheet, whole.normal, outage, order)
    expect order
      .filter(step => step.action is :start)
      .map(step => (step.row, step.slot))
      .is_sorted()
    for at, step in order {
      expect outage.placements[step.row].spots[step.slot] is not :stays(_)
      if step.action is :start { continue }

      // No stop could have waited until after the next start.
      next = at + (order[at..].find_where(later => later.action is :start) else panic("none is"))
      var delayed = copy order
      delayed.insert(next, delayed.remove(at))
      expect not works(sheet, whole.normal, outage, delayed)
      if order[next].row != step.row { early_count += 1 }
    }
  }

  early_count
}

test "the way back ends as a normal day, overfills no machine, and has each stop as late as can be" (
  drawn: Drawn,
) {
  _ = check_way_back(drawn.sheet())
}

test "a crowded sheet's way back works, with each stop as late as can be, though some come early" {
  set_time_limit(120s)
  var early_count = 0
  for seed in 0..3000 { early_count += check_way_back(crowded(u64(seed)).sheet()) }
  expect early_count > 0
}

test "a crowded sheet's way back is the model's" {
  set_time_limit(120s)
  for seed in 0..1000 {
    drawn = crowded(u64(seed))
    for outage in forecast(drawn.sheet()).outages {
      moves = steps(outage).map(step => Move {
        is_start: step.action is :start,
        moved: Running { service: drawn.order()[step.row], slot: step.slot },
      })

      expect moves == drawn.way_back(outage.lost)
    }
  }
}

// The rest are the owner's own cases, for the loss of nuc unless they say otherwise.

// The steps that end the plan's part for the loss of a machine, or none if it has no such heading.
fn planned_steps(sheet: Sheet, lost: Slot = nuc) -> Text? {
  part = plan.text(sheet).split_text("\n\n").list()[2 + lost]
  (_, lines) = part.cut_text("\nWhen {sheet.machines[lost].name} is back, in this order:")
  (try lines).trim().replace("\n  ", " ")
}

test "a stopped copy starts again on the way back, and an outage with no steps has no heading" {
  sheet = lights_and_films(may_stop: true)
  expect planned_steps(sheet) == "Stop lights on nas. Start lights on nuc. Start films on nas."
  expect planned_steps(sheet, pi) is none
}

test "a service's stop comes before all its starts, which go in the machines' order" {
  photos = Service {
    ..service("photos", :normal, 1, nuc, may_stop: true),
    copies: 2,
    preferences: [:first, :second, :unranked],
  }

  sheet = cluster([service("lights", :critical, 3, nuc, never_on: nas), photos], pi_has: 3)
  expect planned_steps(sheet)
    == "Stop lights on pi. Start lights on nuc. "
      + "Stop photos on nas. Start photos on nuc. Start photos on pi."
}

test "a copy that ends where it began gets no step on the way back" {
  services = without_pi([
    service("lights", :critical, 1, nuc),
    service("database", :high, 2, nuc),
    service("films", :low, 4, nas, may_stop: true),
    service("games", :low, 1, nas, may_stop: true),
  ])
  expect planned_steps(cluster(services, nas_has: 5))
    == "Stop lights on nas. Start lights on nuc. Stop database on nas. Start database on nuc. "
      + "Start films on nas."
}

test "a service that's down on a normal day gets no step on the way back" {
  sheet = cluster([
    Service { ..service("lights", :critical, 1, nuc), preferences: [:first, :second, :unranked] },
    Service { name: "games", memory: 5 * 1024, importance: :low },
  ])
  expect planned_steps(sheet) == "Stop lights on pi. Start lights on nuc."
  expect planned_steps(sheet, each(pi, nas)) is none
}

// lights stops photos, and the last three restart in the room that's left over.
test "a stop on the way back comes early if an earlier row's start needs its room" {
  services = without_pi([
    service("lights", :critical, 1, nuc),
    service("photos", :normal, 4, nas, may_stop: true),
    service("wiki", :normal, 1, nuc),
    service("films", :low, 1, nuc),
    service("games", :low, 1, nuc),
  ])
  expect planned_steps(cluster(services))
    == "Stop lights on nas. Start lights on nuc. "
      + "Stop games on nas. Stop films on nas. Stop wiki on nas. Start photos on nas. "
      + "Start wiki on nuc. Start films on nuc. Start games on nuc."
}

test "the way back makes only the early stops that it has to, and the more important stay on" {
  services = without_pi([
    service("lights", :critical, 2, nuc),
    service("photos", :normal, 4, nas, may_stop: true),
    service("films", :low, 1, nuc),
    service("games", :low, 1, nuc),
  ])
  expect planned_steps(cluster(services, nas_has: 5))
    == "Stop lights on nas. Start lights on nuc. Stop games on nas. Start photos on nas. "
      + "Stop films on nas. Start films on nuc. Start games on nuc."
}
