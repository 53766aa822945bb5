import ./model { Drawn, Move, Running, crowded }

fn hosts_in(scenario: Scenario) -> List<[Bool; machine_count]> {
  scenario.placements.map(placed => per_machine(slot => placed.spots[slot].is_running()))
}

// Whether the steps can be taken in this order, with no machine ever over its memory and no stop
// after a start of the same service. They have to end as a normal day.
fn works(sheet: Sheet, normal: Scenario, outage: Scenario, order: [Step]) -> Bool {
  var hosts = hosts_in(outage), free = outage.free, started = Set<Size>()
  for step in order {
    is_start = step.action is :start
    if hosts[step.row][step.slot] == is_start { return false }
    if is_start { started.add(step.row) } else if started.has(step.row) { return false }

    hosts[step.row][step.slot] = is_start
    memory = sheet.services[step.row].memory
    free[step.slot] += if is_start { -memory } else { memory }
    if free[step.slot] < 0 { return false }
  }

  hosts == hosts_in(normal)
}

// Returns how many stops came before the start of another service.
fn check_way_back(sheet: Sheet) -> Int {
  whole = forecast(sheet)
  var early_count = 0
  for outage in whole.outages {
    order = steps(outage)
    expect works(sheet, whole.normal, outage, order)
    expect order
      .filter(step => step.action is :start)
      .map(step => (step.row, step.slot))
      .is_sorted()
    for at, step in order {
      expect outage.placements[step.row].spots[step.slot] is not :stays
      if step.action is :start { continue }

      // No stop could have waited until after the next start.
      next = at + (order[at..].find_where(later => later.action is :start) else panic("none is"))
      var delayed = copy order
      delayed.insert(next, delayed.remove(at))
      expect not works(sheet, whole.normal, outage, delayed)
      if order[next].row != step.row { early_count += 1 }
    }
  }

  early_count
}

test "the way back ends as a normal day, overfills no machine, and has each stop as late as can be" (
  drawn: Drawn,
) {
  _ = check_way_back(drawn.sheet())
}

test "so does a crowded sheet's, where some stops have to come early" {
  set_time_limit(120s)
  var early_count = 0
  for seed in 0..3000 { early_count += check_way_back(crowded(u64(seed)).sheet()) }
  expect early_count > 0
}

test "a crowded sheet's steps are the model's" {
  set_time_limit(120s)
  for seed in 0..1000 {
    drawn = crowded(u64(seed))
    for outage in forecast(drawn.sheet()).outages {
      moves = steps(outage).map(step => Move {
        is_start: step.action is :start,
        moved: Running { service: drawn.order()[step.row], slot: step.slot },
      })

      expect moves == drawn.way_back(outage.lost)
    }
  }
}
