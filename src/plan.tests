import ./cases { hosts_in }
import ./household { household }
import ./model { crowded, machine_names }
import ./sheet { Slot }

const example_plan: [u8] = embed "../example/outage-plan.txt"

test "the household's plan is the one in the example" {
  expect text(household()).bytes == example_plan
}

test "a sheet with no services has a plan too" {
  expect text(Sheet.new()).contains("If two is lost: Nothing is down.")
}

test "every scenario tells of each service once, with three reasons if it's short of copies" (
  services: List<Service>,
) {
  var named = copy services
  for row, edit service in named { service.name = "service{row}" }
  sheet = Sheet.of(household().machines, named)
  whole = forecast(sheet)
  for scenario in [whole.normal, whole.outages[0], whole.outages[1], whole.outages[2]] {
    written = scenario_lines(scenario)
    for placed in scenario.placements {
      start = "  {placed.service.name} "
      expect written.count(line => line.starts_with(start)) == 1
      at = written.find_where(line => line.starts_with(start)) else panic("it was just counted")
      expect written[at].starts_with("{start}is down") == (placed.health() is :down)

      reason_count = written[at + 1..].find_where(line => not line.starts_with("    - "))
      expect reason_count == if placed.running() < placed.service.copies { 3 } else { 0 }
    }
  }
}

fn slot_named(word: Str) -> Slot {
  all_slots.first_where(slot => machine_names[slot] == word.trim_chars(ascii_set(",.")))
    else panic("{word} isn't a machine")
}

// Does what an outage's lines say, in their order, knowing nothing of how they were chosen.
fn follow(sheet: Sheet, normal: Scenario, outage: Scenario) {
  var hosts = normal.placements.map(
    placed => all_slots.filter(slot => placed.spots[slot].is_running() and outage.lost != slot)
  )
  var has_restarted = false
  for line in scenario_lines(outage) {
    match line.trim_prefix("  A copy of").words().list() {
      ["Stop", name, "on", machine, "for", other] => {
        row = sheet.row_of(name)
        for_row = sheet.row_of(other.trim_suffix("."))
        slot = slot_named(machine)
        expect not has_restarted and hosts[row].has(slot) and sheet.services[row].may_stop
        expect sheet.services[for_row].importance.rank < sheet.services[row].importance.rank
        helped = outage.placements[for_row]
        expect helped.spots[slot].is_running() and helped.health() is not :down
        hosts[row].retain(host => host != slot)
      }
      [name, "restarts", "on", machine, ..] => {
        has_restarted = true
        expect not hosts[sheet.row_of(name)].has(slot_named(machine))
        hosts[sheet.row_of(name)].push(slot_named(machine))
      }
      ["Memory:"] => expect hosts.map(slots => slots.sorted()) == hosts_in(outage)
      ["Stop", name, "on", machine] => {
        expect hosts[sheet.row_of(name)].has(slot_named(machine))
        hosts[sheet.row_of(name)].retain(host => host != slot_named(machine))
      }
      ["Start", name, "on", machine] => {
        expect not hosts[sheet.row_of(name)].has(slot_named(machine))
        hosts[sheet.row_of(name)].push(slot_named(machine))
      }
      else => continue
    }

    for slot in all_slots {
      var used = 0
      for row, service in sheet.services {
        if hosts[row].has(slot) { used += service.memory }
      }

      expect used <= sheet.machines[slot].memory
    }
  }

  expect scenario_lines(outage).has("Memory:")
  expect hosts.map(slots => slots.sorted()) == hosts_in(normal)
}

test "following a plan never overfills a machine or puts two copies together, and ends as shown" {
  set_time_limit(120s)
  for seed in 0..2000 {
    sheet = crowded(u64(seed)).sheet()
    whole = forecast(sheet)
    for outage in whole.outages { follow(sheet, whole.normal, outage) }
  }
}

// Counts each service's copies once the machine is lost and the plan's stops are made, which is
// when it has the fewest. Its sentence has to tell of it if those are too few, and only then.
fn check_gaps(sheet: Sheet, normal: Scenario, outage: Scenario) {
  written = scenario_lines(outage)
  for row, hosts in hosts_in(normal) {
    service = sheet.services[row]
    stops =
      written.count(line => line.starts_with("  Stop {service.name} ") and line.contains(" for "))
    fewest = hosts.count(slot => outage.lost != slot) - stops
    is_ever_down = fewest == 0 or (service.needs_majority and 2 * fewest <= service.copies)
    said = written.first_where(line => line.starts_with("  {service.name} "))
      else panic("every service has a sentence")
    expect (said.contains(" is down") or said.contains(" has no majority")) == is_ever_down
  }
}

test "the plan tells of just the services that are down for any part of an outage" {
  set_time_limit(120s)
  for seed in 0..2000 {
    sheet = crowded(u64(seed)).sheet()
    whole = forecast(sheet)
    for outage in whole.outages { check_gaps(sheet, whole.normal, outage) }
  }
}

// The copies in a sentence of advice, as in "s1 and s2 on pi, and s3 on cellar", by row and
// machine.
fn copies_in(sentence: Str, sheet: Sheet) -> List<(Size, Slot)> {
  var copies = List<(Size, Slot)>(), rows = List<Size>()
  for word in sentence.words().map(one => one.trim_suffix(",")) {
    if sheet.has_service(word) { rows.push(sheet.row_of(word)) }
    if machine_names.has(word) {
      copies += rows.map(row => (row, slot_named(word)))
      rows.clear()
    }
  }

  copies
}

// Whether the service could come up at the end of the outage, once these copies were stopped.
fn has_room(sheet: Sheet, outage: Scenario, service_row: Size, stopped: [(Size, Slot)]) -> Bool {
  hosts = hosts_in(outage)
  service = sheet.services[service_row]
  named = all_slots.filter(slot => stopped.any(((_, on)) => on == slot))
  for slot in named {
    var used: Int = service.memory
    for row, other in sheet.services {
      if hosts[row].has(slot) and not stopped.has((row, slot)) { used += other.memory }
    }

    if used > sheet.machines[slot].memory or hosts[service_row].has(slot) { return false }
  }

  copies = hosts[service_row].size + named.size
  copies > 0 and (not service.needs_majority or 2 * copies > service.copies)
}

// Returns how many lines of advice have a second sentence.
fn follow_advice(sheet: Sheet, outage: Scenario) -> Int {
  written = scenario_lines(outage)
  var longer = 0
  for at, line in written {
    (first, some(second)) = line.cut_text(" would make room.") else continue
    row = sheet.row_of(written[at - 4].words().first() else panic("it follows three reasons"))
    also = copies_in(second, sheet)
    all = copies_in(first, sheet) + also
    expect has_room(sheet, outage, row, all)
    for spared in also {
      expect not has_room(sheet, outage, row, all.filter(one => one != spared))
    }

    if not also.is_empty() { longer += 1 }
  }

  longer
}

test "stopping all that a line of advice names leaves room after the restarts, with none to spare" {
  set_time_limit(120s)
  var longer = 0
  for seed in 0..10_000 {
    sheet = crowded(u64(seed)).sheet()
    for outage in forecast(sheet).outages { longer += follow_advice(sheet, outage) }
  }

  expect longer >= 100
}
