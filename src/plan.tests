import ./household { household }

const example_plan: [u8] = embed "../example/outage-plan.txt"

test "the household's plan is the one in the example" {
  expect text(household()).bytes == example_plan
}

test "a sheet with no services has a plan too" {
  expect text(Sheet.new()).contains("If two is lost: Nothing is down.")
}

test "every scenario tells of each service once, with three reasons if it's short of copies" (
  services: List<Service>,
) {
  var named = copy services
  for row, edit service in named { service.name = "service{row}" }
  sheet = Sheet.of(household().machines, named)
  whole = forecast(sheet)
  for scenario in [whole.normal, whole.outages[0], whole.outages[1], whole.outages[2]] {
    written = scenario_lines(scenario)
    for placed in scenario.placements {
      start = "  {placed.service.name} "
      expect written.count(line => line.starts_with(start)) == 1
      at = written.find_where(line => line.starts_with(start)) else panic("it was just counted")
      expect written[at].starts_with("{start}is down") == (placed.health() is :down)

      reason_count = written[at + 1..].find_where(line => not line.starts_with("    - "))
      expect reason_count == if placed.running() < placed.service.copies { 3 } else { 0 }
    }
  }
}
