// The plan that the user saves: what to expect on a normal day and in each outage, as plain text.
import unicode
import ./explain { Outcome }
import ./memory
import ./placement { Placement }
import ./replay { Scenario, forecast }
import ./sheet { Name, Service, Sheet, all_slots }
import ./way_back

// Each outcome has a heading, and so do the stops. They come in this order.
table Section | heading: Str {
  down        | "Down"
  reduced     | "Up, but short of copies"
  stops       | "Stops, before any restart"
  moves       | "Restarts, in this order"
  unaffected  | "Runs as usual"
}

table section_of(outcome: Outcome) -> Section {
  :down       => :down
  :reduced    => :reduced
  :moves(_)   => :moves
  :unaffected => :unaffected
}

pub fn text(sheet: Sheet) -> Text { lines(sheet).join("\n") + "\n" }

pub fn lines(sheet: Sheet) -> List<Text> {
  whole = forecast(sheet)
  var out = heading("Outage plan", "=")
  out.push(at_a_glance(whole.normal))
  for outage in whole.outages { out.push(at_a_glance(outage)) }

  out += scenario_lines(whole.normal)
  for outage in whole.outages { out += scenario_lines(outage) }
  out + sheet_lines(sheet)
}

fn heading(title: Str, rule: Str) -> List<Text> {
  [title, rule.repeat(unicode.display_width(title))]
}

fn at_a_glance(scenario: Scenario) -> Text {
  "{explain.title(scenario)}: {explain.losses(scenario)}"
}

fn scenario_lines(scenario: Scenario) -> List<Text> {
  var out: List<Text> = [""]
  out += heading(explain.title(scenario), "-")
  for section in Section.all {
    entries = section_lines(scenario, section)
    if not entries.is_empty() { out.push("{section.heading}:") }
    out += entries
  }

  out.push("Memory:")
  for slot in all_slots {
    if scenario.lost != slot { out.push("  {explain.free_memory(scenario, slot)}") }
  }

  out + way_back_lines(scenario)
}

fn way_back_lines(scenario: Scenario) -> List<Text> {
  lost = scenario.lost else return []
  steps = way_back.steps(scenario)
  if steps.is_empty() { return [] }

  var out: List<Text> = ["When {scenario.machines[lost].name} is back, in this order:"]
  for step in steps {
    service = scenario.placements[step.row].service
    out.push("  {step.action.verb} {service.name} on {scenario.machines[step.slot].name}.")
  }

  out
}

fn section_lines(scenario: Scenario, section: Section) -> List<Text> {
  var out = List<Text>()
  for row, placed in scenario.placements {
    if section_of(explain.outcome(placed)) == section {
      explain.add_account(edit out, scenario, row, indent: "  ")
    } else if section is :stops {
      out += stop_lines(scenario, placed)
    } else if section is :moves and explain.partial_restart(scenario, placed) is some(line) {
      out.push("  {line}")
    }
  }

  out
}

fn stop_lines(scenario: Scenario, placed: Placement) -> List<Text> {
  all_slots.filter_map(slot => {
    :stopped(row) = placed.spots[slot] else return none
    other = scenario.placements[row].service
    "  Stop {placed.service.name} on {scenario.machines[slot].name} for {other.name}."
  })
}

// With these, a printed plan shows what it took for granted.
fn sheet_lines(sheet: Sheet) -> List<Text> {
  var out: List<Text> = [""]
  out += heading("The sheet that this plan is for", "-")
  out.push("Machines:")
  for machine in sheet.machines {
    out.push("  {machine.name}: {memory.text(machine.memory)}{devices("has", machine.hardware)}")
  }

  if not sheet.services.is_empty() { out.push("Services, in the order that they start:") }
  for service in sheet.services { out.push("  {service_line(sheet, service)}") }
  out
}

fn service_line(sheet: Sheet, service: Service) -> Text {
  var line = "{service.name}: {service.importance.name}, "
  line.add("{service.copies.with_noun("copy", "copies")} of {memory.text(service.memory)}")
  if service.needs_majority { line.add(", needs a majority") }
  if service.may_stop { line.add(", may stop") }
  line.add(devices("needs", service.hardware))
  for slot, preference in service.preferences {
    name = sheet.machines[slot].name
    match preference {
      :first | :second | :third => line.add(", {name} {preference.name}")
      :forbidden => line.add(", never on {name}")
      :unranked => {}
    }
  }

  line
}

fn devices(verb: Str, hardware: [Name]) -> Text {
  if hardware.is_empty() { "" } else { ", {verb} {hardware.join(" and ")}" }
}
