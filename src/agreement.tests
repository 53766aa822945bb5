// Reads the screen and the saved plan as a user would, on drawn sheets, and holds both to the
// model. So they agree with each other, and what they say is true.
import io
import system { FakeDisk }
import ./desk { Desk }
import ./model {
  Drawn, DrawnMachine, DrawnService, Played, Running, crowded, losses, machine_names, service_name,
}
import ./sheet { Slot, all_slots, machine_count }

with Fs, Disk, FileInfo, FileControl = FakeDisk.new()

// Each run draws many screens, so these sheets are short. One test below has a long one.
type ShortDrawn = Drawn where it.services.size <= 12

// The model's answer for a normal day, or for one outage.
type Truth {
  drawn: Drawn,
  lost: Slot?,
  normal: List<Running>,
  running: List<Running>,
  played: Played,
}

fn Truth.new(drawn: Drawn, lost: Slot?) -> Truth {
  played = drawn.play(lost)
  Truth { drawn, lost, normal: drawn.running(none), running: played.running, played }
}

fn Truth.hosts(self, index: Int) -> List<Slot> {
  all_slots.filter(slot => @running.has(Running { service: index, slot }))
}

fn Truth.had_copy(self, index: Int, slot: Slot) -> Bool {
  @normal.has(Running { service: index, slot })
}

fn Truth.restarts_on(self, index: Int) -> Slot? {
  @hosts(index).filter(slot => not @had_copy(index, slot)).first()
}

fn Truth.stopped_for(self, index: Int, slot: Slot) -> Int? {
  @played.stops.first_where(stop => stop.stopped == Running { service: index, slot })?.for_service
}

fn Truth.is_down(self, index: Int) -> Bool { @drawn.is_down(@running, index) }

fn Truth.is_short(self, index: Int) -> Bool { @hosts(index).size < @drawn.services[index].copies }

fn Truth.down(self) -> List<Int> { @drawn.order().filter(index => @is_down(index)) }

// Reads 512M or 1.25G, without the program's help.
fn megabytes(amount: Str) -> Int {
  if amount.strip_suffix("M") is some(digits) { return digits.to_int() else panic("{amount}") }
  gigabytes = amount.strip_suffix("G")?.to_float() else panic("{amount}")
  (gigabytes * 1024.0).to_int() else panic("{amount}")
}

// The screen is tall enough for every row, even if the lines below them wrap.
fn tall_desk(drawn: Drawn, columns: Int) -> Desk {
  Desk(drawn.sheet(), (columns, 2 * drawn.services.size + 24))
}

const first_machine_line = 2
const first_service_line = 7

// Splits a line of the grid at its rules, and one of the parts into cells.
fn cells_in(line: Str, part: Int) -> List<Text> {
  parts = line.split_text("│").list()
  parts[part].replace("→ ", "→").words().map(word => "{word}")
}

fn Truth.side_cell(self, index: Int, is_narrow: Bool) -> Text {
  if @is_down(index) { return "DOWN" }
  if @is_short(index) {
    return "{@hosts(index).size}/{@drawn.services[index].copies}"
  }

  slot = @restarts_on(index) else return "ok"
  if is_narrow and slot == 2 { "→C" } else { "→{machine_names[slot]}" }
}

fn Truth.marked_cell(self, index: Int, slot: Slot) -> Text {
  choice = ["1", "2", "3", "·", "x"][Int(@drawn.services[index].preferences[slot])]
  mark = match (@had_copy(index, slot), @hosts(index).has(slot)) {
    (true, true) => "●"
    (true, false) => if @lost == slot { "○" } else { "□" }
    (false, true) => "+"
    (false, false) => ""
  }

  "{choice}{mark}"
}

// The cursor is in the side column for `truth`, which is number `column` of the four.
fn check_grid(truth: Truth, shown: Str, column: Int, is_narrow: Bool) {
  screen = shown.lines()
  drawn = truth.drawn
  heading = cells_in(screen[first_service_line - 1], 2).filter(word => not machine_names.has(word))
  expect heading[column] == if truth.lost is some(slot) { ["A", "B", "C"][slot] } else { "none" }

  for slot in all_slots {
    line = screen[first_machine_line + slot]
    expect cells_in(line, 0)[..2].join(" ") == "{["A", "B", "C"][slot]} {machine_names[slot]}"
    expect megabytes(cells_in(line, 0)[2]) == drawn.capacity(slot)
    free = cells_in(line, 1)[column]
    if truth.lost == slot {
      expect free == "off"
    } else {
      expect megabytes(free) == drawn.free(truth.running, slot)
    }
  }

  for row, index in drawn.order() {
    line = screen[first_service_line + row]
    expect cells_in(line, 0)[0] == service_name(index)
    expect megabytes(cells_in(line, 0)[1]) == drawn.need(index)
    expect cells_in(line, 1) == all_slots.map(slot => truth.marked_cell(index, slot))
    expect cells_in(line, 2)[column] == truth.side_cell(index, is_narrow)
  }

  totals = screen[first_service_line + max(drawn.services.size, 1)]
  expect totals.starts_with("Down ") and cells_in(totals, 2)[column] == "{truth.down().size}"
}

fn check_side_columns(drawn: Drawn, columns: Int) {
  var desk = tall_desk(drawn, columns)
  for column, lost in losses {
    screen = desk.at("nuc", :outcome(lost)).screen()
    check_grid(Truth(drawn, lost), screen, column, is_narrow: columns == 80)
  }
}

test "the grid's side columns, marks and totals are the model's" (drawn: ShortDrawn) {
  set_time_limit(120s)
  check_side_columns(drawn, each(80, 160))
}

test "so are those of a long sheet" {
  machines = [
    DrawnMachine { memory: 2, hardware: [:camera] },
    DrawnMachine { memory: 1, hardware: [] },
    DrawnMachine { memory: 2, hardware: [] },
  ]
  service = DrawnService {
    memory: 1,
    hardware: [],
    importance: :normal,
    copies: 1,
    needs_majority: false,
    may_stop: false,
    preferences: [:unranked, :second, :forbidden],
  }

  check_side_columns(Drawn { unit: :eighth, machines, services: List.filled(150, service) }, 80)
}

fn Truth.title(self) -> Text {
  if @lost is some(slot) { "If {machine_names[slot]} is lost" } else { "On a normal day" }
}

fn Truth.losses(self) -> Text {
  names = @down().map(index => service_name(index))
  match names.size {
    0 => "Nothing is down."
    1 => "1 service is down ({names[0]})."
    else => "{names.size} services are down ({names.join(", ")})."
  }
}

fn Truth.section(self, index: Int) -> Text {
  if @is_down(index) { return "Down:" }
  if @is_short(index) { return "Up, but short of copies:" }
  if @restarts_on(index) is none { "Runs as usual:" } else { "Restarts, in this order:" }
}

fn joined(names: [Text]) -> Text {
  if names.size <= 2 { names.join(" and ") } else { "{names[0]}, {joined(names[1..])}" }
}

fn listed(slots: [Slot]) -> Text { joined(slots.map(slot => "{machine_names[slot]}")) }

fn Truth.sentence(self, index: Int) -> Text {
  service = @drawn.services[index]
  hosts = @hosts(index)
  share = "{hosts.size} of {service.copies} copies, on {listed(hosts)}"
  if hosts.is_empty() { return "is down, with nowhere to run" }
  if @is_down(index) { return "is down: it has {share}, and a majority is 2" }
  if @is_short(index) {
    without_restarts = @running.filter(one => @normal.has(one))
    return match (service.needs_majority, @drawn.is_down(without_restarts, index)) {
      (true, true) => "regains its majority with {share}, and is down until then"
      (false, true) => "comes back with {share}, and is down until then"
      (true, false) => "keeps its majority with {share}"
      (false, false) => "is up with {share}"
    }
  }

  slot = @restarts_on(index)
    else return "{if @lost is none { "runs" } else { "stays" }} on {listed(hosts)}"
  restarts = "restarts on {machine_names[slot]}, and"
  survivors = hosts.filter(host => host != slot)
  if survivors.is_empty() { return "{restarts} is down until then" }
  if @drawn.is_down(@normal.filter(one => @lost != one.slot), index) {
    "{restarts} its copy on {listed(survivors)} has no majority until then"
  } else {
    "{restarts} stays up on {listed(survivors)} meanwhile"
  }
}

fn Truth.free_at_turn(self, index: Int, slot: Slot) -> Int {
  @drawn.free(@played.at_turn.get(index) else panic("every service has a turn"), slot)
}

// Puts each amount in a line into megabytes, as in "has 1536 free".
fn in_megabytes(line: Str) -> Text {
  line.split(' ')
    .map(word => {
      amount = word.trim_suffix(".").trim_suffix(",")
      is_amount = amount.size > 1
        and amount[0].is_digit()
        and (amount.ends_with("M") or amount.ends_with("G"))
      if is_amount { "{megabytes(amount)}{word[amount.size..]}" } else { "{word}" }
    })
    .join(" ")
}

// The first reason that applies, in the order that NOTES.md gives.
fn Truth.reason(self, index: Int, slot: Slot) -> Text {
  service = @drawn.services[index]
  if @lost == slot { return "is unplugged" }
  if @hosts(index).has(slot) { return "already has a copy" }
  if @stopped_for(index, slot) is some(other) { return "stopped it for {service_name(other)}" }
  if service.preferences[slot] == :forbidden { return "is ruled out by an x" }
  for device in service.hardware {
    if not @drawn.machines[slot].hardware.has(device) { return "has no {device.on_service}" }
  }

  needs = @drawn.need(index)
  if @free_at_turn(index, slot) >= needs {
    expect @hosts(index).size == @normal.count(one => one.service == index)
    return "has room at its turn, but this copy doesn't run on a normal day"
  }

  if @drawn.capacity(slot) < needs {
    "has only {@drawn.capacity(slot)} in all, and it needs {needs}"
  } else {
    "has {@free_at_turn(index, slot)} free at its turn, and it needs {needs}"
  }
}

// What the screen first says of a service below the grid. The plan indents the same lines.
fn Truth.story(self, index: Int) -> List<Text> {
  var lines: List<Text> = ["{service_name(index)} {@sentence(index)}."]
  if @is_short(index) {
    for slot in all_slots {
      lines.push("  - {machine_names[slot]} {@reason(index, slot)}")
    }
  }

  wishes = @played.wishes.filter(stop => stop.for_service == index).map(stop => stop.stopped)
  if wishes.is_empty() { return lines }

  var advice = "  Stopping {by_machine(wishes)} would make room."
  late = @late_wishes(index)
  if not late.is_empty() {
    advice.add(" After the restarts, {by_machine(late)} would have to stop too.")
  }

  lines + [advice]
}

fn Truth.late_wishes(self, index: Int) -> List<Running> {
  all_slots.flat_map(slot => @drawn.late_wishes(@played, index, slot))
}

fn by_machine(copies: [Running]) -> Text {
  parts = all_slots.filter_map(slot => {
    names = copies.filter(one => one.slot == slot).map(one => service_name(one.service))
    if names.is_empty() { return none }
    "{joined(names)} on {machine_names[slot]}"
  })

  parts.join(", and ")
}

fn Truth.partial_restart(self, index: Int) -> List<Text> {
  slot = @restarts_on(index) else return []
  if not @is_short(index) { return [] }
  ["A copy of {service_name(index)} restarts on {machine_names[slot]}."]
}

fn Truth.screen_story(self, index: Int) -> List<Text> {
  var lines = @story(index)
  for slot, machine in machine_names {
    if @stopped_for(index, slot) is some(other) {
      lines.push("It's stopped on {machine} for {service_name(other)}.")
    }

    stopped = @drawn.order().filter(other => @stopped_for(other, slot) == index)
    if not stopped.is_empty() {
      lines.push("It stops {joined(stopped.map(other => service_name(other)))} on {machine}.")
    }
  }

  lines + @partial_restart(index)
}

fn Truth.entry(self, index: Int, section: Str) -> List<Text> {
  if section == @section(index) { return @story(index) }
  if section == "Restarts, in this order:" { return @partial_restart(index) }
  if section != "Stops, before any restart:" { return [] }
  all_slots.filter_map(slot => {
    other = try @stopped_for(index, slot)
    "Stop {service_name(index)} on {machine_names[slot]} for {service_name(other)}."
  })
}

fn Truth.free_memory(self, slot: Slot) -> Text {
  "{machine_names[slot]} has {@drawn.free(@running, slot)} free of {@drawn.capacity(slot)}."
}

fn Truth.plan_part(self) -> List<Text> {
  var lines: List<Text> = [@title(), "-".repeat(@title().size)]
  for section in [
    "Down:",
    "Up, but short of copies:",
    "Stops, before any restart:",
    "Restarts, in this order:",
    "Runs as usual:",
  ] {
    entries = @drawn.order().flat_map(index => @entry(index, section))
    if not entries.is_empty() { lines.push(section) }
    lines += entries.map(line => "  {line}")
  }

  lines.push("Memory:")
  for slot in all_slots {
    if @lost != slot { lines.push("  {@free_memory(slot)}") }
  }

  moves = @drawn.way_back(@lost)
  if @lost is some(slot) and not moves.is_empty() {
    lines.push("When {machine_names[slot]} is back, in this order:")
  }

  for move in moves {
    verb = if move.is_start { "Start" } else { "Stop" }
    lines.push("  {verb} {service_name(move.moved.service)} on {machine_names[move.moved.slot]}.")
  }

  lines
}

fn check_plan(drawn: Drawn) {
  var desk = tall_desk(drawn, 80)
  _ = desk.press("s")
  parts = io.read_text("home/outage-plan.txt")
    .split_text("\n\n")
    .map(part => part.lines().map(line => in_megabytes(line)))
  expect parts.size == 6 and parts[0].size == 6
  for at, lost in losses {
    truth = Truth(drawn, lost)
    expect parts[0][2 + at] == "{truth.title()}: {truth.losses()}"
    expect parts[1 + at] == truth.plan_part()
  }
}

test "the saved plan's first lines, sentences and reasons are the model's" (drawn: ShortDrawn) {
  set_time_limit(120s)
  check_plan(drawn)
}

// Returns the title of the lines below the grid, and then those lines. The last two are help.
fn below_grid(shown: Str) -> List<Text> {
  screen = shown.lines()
  top = screen.find_where(line => line.starts_with("── ")) else panic("it has no title")
  var lines: List<Text> = [screen[top].replace("─", "").trim()]
  lines + screen[top + 1..screen.size - 2]
    .filter(line => not line.is_blank())
    .map(line => in_megabytes(line))
}

fn Truth.machine_story(self, slot: Slot) -> List<Text> {
  if @lost == slot { return [@losses()] }
  guests = @drawn.order()
    .filter(index => @hosts(index).has(slot))
    .map(index => "{service_name(index)} {@drawn.need(index)}")
  var lines: List<Text> = [@free_memory(slot)]
  if not guests.is_empty() { lines.push("It runs {guests.join(", ")}.") }
  lines
}

fn check_below_grid(drawn: Drawn, lost: Slot?) {
  truth = Truth(drawn, lost)
  var desk = tall_desk(drawn, 200)  // No line wraps.
  var screen = desk.at("nuc", :outcome(lost)).screen()
  stories = all_slots.map(slot => truth.machine_story(slot))
    + drawn.order().map(index => truth.screen_story(index))
  for story in stories {
    shown = below_grid(screen)
    expect shown[0] == truth.title() and shown[1..] == story
    screen = desk.press("j")
  }
}

test "the lines below the grid are the model's, for every row of a side column" (
  drawn: ShortDrawn,
  lost: Slot?,
) {
  set_time_limit(120s)
  check_below_grid(drawn, lost)
}

test "the grid, the lines below it and the plan are the model's on crowded sheets too" {
  set_time_limit(120s)
  drawn = crowded(u64(each(0..60)))
  check_side_columns(drawn, 80)
  for slot in all_slots { check_below_grid(drawn, slot) }
  check_plan(drawn)
}

// Few sheets have such a line, so this looks through many for them.
test "so are they on sheets whose advice has a second sentence" {
  set_time_limit(120s)
  for seed in 0..2000 {
    drawn = crowded(u64(seed))
    for slot in all_slots {
      truth = Truth(drawn, slot)
      if drawn.order().all(index => truth.late_wishes(index).is_empty()) { continue }
      check_below_grid(drawn, slot)
      check_plan(drawn)
    }
  }
}

fn Truth.harm(self, index: Int) -> Int {
  if @is_down(index) { 2 } else if @is_short(index) { 1 } else { 0 }
}

test "away from the side columns, each service's first worst case is explained" (
  drawn: ShortDrawn,
) {
  set_time_limit(120s)
  truths = losses.map(lost => Truth(drawn, lost))
  var desk = tall_desk(drawn, 200)
  for index in drawn.order() {
    worst = truths.min_by(truth => -truth.harm(index)) else panic("there are four")
    shown = below_grid(desk.at(service_name(index)).screen())
    expect shown[0] == worst.title() and shown[1..] == worst.screen_story(index)
  }
}

type NarrowWidth = Int where 20 <= it < full_width
type ColumnNumber = Int where 0 <= it < 14

// Whether each word of `part` is a word of `whole`, in order, or is marked as the start of one.
fn is_excerpt(part: Str, whole: Str) -> Bool {
  words = whole.words().list()
  var next = 0
  for word in part.words() {
    found = words[next..].find_where(
      original => original == word
        or (word.strip_suffix("…") is some(start) and original.starts_with(start))
    )
    next += (found else return false) + 1
  }

  true
}

// The narrowest screen on which no drawn sheet's grid has to give way.
const full_width = 84

test "a narrower screen leaves out parts of the grid, and changes none" (
  drawn: ShortDrawn,
  columns: NarrowWidth,
  column: ColumnNumber,
  is_on_service: Bool,
) {
  set_time_limit(120s)
  keys = "j".repeat(if is_on_service { machine_count } else { 0 }) + "l".repeat(column)
  var wide = tall_desk(drawn, full_width), narrow = tall_desk(drawn, columns)
  whole = wide.press(keys).lines()
  part = narrow.press(keys).lines()
  for line in 0..=first_service_line + drawn.services.size {
    expect is_excerpt(part[line], whole[line])
  }

  if wide.app.cursor.cell() != :hardware { expect narrow.cell() == wide.cell() }
}
