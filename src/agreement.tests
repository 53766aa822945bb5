// Reads the screen and the saved plan as a user would, on drawn sheets, and holds both to the
// words in truth.tests. So they agree with each other, and what they say is true.
import io
import system { FakeDisk }
import ./desk { Desk }
import ./model { Drawn, DrawnMachine, DrawnService, crowded, losses, machine_names, service_name }
import ./sheet { Slot, all_slots, machine_count }
import ./truth { Truth }

with Fs, Disk, FileInfo, FileControl = FakeDisk.new()

// Each run draws many screens, so these sheets are short. One test below has a long one.
type ShortDrawn = Drawn where it.services.size <= 12

// The screen is tall enough for every row, even if the lines below them wrap.
fn tall_desk(drawn: Drawn, columns: Int) -> Desk {
  Desk(drawn.sheet(), (columns, 2 * drawn.services.size + 24))
}

// Reads 512M or 1.25G, without the program's help.
fn megabytes(amount: Str) -> Int {
  if amount.strip_suffix("M") is some(digits) { return digits.to_int() else panic("{amount}") }
  gigabytes = amount.strip_suffix("G")?.to_float() else panic("{amount}")
  (gigabytes * 1024.0).to_int() else panic("{amount}")
}

// Puts each amount in a line into megabytes, as in "has 1536 free".
fn in_megabytes(line: Str) -> Text {
  line.split(' ')
    .map(word => {
      amount = word.trim_suffix(".").trim_suffix(",")
      is_amount = amount.size > 1
        and amount[0].is_digit()
        and (amount.ends_with("M") or amount.ends_with("G"))
      if is_amount { "{megabytes(amount)}{word[amount.size..]}" } else { "{word}" }
    })
    .join(" ")
}

const first_machine_line = 2
const first_service_line = 7

// Splits a line of the grid at its rules, and one of the parts into cells.
fn cells_in(line: Str, part: Int) -> List<Text> {
  parts = line.split_text("│").list()
  parts[part].replace("→ ", "→").words().map(word => "{word}")
}

// The cursor is in the side column for `truth`, which is number `column` of the four.
fn check_grid(truth: Truth, shown: Str, column: Int, is_narrow: Bool) {
  screen = shown.lines()
  drawn = truth.drawn
  heading = cells_in(screen[first_service_line - 1], 2).filter(word => not machine_names.has(word))
  expect heading[column] == if truth.lost is some(slot) { ["A", "B", "C"][slot] } else { "none" }

  for slot in all_slots {
    line = screen[first_machine_line + slot]
    expect cells_in(line, 0)[..2].join(" ") == "{["A", "B", "C"][slot]} {machine_names[slot]}"
    expect megabytes(cells_in(line, 0)[2]) == drawn.capacity(slot)
    free = cells_in(line, 1)[column]
    if truth.lost == slot {
      expect free == "off"
    } else {
      expect megabytes(free) == drawn.free(truth.running, slot)
    }
  }

  for row, index in drawn.order() {
    line = screen[first_service_line + row]
    expect cells_in(line, 0)[0] == service_name(index)
    expect megabytes(cells_in(line, 0)[1]) == drawn.need(index)
    expect cells_in(line, 1) == all_slots.map(slot => truth.marked_cell(index, slot))
    expect cells_in(line, 2)[column] == truth.side_cell(index, is_narrow)
  }

  totals = screen[first_service_line + max(drawn.services.size, 1)]
  expect totals.starts_with("Down ") and cells_in(totals, 2)[column] == "{truth.down().size}"
}

fn check_side_columns(drawn: Drawn, columns: Int) {
  var desk = tall_desk(drawn, columns)
  for column, lost in losses {
    screen = desk.at("nuc", :outcome(lost)).screen()
    check_grid(Truth(drawn, lost), screen, column, is_narrow: columns == 80)
  }
}

test "the grid's side columns, marks and totals are the model's" (drawn: ShortDrawn) {
  set_time_limit(120s)
  check_side_columns(drawn, each(80, 160))
}

test "a long sheet's side columns, marks and totals are the model's" {
  machines = [
    DrawnMachine { memory: 2, hardware: [:camera] },
    DrawnMachine { memory: 1, hardware: [] },
    DrawnMachine { memory: 2, hardware: [] },
  ]
  service = DrawnService {
    memory: 1,
    hardware: [],
    importance: :normal,
    copies: 1,
    needs_majority: false,
    may_stop: false,
    preferences: [:unranked, :second, :forbidden],
  }

  check_side_columns(Drawn { unit: :eighth, machines, services: List.filled(150, service) }, 80)
}

fn check_plan(drawn: Drawn) {
  var desk = tall_desk(drawn, 80)
  _ = desk.press("s")
  parts = io.read_text("home/outage-plan.txt")
    .split_text("\n\n")
    .map(part => part.lines().map(line => in_megabytes(line)))
  expect parts.size == 6 and parts[0].size == 6
  for at, lost in losses {
    truth = Truth(drawn, lost)
    expect parts[0][2 + at] == "{truth.title()}: {truth.losses()}"
    expect parts[1 + at] == truth.plan_part()
  }
}

test "the saved plan's first lines, sentences and reasons are the model's" (drawn: ShortDrawn) {
  set_time_limit(120s)
  check_plan(drawn)
}

// Returns the title of the lines below the grid, and then those lines. The last two are help.
fn below_grid(shown: Str) -> List<Text> {
  screen = shown.lines()
  top = screen.find_where(line => line.starts_with("── ")) else panic("it has no title")
  var lines: List<Text> = [screen[top].replace("─", "").trim()]
  lines + screen[top + 1..screen.size - 2]
    .filter(line => not line.is_blank())
    .map(line => in_megabytes(line))
}

fn check_below_grid(drawn: Drawn, lost: Slot?) {
  truth = Truth(drawn, lost)
  var desk = tall_desk(drawn, 200)  // No line wraps.
  var screen = desk.at("nuc", :outcome(lost)).screen()
  stories = all_slots.map(slot => truth.machine_story(slot))
    + drawn.order().map(index => truth.screen_story(index))
  for story in stories {
    shown = below_grid(screen)
    expect shown[0] == truth.title() and shown[1..] == story
    screen = desk.press("j")
  }
}

test "the lines below the grid are the model's, for every row of a side column" (
  drawn: ShortDrawn,
  lost: Slot?,
) {
  set_time_limit(120s)
  check_below_grid(drawn, lost)
}

test "the grid, the lines below it and the plan are the model's on crowded sheets" {
  set_time_limit(120s)
  drawn = crowded(u64(each(0..60)))
  check_side_columns(drawn, 80)
  for slot in all_slots { check_below_grid(drawn, slot) }
  check_plan(drawn)
}

// Few sheets have such a line, so this looks through many for them.
test "the lines below the grid and the plan are the model's where advice has a second sentence" {
  set_time_limit(120s)
  for seed in 0..2000 {
    drawn = crowded(u64(seed))
    for slot in all_slots {
      truth = Truth(drawn, slot)
      if drawn.order().all(index => truth.advice_after_restarts(index).is_empty()) { continue }
      check_below_grid(drawn, slot)
      check_plan(drawn)
    }
  }
}

test "away from the side columns, each service's first worst case is explained" (
  drawn: ShortDrawn,
) {
  set_time_limit(120s)
  truths = losses.map(lost => Truth(drawn, lost))
  var desk = tall_desk(drawn, 200)
  for index in drawn.order() {
    worst = truths.min_by(truth => -truth.harm(index)) else panic("there are four")
    shown = below_grid(desk.at(service_name(index)).screen())
    expect shown[0] == worst.title() and shown[1..] == worst.screen_story(index)
  }
}

type NarrowWidth = Int where 20 <= it < full_width
type ColumnNumber = Int where 0 <= it < 14

// Whether each word of `part` is a word of `whole`, in order, or is marked as the start of one.
fn is_excerpt(part: Str, whole: Str) -> Bool {
  words = whole.words().list()
  var next = 0
  for word in part.words() {
    found = words[next..].find_where(
      original => original == word
        or (word.strip_suffix("…") is some(start) and original.starts_with(start))
    )
    next += (found else return false) + 1
  }

  true
}

// The narrowest screen on which no drawn sheet's grid has to give way.
const full_width = 84

test "a narrower screen leaves out parts of the grid, and changes none" (
  drawn: ShortDrawn,
  columns: NarrowWidth,
  column: ColumnNumber,
  is_on_service: Bool,
) {
  set_time_limit(120s)
  keys = "j".repeat(if is_on_service { machine_count } else { 0 }) + "l".repeat(column)
  var wide = tall_desk(drawn, full_width), narrow = tall_desk(drawn, columns)
  whole = wide.press(keys).lines()
  part = narrow.press(keys).lines()
  for line in 0..=first_service_line + drawn.services.size {
    expect is_excerpt(part[line], whole[line])
  }

  if wide.app.cursor.cell() != :hardware { expect narrow.cell() == wide.cell() }
}
