// Reads the screen and the saved plan as a user would, on drawn sheets, and holds both to the
// model. So they agree with each other, and what they say is true.
import system { FakeDisk }
import extra/term_ui as ui
import ./app { App }
import ./folder { Folder }
import ./model { Drawn, DrawnMachine, DrawnService, Running, losses, machine_names, service_name }
import ./sheet { Slot, all_slots }
import ./view

with Fs, Disk, FileInfo, FileControl = FakeDisk.new()

// Each run draws many screens, so these sheets are short. One test below has a long one.
type Household = Drawn where it.services.size <= 12

// The model's answer for a normal day, or for one outage.
type Truth { drawn: Drawn, lost: Slot?, normal: List<Running>, running: List<Running> }

fn Truth.new(drawn: Drawn, lost: Slot?) -> Truth {
  Truth { drawn, lost, normal: drawn.running(none), running: drawn.running(lost) }
}

fn Truth.hosts(self, index: Int) -> List<Slot> {
  all_slots.filter(slot => @running.has(Running { service: index, slot }))
}

fn Truth.had_copy(self, index: Int, slot: Slot) -> Bool {
  @normal.has(Running { service: index, slot })
}

fn Truth.restarts_on(self, index: Int) -> Slot? {
  @hosts(index).filter(slot => not @had_copy(index, slot)).first()
}

fn Truth.is_down(self, index: Int) -> Bool { @drawn.is_down(@running, index) }

fn Truth.is_short(self, index: Int) -> Bool { @hosts(index).size < @drawn.services[index].copies }

fn Truth.down(self) -> List<Int> { @drawn.order().filter(index => @is_down(index)) }

// Reads 512M or 1.25G, without the program's help.
fn megabytes(amount: Str) -> Int {
  if amount.strip_suffix("M") is some(digits) { return digits.to_int() else panic("{amount}") }
  gigabytes = amount.strip_suffix("G")?.to_float() else panic("{amount}")
  (gigabytes * 1024.0).to_int() else panic("{amount}")
}

// The program on a screen that's tall enough for every row, even if the lines below them wrap.
type Desk { app: App, folder: Folder, session: ui.Session }

fn Desk.new(drawn: Drawn, columns: Int) -> Desk {
  session = ui.Session.new((columns, 2 * drawn.services.size + 24))
  Desk { app: App.new(drawn.sheet()), folder: Folder.open("home"), session }
}

fn Desk.press(edit self, keys: Str) -> List<Text> {
  @session.send_keys(keys, uses_alt: false)
  frame = @session.render((edit provider) => with ui.View = edit provider {
    view.show(edit @app, edit @folder)
  })

  frame.text().lines().map(line => "{line}")
}

const first_side_column = "\x1b[Fhhh"
const first_machine_line = 2
const first_service_line = 7

// Splits a line of the grid at its rules, and one of the parts into cells.
fn cells_in(line: Str, part: Int) -> List<Text> {
  parts = line.split_text("│").list()
  parts[part].replace("→ ", "→").words().map(word => "{word}")
}

fn Truth.side_cell(self, index: Int, is_narrow: Bool) -> Text {
  if @is_down(index) { return "DOWN" }
  if @is_short(index) {
    return "{@hosts(index).size}/{@drawn.services[index].copies}"
  }

  slot = @restarts_on(index) else return "ok"
  if is_narrow and slot == 2 { "→C" } else { "→{machine_names[slot]}" }
}

fn Truth.marked_cell(self, index: Int, slot: Slot) -> Text {
  choice = ["1", "2", "3", "·", "x"][Int(@drawn.services[index].preferences[slot])]
  mark = match (@had_copy(index, slot), @hosts(index).has(slot)) {
    (true, true) => "●"
    (true, false) => "○"
    (false, true) => "+"
    (false, false) => ""
  }

  "{choice}{mark}"
}

// The cursor is in the side column for `truth`, which is number `column` of the four.
fn check_grid(truth: Truth, screen: [Text], column: Int, is_narrow: Bool) {
  drawn = truth.drawn
  heading = cells_in(screen[first_service_line - 1], 2).filter(word => not machine_names.has(word))
  expect heading[column] == if truth.lost is some(slot) { ["A", "B", "C"][slot] } else { "none" }

  for slot in all_slots {
    line = screen[first_machine_line + slot]
    expect cells_in(line, 0)[..2].join(" ") == "{["A", "B", "C"][slot]} {machine_names[slot]}"
    expect megabytes(cells_in(line, 0)[2]) == drawn.capacity(slot)
    free = cells_in(line, 1)[column]
    if truth.lost == slot {
      expect free == "off"
    } else {
      expect megabytes(free) == drawn.free(truth.running, slot)
    }
  }

  for row, index in drawn.order() {
    line = screen[first_service_line + row]
    expect cells_in(line, 0)[0] == service_name(index)
    expect megabytes(cells_in(line, 0)[1]) == drawn.need(index)
    expect cells_in(line, 1) == all_slots.map(slot => truth.marked_cell(index, slot))
    expect cells_in(line, 2)[column] == truth.side_cell(index, is_narrow)
  }

  totals = screen[first_service_line + max(drawn.services.size, 1)]
  expect totals.starts_with("Down ") and cells_in(totals, 2)[column] == "{truth.down().size}"
}

fn check_side_columns(drawn: Drawn, columns: Int) {
  var desk = Desk(drawn, columns)
  var screen = desk.press(first_side_column)
  for column, lost in losses {
    check_grid(Truth(drawn, lost), screen, column, is_narrow: columns == 80)
    screen = desk.press("l")
  }
}

test "the grid's side columns, marks and totals are the model's" (drawn: Household) {
  set_time_limit(120s)
  check_side_columns(drawn, each(80, 160))
}

test "so are those of a long sheet" {
  machines = [
    DrawnMachine { memory: 2, hardware: [:camera] },
    DrawnMachine { memory: 1, hardware: [] },
    DrawnMachine { memory: 2, hardware: [] },
  ]
  service = DrawnService {
    memory: 1,
    hardware: [],
    importance: :normal,
    copies: 1,
    needs_majority: false,
    preferences: [:unranked, :second, :forbidden],
  }

  check_side_columns(Drawn { unit: :eighth, machines, services: List.filled(150, service) }, 80)
}
