// Lays out the grid: the machines, the services below them, and the outages at the side.
import unicode
import extra/term_ui as ui
import extra/tui { Frame, Run, Style }
import ./cells { Cell }
import ./cursor { Column, Cursor, Row, machine_columns, service_columns, side_columns }
import ./memory
import ./replay { Forecast }
import ./sheet { Machines, all_slots, machine_count }

// The grid's upper and lower parts, each with the heading of its names.
table Part | name_heading: Str {
  machines | "Machine"
  services | "Service"
}

fn Part.columns(self) -> [Column] {
  match self {
    :machines => machine_columns
    :services => service_columns
  }
}

// The last column that a cell covers. A machine's hardware spans those that only services have.
fn Part.reach_of(self, column: Column) -> Column {
  if self is :machines and column is :hardware { :preference(2) } else { column }
}

fn Part.header(self, machines: Machines, column: Column) -> Cell {
  cells.header(machines, @name_heading, column)
}

// The defaults fit in 80 columns.
data Widths {
  name: Int = 11,
  memory: Int = 6,
  hardware: Int = 8,
  importance: Int = 4,
  copies: Int = 1,
  majority: Int = 3,
  may_stop: Int = 4,
  preference: Int = 2,
  outcome: Int = 5,
  // The columns that have slid under the names, on a screen that's too narrow for them all.
  hidden: List<Column> = [],
}

// A longer name is cut short in the grid, so that it doesn't take all the spare room.
const widest_name = 24

// What's left of the hardware column when each side column needs room for 26268M.
const narrowest_hardware = 4

// Two headings of two lines each, the machines and the totals.
const fixed_rows = 2 + machine_count + 2 + 1

const rule = " │ "

fn Widths.of(self, column: Column) -> Int {
  match column {
    :name => @name
    :memory => @memory
    :hardware => @hardware
    :importance => @importance
    :copies => @copies
    :majority => @majority
    :may_stop => @may_stop
    :preference(_) => @preference
    :outcome(_) => @outcome
  }
}

table gap_before(column: Column) -> Str {
  :name                            => ""
  :preference(0) or :outcome(none) => rule
  else                             => " "
}

// The room that a column takes, with the gap before it.
fn Widths.span_of(self, column: Column) -> Int {
  if @hidden.has(column) { 0 } else { gap_before(column).char_count() + @of(column) }
}

// The screen column where the gap before this one's cells begins.
fn Widths.start_of(self, column: Column) -> Int {
  count = service_columns.find(column) else panic("services have every column")
  service_columns[..count].sum(earlier => @span_of(earlier))
}

// The screen column just past this one's cells.
fn Widths.end_of(self, column: Column) -> Int { @start_of(column) + @span_of(column) }

fn Widths.total(self) -> Int { @end_of(:outcome(2)) }

fn widest(texts: [Text]) -> Int { texts.map(text => unicode.display_width(text)).max() else 0 }

// Amounts always get the room that they need, from the hardware if that makes the grid fit. The
// rest grow, one by one, while there's room.
fn widths_for(forecast: Forecast, screen: Int) -> Widths {
  machines = forecast.normal.machines
  rows = forecast.normal.placements
  var widths = Widths {}
  amounts = machines.map(machine => memory.text(machine.memory))
    + rows.map(row => memory.text(row.service.memory))
  widths.memory = max(widths.memory, widest(amounts))
  for column in side_columns {
    free = all_slots.map(slot => cells.of_machine(forecast, slot, column).text)
    widths.outcome = max(widths.outcome, widest(free))
  }

  squeezed = widths.hardware - max(widths.total() - screen, 0)
  if squeezed >= narrowest_hardware { widths.hardware = squeezed }

  label = widest(all_slots.map(slot => cells.machine_label(machines, slot)))
  name = min(max(label, widest(rows.map(row => row.service.name))), widest_name)
  widths.name += max(min(name - widths.name, screen - widths.total()), 0)
  hardware = min(widest(rows.map(row => row.service.hardware.join(", "))), widest_name)
  widths.hardware += max(min(hardware - widths.hardware, screen - widths.total()), 0)
  widen(edit widths, Widths { ..widths, outcome: max(widths.outcome, label) }, screen)
  widen(edit widths, Widths { ..widths, copies: heading_width(machines, :copies) }, screen)
  widen(edit widths, Widths { ..widths, preference: label }, screen)
  widen(edit widths, Widths { ..widths, importance: heading_width(machines, :importance) }, screen)
  majority = heading_width(machines, :majority)
  may_stop = heading_width(machines, :may_stop)
  widen(edit widths, Widths { ..widths, majority, may_stop }, screen)
  widths
}

// The room that a service's column needs to have its heading in full.
fn heading_width(machines: Machines, column: Column) -> Int {
  unicode.display_width(Part.services.header(machines, column).text)
}

fn widen(edit widths: Widths, wider: Widths, screen: Int) {
  if wider.total() <= screen { widths = wider }
}

// Hides whole columns, from the left, until the cursor's is in sight. Part of a cell could be read
// as another number.
fn Widths.slide_to(edit self, cursor: Column, screen: Int) {
  for column in service_columns[1..] {
    if cursor is :name or column == cursor or @end_of(cursor) <= screen { return }
    @hidden.push(column)
  }
}

fn fitted(cell: Cell, column: Column, width: Int) -> Text {
  text = if unicode.display_width(cell.text) > width and cell.brief is some(brief) {
    brief
  } else {
    cell.text
  }

  unicode.fit(if column is :memory { unicode.pad_start(text, width) } else { text }, width)
}

// `selected` is the cursor's cell, if it's on this line.
fn line(widths: Widths, part: Part, selected: Column?, cell_at: fn(Column) -> Cell) -> List<Run> {
  var runs = List<Run>()
  for column in part.columns() {
    last = part.reach_of(column)
    if widths.hidden.has(last) { continue }

    width = widths.end_of(last) - widths.start_of(column) - gap_before(column).char_count()
    cell = cell_at(column)
    style = Style { ..cell.style, reverse: selected == column }
    runs.push(Run { text: gap_before(column), style: Style { dim: true } })
    runs.push(Run { text: fitted(cell, column, width), style })
  }

  runs
}

// A line above the columns' own headings, which names their groups.
fn groups(widths: Widths, left: Run, middle: Str?, right: Str) -> List<Run> {
  left_width = widths.end_of(if middle is none { :preference(2) } else { :may_stop })
  var runs: List<Run> = [Run { ..left, text: unicode.fit(left.text, left_width) }]
  if middle is some(title) {
    runs.push(group(widths, title, :preference(0), :preference(2)))
  }

  runs + [group(widths, right, :outcome(none), :outcome(2))]
}

fn group(widths: Widths, title: Str, first: Column, last: Column) -> Run {
  gap = if widths.hidden.has(first) { " " } else { rule }
  width = widths.end_of(last) - widths.start_of(first)
  Run { text: unicode.fit("{gap}{title}", width), style: Style { dim: true } }
}

// Keeps the cursor's row near the middle. Returns the first row shown, and the one after the last.
fn visible_rows(cursor: Cursor, count: Int, room: Int) -> (Int, Int) {
  at = if cursor.row is :service(index) { index } else { 0 }
  first = max(min(at - room / 2, count - room), 0)
  (first, min(first + room, count))
}

data Layout { lines: List<List<Run>> = [], cursor_line: Size = 0 }

// Adds a machine's or a service's line, and notes whether it's the cursor's.
fn Layout.add_row(
  edit self,
  widths: Widths,
  row: Row,
  cursor: Cursor,
  cell_at: fn(Column) -> Cell,
) {
  part: Part = if row is :machine(_) { :machines } else { :services }
  var selected: Column? = none
  if row == cursor.row {
    @cursor_line = @lines.size
    selected = cursor.cell()
  }

  @lines.push(line(widths, part, selected, cell_at))
}

fn Layout.add_headings(edit self, widths: Widths, part: Part, machines: Machines) {
  @lines.push(line(widths, part, none, column => part.header(machines, column)))
}

fn lay_out(forecast: Forecast, cursor: Cursor, title: Run, widths: Widths, rows: Int) -> Layout {
  machines = forecast.normal.machines
  count = forecast.normal.placements.size
  (first, end) = visible_rows(cursor, count, max(rows - fixed_rows, 1))

  var out = Layout {}
  out.lines.push(groups(widths, title, none, "Free if this is lost"))
  out.add_headings(widths, :machines, machines)
  for slot in all_slots {
    out.add_row(widths, :machine(slot), cursor, column => cells.of_machine(forecast, slot, column))
  }

  position = if end - first < count { "Rows {first + 1} to {end} of {count}" } else { "" }
  out.lines.push(
    groups(widths, Run { text: position, style: Style { dim: true } }, "Prefers", "If this is lost")
  )
  out.add_headings(widths, :services, machines)
  if count == 0 {
    out.lines.push([Run { text: "No services yet. Press a to add one." }])
  }

  for row in first..end {
    out.add_row(
      widths,
      :service(row),
      cursor,
      column => cells.of_service(forecast, row, column, cursor.lost()),
    )
  }

  out.lines.push(line(widths, :services, none, column => cells.of_total(forecast, column)))
  out
}

// On a screen that's too small, the headings scroll away upward and the columns slide under the
// names, to keep the cursor in sight.
pub fn show(forecast: Forecast, cursor: Cursor, title: Run) {
  ui.with_size((columns, rows) => {
    var widths = widths_for(forecast, columns)
    widths.slide_to(cursor.cell(), columns)
    layout = lay_out(forecast, cursor, title, widths, rows)
    top = max(layout.cursor_line + 1 - rows, 0)
    ui.canvas((edit frame) => {
      for row, runs in layout.lines { frame.put_row(0, row - top, clipped(runs, columns)) }
    })
  })
}

// Ends a line at the screen's edge. A cell that's cut there gets an ellipsis.
fn clipped(runs: [Run], screen: Int) -> List<Run> {
  var kept = List<Run>(), room = screen
  for run in runs {
    width = unicode.display_width(run.text)
    if width > room {
      // An ellipsis in place of a gap would seem to belong to the cell before it.
      if room == 1 and run.text.starts_with(" ") { break }
      return kept + [Run { ..run, text: unicode.fit(run.text.trim_end(), room) }]
    }

    kept.push(run)
    room -= width
  }

  kept
}
