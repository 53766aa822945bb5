// The cells of the grid, and how the cursor moves among them.
import ./sheet { Slot, machine_count }

// The machines' rows are above the services'.
pub type Row = machine(Slot) | service(Size)

pub type Column =
  | name
  | memory
  | hardware
  | importance
  | copies
  | majority
  | may_stop
  | preference(Slot)
  | outcome(lost: Slot?)

const shared_columns: List<Column> = [:name, :memory, :hardware]

const service_only_columns: List<Column> = [
  :importance,
  :copies,
  :majority,
  :may_stop,
  :preference(0),
  :preference(1),
  :preference(2),
]

pub const side_columns: List<Column> = [:outcome(none), :outcome(0), :outcome(1), :outcome(2)]
pub const machine_columns: List<Column> = shared_columns + side_columns
pub const service_columns: List<Column> = shared_columns + service_only_columns + side_columns

pub data Cursor { row: Row = :machine(0), column: Column = :name }

// A machine's hardware spans the columns that only services have. The cursor remembers which of
// those it was in, for when it comes back down.
pub fn Cursor.cell(self) -> Column {
  if @row is :machine(_) and not machine_columns.has(@column) { :hardware } else { @column }
}

// The machine whose loss the cursor's column replays.
pub fn Cursor.lost(self) -> Slot? {
  if @column is :outcome(lost) { lost } else { none }
}

pub spec fn is_on_sheet(row: Row, service_count: Int) -> Bool {
  if row is :service(index) { index < service_count }
}

// Stops at the first and last rows.
pub fn Cursor.down_by(self, rows: i32, service_count: Size) -> Cursor {
  claim is_on_sheet(result.row, service_count)

  from = match @row {
    :machine(slot) => slot
    :service(index) => machine_count + index
  }

  to = (from + rows).clamp(0, machine_count + service_count - 1)
  Cursor {
    ..self,
    row: if to < machine_count { :machine(to) } else { :service(to - machine_count) },
  }
}

// Stops at the first and last columns.
pub fn Cursor.right_by(self, steps: i32) -> Cursor {
  claim result.row == @row

  columns = if @row is :machine(_) { machine_columns } else { service_columns }
  from = columns.find(@cell()) else panic("a cursor's cell is one of its row's columns")
  Cursor { ..self, column: columns[(from + steps).clamp(0, columns.size - 1)] }
}
