// The state of the interface, and what the user can do to it. It knows nothing about the screen.
import ./cursor { Cursor, is_on_sheet }
import ./sheet { Sheet }

pub type App { pub readonly sheet: Sheet, pub readonly cursor: Cursor = Cursor {} }
  claim is_on_sheet(@cursor.row, @sheet.services.size)

pub fn App.new(take sheet: Sheet) -> App { App { sheet } }

pub fn App.go_down(edit self, rows: i32) { @cursor = @cursor.down_by(rows, @sheet.services.size) }

pub fn App.go_right(edit self, steps: i32) { @cursor = @cursor.right_by(steps) }
