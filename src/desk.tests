// The program on a screen with no terminal, for the tests to type into and read.
import extra/term_ui as ui
import extra/tui
import ./app { App }
import ./cursor { Column, Cursor, Row, machine_columns, service_columns }
import ./folder { Folder }
import ./sheet { Sheet, all_slots, machine_count }
import ./view

pub const home = "\x1b[H"
pub const end = "\x1b[F"
pub const page_down = "\x1b[6~"
pub const escape = "\x1b"
pub const clear = "\x15"  // Ctrl-U, which empties a prompt

// The keys that take the cursor to a cell of the machine or the service with this name.
pub fn keys_to(sheet: Sheet, name: Str, column: Column = :name, from: Cursor = Cursor {}) -> Text {
  to = row_named(sheet, name)
  down = position(to) - position(from.row)
  columns = if to is :machine(_) { machine_columns } else { service_columns }
  across = columns.find(column) else panic("{name} has no such cell")
  back = columns.size - 1 - across
  vertical = if down < 0 { "k".repeat(-down) } else { "j".repeat(down) }
  vertical + if across <= back { home + "l".repeat(across) } else { end + "h".repeat(back) }
}

fn row_named(sheet: Sheet, name: Str) -> Row {
  slot = all_slots.first_where(one => sheet.machines[one].name == name)
    else return :service(sheet.row_of(name))
  :machine(slot)
}

fn position(row: Row) -> Int {
  match row {
    :machine(slot) => slot
    :service(index) => machine_count + index
  }
}

pub data Desk { app: App, folder: Folder, session: ui.Session }

// It shows this sheet, whatever the folder holds.
pub fn Desk.new(sheet: Sheet, size: (Int, Int) = (80, 24)) -> Desk {
  Desk { app: App.new(sheet), folder: Folder.open("home"), session: ui.Session.new(size) }
}

pub fn Desk.frame(edit self, keys: Str) -> tui.Frame {
  @session.send_keys(keys)
  @session.render((edit provider) => with ui.View = edit provider {
    view.show(edit @app, edit @folder)
  })
}

// Moves to a cell by its keys, as in `desk.at("films", :may_stop).press("y")`.
pub fn Desk.at(edit self, name: Str, column: Column = :name) -> edit Desk {
  _ = @frame(keys_to(@app.sheet, name, column, @app.cursor))
  expect @app.cursor == Cursor { row: row_named(@app.sheet, name), column }
  self
}

// Returns the text on the screen after these keys.
pub fn Desk.press(edit self, keys: Str) -> Text { @frame(keys).text() }

pub fn Desk.screen(edit self) -> Text { @press("") }

// The screen as one line with single spaces, since a long sentence wraps.
pub fn Desk.unwrapped(edit self) -> Text { @screen().words().list().join(" ") }

// Returns the cell under the cursor after these keys.
pub fn Desk.cell(edit self, keys: Str = "") -> Text { ui.highlighted_text(@frame(keys)).trim() }

// Returns a service's line of the grid, with single spaces.
pub fn Desk.row(edit self, name: Str) -> Text {
  line =
    @screen().lines().first_where(each => each.starts_with("{name} ")) else panic("it isn't shown")
  line.words().list().join(" ")
}

// The services' names, from the top row down.
pub fn Desk.names(self) -> Text {
  @app.sheet.services.map(service => service.name[..]).join(" ")
}

pub fn Desk.has(self, name: Str) -> Bool { @app.sheet.has_service(name) }
