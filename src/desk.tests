// The program on a screen with no terminal, for the tests to type into and read.
import extra/term_ui as ui
import extra/tui
import ./app { App }
import ./folder { Folder }
import ./sheet { Sheet }
import ./view

pub data Desk { app: App, folder: Folder, session: ui.Session }

// It shows this sheet, whatever the folder holds.
pub fn Desk.new(sheet: Sheet, size: (Int, Int) = (80, 24)) -> Desk {
  Desk { app: App.new(sheet), folder: Folder.open("home"), session: ui.Session.new(size) }
}

pub fn Desk.frame(edit self, keys: Str) -> tui.Frame {
  @session.send_keys(keys)
  @session.render((edit provider) => with ui.View = edit provider {
    view.show(edit @app, edit @folder)
  })
}

// Returns the text on the screen after these keys.
pub fn Desk.press(edit self, keys: Str) -> Text { @frame(keys).text() }

pub fn Desk.screen(edit self) -> Text { @press("") }

// The screen as one line with single spaces, since a long sentence wraps.
pub fn Desk.unwrapped(edit self) -> Text { @screen().words().list().join(" ") }

// Returns the cell under the cursor after these keys.
pub fn Desk.cell(edit self, keys: Str = "") -> Text { ui.highlighted_text(@frame(keys)).trim() }

// Returns a service's line of the grid, with single spaces.
pub fn Desk.row(edit self, name: Str) -> Text {
  line =
    @screen().lines().first_where(each => each.starts_with("{name} ")) else panic("it isn't shown")
  line.words().list().join(" ")
}

// The services' names, from the top row down.
pub fn Desk.names(self) -> Text {
  @app.sheet.services.map(service => service.name[..]).join(" ")
}

pub fn Desk.has(self, name: Str) -> Bool { @app.sheet.has_service(name) }
