// What the screen shows, and what each key does.
import extra/term_ui as ui
import extra/tui { Run, Style }
import ./app { App }
import ./grid
import ./replay

const page_rows = 10

// This runs again after every key, so change the state only inside a handler. The forecast is
// worked out afresh each time, so it can't be out of date.
pub fn show(edit app: App) {
  forecast = replay.forecast(app.sheet)
  grid.show(forecast, app.cursor, Run { text: "Failover sheet", style: Style { bold: true } })
  ui.key_help()

  movement_keys(edit app)
  if ui.is_pressed(:char('q'), help: "quit") { ui.quit() }
}

fn movement_keys(edit app: App) {
  if ui.is_pressed(:up) or ui.is_pressed(:char('k')) { app.go_down(-1) }
  if ui.is_pressed(:down) or ui.is_pressed(:char('j')) { app.go_down(1) }
  if ui.is_pressed(:page_up) { app.go_down(-page_rows) }
  if ui.is_pressed(:page_down) { app.go_down(page_rows) }
  if ui.is_pressed(:left) or ui.is_pressed(:char('h')) { app.go_right(-1) }
  if ui.is_pressed(:right) or ui.is_pressed(:char('l')) { app.go_right(1) }
  if ui.is_pressed(:home) { app.go_right(i32.min_value()) }
  if ui.is_pressed(:end) { app.go_right(i32.max_value()) }
}
