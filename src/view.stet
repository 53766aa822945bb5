// What the screen shows, and what each key does.
import io
import extra/term_ui as ui
import extra/tui { Run, Style }
import ./app { App, Prompt }
import ./detail { Detail }
import ./entry
import ./folder { ChangedElsewhere, Folder, plan_file, sheet_file }
import ./grid
import ./plan
import ./replay

const page_rows = 10

// A summary and a reason for each machine take four rows. Long names may make them wrap.
const detail_rows = 4

const help: [u8] = embed "help.txt"

// This runs again after every key, so change the state only inside a handler. Forecasts are worked
// out afresh each time, so they can't be out of date.
pub fn show(edit app: App, edit folder: Folder) {
  ui.intercept_keys(_ => {
    app.notice = none
    false
  })

  match app.page {
    :grid => grid_page(edit app, title(app, folder))
    :plan => text_page(edit app, "Plan", plan.lines(app.sheet))
    :help => text_page(edit app, "Help", help.utf8_lossy().lines().map(line => "{line}"))
  }

  status_line(app)
  ui.key_help()
  if ui.is_pressed(:char('s'), help: "save") { _ = save(edit app, edit folder) }
  if ui.is_pressed(:char('q'), help: "quit") {
    if folder.counts_as_saved(app.sheet) { ui.quit() } else { app.ask_before_quitting() }
  }

  match app.dialog {
    some(:prompt(prompt)) => prompt_dialog(edit app, copy prompt)
    some(:question(:quit_unsaved)) => quit_dialog(edit app, edit folder)
    some(:question(:overwrite)) => overwrite_dialog(edit app, edit folder)
    some(:question(:drop_recovered)) => drop_dialog(edit app)
    none => {}
  }
}

fn title(app: App, folder: Folder) -> Run {
  if folder.counts_as_saved(app.sheet) and folder.has_plan {
    return Run { text: "Failover sheet (saved)", style: Style { bold: true } }
  }

  unsaved = if folder.counts_as_saved(app.sheet) { "plan" } else { "changes" }
  Run { text: "Failover sheet ({unsaved} not saved)", style: Style { bold: true, color: :yellow } }
}

// Returns whether both files were written, and tells the user either way.
fn save(edit app: App, edit folder: Folder, overwrites: Bool = false) -> Bool {
  folder.save(app.sheet, overwrites) catch e {
    app.report_save(match e {
      ChangedElsewhere(_) => :refused
      io.Error(problem) => :failed("Not saved: {problem}")
    })

    return false
  }

  app.report_save(:worked("Saved {sheet_file} and {plan_file} in {folder.path.display()}."))
  true
}

fn quit_dialog(edit app: App, edit folder: Folder) {
  ui.dialog("quit", "Save your changes first?", () => {
    if ui.is_pressed(:char('y'), help: "save and quit") and save(edit app, edit folder) {
      ui.quit()
    }

    if ui.is_pressed(:char('n'), help: "discard") { ui.quit() }
    if ui.is_pressed(:escape, help: "stay") { app.cancel() }
    ui.key_help()
  })
}

// It doesn't take y, which may have been pressed twice for the dialog before it.
fn overwrite_dialog(edit app: App, edit folder: Folder) {
  ui.dialog("overwrite", "Not saved", () => {
    ui.text("Something else has changed {sheet_file}, and saving would replace that.")
    if ui.is_pressed(:char('o'), help: "overwrite it") {
      _ = save(edit app, edit folder, overwrites: true)
    }

    if ui.is_pressed(:escape, help: "leave it") { app.cancel() }
    ui.key_help()
  })
}

fn drop_dialog(edit app: App) {
  ui.dialog("drop", "Drop the changes that came back?", () => {
    ui.text("They haven't been saved, and no key can bring them back.")
    if ui.is_pressed(:char('y'), help: "drop them") { app.drop_recovered() }
    if ui.is_pressed(:char('n'), help: "keep them") or ui.is_pressed(:escape) { app.cancel() }
    ui.key_help()
  })
}

fn grid_page(edit app: App, heading: Run) {
  forecast = replay.forecast(app.sheet)
  ui.with_size((_, rows) => {
    grid.show(forecast, app.cursor, heading)
    show_detail(detail.at(forecast, app.cursor), rows / 3)
  })

  movement_keys(edit app)
  editing_keys(edit app)
  if ui.is_pressed(:char('p'), help: "plan") { app.page = :plan }
  if ui.is_pressed(:char('?'), help: "help") { app.page = :help }
}

fn text_page(edit app: App, name: Str, lines: [Text]) {
  ui.scroll_list(name, lines.size, index => ui.text(lines[index]))
  if ui.is_pressed(:char('k')) { ui.scroll_by(name, -1) }
  if ui.is_pressed(:char('j')) { ui.scroll_by(name, 1) }
  if ui.is_pressed(:escape, help: "back")
      or ui.is_pressed(:char('p'))
      or ui.is_pressed(:char('?')) {
    app.page = :grid
  }
}

fn prompt_dialog(edit app: App, prompt: Prompt) {
  var typed = prompt.typed, is_submitted = false, is_canceled = false
  ui.dialog("prompt {prompt.title}", prompt.title, width: :fixed(60), () => {
    is_submitted = ui.text_input("answer", edit typed)
    if prompt.problem is some(problem) { ui.text(problem, style: Style { color: :red }) }
    ui.label("Enter accepts, Esc cancels, Ctrl-U clears", style: Style { dim: true })
    is_canceled = ui.is_pressed(:escape)
  })

  app.set_typed(typed)
  if is_submitted { app.submit() }
  if is_canceled { app.cancel() }
}

fn show_detail(about: Detail, most_rows: Size) {
  ui.row(height: :fixed(1), () => {
    ui.label("── {about.title} ", style: Style { bold: true }, width: :fit)
    ui.canvas((edit frame) => frame.put(0, 0, "─".repeat(frame.columns), Style { dim: true }))
  })

  ui.column(height: :at_most(most_rows), () => {
    for line in about.lines { ui.text(line) }
    for _ in about.lines.size..detail_rows { ui.label("") }
  })
}

fn status_line(app: App) {
  match app.notice {
    some(:info(message)) => ui.text(message, style: Style { color: :green })
    some(:problem(message)) => ui.text(message, style: Style { color: :red, bold: true })
    none if app.page is not :grid => ui.separator()
    none => ui.label(entry.hint_for(app.cursor.cell()), style: Style { dim: true })
  }
}

fn editing_keys(edit app: App) {
  if ui.is_pressed(:enter) or ui.is_pressed(:char(' ')) { app.edit_cell() }
  if ui.is_pressed(:char('a'), help: "add") { app.add_service() }
  if ui.is_pressed(:char('d'), help: "delete") { app.delete_service() }
  if ui.is_pressed(:char('u'), help: "undo") { app.undo() }
  if ui.is_pressed(:char('[')) { app.shift_service(-1) }
  if ui.is_pressed(:char(']')) { app.shift_service(1) }
  ui.on_event(event => event is :key(:char(key), :plain) and app.type_key(key))
}

fn movement_keys(edit app: App) {
  if ui.is_pressed(:up) or ui.is_pressed(:char('k')) { app.go_down(-1) }
  if ui.is_pressed(:down) or ui.is_pressed(:char('j')) { app.go_down(1) }
  if ui.is_pressed(:page_up) { app.go_down(-page_rows) }
  if ui.is_pressed(:page_down) { app.go_down(page_rows) }
  if ui.is_pressed(:left) or ui.is_pressed(:char('h')) { app.go_right(-1) }
  if ui.is_pressed(:right) or ui.is_pressed(:char('l')) { app.go_right(1) }
  if ui.is_pressed(:home) { app.go_right(i32.min_value()) }
  if ui.is_pressed(:end) { app.go_right(i32.max_value()) }
}
