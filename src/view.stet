// What the screen shows, and what each key does.
import extra/term_ui as ui
import ./app { App }
import ./memory

pub fn show(edit app: App) {
  ui.panel("Machines", height: :fill, () => {
    for machine in app.sheet.machines { ui.label("{machine.name} {memory.text(machine.memory)}") }
  })

  if ui.is_pressed(:char('q'), help: "quit") { ui.quit() }
  ui.key_help()
}
