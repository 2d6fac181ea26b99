// What the screen shows, and what each key does.
import extra/term_ui as ui
import ./app { App }

// This runs again after every key, so it may change the notebook only inside a handler.
pub fn show(edit app: App) {
  if ui.is_pressed(:char('q'), mods: :ctrl, help: "quit") { ui.quit() }
  if ui.is_pressed(:char('z'), mods: :ctrl, help: "undo") { app.undo() }
  if ui.is_pressed(:char('r'), mods: :ctrl, help: "redo") { app.redo() }

  ui.with_size((columns, rows) => {
    ui.on_event(event => app.handle(event, columns, rows))
    ui.text(app.text())
  })

  ui.key_help()
}
