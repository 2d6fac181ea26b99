// What the screen shows, and what each key does.
import extra/term_ui as ui
import ./app { App }
import ./page { Page }
import ./panel

// This runs again after every key, so it may change the notebook only inside a handler.
pub fn show(edit app: App) {
  if ui.is_pressed(:char('q'), mods: :ctrl, help: "quit") { ui.quit() }
  if ui.is_pressed(:char('z'), mods: :ctrl, help: "undo") { app.undo() }
  if ui.is_pressed(:char('r'), mods: :ctrl, help: "redo") { app.redo() }

  ui.with_size((columns, rows) => {
    // In a short window, the notebook gets most of the room.
    panel_rows = min(panel.height, rows / 3)
    notebook(edit app, columns, rows - panel_rows)
    ui.canvas(height: :fixed(panel_rows), (edit frame) => {
      panel.draw(edit frame, app.sheet, app.caret().line)
    })
  })

  ui.key_help()
}

fn notebook(edit app: App, columns: Size, rows: Size) {
  ui.on_event(event => app.handle(event, Page(app.sheet, columns).text_columns, rows))

  // Scrolling is outside a handler because a resize calls for it too. Repeating it changes nothing.
  page = Page(app.sheet, columns)
  caret = app.caret()
  app.top = page.scrolled(app.top, caret, rows)
  ui.canvas((edit frame) => page.draw(edit frame, app.top, caret))
}
