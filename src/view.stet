// What the screen shows, and what each key does.
import unicode
import extra/term_ui as ui
import extra/tui { Style }
import ./app { App }
import ./page { Page }
import ./panel

// This runs again after every key, so it may change the notebook only inside a handler.
pub fn show(edit app: App, path: Path) {
  // A notice stays until the next key.
  ui.intercept_keys(_ => {
    app.notice = none
    false
  })

  if ui.is_pressed(:char('s'), mods: :ctrl, help: "save and report") { _ = app.save(path) }
  if ui.is_pressed(:char('q'), mods: :ctrl, help: "quit") { request_quit(edit app) }

  // While a question is open, Ctrl-C is left to interrupt the program, and main keeps a copy.
  if app.question is none and ui.is_pressed(:char('c'), mods: :ctrl) { request_quit(edit app) }
  if ui.is_pressed(:char('z'), mods: :ctrl, help: "undo") { app.undo() }
  if ui.is_pressed(:char('r'), mods: :ctrl, help: "redo") { app.redo() }

  title_bar(app, path)
  ui.with_size((columns, rows) => {
    // In a short window, the notebook gets most of the room.
    panel_rows = min(panel.height, rows / 3)
    notebook(edit app, columns, rows - panel_rows)
    ui.canvas(height: :fixed(panel_rows), (edit frame) => {
      panel.draw(edit frame, app.sheet, app.caret().line)
    })
  })

  status_line(app)
  match app.question {
    none => {}
    some(:overwrite) => ask_to_overwrite(edit app, path)
    some(:discard) => ask_to_discard(edit app, path)
  }
}

fn request_quit(edit app: App) {
  if app.is_modified() { app.question = :discard } else { ui.quit() }
}

fn title_bar(app: App, path: Path) {
  problems = app.sheet.problem_count()
  var status = if app.is_modified() { "unsaved " } else { "" }
  if problems > 0 {
    status = "{problems.with_noun("problem", "problems")}  {status}"
  }

  ui.canvas(height: :fixed(1), (edit frame) => {
    room = max(frame.columns - status.size, 0)
    name = unicode.truncate_start(path.display(), room - 2)
    frame.put(0, 0, unicode.pad_end(" {name}", room) + status, Style { reverse: true })
  })
}

fn status_line(app: App) {
  match app.notice {
    none => ui.key_help()
    some(:done(message)) => ui.text(message, style: Style { color: :green })
    some(:failed(message)) => ui.text(message, style: Style { color: :red, bold: true })
  }
}

// She may type on without seeing a question, so an answer that loses work always takes Ctrl.
fn ask_to_overwrite(edit app: App, path: Path) {
  ui.dialog("overwrite", "The file has changed", () => {
    ui.text("Something else has changed this notebook's file. Saving would lose those changes.")
    if ui.is_pressed(:char('c'), help: "save a copy") { app.save_copy(path) }
    if ui.is_pressed(:char('o'), mods: :ctrl, help: "overwrite") {
      _ = app.save(path, may_overwrite: true)
    }

    if ui.is_pressed(:escape, help: "go back") { app.question = none }
    ui.key_help()
  })
}

fn notebook(edit app: App, columns: Size, rows: Size) {
  ui.on_event(event => app.handle(event, Page(app.sheet, columns).text_columns, rows))

  // Scrolling is outside a handler because a resize calls for it too. Repeating it changes nothing.
  page = Page(app.sheet, columns)
  caret = app.caret()
  app.top = page.scrolled(app.top, caret, rows)
  ui.canvas((edit frame) => page.draw(edit frame, app.top, caret))
}

fn ask_to_discard(edit app: App, path: Path) {
  ui.dialog("discard", "Save before quitting?", () => {
    ui.text("This notebook has changes that aren't saved.")
    if ui.is_pressed(:char('s'), help: "save") and app.save(path) { ui.quit() }
    if ui.is_pressed(:char('x'), mods: :ctrl, help: "discard") { ui.quit() }
    if ui.is_pressed(:escape, help: "go back") { app.question = none }
    ui.key_help()
  })
}
