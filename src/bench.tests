// Runs the view on a notebook called lab.txt, with no terminal.
import extra/term_ui as ui
import extra/tui { Frame }
import ./app { App }
import ./view

pub data Bench { app: App, session: ui.Session }

pub fn Bench.new(text: Str, size: (Int, Int) = (78, 24)) -> Bench {
  Bench { app: App.new(text), session: ui.Session.new(size) }
}

// Types some keys, and returns what's then on the screen.
pub fn Bench.press(edit self, keys: Str) -> Frame {
  @session.send_keys(keys)
  @session.render((edit provider) => with ui.View = edit provider {
    view.show(edit @app, "lab.txt")
  })
}
