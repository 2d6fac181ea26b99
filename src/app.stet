// The notebook that's open, and what can be done to it. This module knows nothing about the screen.
import extra/tui

pub type App { editor: tui.Editor }

// Opens a notebook with the caret at its start.
pub fn App.new(text: Str) -> App {
  var editor = tui.Editor.with_text(text, [])
  editor.set_cursor(0)
  App { editor }
}

pub fn App.text(self) -> Text { @editor.text() }

// Applies a key or a paste to the text. Returns false if it means nothing there.
pub fn App.handle(edit self, event: tui.Event) -> Bool {
  match event {
    :key(:enter, :plain) => @editor.handle_event(:paste("\n"))
    else => @editor.handle_event(event)
  }
}
