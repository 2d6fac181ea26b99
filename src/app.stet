// The notebook that's open, and what can be done to it. This module draws nothing.
import io
import extra/tui
import ./files { ChangedElsewhere }
import ./layout { Caret }
import ./page { Place }
import ./report
import ./sheet { Sheet }

pub type Notice = done(Text) | failed(Text)

// Something to ask before work could be lost.
pub type Question = overwrite | discard

pub type App {
  editor: tui.Editor,
  // The editor's text, worked out. It's shared because the whole App is copied for each key.
  pub readonly sheet: Frozen<Sheet>,
  // The column that Up and Down aim for, which outlasts a short line on the way.
  goal_column: Size? = none,
  // The first row on the screen.
  pub top: Place = Place { line: 0, row: 0 },
  // The text as it was last loaded or saved.
  saved: Frozen<Text>,
  pub notice: Notice? = none,
  pub question: Question? = none,
}

// Opens a notebook with the caret at its start.
pub fn App.new(text: Str) -> App {
  var editor = tui.Editor.with_text(text, [])
  editor.set_cursor(0)
  App { editor, sheet: Frozen.of(Sheet.new(text)), saved: Frozen.of(Text(text)) }
}

pub fn App.text(self) -> Text { @editor.text() }

pub fn App.is_modified(self) -> Bool { @text() != @saved.value }

pub fn App.caret(self) -> Caret {
  before = @editor.before_cursor[..]
  line_start = if before.find_last('\n') is some(newline) { newline + 1 } else { 0 }
  Caret { line: before.count("\n"), offset: before.size - line_start }
}

// Applies a key or a paste to text that's shown in this many columns and rows. Returns false if it
// means nothing there.
pub fn App.handle(edit self, event: tui.Event, columns: Size, rows: Size) -> Bool {
  match event {
    :key(:up, :plain) => @move_by_rows(-1, columns)
    :key(:down, :plain) => @move_by_rows(1, columns)
    :key(:page_up, :plain) => @move_by_rows(-rows, columns)
    :key(:page_down, :plain) => @move_by_rows(rows, columns)
    :key(:home, :ctrl) => @change(editor => editor.set_cursor(0))
    :key(:end, :ctrl) => @change(editor => editor.set_cursor(editor.text().size))
    else => {
      // The editor keeps a plain Enter for submitting, and starts a line at Shift-Enter.
      key: tui.Event = if event is :key(:enter, :plain) { :key(:enter, :shift) } else { event }
      var is_handled = false
      @change(editor => is_handled = editor.handle_event(key))
      return is_handled
    }
  }

  true
}

pub fn App.undo(edit self) { @change(editor => _ = editor.undo()) }

pub fn App.redo(edit self) { @change(editor => _ = editor.redo()) }

// Every edit goes through here, so that the results are never stale.
fn App.change(edit self, apply: fn(edit tui.Editor)) {
  before = @text()
  apply(edit @editor)
  @goal_column = none

  after = @text()
  if after != before { @sheet = Frozen.of(Sheet.new(after)) }
}

// Moves the caret down, or up if the distance is negative, as far as the notebook goes.
fn App.move_by_rows(edit self, distance: Int, columns: Size) {
  lines = @sheet.lines[..]
  caret = @caret()
  (first_row, column) = layout.locate(lines[caret.line].text, caret.offset, columns)

  var line: Int = caret.line, row = first_row + distance
  var spans = layout.wrap(lines[line].text, columns)
  while row < 0 and line > 0 {
    line -= 1
    spans = layout.wrap(lines[line].text, columns)
    row += spans.size
  }

  while row >= spans.size and line + 1 < lines.size {
    row -= spans.size
    line += 1
    spans = layout.wrap(lines[line].text, columns)
  }

  goal = @goal_column else column
  offset = layout.offset_at(lines[line].text, spans[row.clamp(0, spans.size - 1)], goal)
  @editor.set_cursor(lines[..line].sum(above => above.text.size + 1) + offset)
  @goal_column = goal
}

// Saves the notebook and its report, so that the two always agree. Returns whether both were saved.
pub fn App.save(edit self, path: Path, may_overwrite: Bool = false) -> Bool {
  // Work counts as saved only once it has been written, so that quitting still asks about it.
  claim if result or @saved != old @saved { files.save_notebook returned _ }
  claim before files.save_notebook(_, written, expected) {
    written == (old self).text() and (may_overwrite or expected == old @saved.value[..])
  }

  @question = none
  text = @text()
  files.save_notebook(path, text, if may_overwrite { none } else { @saved.value[..] }) catch e {
    match e {
      ChangedElsewhere(_) => @question = :overwrite
      io.Error(reason) => @notice = :failed("Not saved: {reason}")
    }

    return false
  }

  @saved = Frozen.of(text)
  report_name = files.save_report(path, report.text(path.display(), @sheet)) catch e {
    @notice = :failed("The notebook is saved, but its report isn't: {e}")
    return false
  }

  @notice = :done("Saved, with a report in {report_name}")
  true
}

// For when the notebook's own file has someone else's changes, and both versions are wanted.
pub fn App.save_copy(edit self, path: Path) {
  @question = none
  name = files.save_copy(path, @text()) catch e {
    @notice = :failed("Not saved: {e}")
    return
  }

  @notice = :done("Your version is in {name}")
}
