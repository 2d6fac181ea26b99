import ./rounding

// Presses keys in a window of 10 columns and 3 rows.
fn App.press(edit self, keys: [tui.Key]) {
  for key in keys { expect @handle(:key(key, :plain), 10, 3) }
}

// The text after some keys, with a bar for the caret.
fn after_keys(text: Str, keys: [tui.Key]) -> Text {
  var app = App.new(text)
  app.press(keys)
  "{app.editor.before_cursor}|{app.editor.after_cursor}"
}

test "Up and Down keep their column across a short line" {
  expect after_keys("abcdef\nx\nabcdefgh", [:end, :down]) == "abcdef\nx|\nabcdefgh"
  expect after_keys("abcdef\nx\nabcdefgh", [:end, :down, :down]) == "abcdef\nx\nabcdef|gh"
  expect after_keys("abcdef\nxy\nabcdefgh", [:end, :down, :left, :up]) == "a|bcdef\nxy\nabcdefgh"
}

test "Up and Down move through a wrapped line a row at a time" {
  expect after_keys("one two three\nfour", [:right, :down]) == "one two t|hree\nfour"
  expect after_keys("one two three\n123456789", [:page_down, :end, :up, :up])
    == "one two| three\n123456789"
}

test "a column counts what's seen, and not bytes" {
  expect after_keys("abc\n±天\tx", [:end, :down]) == "abc\n±天|\tx"
}

test "the caret stops at the first and last rows" {
  expect after_keys("a\nb", [:up, :page_up]) == "|a\nb"
  expect after_keys("a\nb\nc\nd\ne", [:page_down]) == "a\nb\nc\n|d\ne"
  expect after_keys("", [:down, :page_down, :backspace, :delete]) == "|"
}

fn App.answer_at(self, line: Size) -> Text? {
  if @sheet.entry_at(line).outcome is :result(found) { rounding.text(found) } else { none }
}

test "results follow each edit, undo and redo" {
  var app = App.new("a = 1 ± 0.1\nb = 2 * a")
  app.press([:end, :char('5')])
  expect app.answer_at(1) == "2.00 ± 0.30"
  app.undo()
  expect app.answer_at(1) == "2.00 ± 0.20"
  app.redo()
  expect app.answer_at(1) == "2.00 ± 0.30"
}
