// Where text goes on the screen: how a line wraps, and where a caret is among its rows.
import unicode
import extra/tui
import ./problem { Span }

// A place in the notebook's text. `offset` counts bytes from the start of the line.
pub data Caret { line: Size, offset: Size }

// A tab is shown as one space, which keeps every offset as it is.
pub fn shown(line: Str) -> Text { line.replace("\t", " ") }

// Returns the part of the line that's on each row. There's always at least one.
pub fn wrap(line: Str, columns: Size) -> List<Span> {
  var rows = List<Span>(), start: Size = 0
  for runs in tui.wrap([tui.Run { text: shown(line) }], columns) {
    end = start + runs.sum(run => run.text.size)
    rows.push(Span { start, end })
    start = end
  }

  if rows.is_empty() { [Span { start: 0, end: 0 }] } else { rows }
}

// Returns the row of its line that an offset is on, and its column.
pub fn locate(line: Str, offset: Size, columns: Size) -> (Size, Size) {
  rows = wrap(line, columns)
  row = rows.find_last_where(span => span.start <= offset) else panic("the first row starts at 0")
  (row, tui.display_width(shown(line[rows[row].start..offset])))
}

// Returns the offset on a row that's nearest to a column, without passing it.
pub fn offset_at(line: Str, row: Span, column: Size) -> Size {
  var offset = row.start, width = 0
  for grapheme in unicode.graphemes(shown(line[row.start..row.end])) {
    width += tui.display_width(grapheme)

    // The end of a row that wraps is the start of the next, so the caret stops short of it.
    is_at_wrap = offset + grapheme.size == row.end and row.end < line.size
    if width > column or is_at_wrap { break }
    offset += grapheme.size
  }

  offset
}
