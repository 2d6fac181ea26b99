// Draws the notebook's lines with their results beside them, and scrolls to follow the caret.
import extra/tui { Frame, Run, Style, StyledRange }
import ./budget
import ./doubt { Doubt }
import ./layout { Caret }
import ./problem { Mistake, Span }
import ./rounding
import ./shading
import ./sheet { Entry, Line, Sheet }
import ./syntax { Definition }
import ./verdict { Word }

pub const result_style = Style { color: :cyan, bold: true }
pub const mistake_style = Style { color: :red }
pub const muted_style = Style { dim: true }

pub table verdict_style(word: Word) -> Style {
  :passed    => Style { color: :green, bold: true }
  :failed    => Style { color: :red, bold: true }
  :undecided => Style { color: :yellow, bold: true }
}

// Results line up in a column, which is never further right than this.
const max_result_column = 48

// The margin begins with room for a share and its glyph, as in "100%█".
const share_width = 5

// One of the rows that a line takes up on the screen.
pub data Place { line: Size, row: Size }

Place is Ordered

// A sheet, as it's laid out in some width.
pub type Page { sheet: read Sheet, number_width: Size, pub readonly text_columns: Size }

pub fn Page.new(sheet: Sheet, columns: Size) -> Page {
  number_width = max("{sheet.lines.size}".size, 3)

  // A column is kept on each side of the text. The one on the right is for the caret.
  Page { sheet, number_width, text_columns: max(columns - share_width - number_width - 2, 1) }
}

// Returns the row that should be at the top, having scrolled from `top` as little as possible. The
// caret is in view, and so is the rest of its line if there's room.
pub fn Page.scrolled(self, top: Place, caret: Caret, height: Size) -> Place {
  (caret_place, _) = @locate(caret)
  line_end = Place { line: caret.line, row: @row_count(caret.line) - 1 }
  wanted = max(top, @rows_above(line_end, max(height - 1, 0)))
  if wanted >= caret_place { return caret_place }

  // An edit or a resize may have left the top line with fewer rows.
  Place { line: wanted.line, row: min(wanted.row, @row_count(wanted.line) - 1) }
}

// Returns the caret's row, and its column in the text.
fn Page.locate(self, caret: Caret) -> (Place, Size) {
  (row, column) = layout.locate(@sheet.lines[caret.line].text, caret.offset, @text_columns)
  (Place { line: caret.line, row }, column)
}

fn Page.row_count(self, line: Size) -> Size { @rows(@sheet.lines[line]).size }

fn Page.rows_above(self, start: Place, distance: Size) -> Place {
  var line = start.line, row = start.row - distance
  while row < 0 and line > 0 {
    line -= 1
    row += @row_count(line)
  }

  Place { line, row: max(row, 0) }
}

pub fn Page.draw(self, edit frame: Frame, top: Place, caret: Caret) {
  (caret_place, caret_column) = @locate(caret)
  margin = share_width + @number_width + 1
  portions = portions_at(@sheet.lines[caret.line])
  var y = -top.row
  for line in top.line..@sheet.lines.size {
    if y >= frame.rows { break }
    number_style = if line == caret.line { Style { bold: true } } else { muted_style }
    frame.put(share_width, y, "{line + 1}".pad_start(@number_width), number_style)

    // Spaces at the end of a row may pass the edge, where the caret can't follow them.
    if line == caret.line {
      frame.cursor = (margin + min(caret_column, @text_columns), y + caret_place.row)
    }

    var rows = @rows(@sheet.lines[line])
    if portions.get(line) is some(portion) {
      shade = shading.for_portion(portion)
      frame.put(0, y, budget.percent(portion).pad_start(share_width - 1), Style {})
      frame.append(shade.glyph, shade.stroke())
      for edit runs in rows { fill(edit runs, @text_columns, shade.fill()) }
    }

    for runs in rows {
      frame.put_row(margin, y, runs)
      y += 1
    }
  }
}

// Each reading's share of the result on this line, by the reading's line.
fn portions_at(line: Line) -> Map<Size, F64> {
  shares = match line.entry()?.outcome {
    some(:result(found)) => budget.shares(found.doubt)
    some(:verdict(verdict)) => budget.shares(verdict.judged.doubt)
    else => return Map()
  }

  Map.of(shares, share => (share.reading, share.portion))
}

fn fill(edit runs: List<Run>, columns: Size, style: Style) {
  runs.push(spaces(columns - tui.row_width(runs)))
  for edit run in runs { run.style = Style { ..style, bold: run.style.bold } }
}

// A result goes beside the end of its line if it fits there, and otherwise below. If a reading
// states its uncertainty, its rounded form mostly repeats its line, and isn't worth a row of its
// own.
fn Page.rows(self, line: Line) -> List<List<Run>> {
  text = layout.shown(line.text)
  ranges = highlights(line)
  var rows = layout.wrap(text, @text_columns).map(span => {
    tui.styled_runs(text[span.start..span.end], ranges, span.start)
  })

  result_column = min(@text_columns * 11 / 20, max_result_column)
  room = @text_columns - result_column
  label = match line.content {
    :note => return rows
    :entry(entry) => annotation(entry, room)
    :unnamed_verdict(mistake) => reason(mistake, room)
  }

  last_column = @text_columns - tui.display_width(label.text)
  column = max(min(result_column, last_column), 0)

  used = tui.row_width(rows[rows.size - 1])
  if used + 2 <= last_column {
    rows[rows.size - 1].append([spaces(max(column - used, 2)), label])
  } else if line.entry()?.outcome is not some(:reading(_, :stated)) {
    rows.append(tui.wrap([spaces(column), label], @text_columns))
  }

  rows
}

fn spaces(count: Int) -> Run { Run { text: " ".repeat(count) } }

// A message may be cut to fit the room, but a number never is.
fn annotation(entry: Entry, room: Size) -> Run {
  match entry.outcome {
    :reading(found, _) => Run { text: "  {rounding.text(found)}", style: muted_style }
    :result(found) => Run {
      text: "= {rounding.text(found)}{mark(found.doubt)}",
      style: result_style,
    }
    :verdict(verdict) => Run {
      text: "{rounding.verdict_text(verdict)}{mark(verdict.judged.doubt)}",
      style: verdict_style(verdict.word),
    }
    :mistake(mistake) => reason(mistake, room)
  }
}

fn reason(mistake: Mistake, room: Size) -> Run {
  Run { text: tui.truncate("! {mistake.problem.message()}", room), style: mistake_style }
}

fn mark(doubt: Doubt) -> Str {
  if doubt.is_marked { " (?)" } else { "" }
}

fn highlights(line: Line) -> List<StyledRange> {
  match line.content {
    :note => []
    :entry(entry) => {
      Definition { name, body } = entry.definition
      var ranges: List<StyledRange> = [styled(name, Style { bold: true }), remark_after(body, line)]
      if entry.outcome is :mistake(mistake) { ranges.push(underlined(mistake)) }
      ranges
    }
    :unnamed_verdict(mistake) => [remark_after(mistake.span, line), underlined(mistake)]
  }
}

fn remark_after(body: Span, line: Line) -> StyledRange {
  styled(Span { start: body.end, end: line.text.size }, muted_style)
}

fn underlined(mistake: Mistake) -> StyledRange {
  styled(mistake.span, Style { ..mistake_style, underline: true })
}

fn styled(span: Span, style: Style) -> StyledRange {
  StyledRange { start: span.start, end: span.end, style }
}
