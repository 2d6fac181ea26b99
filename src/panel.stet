// The panel under the notebook, which explains the line that the caret is on.
import unicode
import extra/tui { Frame, Run, Style }
import ./budget { Share }
import ./doubt { Doubt }
import ./functions { Function }
import ./page
import ./problem { Mistake }
import ./rounding
import ./shading
import ./sheet { Sheet }

pub const height = 7

const bar_width = 20

type Row = List<Run>

pub fn draw(edit frame: Frame, sheet: Sheet, line: Size) {
  (heading, rows) = contents(sheet, line, frame.columns, frame.rows - 1)
  frame.put(0, 0, "─".repeat(frame.columns), page.muted_style)

  // A result is left out if it doesn't fit, since a part of one would be a different number.
  if tui.display_width(heading.text) + 4 <= frame.columns {
    frame.put(2, 0, " {heading.text} ", heading.style)
  }

  for at, row in rows { frame.put_row(1, at + 1, row) }
}

fn contents(sheet: Sheet, line: Size, columns: Size, room: Int) -> (Run, List<Row>) {
  width = max(columns - 1, 1)
  entry = match sheet.lines[line].content {
    :note => return help()
    :unnamed_verdict(mistake) => return refusal("This line", mistake, width)
    :entry(found) => found
  }

  match entry.outcome {
    :reading(found, :series(series)) => {
      heading = Run { text: "{entry.name} = {rounding.text(found)}", style: page.result_style }
      (heading, tui.wrap([Run { text: rounding.scatter_text(series, found.unit) }], width))
    }
    :reading(_, _) => help()
    :mistake(mistake) => refusal(entry.name, mistake, width)
    :result(found) => {
      heading = Run { text: "{entry.name} = {rounding.text(found)}", style: page.result_style }
      (heading, explanation(sheet, found.doubt, width, room))
    }
    :verdict(verdict) => {
      text = "{entry.name} = {rounding.verdict_text(verdict)}"
      heading = Run { text, style: page.verdict_style(verdict.word) }
      (heading, explanation(sheet, verdict.judged.doubt, width, room))
    }
  }
}

fn refusal(subject: Str, mistake: Mistake, width: Size) -> (Run, List<Row>) {
  heading = Run { text: "{subject} can't be worked out", style: page.mistake_style }
  (heading, tui.wrap([Run { text: mistake.problem.message() }], width))
}

fn explanation(sheet: Sheet, doubt: Doubt, width: Size, room: Int) -> List<Row> {
  rows = remarks(sheet, doubt).flat_map(paragraph => tui.wrap(paragraph, width))
  rows + bars(sheet, budget.shares(doubt), room - rows.size)
}

fn help() -> (Run, List<Row>) {
  functions = Function.all.map(function => function.name).join(" ")
  topics: List<(Str, Text)> = [
    ("A reading", "gross = 100.0213 g +- 0.4 mg   A series: loads = [5.2, 5.4] g"),
    ("Its tag", "+- 0.2 (k=2), +- 0.2 (max), 5 g (d=1 mg), 5.2 g (like loads)"),
    ("A formula", "net = gross - tare             A verdict: ok = net within 1 g"),
    ("Formulas use", "+ - * / ^ ( ) pi {functions} sd"),
    ("Converting", "y = net in mg   r = net / tare in ppm   ok = net in mg within 5"),
    ("A note", "any other line, or after #   Shading: put the caret on a result"),
  ]
  rows: List<Row> = topics.map(((topic, text)) => [
    Run { text: topic.pad_end(14), style: page.muted_style },
    Run { text },
  ])
  (Run { text: "How to write", style: page.muted_style }, rows)
}

fn remarks(sheet: Sheet, doubt: Doubt) -> List<Row> {
  claim if doubt.has_effects() {
    result.last() is some([label, advice])
      and label.text == "Most worth improving: "
      and budget.names_foremost(advice.text.bytes, sheet, doubt)
  }

  var paragraphs = List<Row>()
  if doubt.is_marked {
    paragraphs.push([Run { text: budget.flat_spot_warning, style: Style { color: :yellow } }])
  }

  if budget.advice(sheet, doubt) is some(advice) {
    paragraphs.push([
      Run { text: "Most worth improving: ", style: Style { bold: true } },
      Run { text: advice },
    ])
  } else if not doubt.is_marked {
    paragraphs.push([Run { text: "No reading's doubt reaches this result." }])
  }

  paragraphs
}

// The readings may be off the screen, so each one is given with its line.
fn bars(sheet: Sheet, shares: [Share], room: Int) -> List<Row> {
  listed = if shares.size <= room { shares.size } else { max(room - 1, 0) }
  var rows = shares[..listed].map(share => {
    bar(share.portion, sheet.entry_at(share.reading).name, ", line {share.reading + 1}")
  })

  if listed < shares.size {
    rest = budget.unlisted_portion(shares, listed)
    rows.push(bar(rest, "", "{shares.size - listed} other readings"))
  }

  rows
}

fn bar(portion: F64, name: Str, detail: Str) -> Row {
  shade = shading.for_portion(portion)
  cells = (portion * F64(bar_width)).round().to_int_clamped(1, bar_width)
  [
    Run { text: budget.percent(portion).pad_start(4) + " " },
    Run { text: unicode.pad_end(shade.glyph.repeat(cells), bar_width + 1), style: shade.stroke() },
    Run { text: name },
    Run { text: detail, style: page.muted_style },
  ]
}
