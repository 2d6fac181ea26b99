// The saved report. It's the notebook with every value rounded to match its uncertainty, and with a
// budget under each result.
import unicode
import ./budget
import ./doubt { Doubt }
import ./problem { Mistake }
import ./rounding
import ./sheet { Entry, Line, Sheet }
import ./verdict { Word }

// Readings with less than this share of a result are listed together.
const minor_portion = 0.005

const indent = "    "

pub fn text(title: Str, sheet: Sheet) -> Text {
  var lines: List<Text> = ["Report on {title}", ""]
  lines.append(summary(sheet))
  lines.append(["", "-".repeat(72), ""])
  for line in sheet.lines { lines.append(describe(sheet, line)) }
  "{lines.join("\n").trim_end()}\n"
}

fn summary(sheet: Sheet) -> List<Text> {
  problems = sheet.problem_count()
  var lines = conclusion(sheet) + tally(sheet)
  if problems > 0 {
    lines.push("{problems.with_noun("line", "lines")} couldn't be worked out.")
  }

  lines
}

// A notebook usually builds up to its last result, so that's the one to lead with.
fn conclusion(sheet: Sheet) -> List<Text> {
  for line in reverse sheet.lines {
    entry = line.entry() else continue
    if entry.outcome is :result(found) and found.doubt.has_effects() {
      return ["{entry.name} = {rounding.text(found)}"] + remarks(sheet, found.doubt)
    }
  }

  if sheet.lines.any(has_doubtful_answer) {
    []
  } else {
    ["No result has an uncertainty to reduce."]
  }
}

fn has_doubtful_answer(line: Line) -> Bool {
  match line.entry()?.outcome {
    some(:result(found)) => found.doubt.is_any()
    some(:verdict(verdict)) => verdict.judged.doubt.is_any()
    else => false
  }
}

// Counts the verdicts of each kind, and names those that didn't pass.
fn tally(sheet: Sheet) -> List<Text> {
  passed = names_judged(sheet, :passed)
  failed = names_judged(sheet, :failed)
  undecided = names_judged(sheet, :undecided)
  if passed.is_empty() and failed.is_empty() and undecided.is_empty() { return [] }

  var lines: List<Text> = [
    "Verdicts: {passed.size} passed, {failed.size} failed, {undecided.size} undecided.",
  ]
  if not failed.is_empty() { lines.push("Failed: {failed.join(", ")}.") }
  if not undecided.is_empty() { lines.push("Undecided: {undecided.join(", ")}.") }
  lines
}

fn names_judged(sheet: Sheet, word: Word) -> List<Text> {
  sheet.lines.filter_map(line => {
    entry = try line.entry()
    if entry.outcome is :verdict(verdict) and verdict.word == word { entry.name } else { none }
  })
}

fn describe(sheet: Sheet, line: Line) -> List<Text> {
  match line.content {
    :note => [line.text]
    :entry(entry) => describe_entry(sheet, line.text, entry)
    :unnamed_verdict(mistake) => with_details(line.text, [refusal(mistake)])
  }
}

fn describe_entry(sheet: Sheet, line: Str, entry: Entry) -> List<Text> {
  body = entry.definition.body
  details: List<Text> = match entry.outcome {
    :reading(found, :stated) =>
      return [line[..body.start] + rounding.text(found) + line[body.end..]]
    :reading(found, :tagged | :like(_, _)) => ["= {rounding.text(found)}"]
    :reading(found, :series(series)) => [
      "= {rounding.text(found)}",
      rounding.scatter_text(series, found.unit),
    ]
    :result(found) => workings(sheet, "= {rounding.text(found)}", found.doubt)
    :verdict(verdict) => workings(sheet, rounding.verdict_text(verdict), verdict.judged.doubt)
    :mistake(mistake) => [refusal(mistake)]
  }

  with_details(line, details)
}

fn with_details(line: Str, details: [Text]) -> List<Text> {
  [Text(line)] + details.map(detail => "{indent}{detail}")
}

fn refusal(mistake: Mistake) -> Text { "Not worked out: {mistake.problem.message()}." }

fn workings(sheet: Sheet, take answer: Text, doubt: Doubt) -> List<Text> {
  [answer] + share_table(sheet, doubt) + remarks(sheet, doubt)
}

fn share_table(sheet: Sheet, doubt: Doubt) -> List<Text> {
  shares = budget.shares(doubt)
  var listed = shares.count(share => share.portion >= minor_portion)
  if listed + 1 == shares.size { listed += 1 }

  var rows = shares[..listed].map(share => (share.portion, sheet.entry_at(share.reading).name))
  if listed < shares.size {
    rows.push((budget.unlisted_portion(shares, listed), "{shares.size - listed} minor readings"))
  }

  rows.map(((portion, source)) => "{unicode.pad_start(budget.percent(portion), 6)} from {source}")
}

fn remarks(sheet: Sheet, doubt: Doubt) -> List<Text> {
  claim if doubt.has_effects() {
    result.size > 0
      and result[0].bytes.strip_prefix("Most worth improving: ") is some(advice)
      and budget.names_foremost(advice, sheet, doubt)
  }

  var lines = List<Text>()
  if budget.advice(sheet, doubt) is some(advice) { lines.push("Most worth improving: {advice}") }
  if doubt.is_marked { lines.push(budget.flat_spot_warning) }
  lines
}
