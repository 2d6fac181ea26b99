// Which lines are notes, and which only look like them.
import ./rounding
import ./sheet { Sheet }

// What the last of these lines comes to.
fn answer(lines: [Str]) -> Text {
  worked = Sheet.new(lines.join("\n"))
  entry = worked.lines[lines.size - 1].entry else return "note"
  match entry.outcome {
    :reading(found, _) | :result(found) => rounding.text(found)
    :verdict(verdict) => rounding.verdict_text(verdict)
    :mistake(mistake) => "refused: {mistake.problem.message()}"
  }
}

const r1 = "r1 = 5 ± 0.1 g"

test "a line that wouldn't give a verdict under a proper name is a note" {
  line = each(
    "# ok = r1 within 1 g",
    "Room within 2 degrees",
    "r1 within 1 g of last week",
    "r1 within limits",
    "empty pan = 1 ± 2",
  )
  expect answer([r1, line]) == "note"
}

test "a verdict's name can come after words and a colon" {
  expect answer([r1, "Check 2: fine = r1 within 9 g"]) == "PASS: 5.00 ± 0.20 g (k=2)"
}
