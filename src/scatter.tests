// The sd of a series with no unit is never given one by what's beside it. Any other use of it gives
// what its digits would.
import ./rounding
import ./sheet { Sheet }

// A formula on X and Y, and whether it's one of those that need them to be in one unit.
table Operation | written: Str            | joins: Bool {
  add           | "X + Y"                 | true
  subtract      | "X - Y"                 | true
  mean          | "mean(0, X, Y)"         | true
  verdict       | "X within Y"            | true
  verdict_in    | "X in mg within Y"      | true
  multiply      | "X * Y"                 | false
  divide        | "X / Y"                 | false
  power         | "X ^ Y"                 | false
  convert       | "X in ppm"              | false
  negate        | "-X"                    | false
  root          | "sqrt(abs(X))"          | false
  logarithm     | "ln(exp(X)) + log10(2)" | false
  angle         | "sin(cos(tan(X)))"      | false
}

// The line at each index defines `v` and that index.
data Line { body: Text, mentions_sd: Bool = false }

// Each series' s is a short decimal number.
const series = "nu = [1, 3, 5]\nsame = [1, 1] (d=1)\nwg = [1, 4, 7] g"

const first_lines: List<Line> = [
  Line { body: "sd(nu)", mentions_sd: true },
  Line { body: "sd(same)", mentions_sd: true },
  Line { body: "sd(wg) * 1" },
  Line { body: "2" },
  Line { body: "2 ± 0.1" },
  Line { body: "1 ± 0.1 g" },
  Line { body: "5 mg" },
  Line { body: "1e-6 ppm^-1" },
  Line { body: "3 ppm" },
]

fn written(lines: [Line]) -> Text {
  List.filled_by(lines.size, at => "\nv{at} = {lines[at].body}").join("")
}

fn answer(worked: Sheet) -> Text {
  match worked.entry_at(worked.lines.size - 1).outcome {
    :reading(found, _) | :result(found) => rounding.text(found)
    :verdict(verdict) => rounding.verdict_text(verdict)
    :mistake(_) => "refused"
  }
}

fn has_unit(worked: Sheet, at: Size) -> Bool {
  outcome = worked.entry_at(series.lines().size + at).outcome
  outcome is :reading(found, _) | :result(found) and found.unit.text() != ""
}

// Checks a formula on two of the lines, and adds it to them if it gives a number.
fn add_checked(edit lines: List<Line>, operation: Operation, left: Size, right: Size) {
  used: List<Size> = if operation.written.contains("Y") { [left, right] } else { [left] }
  body = operation.written.replace("X", "v{left}").replace("Y", "v{right}")
  lines.push(Line { body, mentions_sd: used.any(at => lines[at].mentions_sd) })
  worked = Sheet.new(series + written(lines))
  with_digits = Sheet.new(series + written(lines).replace("sd(nu)", "2").replace("sd(same)", "0"))

  is_given_unit = operation.joins
    and used.any(at => has_unit(worked, at))
    and used.any(at => lines[at].mentions_sd and not has_unit(worked, at))
  expect answer(worked) == if is_given_unit { "refused" } else { answer(with_digits) }
  if worked.entry_at(worked.lines.size - 1).outcome is not :result(_) { _ = lines.pop() }
}

type Formulas = List<(Operation, u8, u8)> where it.size <= 8

test "just what would give a unit to an sd with none differs from using its digits" (
  formulas: Formulas,
) {
  var lines = copy first_lines
  for (operation, left, right) in formulas {
    add_checked(edit lines, operation, Int(left) % lines.size, Int(right) % lines.size)
  }
}

test "an sd with no unit is followed through every operation, even where it cancels" {
  operation = each(Operation.all)
  for left in 0..first_lines.size {
    for right in 0..first_lines.size {
      var lines = copy first_lines
      add_checked(edit lines, operation, left, right)
      add_checked(edit lines, :add, 5, lines.size - 1)
    }
  }
}
