// Pi beside degrees means that she's thinking in radians, so the two are never joined. Any other
// use of pi gives what its digits would.
import ./rounding
import ./sheet { Sheet }

// A formula on X, Y and Z, and whether it's one of those that join their operands.
table Operation | written: Str    | joins: Bool {
  add           | "X + Y"         | true
  subtract      | "X - Y"         | true
  multiply      | "X * Y"         | true
  divide        | "X / Y"         | true
  mean          | "mean(X, Y, Z)" | true
  power         | "X ^ Y"         | false
  alias         | "X"             | false
  negate        | "-X"            | false
  abs           | "abs(X)"        | false
  sqrt          | "sqrt(X)"       | false
  exp           | "exp(X)"        | false
  ln            | "ln(X)"         | false
  log10         | "log10(X)"      | false
  sin           | "sin(X)"        | false
  cos           | "cos(X)"        | false
  tan           | "tan(X)"        | false
}

// The line at each index defines `v` and that index.
data Line { body: Text, mentions_pi: Bool }

const first_bodies: [Str] = [
  "30 ± 1 deg", "360°", "pi", "π / 180", "2", "2 ± 0.1", "2 cm", "v5 * pi", "v6 * pi",
]

fn first_lines() -> List<Line> {
  first_bodies.map(body => Line { body, mentions_pi: body.contains("pi") or body.contains("π") })
}

fn written(lines: [Line]) -> Text {
  List.filled_by(lines.size, at => "v{at} = {lines[at].body}").join("\n")
}

fn answer(worked: Sheet, line: Size) -> Text {
  match worked.entry_at(line).outcome {
    :reading(found, _) | :result(found) => rounding.text(found)
    :verdict(verdict) => rounding.verdict_text(verdict)
    :mistake(mistake) => "refused: {mistake.problem.message()}"
  }
}

// Checks a formula on some of the lines, and adds it to them unless it's refused.
fn add_checked(edit lines: List<Line>, operation: Operation, operands: [Size]) {
  var body = Text(operation.written), used = List<Size>()
  for at, letter in ["X", "Y", "Z"] {
    if body.contains(letter) { used.push(operands[at]) }
    body = body.replace(letter, "v{operands[at]}")
  }

  lines.push(Line { body, mentions_pi: used.any(at => lines[at].mentions_pi) })
  worked = Sheet.new(written(lines))
  digits = "3.141592653589793"
  with_digits = Sheet.new(written(lines).replace("pi", digits).replace("π", digits))

  var has_degrees = false, has_bare_pi = false
  for at in used {
    :reading(term, _) | :result(term) = worked.entry_at(at).outcome else panic("v{at} was refused")
    if term.unit.text() is "deg" | "°" { has_degrees = true }
    if lines[at].mentions_pi and term.unit.text() == "" and term.doubt.uncertainty() == 0.0 {
      has_bare_pi = true
    }
  }

  (found, usual) = (answer(worked, lines.size - 1), answer(with_digits, lines.size - 1))
  if operation.joins and has_degrees and has_bare_pi {
    // A mean may have some other fault too.
    expect found.starts_with("refused: pi doesn't go with degrees")
      or (operation is :mean and usual.starts_with("refused") and found == usual)
  } else {
    expect found == usual
  }

  if found.starts_with("refused") { _ = lines.pop() }
}

type Formula { operation: Operation, operands: [u8; 3] }
type Formulas = List<Formula> where it.size <= 8

test "just what joins degrees with a bare number made from pi differs from using pi's digits" (
  formulas: Formulas,
) {
  var lines = first_lines()
  for formula in formulas {
    add_checked(edit lines, formula.operation, formula.operands.map(at => Int(at) % lines.size))
  }
}

test "pi is followed through every operation, even where a unit or a doubt cancels" {
  operation = each(Operation.all)
  for left in 0..first_bodies.size {
    for right in 0..first_bodies.size {
      var lines = first_lines()
      add_checked(edit lines, operation, [left, right, 4])
      add_checked(edit lines, :multiply, [0, lines.size - 1, 0])
    }
  }
}
