// The sd of a series with no unit is never given one by what's beside it. Any other use of it gives
// what its digits would.
import ./helpers { answer, is_pi_with_degrees, judged, same }
import ./twins { Trial, Twins }

const unitless: List<Str> = [
  "nu = [100.0003, 100.0005, 100.0001]",
  "x = 1 ± 0.1 g",
  "s = 2 * sd(nu)",
]

test "the sd of a series with no unit doesn't take one, and nor does what's worked out from it" {
  formula = each(
    "sd(nu) within 0.1 mg",
    "sd(nu) within 0.0001 g",
    "s within 1 mg",
    "x within s",
    "x in mg within s",
    "x + s",
    "mean(x, s)",
  )
  reason = judged(unitless, formula)
  expect reason.starts_with("refused: the units differ: ") and reason.contains("no unit")
}

test "that sd is still a plain number, and other bare numbers still take a unit" {
  expect judged(unitless, "sd(nu) within 0.0003") == "PASS"
  expect judged(unitless, "sd(nu) within 0.0001") == "FAIL"
  expect answer(unitless + ["y = x * s"]) == "0.000400 ± 0.000040 g"
  expect answer(unitless + ["y = sd(nu) in ppm"]) == "200 ± 0 ppm"
  expect answer(unitless + ["y = x - 1"]) == "0.00 ± 0.10 g"

  in_grams = unitless + ["wg = [100.0003, 100.0005, 100.0001] g"]
  expect judged(in_grams, "sd(wg) within {each("0.1 mg", "0.0001 g")}") == "FAIL"
  expect answer(in_grams + ["y = x - sd(wg) / sd(wg)"]) == "0.00 ± 0.10 g"
}

test "a number made from both pi and that sd is held to both rules" {
  lines: List<Str> = ["nu = [1, 3, 5]", "theta = 30 ± 1 deg", "x = 1 ± 0.1 g", "k = pi * sd(nu)"]
  expect answer(lines + ["y = x * k"]) == "6.28 ± 0.63 g"
  expect is_pi_with_degrees(answer(lines + ["y = theta * {each("k", "k^0")}"]))
  expect answer(lines + ["y = x + {each("k", "k^0")}"])
    == "refused: the units differ: g and no unit"
  expect answer(lines + ["y = x + pi^0"]) == "2.00 ± 0.10 g"
}

// A formula on X and Y, and whether it's one of those that need them to be in one unit.
table Operation | written: Str            | joins: Bool {
  add           | "X + Y"                 | true
  subtract      | "X - Y"                 | true
  mean          | "mean(0, X, Y)"         | true
  verdict       | "X within Y"            | true
  verdict_in    | "X in mg within Y"      | true
  multiply      | "X * Y"                 | false
  divide        | "X / Y"                 | false
  power         | "X ^ Y"                 | false
  convert       | "X in ppm"              | false
  negate        | "-X"                    | false
  root          | "sqrt(abs(X))"          | false
  logarithm     | "ln(exp(X)) + log10(2)" | false
  angle         | "sin(cos(tan(X)))"      | false
}

// Each series' s is a short decimal number.
const start: Twins = Twins {
  specials: [("sd(nu)", "2"), ("sd(same)", "0")],
  heading: ["nu = [1, 3, 5]", "same = [1, 1] (d=1)", "wg = [1, 4, 7] g"],
  bodies: [
    "sd(nu)", "sd(same)", "sd(wg) * 1", "2", "2 ± 0.1", "1 ± 0.1 g", "5 mg", "1e-6 ppm^-1", "3 ppm",
  ],
}

fn add_checked(edit notebooks: Twins, operation: Operation, lines: [Size]) {
  Trial { found, with_digits, operands } = notebooks.add(operation.written, lines)
  is_given_unit = operation.joins
    and operands.any(operand => operand.quantity.unit.text() != "")
    and operands.any(operand => operand.is_special and operand.quantity.unit.text() == "")

  // Where the digits are refused too, the reasons may differ.
  if is_given_unit or with_digits.starts_with("refused") {
    expect found.starts_with("refused")
  } else {
    expect found == with_digits
  }
}

type Formulas = List<(Operation, [u8; 2])> where it.size <= 8

test "just what would give a unit to an sd with none differs from using its digits" (
  formulas: Formulas,
) {
  var notebooks = copy start
  for (operation, drawn) in formulas {
    add_checked(edit notebooks, operation, notebooks.lines_for(drawn))
  }
}

test "an sd with no unit is followed through every operation, even where it cancels" {
  operation = each(Operation.all)
  for (left, right) in start.pairs() {
    var notebooks = copy start
    add_checked(edit notebooks, operation, [left, right])
    add_checked(edit notebooks, :add, [5, notebooks.last()])
  }
}
