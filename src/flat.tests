// Which results are marked (?). Where a reading's slopes cancel, the result is marked just if it
// still curves with that reading.
import random { Rng }
import ./helpers { answer, judged, last_outcome, last_quantity, with_x }
import ./precise_model { Operation }
import ./quantity { Quantity }
import ./reals { Real }

const flat_and_zero: List<Str> = ["a = 0 ± 10", "w = 1 + a^2", "e = 0 ± 1 mg"]

fn meets_flat_spot(formula: Str) -> Bool {
  last_outcome(["x = 0 ± 1", "w = 0 ± 1", "y = {formula}"]) is :result(found)
    and found.doubt.is_marked
}

// What the last of these lines comes to, with its mark if it has one.
fn marked(lines: [Str]) -> Text {
  readings: List<Str> = ["p = 0.5 ± 0.01", "q = 3 ± 0.1", "t = 45 ± 5 deg", "s = 0.4 ± 0.01"]
  all = readings + lines
  is_marked = match last_outcome(all) {
    :result(found) => found.doubt.is_marked
    :verdict(verdict) => verdict.judged.doubt.is_marked
    else => panic("refused")
  }

  "{answer(all)}{if is_marked { " (?)" } else { "" }}"
}

test "a flat spot is remembered, and isn't confused with a reading that cancels" {
  expect meets_flat_spot(each("x^2", "x * w", "2 * cos(x) + w", "sin(pi / 2 + x)", "sqrt(x^2)"))
  expect meets_flat_spot(each("x * x * x", "x * x^2", "x^2 * w^2"))
  expect not meets_flat_spot(each("x - x", "0 * x", "x * 0", "cos(0)", "sin(x)", "(x + 1) * w"))
}

test "a formula whose slopes cancel is marked if it still curves, and so is what uses it" {
  v = "v = p * (1 - p)"
  expect marked([v]) == "0.25 ± 0.00 (?)"
  expect marked([v, "y = {each("v + q", "p * (1 - p) + q")}"]) == "3.25 ± 0.10 (?)"
  expect marked([v, "w = 2 * v", "y = w + p"]) == "1.000 ± 0.010 (?)"
  expect marked(["y = sin(t) * cos(t)"]) == "0.5 ± 0.0 (?)"
}

test "a flat formula stays marked through anything that's flat or has no slope there too" {
  outer = each("_^2", "sqrt(-_)", "abs(_) - _", "cos(_)", "_ * _", "2^_", "(-2)^_", "(_ + 1)^3")
  formula = outer.replace("_", "(p * (1 - p) - 0.25)")
  expect marked(["y = {formula}"]).ends_with(" ± 0 (?)")
}

test "a flat part of a formula isn't marked if the rest gives it a slope or straightens it" {
  formula = each(
    "p * (1 - p) + p",
    "p * (1 - p) - p + p^2",
    "(p * (1 - p))^2 - p^2 * (1 - p)^2",
    "2^(p * (1 - p)) * 2^(p^2) / 2^p",
    "0 * (p * (1 - p))",
  )
  expect not marked(["y = {formula}"]).contains("(?)")
}

test "a zero with doubt doesn't take the mark off a product or a quotient" {
  expect marked(flat_and_zero + ["y = w * e within 3 mg"]) == "UNDECIDED: 0.0 ± 2.0 mg (k=2) (?)"

  formula = each("w * e", "e / w", "e * (1 + a^2)", "e * (4 * (p * (1 - p)))")
  expect marked(flat_and_zero + ["y = {formula}"]) == "0.0 ± 1.0 mg (?)"
}

test "an exact zero does, and no zero marks what wasn't flat" {
  expect marked(flat_and_zero + ["y = {each("w * 0", "0 / w")}"]) == "0 ± 0"
  expect marked(flat_and_zero + ["y = w * (e - e)"]) == "0 ± 0 mg"
  expect marked(flat_and_zero + ["y = {each("e * q^2 / 9", "e / (2 * p)")}"]) == "0.0 ± 1.0 mg"
  expect marked(["y = p * (1 - p) * (1 - 2 * p)"]) == "0.0000 ± 0.0050"
}

test "a reading drops out of a power whose exponent is an exact 0, or whose base is an exact 1" {
  lines = flat_and_zero + ["T = 20 ± 0.1", "rate = 1"]
  formula = each("T^0", "a^0", "rate^T", "T^(q - q)", "w^0", "rate^w")
  expect marked(lines + ["y = {formula}"]) == "1 ± 0"
  expect marked(lines + ["y = 0.5 * T^0 + 0.01 * T^1 within 1"]) == "PASS: 0.7000 ± 0.0020 (k=2)"
}

test "it doesn't if that 0 or 1 has doubt, a mark or a unit, or is only very near" {
  lines = flat_and_zero + ["u = 1 ± 0.1", "gram = 1 g"]
  expect marked(lines + ["y = {each("u^a", "w^q", "q^(w - 1)")}"]) == "1 ± 0 (?)"
  expect marked(lines + ["y = (1 + 1e-20)^q"]).ends_with(" (?)")
  expect marked(lines + ["y = a^2"]) == "0 ± 0 (?)"
  expect marked(lines + ["y = gram^w"]) == "1 ± 0 g (?)"
  expect answer(lines + ["y = gram^u"]) == "refused: this needs a plain number, not one in g"
}

test "what's flatter than a parabola in any one reading isn't seen, as README.md says" {
  readings: List<Str> = ["x = 0 ± 0.1", "a = 0.5 ± 0.01", "near = 0.501 ± 0.01"]
  formula = each("sin(x) - x", "a + p - 2 * a * p", "near * (1 - near)")
  expect not marked(readings + ["y = {formula}"]).contains("(?)")
}

test "a doubt that cancels to under a part in 10^13 is lost, as README.md says" {
  expect with_x("1 ± 0.1", "x / (2e-13 + x)") == "0.999999999999800 ± 0.000000000000020"
  expect marked(["y = q / (2e-13 + q)"]).ends_with(" ± 0.000000000000000")
}

test "a bend that's too large for a float doesn't have its line refused" {
  expect with_x("1 ± 1e200", "x * x") == with_x("1 ± 2e200", "x")
}

test "a true cancellation isn't marked, and nor is a formula with a slope" {
  formula = each(
    "p - p",
    "p / p",
    "(p + q) - q",
    "p * q / p",
    "(p + 1)^2 - p^2 - 2 * p",
    "sin(t)^2 + cos(t)^2",
    "ln(exp(q)) - q",
  )
  expect not marked(["y = {formula}"]).contains("(?)")
  expect marked(["y = s * (1 - s)"]) == "0.2400 ± 0.0020"
}

test "a flat formula is undecided, whichever side of the limit it seems to be" {
  lines: List<Str> = ["p = 0.5 ± 0.01", "q = 3 ± 0.1", "v = p * (1 - p)"]
  expect judged(lines, "{each("p * (1 - p)", "v")} within {each("1", "0")}") == "UNDECIDED"
  expect judged(lines, "v + q within {each("9", "1")}") == "UNDECIDED: 3.25 ± 0.20 (k=2)"
  expect judged(lines, "q within v").starts_with("refused: a limit can't have any doubt")
}

test "converting keeps the mark of a flat formula" {
  expect marked(["y = p * (1 - p) in %"]) == "(25 ± 0) % (?)"
}

const nudge: Real = reals.decimal(1, -40)

// A formula in `@`, and the model's values for it: a nudge below a point, at it, and above it.
data Curve { written: Text, values: List<Real> }

fn Curve.value(self) -> F64 { @values[1].to_float() }

fn Curve.slope(self) -> F64 { @values[2].minus(@values[0]).over(nudge).to_float() / 2.0 }

fn Curve.second_derivative(self) -> F64 {
  second_difference = @values[2].minus(@values[1]).minus(@values[1]).plus(@values[0])
  found = second_difference.over(nudge).over(nudge).to_float()
  if found.abs() < 1e-50 { 0.0 } else { found }
}

// Each curve has a slope and a moderate size, so that none of its own operations is flat.
fn draw_curve(edit rng: Rng, point: Real) -> Curve {
  var curves: List<Curve> = [
    Curve { written: "q", values: List.filled(3, reals.decimal(13, -1)) },
    Curve { written: "(-0.7)", values: List.filled(3, reals.decimal(-7, -1)) },
    Curve { written: "@", values: [point.minus(nudge), point, point.plus(nudge)] },
  ]
  for _ in 0..1 + rng.below(5) {
    operation = Operation.all[rng.below(Operation.all.size)]
    (last, other) = (curves[curves.size - 1], curves[rng.below(curves.size)])
    (x, y) = if rng.below(3) == 0 { (other, last) } else { (last, other) }
    if not operation.is_defined(x.value(), y.value()) { continue }
    curve = Curve {
      written: "({operation.written.replace("X", x.written).replace("Y", y.written)})",
      values: List.filled_by(3, at => operation.on(x.values[at], y.values[at])),
    }

    if 0.01 < curve.value().abs() < 100.0 and 0.01 < curve.slope().abs() < 100.0 {
      curves.push(curve)
    }
  }

  curves[curves.size - 1]
}

// A curve plus its mirror image has no slope where they meet, and twice the second derivative.
// Adding the right parabola straightens it, and adding any other doesn't.
test "a result with no slope is marked just if a model finds that it curves" (seed: Int) {
  var rng = random.new(seed)
  digits = 101 + 2 * rng.below(1500)
  curve = draw_curve(edit rng, reals.decimal(digits, -3))
  lines: List<Text> = [
    "q = 1.3 ± 0.1",
    "x = {digits}e-3 ± 3e-{1 + rng.below(12)}",
    "mirror = {2 * digits}e-3 - x",
    "forward = {curve.written.replace("@", "x")}",
    "backward = {curve.written.replace("@", "mirror")}",
  ]

  exact = curve.second_derivative()
  for parabola in [0.0, exact, exact + 1e-4 * (1.0 + exact.abs())] {
    found = last_quantity(lines + ["y = forward + backward + {parabola} * x * mirror"]).doubt
    expect found.effects.all(effect => effect.reading == 0)
    expect found.is_marked == (parabola != exact)
  }
}

// Both sides are the same for any positive x, though floats round them differently.
table Identity | left: Str               | right: Str {
  expanded     | "(x + q)^2"             | "x^2 + 2 * x * q + q * q"
  inverted     | "1 / (1 / x + 1 / q)"   | "x * q / (x + q)"
  averaged     | "mean(x^2, q, -x * x)"  | "q / 3"
  rooted       | "sqrt(x) * sqrt(x * q)" | "x * q^0.5"
  nearly_one   | "x^1.000000001"         | "x * x^1e-9"
  self_power   | "x^x"                   | "exp(x * ln(x))"
  logarithm    | "log10(x * q) * ln(10)" | "ln(x) + ln(q)"
  undone       | "ln(exp(x))"            | "abs(-x)"
  circle       | "sin(x)^2 + cos(x)^2"   | "1"
  tangent      | "tan(x) * cos(x)"       | "sin(x)"
  shifted      | "sin(x + 1000 * pi)"    | "sin(x)"
  quarter      | "cos(pi / 2 - x)"       | "sin(x)"
  half         | "tan(x + pi)"           | "tan(x)"
}

type Digits = Int where 1 <= it <= 999_999

test "a true cancellation is never marked, at any size" (digits: Digits, size: u8, doubt: u8) {
  // Some doubts are so small that their squares are at the end of a float's range.
  exponent = -5 - Int(size) % 5
  readings: List<Text> = ["x = {digits}.3e{exponent} ± 1e{exponent - doubt % 170}", "q = 3 ± 0.1"]
  for identity in Identity.all {
    (left, right) = (identity.left, identity.right)
    difference = last_quantity(readings + ["y = {left} - ({right})"])
    quotient = last_quantity(readings + ["a = {left}", "b = {right}", "y = a / b"])
    expect not difference.doubt.is_marked and not quotient.doubt.is_marked
  }
}

// Operands in a reading `@` of 0 ± 1, at and beside the values where operations are flat.
table Operand | written: Str        | is_flat: Bool {
  zero        | "0"                 | false
  one         | "1"                 | false
  two         | "2"                 | false
  canceled    | "@ - @"             | false
  near_zero   | "@"                 | false
  near_one    | "1 + @"             | false
  near_two    | "2 + @"             | false
  flat_zero   | "@^2"               | true
  flat_one    | "cos(@)"            | true
  peak_one    | "(1 + @) * (1 - @)" | true
  peak_zero   | "@ * (1 - @) - @"   | true
}

// Returns none if the formula is refused.
fn result_at(a: Str, b: Str, formula: Str) -> Quantity? {
  if last_outcome(["a = {a}", "b = {b}", formula]) is :result(found) { found } else { none }
}

// Whether moving a, and whether moving b, can change a formula's value. No slope goes into this.
fn dependence(formula: Str) -> (Bool, Bool) {
  [neither, just_a, just_b, both] = [("0", "0"), ("0.25", "0"), ("0", "0.5"), ("0.25", "0.5")].map(
    ((a, b)) => result_at(a, b, formula)?.value
  ) else panic("there are four")
  (just_a != neither or both != just_b, just_b != neither or both != just_a)
}

// An operation on a formula in a and one in b, with those named and with them written out.
fn spellings(operation: Operation, left: Operand, right: Operand) -> List<Text> {
  (x, y) = (left.written.replace("@", "a"), right.written.replace("@", "b"))
  [
    "X = {x}\nY = {y}\ny = {operation.written}",
    "y = {operation.written.replace("X", "({x})").replace("Y", "({y})")}",
  ]
}

test "a result keeps the mark of each operand that can change its value" {
  (operation, left, right) = (each(Operation.all), each(Operand.all), each(Operand.all))
  for formula in spellings(operation, left, right) {
    found = result_at("0 ± 1", "0 ± 1", formula) else continue
    (needs_a, needs_b) = dependence(formula)
    expect if (left.is_flat and needs_a) or (right.is_flat and needs_b) { found.doubt.is_marked }
  }
}

test "an operation only adds a mark where a reading with no effect can change its value" {
  unmarked = Operand.all.filter(operand => not operand.is_flat)
  (operation, left, right) = (each(Operation.all), each(unmarked), each(unmarked))
  for formula in spellings(operation, left, right) {
    found = result_at("0 ± 1", "0 ± 1", formula) else continue
    (needs_a, needs_b) = dependence(formula)
    sources = found.doubt.effects.map(effect => effect.reading)
    expect if found.doubt.is_marked {
      (needs_a and not sources.has(0)) or (needs_b and not sources.has(1))
    }
  }
}
