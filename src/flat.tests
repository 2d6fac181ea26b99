// Where a reading's slopes cancel, the result is marked just if it still curves with that reading.
import random { Rng }
import ./precise_model { Operation }
import ./helpers { last_outcome, last_quantity }
import ./quantity { Quantity }
import ./reals { Real }

const nudge: Real = reals.decimal(1, -40)

// A formula in `@`, and the model's values for it: a nudge below a point, at it, and above it.
data Curve { written: Text, values: List<Real> }

fn Curve.value(self) -> F64 { @values[1].to_float() }

fn Curve.slope(self) -> F64 { @values[2].minus(@values[0]).over(nudge).to_float() / 2.0 }

fn Curve.second_derivative(self) -> F64 {
  second_difference = @values[2].minus(@values[1]).minus(@values[1]).plus(@values[0])
  found = second_difference.over(nudge).over(nudge).to_float()
  if found.abs() < 1e-50 { 0.0 } else { found }
}

// Each curve has a slope and a moderate size, so that none of its own operations is flat.
fn draw_curve(edit rng: Rng, point: Real) -> Curve {
  var curves: List<Curve> = [
    Curve { written: "q", values: List.filled(3, reals.decimal(13, -1)) },
    Curve { written: "(-0.7)", values: List.filled(3, reals.decimal(-7, -1)) },
    Curve { written: "@", values: [point.minus(nudge), point, point.plus(nudge)] },
  ]
  for _ in 0..1 + rng.below(5) {
    operation = Operation.all[rng.below(Operation.all.size)]
    (last, other) = (curves[curves.size - 1], curves[rng.below(curves.size)])
    (x, y) = if rng.below(3) == 0 { (other, last) } else { (last, other) }
    if not operation.is_defined(x.value(), y.value()) { continue }
    curve = Curve {
      written: "({operation.written.replace("X", x.written).replace("Y", y.written)})",
      values: List.filled_by(3, at => operation.on(x.values[at], y.values[at])),
    }

    if 0.01 < curve.value().abs() < 100.0 and 0.01 < curve.slope().abs() < 100.0 {
      curves.push(curve)
    }
  }

  curves[curves.size - 1]
}

// A curve plus its mirror image has no slope where they meet, and twice the second derivative.
// Adding the right parabola straightens it, and adding any other doesn't.
test "a result with no slope is marked just if a model finds that it curves" (seed: Int) {
  var rng = random.new(seed)
  digits = 101 + 2 * rng.below(1500)
  curve = draw_curve(edit rng, reals.decimal(digits, -3))
  lines: List<Text> = [
    "q = 1.3 ± 0.1",
    "x = {digits}e-3 ± 3e-{1 + rng.below(12)}",
    "mirror = {2 * digits}e-3 - x",
    "forward = {curve.written.replace("@", "x")}",
    "backward = {curve.written.replace("@", "mirror")}",
  ]

  exact = curve.second_derivative()
  for parabola in [0.0, exact, exact + 1e-4 * (1.0 + exact.abs())] {
    found = last_quantity(lines + ["y = forward + backward + {parabola} * x * mirror"]).doubt
    expect found.effects.all(effect => effect.reading == 0)
    expect found.met_flat_spot == (parabola != exact)
  }
}

// Both sides are the same for any positive x, though floats round them differently.
table Identity | left: Str               | right: Str {
  expanded     | "(x + q)^2"             | "x^2 + 2 * x * q + q * q"
  inverted     | "1 / (1 / x + 1 / q)"   | "x * q / (x + q)"
  averaged     | "mean(x^2, q, -x * x)"  | "q / 3"
  rooted       | "sqrt(x) * sqrt(x * q)" | "x * q^0.5"
  nearly_one   | "x^1.000000001"         | "x * x^1e-9"
  self_power   | "x^x"                   | "exp(x * ln(x))"
  logarithm    | "log10(x * q) * ln(10)" | "ln(x) + ln(q)"
  undone       | "ln(exp(x))"            | "abs(-x)"
  circle       | "sin(x)^2 + cos(x)^2"   | "1"
  tangent      | "tan(x) * cos(x)"       | "sin(x)"
  shifted      | "sin(x + 1000 * pi)"    | "sin(x)"
  quarter      | "cos(pi / 2 - x)"       | "sin(x)"
  half         | "tan(x + pi)"           | "tan(x)"
}

type Digits = Int where 1 <= it <= 999_999

test "a true cancellation is never marked, at any size" (digits: Digits, size: u8, doubt: u8) {
  // Some doubts are so small that their squares are at the end of a float's range.
  exponent = -5 - Int(size) % 5
  readings: List<Text> = ["x = {digits}.3e{exponent} ± 1e{exponent - doubt % 170}", "q = 3 ± 0.1"]
  for identity in Identity.all {
    (left, right) = (identity.left, identity.right)
    difference = last_quantity(readings + ["y = {left} - ({right})"])
    quotient = last_quantity(readings + ["a = {left}", "b = {right}", "y = a / b"])
    expect not difference.doubt.met_flat_spot and not quotient.doubt.met_flat_spot
  }
}

// Operands in a reading `@` of 0 ± 1, at and beside the values where operations are flat.
table Operand | written: Str        | is_flat: Bool {
  zero        | "0"                 | false
  one         | "1"                 | false
  two         | "2"                 | false
  canceled    | "@ - @"             | false
  near_zero   | "@"                 | false
  near_one    | "1 + @"             | false
  near_two    | "2 + @"             | false
  flat_zero   | "@^2"               | true
  flat_one    | "cos(@)"            | true
  peak_one    | "(1 + @) * (1 - @)" | true
  peak_zero   | "@ * (1 - @) - @"   | true
}

// Returns none if the formula is refused.
fn result_at(a: Str, b: Str, formula: Str) -> Quantity? {
  if last_outcome(["a = {a}", "b = {b}", formula]) is :result(found) { found } else { none }
}

// Whether moving a, and whether moving b, can change a formula's value. No slope goes into this.
fn dependence(formula: Str) -> (Bool, Bool) {
  [neither, just_a, just_b, both] = [("0", "0"), ("0.25", "0"), ("0", "0.5"), ("0.25", "0.5")].map(
    ((a, b)) => result_at(a, b, formula)?.value
  ) else panic("there are four")
  (just_a != neither or both != just_b, just_b != neither or both != just_a)
}

// An operation on a formula in a and one in b, with those named and with them written out.
fn spellings(operation: Operation, left: Operand, right: Operand) -> List<Text> {
  (x, y) = (left.written.replace("@", "a"), right.written.replace("@", "b"))
  [
    "X = {x}\nY = {y}\ny = {operation.written}",
    "y = {operation.written.replace("X", "({x})").replace("Y", "({y})")}",
  ]
}

test "a result keeps the mark of each operand that can change its value" {
  (operation, left, right) = (each(Operation.all), each(Operand.all), each(Operand.all))
  for formula in spellings(operation, left, right) {
    found = result_at("0 ± 1", "0 ± 1", formula) else continue
    (needs_a, needs_b) = dependence(formula)
    expect if (left.is_flat and needs_a) or (right.is_flat and needs_b) {
      found.doubt.met_flat_spot
    }
  }
}

test "an operation only adds a mark where a reading with no effect can change its value" {
  unmarked = Operand.all.filter(operand => not operand.is_flat)
  (operation, left, right) = (each(Operation.all), each(unmarked), each(unmarked))
  for formula in spellings(operation, left, right) {
    found = result_at("0 ± 1", "0 ± 1", formula) else continue
    (needs_a, needs_b) = dependence(formula)
    sources = found.doubt.effects.map(effect => effect.reading)
    expect if found.doubt.met_flat_spot {
      (needs_a and not sources.has(0)) or (needs_b and not sources.has(1))
    }
  }
}
