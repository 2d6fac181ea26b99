// Nudges each reading, as float_model.tests does, but to about 200 places, and in notebooks like
// real ones: with units and degrees, at many sizes, and with doubts as small as a part in 10^12.
// Tolerances are relative.
import random { Rng }
import ./fraction
import ./quantity { Quantity }
import ./reals { Real }
import ./report
import ./sheet { Sheet }
import ./unit

table Symbol | written: Str {
  gram       | "g"
  milliliter | "mL"
  radian     | "rad"
  degree     | "deg"
  ring       | "°"
}

// A unit, as the power of each symbol.
pub type Powers = List<Int>

fn powers_of(symbol: Symbol?) -> Powers {
  Symbol.all.map(each => if symbol == each { 1 } else { 0 })
}

// Whether an operation works in floats, and so may be off in its 16th digit.
pub table Operation | written: Str    | is_float: Bool {
  add               | "X + Y"         | false
  subtract          | "X - Y"         | false
  mean              | "mean(X, Y, X)" | false
  multiply          | "X * Y"         | false
  divide            | "X / Y"         | false
  negate            | "-X"            | false
  abs               | "abs(X)"        | false
  inverse_cube      | "X ^ -3"        | false
  power             | "X ^ Y"         | true
  sqrt              | "sqrt(X)"       | true
  exp               | "exp(X)"        | true
  ln                | "ln(X)"         | true
  log10             | "log10(X)"      | true
  sin               | "sin(X)"        | true
  cos               | "cos(X)"        | true
  tan               | "tan(X)"        | true
}

// Returns none if the operands' units don't suit the operation.
fn Operation.unit(self, left: Powers, right: Powers) -> Powers? {
  plain = powers_of(none)
  is_angle = [Symbol.radian, :degree, :ring].any(symbol => left == powers_of(symbol))
  match self {
    :add | :subtract | :mean if left == right => left
    :multiply => List.filled_by(left.size, at => left[at] + right[at])
    :divide => List.filled_by(left.size, at => left[at] - right[at])
    :negate | :abs => left
    :inverse_cube => left.map(power => -3 * power)
    :power if left == plain and right == plain => plain
    :sqrt if left.all(power => power % 2 == 0) => left.map(power => power / 2)
    :exp | :ln | :log10 if left == plain => plain
    :sin | :cos | :tan if left == plain or is_angle => plain
    else => none
  }
}

pub fn Operation.is_defined(self, x: F64, y: F64) -> Bool {
  match self {
    :power => x > 0.0 and (y * x.ln()).abs() < 50.0 and y.abs() < 1e6
    :sqrt | :ln | :log10 => x > 0.0
    :exp => x.abs() < 50.0
    :sin | :cos => x.abs() < 1e4
    :tan => x.abs() < 1e4 and x % 90.0 != 0.0
    else => true
  }
}

pub fn Operation.on(self, x: Real, y: Real, unit_of_x: Powers = powers_of(none)) -> Real {
  is_degrees = unit_of_x == powers_of(:degree) or unit_of_x == powers_of(:ring)
  angle = if is_degrees { x.times(reals.pi).over(reals.whole(180)) } else { x }
  match self {
    :add => x.plus(y)
    :subtract => x.minus(y)
    :mean => x.plus(y).plus(x).over(reals.whole(3))
    :multiply => x.times(y)
    :divide => x.over(y)
    :negate => reals.whole(0).minus(x)
    :abs => x.abs()
    :inverse_cube => reals.whole(1).over(x).over(x).over(x)
    :power => x.ln().times(y).exp()
    :sqrt => x.ln().over(reals.whole(2)).exp()
    :exp => x.exp()
    :ln => x.ln()
    :log10 => x.ln().over(reals.whole(10).ln())
    :sin => angle.sin()
    :cos => angle.cos()
    :tan => angle.sin().over(angle.cos())
  }
}

const nudge: Real = reals.decimal(1, -60)

fn response(nudged: Real, value: Real) -> F64 { nudged.minus(value).over(nudge).to_float() }

// How strongly an operation responds to each of its operands.
fn Operation.slopes(self, x: Real, y: Real, unit_of_x: Powers) -> (F64, F64) {
  value = @on(x, y, unit_of_x)
  by_x = response(@on(x.plus(nudge), y, unit_of_x), value)
  (by_x, response(@on(x, y.plus(nudge), unit_of_x), value))
}

// What the model makes of a line.
data Line {
  body: Text,
  // For a formula, its operation and the unit of its first operand.
  made_by: (Operation, Powers)? = none,
  unit: Powers,
  value: Real,
  // The value with each reading in turn moved up by a nudge times its uncertainty.
  nudged: List<Real>,
  // How large each reading's effect would be if none of its routes canceled another. A float can
  // only be accurate to a part of this.
  reach: List<F64>,
  // How far floats may have taken the notebook's value from this one.
  slack: F64 = 0.0,
}

fn draw_reading(edit rng: Rng, line: Size, readings: Size) -> Line {
  // Weighings of one load differ only in their last digits, and angles are of everyday sizes.
  some_digits = 1 + rng.below(999_999)
  (digits, exponent, symbol): (Int, Int, Symbol?) = match rng.below(6) {
    0 | 1 => (10_000_000_000 + some_digits, -8, :gram)
    2 => (some_digits, -3, [Symbol.degree, :ring, :radian][rng.below(3)])
    3 => (2 * some_digits - 400_001, -5, none)
    else => (some_digits, rng.below(25) - 17, [none, Symbol.gram, :milliliter][rng.below(3)])
  }

  doubt_digits = rng.below(100)
  doubt_exponent = exponent + "{digits.abs()}".size - 3 - rng.below(11)
  (value, doubt) = (reals.decimal(digits, exponent), reals.decimal(doubt_digits, doubt_exponent))
  Line {
    body: "{digits}e{exponent} ± {doubt_digits}e{doubt_exponent} {symbol?.written else ""}",
    unit: powers_of(symbol),
    value,
    nudged: List.filled_by(readings, at => if at == line {
      value.plus(doubt.times(nudge))
    } else {
      value
    }),
    reach: List.filled_by(readings, at => if at == line { doubt.to_float() } else { 0.0 }),
  }
}

// Returns none for a formula that the notebook may refuse, or where floats can't be accurate, as in
// the logarithm of a number that's very near 1.
fn formula(operation: Operation, left: Size, right: Size, above: [Line]) -> Line? {
  (x, y) = (above[left], above[right])
  unit = try operation.unit(x.unit, y.unit)
  if not operation.is_defined(x.value.to_float(), y.value.to_float()) { return none }
  value = operation.on(x.value, y.value, x.unit)
  size = value.to_float().abs()
  if not 1e-24 < size < 1e24 { return none }

  rounding = if operation.is_float { 4.0 * F64.epsilon() } else { 0.0 }
  x_slack = x.slack + rounding * x.value.to_float().abs()
  y_slack = y.slack + rounding * y.value.to_float().abs()
  (by_x, by_y) = operation.slopes(x.value, y.value, x.unit)
  (near_by_x, near_by_y) = operation.slopes(
    x.value.plus(reals.from_float(x_slack)),
    y.value.plus(reals.from_float(y_slack)),
    x.unit,
  )
  if not near_by_x.is_near(by_x, 1e-11 * by_x.abs())
      or not near_by_y.is_near(by_y, 1e-11 * by_y.abs()) {
    return none
  }

  slack = by_x.abs() * x_slack + by_y.abs() * y_slack + rounding * size
  reach = List.filled_by(x.reach.size, at => by_x.abs() * x.reach[at] + by_y.abs() * y.reach[at])
  if slack > 1e-12 * size or reach.any(amount => 0.0 < amount < 1e-60) { return none }

  body = operation.written.replace("X", "v{left}").replace("Y", "v{right}")
  nudged = List.filled_by(reach.size, at => operation.on(x.nudged[at], y.nudged[at], x.unit))
  Line { body, made_by: (operation, x.unit), unit, value, nudged, reach, slack }
}

fn draw_notebook(seed: Int) -> List<Line> {
  var rng = random.new(seed)
  readings = 1 + rng.below(6)
  var lines = List.filled_by(readings, line => draw_reading(edit rng, line, readings))
  for _ in 0..24 {
    operation = Operation.all[rng.below(Operation.all.size)]
    (left, right) = (rng.below(lines.size), rng.below(lines.size))
    if formula(operation, left, right, lines) is some(line) { lines.push(line) }
  }

  lines
}

const tolerance = 1e-9

fn Line.effects(self) -> List<F64> { @nudged.map(nudged => response(nudged, @value)) }

fn Line.check(self, found: Quantity) {
  value = @value.to_float()
  expect found.value.to_float().is_near(value, @slack + F64.epsilon() * value.abs())

  var expected_unit = unit.plain()
  for symbol in Symbol.all {
    factor = unit.of(symbol.written).raised_to(fraction.whole(@unit[Int(symbol)]))
    expected_unit = expected_unit.times(factor)
  }

  expect found.unit == expected_unit

  effects = @effects()
  expect found.doubt.effects.all(effect => effect.reading < effects.size)
  for reading, expected in effects {
    amount = found.doubt.effects.first_where(effect => effect.reading == reading)?.amount else 0.0
    expect amount.is_near(expected, tolerance * @reach[reading])
  }

  uncertainty = effects.sum(effect => effect * effect).sqrt()
  expect found.doubt.uncertainty().is_near(uncertainty, tolerance * @reach.sum())
}

// The reading that contributes most, unless another comes close or they all cancel.
fn Line.clear_leader(self) -> Size? {
  sizes = @effects().map(effect => effect.abs())
  leader = try sizes.find_max_by(size => size)
  bar = sizes[leader] - 1000.0 * tolerance * @reach.sum()
  if bar > 0.0 and sizes.count(size => size >= bar) == 1 { leader } else { none }
}

test "values, units, effects and the advice in the report are those that nudges give" (seed: Int) {
  lines = draw_notebook(seed)
  worked = Sheet.new(List.filled_by(lines.size, at => "v{at} = {lines[at].body}").join("\n"))
  (_, some(body)) = report.text("", worked).cut_text("---\n") else panic("the report has no rule")
  paragraphs = body.trim().replace("\n    ", "\t").lines().map(paragraph => Text(paragraph))
  for at, line in lines {
    match worked.entry_at(at).outcome {
      :reading(found, _) => line.check(found)
      :result(found) => {
        line.check(found)
        if line.clear_leader() is some(leader) {
          expect paragraphs[at].contains("\tMost worth improving: v{leader}. ")
        }
      }
      :verdict(_) => panic("no verdict was drawn")
      :mistake(mistake) => panic("{line.body} was refused: {mistake.problem.message()}")
    }
  }
}

test "the notebooks that are drawn have every operation, degrees, and doubts that are very small" {
  lines = List.filled_by(40, seed => seed).flat_map(seed => draw_notebook(seed))
  made = lines.filter_map(line => line.made_by)
  expect Operation.all.all(operation => made.any(pair => pair.0 == operation))
  for operation in [Operation.sin, :cos, :tan] {
    expect made.has((operation, powers_of(:degree))) or made.has((operation, powers_of(:ring)))
  }

  expect lines.any(line => 0.0 < line.reach.sum() < 1e-11 * line.value.to_float())
}
