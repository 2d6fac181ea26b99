// Powers, and the functions that a formula can call. Apart from whole powers, abs and mean, these
// go through floats, so they're good to about 15 digits.
import math
import ./bends { Bends }
import ./doubt { Doubt, Slope, exact_slope }
import ./fraction { Fraction }
import ./ingredients { Ingredients }
import ./joining
import ./problem { Problem }
import ./quantity { Quantity }
import ./unit

pub type Function = sqrt | abs | exp | ln | log10 | sin | cos | tan | mean

pub fn constant(name: Str) -> Quantity? {
  if name is not "pi" | "π" { return none }
  Quantity { ..digits_of_pi(), ingredients: Ingredients { has_pi: true } }
}

fn digits_of_pi() -> Quantity { quantity.exact(fraction.from_float(math.pi)) }

pub fn call(function: Function, arguments: [Quantity]) -> Quantity {
  require not arguments.is_empty()

  claim if succeeds { result.is_made_from(arguments) }

  if function is not :mean and arguments.size > 1 { fail Problem.one_argument(function.name) }
  input = match function {
    :sqrt | :abs | :mean => arguments[0]
    :exp | :ln | :log10 => plain_number(arguments[0])
    :sin | :cos | :tan => in_radians(arguments[0])
  }

  x = input.value.to_float()
  if function is :ln | :log10 and x <= 0.0 { fail Problem.logarithm_of_nonpositive }

  match function {
    :sqrt => power(input, quantity.exact(fraction.from_float(0.5)))
    :abs => absolute(input)
    :exp => on_curve(input, nonzero(x.exp()), slope: x.exp(), growth: 1.0)
    :ln => on_curve(input, x.ln(), slope: 1.0 / x, growth: -1.0 / x)
    :log10 => on_curve(input, x.log10(), slope: 1.0 / (x * 10.0.ln()), growth: -1.0 / x)
    :sin => on_curve(input, sine(x), slope: cosine(x), growth: -tangent(x), margin: x.abs())
    :cos => on_curve(input, cosine(x), slope: -sine(x), growth: 1.0 / tangent(x), margin: x.abs())
    :tan => {
      if cosine(x) == 0.0 { fail Problem.division_by_zero }
      slope = 1.0 / cosine(x).powi(2)
      on_curve(input, tangent(x), slope, growth: 2.0 * tangent(x), margin: x.abs())
    }
    :mean => mean(arguments)
  }
}

fn plain_number(input: Quantity) -> Quantity {
  if input.unit.is_plain() { input } else { fail Problem.needs_plain_number(input.unit.text()) }
}

fn in_radians(angle: Quantity) -> Quantity {
  number = Quantity { ..angle, unit: unit.plain() }
  if angle.unit.is_degrees() {
    return number.times(digits_of_pi()).divided_by(quantity.exact(fraction.whole(180)))
  }

  if angle.unit.text() == "rad" { number } else { plain_number(angle) }
}

// `growth` is the second derivative divided by the slope. Where it passes through zero, as a sine's
// does, it's only as good as the angle, whose size is then the `margin`.
fn on_curve(input: Quantity, value: F64, slope: F64, growth: F64, margin: F64 = 0.0) -> Quantity {
  doubt = curved(input.doubt, Slope { amount: slope }, growth, margin)
  Quantity { value: fraction.from_float(value), doubt, ingredients: input.ingredients }
}

fn curved(input: Doubt, slope: Slope, growth: F64, margin: F64 = 0.0) -> Doubt {
  output = input.through_curve(slope)
  added = bends.of_product(output.effects, input.effects, growth / 2.0, margin)
  output.bent(added)
}

// For an answer that can only be zero because it was too small for a float.
fn nonzero(answer: F64) -> F64 {
  if answer == 0.0 { fail Problem.out_of_range } else { answer }
}

fn sine(angle: F64) -> F64 { without_residue(angle.sin_full_range(), angle) }

fn cosine(angle: F64) -> F64 { without_residue(angle.cos_full_range(), angle) }

fn tangent(angle: F64) -> F64 { sine(angle) / cosine(angle) }

// No float is exactly a right angle, so cos(pi / 2) comes out as 6e-17, which isn't a real slope.
fn without_residue(ratio: F64, angle: F64) -> F64 {
  if angle.abs() > 1e9 { fail Problem.angle_too_large }
  if ratio.abs() <= 2.0 * F64.epsilon() * angle.abs() { 0.0 } else { ratio }
}

fn absolute(input: Quantity) -> Quantity {
  if input.value.is_zero() and input.doubt.has_effects() { fail Problem.no_slope }

  // At zero, a bend may or may not be turned over, so it can't be left for something to cancel.
  if input.value.is_zero() { return input.settled() }
  if input.value.is_negative() { input.negated() } else { input }
}

fn mean(arguments: [Quantity]) -> Quantity {
  // Only a number that's out of range can stop a mean whose units fit.
  claim if succeeds { joining.can_join_all(arguments) }
  claim if fails and joining.can_join_all(arguments) { fails Problem.out_of_range }

  unit = joining.common_unit(arguments)
  var total = arguments[0].value, spread = arguments[0].doubt
  var ingredients = arguments[0].ingredients
  for argument in arguments[1..] {
    total = total.plus(argument.value)
    spread = spread.plus(argument.doubt)
    ingredients = ingredients.union(argument.ingredients)
  }

  count = fraction.whole(arguments.size)
  Quantity {
    value: total.divided_by(count),
    doubt: spread.scaled(exact_slope(count.inverse())),
    unit,
    ingredients,
  }
}

pub fn power(base: Quantity, exponent: Quantity) -> Quantity {
  claim if succeeds { result.is_made_from([base, exponent]) }
  claim if succeeds and (base.is_marked() or exponent.is_marked()) {
    result.is_marked() or exponent.is_surely(0) or base.is_surely(1)
  }

  value = raised(base.value, plain_number(exponent).value)
  if is_always_one(base, exponent) {
    return base.joined(exponent, value, doubt.exact(), unit.plain())
  }

  at = Point(base.value, exponent.value, value)
  from_base = doubt_from_base(base, exponent.value, value, at)
  from_exponent = doubt_from_exponent(base, exponent, at)
  doubt = from_base.plus(from_exponent).bent(bends_from_both(base, exponent, at))
  base.joined(exponent, value, doubt, base.unit.raised_to(exponent.value))
}

// Whether a power is 1 whatever its other operand is. A slope of zero then isn't a flat spot.
fn is_always_one(base: Quantity, exponent: Quantity) -> Bool {
  is_just(exponent, 0) or is_just(base, 1)
}

// Whether a quantity is this number, with no unit and no doubt of any kind.
fn is_just(found: Quantity, number: Int) -> Bool {
  found.value.to_int() == number and found.unit.is_plain() and not found.doubt.is_any()
}

// The floats that a power's slopes and bends are worked out from. The last two are zero where the
// base has no inverse or no logarithm.
data Point { exponent: F64, power: F64, per_base: F64, log_base: F64 }

fn Point.new(base: Fraction, exponent: Fraction, power: Fraction) -> Point {
  size = base.to_float()
  Point {
    exponent: exponent.to_float(),
    power: power.to_float(),
    per_base: if size == 0.0 { 0.0 } else { 1.0 / size },
    log_base: if size > 0.0 { size.ln() } else { 0.0 },
  }
}

// The doubt that a power gets from its base, with the exponent held still.
fn doubt_from_base(base: Quantity, exponent: Fraction, power: Fraction, at: Point) -> Doubt {
  // A base with no effects may still bend, but it's never refused for want of a slope.
  slope = if base.doubt.has_effects() {
    exact_slope(slope_by_base(base.value, exponent, power))
  } else {
    Slope { amount: at.exponent * at.power * at.per_base }
  }

  // The margin is for an exponent so near 1 that taking 1 from it loses its digits.
  curved(base.doubt, slope, growth: (at.exponent - 1.0) * at.per_base, margin: at.per_base.abs())
}

// The doubt that it gets from its exponent, which can only move if the base has a logarithm.
fn doubt_from_exponent(base: Quantity, exponent: Quantity, at: Point) -> Doubt {
  if exponent.doubt.has_effects() and plain_number(base).value.to_float() <= 0.0 {
    fail Problem.no_slope
  }

  curved(exponent.doubt, Slope { amount: at.power * at.log_base }, growth: at.log_base)
}

// The bends of a reading that moves both operands, as in x^x.
fn bends_from_both(base: Quantity, exponent: Quantity, at: Point) -> Bends {
  rate = at.power * at.per_base * (1.0 + at.exponent * at.log_base)
  bends.of_product(base.doubt.effects, exponent.doubt.effects, rate)
}

fn raised(base: Fraction, exponent: Fraction) -> Fraction {
  if exponent.to_int() is some(whole) { return base.raised_to(whole) }
  if base.is_negative() { fail Problem.root_of_negative }
  if base.is_zero() {
    return if exponent.is_negative() { fail Problem.division_by_zero } else { base }
  }

  fraction.from_float(nonzero(base.to_float().pow(exponent.to_float())))
}

fn slope_by_base(base: Fraction, exponent: Fraction, value: Fraction) -> Fraction {
  if not base.is_zero() { return value.divided_by(base).times(exponent) }
  if 0.0 < exponent.to_float() < 1.0 { fail Problem.no_slope }
  fraction.whole(if exponent.to_int() == 1 { 1 } else { 0 })
}
