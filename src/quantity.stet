// A value with its doubt, and the arithmetic that carries the doubt along. Each operation scales
// its operands' effects by its own slopes, which is the usual first-order estimate.
import ./bends
import ./doubt { Doubt, Slope, can_merge, exact_slope, joint_effect }
import ./fraction { Fraction }
import ./ingredients { Ingredients }
import ./problem { Problem }
import ./unit { Scale, Unit }

pub data Quantity {
  value: Fraction,
  doubt: Doubt,
  unit: Unit = unit.plain(),
  // This has no default, so that no operation can forget it.
  ingredients: Ingredients,
}

// How far this moves when the reading on a line moves up by its uncertainty.
spec fn Quantity.effect(self, line: Size) -> F64 { @doubt.effect(line) }

pub spec fn Quantity.is_marked(self) -> Bool { @doubt.met_flat_spot }

// Whether this is just that number, with no doubt and no mark.
pub spec fn Quantity.is_surely(self, number: Int) -> Bool {
  @value.numerator.value() == number * @value.denominator.value()
    and @doubt.effects.size == 0
    and not @is_marked()
}

// Whether this has each ingredient just if one of the operands does.
pub spec fn Quantity.is_made_from(self, operands: [Quantity]) -> Bool {
  @ingredients.has_pi == operands.any(operand => operand.ingredients.has_pi)
    and @ingredients.has_unitless_sd == operands.any(operand => operand.ingredients.has_unitless_sd)
}

// Whether a product or a quotient has the mark of each operand, unless the other is surely zero.
spec fn keeps_marks(left: Quantity, right: Quantity, joined: Quantity) -> Bool {
  joined.is_marked()
    or ((not left.is_marked() or right.is_surely(0))
      and (not right.is_marked() or left.is_surely(0)))
}

pub fn exact(value: Fraction) -> Quantity {
  Quantity { value, doubt: doubt.exact(), ingredients: Ingredients {} }
}

pub fn reading(
  line: Size,
  value: Fraction,
  uncertainty: Fraction,
  take unit: Unit = unit.plain(),
) -> Quantity {
  Quantity { ..exact(value), doubt: doubt.of_reading(line, uncertainty.to_float()), unit }
}

pub fn Quantity.negated(self) -> Quantity {
  claim succeeds and every line: Size { result.effect(line) == -@effect(line) }
  claim succeeds and result.is_made_from([self])
  claim succeeds and result.is_marked() == @is_marked()

  prove every effect in @doubt.effects { effect.amount * -1.0 == -effect.amount }
  Quantity { ..self, value: @value.negated(), doubt: @doubt.scaled(Slope { amount: -1.0 }) }
}

// Notes any flat spot that's left at the end of a formula, and changes nothing else.
pub fn Quantity.settled(take self) -> Quantity {
  claim identical(result, Quantity { ..old self, doubt: result.doubt })
  claim identical(result.doubt.effects, old @doubt.effects)
  claim if old @doubt.met_flat_spot { result.doubt.met_flat_spot }

  Quantity { ..self, doubt: @doubt.settled() }
}

// Whether this is the original in another unit: exactly the same amount, with every reading's
// effect multiplied by one slope, and with the same marks.
pub spec fn Quantity.is_rescaled(self, original: Quantity, scale: Scale) -> Bool {
  @value.is_rescaled(original.value, scale)
    and @is_made_from([original])
    and @is_marked() == original.is_marked()
    and scale_slope(scale) returns slope
    and original.doubt.scaled(slope) returns doubt
    and identical(@doubt, doubt)
}

pub fn Quantity.converted(self, target: Unit) -> Quantity {
  claim if succeeds {
    result.unit == target
      and @unit.scale_to(target) is some(scale)
      and scale.converts(@unit, target)
      and result.is_rescaled(self, scale)
  }

  claim if unit.can_convert(@unit, target) {
    succeeds or fails Problem.out_of_range
  } else {
    fails Problem.no_conversion(_, _)
  }

  scale = @unit.scale_to(target) else fail Problem.no_conversion(@unit.text(), target.text())
  @rescaled(scale, target)
}

spec fn is_same_mass(left: Quantity, right: Quantity) -> Bool {
  left.value.numerator.value() * right.value.denominator.value() * right.unit.per_kilogram()
    == right.value.numerator.value() * left.value.denominator.value() * left.unit.per_kilogram()
}

// A mass's limit may be in another mass unit. Any other limit is left as it is.
pub fn Quantity.as_limit(take self, formula: Unit) -> Quantity {
  spec limit = old self
  claim if limit.unit.per_kilogram() > 0 and formula.per_kilogram() > 0 {
    if succeeds { result.unit == formula and is_same_mass(result, limit) }
  } else {
    succeeds and identical(result, limit)
  }

  if @unit == formula { return self }
  scale = @unit.mass_scale_to(formula) else return self
  @rescaled(scale, formula)
}

// The same for a formula that's shown in the target unit. The limit has to fit that, and takes it
// if it has no unit, but it's returned in the formula's own.
pub fn Quantity.as_limit_after_in(self, formula: Unit, target: Unit) -> Quantity {
  spec beside = Quantity { ..self, unit: target }
  claim if miscounts(self, beside) or mixes_angles(self, beside) { fails }
  claim if @ingredients.has_unitless_sd and @unit == unit.plain() and target != unit.plain() {
    fails
  }

  // Converting the result to the unit that the limit was written in would give just the limit.
  spec stated = if @unit == unit.plain() { target } else { @unit }
  claim if succeeds {
    (stated == target or (stated.per_kilogram() > 0 and target.per_kilogram() > 0))
      and result.unit == formula
      and formula.scale_to(stated) is some(scale)
      and @value.is_rescaled(result.value, scale)
  }

  if @is_bare() and not @value.is_zero() and target.part_size() is not none {
    fail Problem.bare_limit(target.text())
  }

  if @is_bare_pi() and target.is_degrees() { fail Problem.pi_with_degrees(target.text()) }
  written = if @unit.is_plain() and not @ingredients.has_unitless_sd { target } else { @unit }
  if written != target and written.mass_scale_to(target) is none {
    fail Problem.units_differ(target.text(), written.text())
  }

  scale = formula.scale_to(written) else fail Problem.no_conversion(formula.text(), target.text())
  @rescaled(Scale { from: scale.to, to: scale.from }, formula)
}

fn Quantity.rescaled(self, scale: Scale, unit: Unit) -> Quantity {
  claim if succeeds {
    result.unit == unit and result.is_rescaled(self, scale)
  } else {
    fails Problem.out_of_range
  }

  doubt = @doubt.scaled(scale_slope(scale))
  Quantity { value: @value.rescaled(scale), doubt, unit, ingredients: @ingredients }
}

fn scale_slope(scale: Scale) -> Slope { exact_slope(fraction.whole(1).rescaled(scale)) }

// A value that's converted and converted back, less the original, is exactly zero.
pub proof fn converts_back(original: Quantity, there: Quantity, back: Quantity) {
  require original.converted(there.unit) returns first and identical(there, first)
  require there.converted(original.unit) returns second and identical(back, second)

  claim fraction.difference(back.value, original.value).top == 0

  if original.unit.scale_to(there.unit) is some(out)
      and there.unit.scale_to(original.unit) is some(home) {
    unit.scales_undo(original.unit, there.unit, out, home)
    fraction.rescales_back(original.value, there.value, back.value, out, home)
  }
}

spec fn is_bare_number(number: Quantity) -> Bool {
  number.unit == unit.plain() and number.doubt.effects.size == 0
}

// Whether joining these in a sum would count a bare number as so many percent, ppm or ppb.
pub spec fn miscounts(number: Quantity, parts: Quantity) -> Bool {
  is_bare_number(number)
    and number.value.numerator.value() != 0
    and (parts.unit == unit.of("%") or parts.unit == unit.of("ppm") or parts.unit == unit.of("ppb"))
}

// Whether joining these would take a bare number that pi went into for one that suits degrees.
pub spec fn mixes_angles(number: Quantity, angle: Quantity) -> Bool {
  is_bare_number(number)
    and number.ingredients.has_pi
    and (angle.unit == unit.of("deg") or angle.unit == unit.of("°"))
}

spec fn has_pi_with_degrees(left: Quantity, right: Quantity) -> Bool {
  mixes_angles(left, right) or mixes_angles(right, left)
}

spec fn takes_unit(number: Quantity, other: Quantity) -> Bool {
  is_bare_number(number)
    and not number.ingredients.has_unitless_sd
    and other.unit.is_one_symbol()
    and not miscounts(number, other)
    and not mixes_angles(number, other)
}

// Whether the rules for units allow a sum of these.
pub spec fn can_join(left: Quantity, right: Quantity) -> Bool {
  opaque

  left.unit == right.unit or takes_unit(left, right) or takes_unit(right, left)
}

pub spec fn can_join_all(terms: [Quantity]) -> Bool {
  every left in terms {
    every right in terms { can_join(left, right) }
  }
}

spec fn joined_unit(left: Quantity, right: Quantity) -> Unit {
  if left.unit == unit.plain() { right.unit } else { left.unit }
}

pub fn Quantity.plus(self, other: Quantity) -> Quantity {
  claim if succeeds { result.is_made_from([self, other]) }
  claim if has_pi_with_degrees(self, other) { fails }
  claim if succeeds { result.is_marked() == (@is_marked() or other.is_marked()) }
  claim if miscounts(self, other) or miscounts(other, self) { fails Problem.ambiguous_number(_, _) }
  claim if succeeds {
    can_join(self, other)
      and result.unit == joined_unit(self, other)
      and fraction.sum(@value, other.value).is_kept_by(result.value)
      and every line: Size {
        identical(
          result.effect(line),
          joint_effect(@doubt.effects, other.doubt.effects, line, is_subtracted: false),
        )
      }
  }

  // Only a number that's out of range can stop a sum whose units fit.
  claim if fails and can_join(self, other) {
    fails Problem.out_of_range
      and not (fraction.sum(@value, other.value).is_in_range()
        and can_merge(@doubt, other.doubt, is_subtracted: false))
  }

  unit = @shared_unit(other)
  @joined(other, @value.plus(other.value), @doubt.plus(other.doubt), unit)
}

pub fn Quantity.minus(self, other: Quantity) -> Quantity {
  // Anything subtracted from itself is exactly zero, with no uncertainty.
  claim if identical(self, other) {
    succeeds
      and result.value.numerator.value() == 0
      and result.doubt.effects.size == 0
      and result.doubt.uncertainty() == 0.0
  }

  claim if succeeds { result.is_made_from([self, other]) }
  claim if has_pi_with_degrees(self, other) { fails }
  claim if succeeds { result.is_marked() == (@is_marked() or other.is_marked()) }
  claim if miscounts(self, other) or miscounts(other, self) { fails Problem.ambiguous_number(_, _) }
  claim if succeeds {
    can_join(self, other)
      and result.unit == joined_unit(self, other)
      and fraction.difference(@value, other.value).is_kept_by(result.value)
      and every line: Size {
        identical(
          result.effect(line),
          joint_effect(@doubt.effects, other.doubt.effects, line, is_subtracted: true),
        )
      }
  }

  claim if fails and can_join(self, other) {
    fails Problem.out_of_range
      and not (fraction.difference(@value, other.value).is_in_range()
        and can_merge(@doubt, other.doubt, is_subtracted: true))
  }

  unit = @shared_unit(other)
  @joined(other, @value.minus(other.value), @doubt.minus(other.doubt), unit)
}

// The result of an operation on these two, which remembers what went into either.
pub fn Quantity.joined(
  self,
  other: Quantity,
  take value: Fraction,
  take doubt: Doubt,
  take unit: Unit,
) -> Quantity {
  Quantity { value, doubt, unit, ingredients: @ingredients.union(other.ingredients) }
}

// The unit of a sum or a difference.
pub fn Quantity.shared_unit(self, other: Quantity) -> Unit {
  claim succeeds == can_join(self, other)
  claim if succeeds { result == joined_unit(self, other) }
  claim if miscounts(self, other) or miscounts(other, self) { fails Problem.ambiguous_number(_, _) }

  // Scatter that was measured without a unit is never given one.
  claim if succeeds and @ingredients.has_unitless_sd { result == @unit }
  claim if succeeds and other.ingredients.has_unitless_sd { result == other.unit }

  @refuse_if_ambiguous(other.unit)
  other.refuse_if_ambiguous(@unit)
  refuse_pi_with_degrees(self, other)
  if @unit == other.unit or other.can_take(@unit) { return @unit }
  if @can_take(other.unit) { return other.unit }
  fail mismatch(@unit, other.unit)
}

fn mismatch(left: Unit, right: Unit) -> Problem {
  if right.scale_to(left) is not none {
    return :unconverted(left.text(), right.text(), left.text())
  }

  if left.scale_to(right) is not none {
    return :unconverted(left.text(), right.text(), right.text())
  }

  :units_differ(left.text(), right.text())
}

// The unit of a mean. Each term counts by itself, because in a running total some could cancel
// before they met a unit, as in mean(1, -1, drift).
pub fn common_unit(terms: [Quantity]) -> Unit {
  claim succeeds == can_join_all(terms)
  claim if succeeds {
    every term in terms { term.unit == unit.plain() or term.unit == result }
  }

  leader = terms.first_where(term => not term.unit.is_plain()) else return unit.plain()
  for term in terms { _ = leader.shared_unit(term) }
  prove every left in terms {
    every right in terms { can_join(left, right) }
  } by {
    join_each_other(leader, left, right)
  }

  leader.unit
}

proof fn join_each_other(leader: Quantity, left: Quantity, right: Quantity) {
  require leader.unit != unit.plain(), can_join(leader, left), can_join(leader, right)

  claim can_join(left, right)

  prove left.unit == leader.unit or takes_unit(left, leader)
  prove right.unit == leader.unit or takes_unit(right, leader)
}

// A bare number, as in `mass - 100`, takes the other side's unit. It doesn't take a compound one,
// because in `1 - air / steel` that would mean that the two densities' units had failed to cancel.
// An sd takes none, because its series may have been meant in some other unit.
fn Quantity.can_take(self, unit: Unit) -> Bool {
  @is_bare() and not @ingredients.has_unitless_sd and unit.is_one_symbol()
}

fn Quantity.is_bare(self) -> Bool { @unit.is_plain() and @doubt.is_exact() }

// Beside %, ppm or ppb, a bare number may be the whole, as in `1 + drift`, or a count of parts, as
// in `100 - moisture`. Only zero is the same either way.
fn Quantity.refuse_if_ambiguous(self, beside: Unit) {
  if @is_bare() and not @value.is_zero() and beside.part_size() is some(part_size) {
    fail Problem.ambiguous_number(beside.text(), part_size)
  }
}

// Pi beside degrees means that the angle is being taken for radians, or turned into them. It would
// still be in degrees afterward, so a sine would convert it again.
fn refuse_pi_with_degrees(left: Quantity, right: Quantity) {
  claim fails == has_pi_with_degrees(left, right)

  if left.is_bare_pi() and right.unit.is_degrees() {
    fail Problem.pi_with_degrees(right.unit.text())
  }

  if right.is_bare_pi() and left.unit.is_degrees() {
    fail Problem.pi_with_degrees(left.unit.text())
  }
}

fn Quantity.is_bare_pi(self) -> Bool { @ingredients.has_pi and @is_bare() }

pub fn Quantity.times(self, other: Quantity) -> Quantity {
  claim if succeeds { result.is_made_from([self, other]) }
  claim if has_pi_with_degrees(self, other) { fails }
  claim if succeeds { keeps_marks(self, other, result) }

  refuse_pi_with_degrees(self, other)

  // A product of two uncertain zeros is flat in both directions.
  is_flat = @value.is_zero() and other.value.is_zero() and other.doubt.is_any()
  through_left = if is_flat {
    @doubt.through_curve(Slope { amount: 0.0 })
  } else {
    @doubt_beside(other, slope: other.value)
  }

  through_right = other.doubt_beside(self, slope: @value)
  added = bends.of_product(@doubt.effects, other.doubt.effects)
  unit = @unit.times(other.unit)
  @joined(other, @value.times(other.value), through_left.plus(through_right).bent(added), unit)
}

pub fn Quantity.divided_by(self, other: Quantity) -> Quantity {
  claim if succeeds { result.is_made_from([self, other]) }
  claim if has_pi_with_degrees(self, other) { fails }
  claim if succeeds { keeps_marks(self, other, result) }

  refuse_pi_with_degrees(self, other)
  value = @value.divided_by(other.value)

  // d(a/b) = (da - (a/b) db) / b
  spread = @doubt.minus(other.doubt_beside(self, slope: value))
  unit = @unit.times(other.unit.inverse())
  slope = exact_slope(other.value.inverse())
  doubt = spread.scaled(slope)

  // To second order, there's also -d(a/b) db / b.
  added = bends.of_product(doubt.effects, other.doubt.effects, -slope.amount)
  @joined(other, value, doubt.bent(added), unit)
}

// The doubt that this passes to a product or a quotient, by a slope that's zero if `other` is.
fn Quantity.doubt_beside(self, other: Quantity, slope: Fraction) -> Doubt {
  if other.value.is_zero() { return @doubt.through_zero(other.doubt) }
  @doubt.scaled(exact_slope(slope))
}
