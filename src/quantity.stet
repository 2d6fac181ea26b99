// A value with its doubt, and the arithmetic that carries the doubt along. Each operation scales
// its operands' effects by its own slopes, which is the usual first-order estimate.
import ./bends
import ./doubt { Doubt, Slope, can_merge, exact_slope, joint_effect }
import ./fraction { Fraction }
import ./ingredients { Ingredients }
import ./joining { can_join, has_pi_with_degrees, joined_unit, miscounts }
import ./problem { Problem }
import ./unit { Scale, Unit }

pub data Quantity {
  value: Fraction,
  doubt: Doubt,
  unit: Unit = unit.plain(),
  // This has no default, so that no operation can forget it.
  ingredients: Ingredients,
}

// How far this moves when the reading on a line moves up by its uncertainty.
spec fn Quantity.effect(self, line: Size) -> F64 { @doubt.effect(line) }

pub spec fn Quantity.is_marked(self) -> Bool { @doubt.met_flat_spot }

// Whether this is just that number, with no doubt and no mark.
pub spec fn Quantity.is_surely(self, number: Int) -> Bool {
  @value.numerator.value() == number * @value.denominator.value()
    and @doubt.effects.size == 0
    and not @is_marked()
}

// Whether this has each ingredient just if one of the operands does.
pub spec fn Quantity.is_made_from(self, operands: [Quantity]) -> Bool {
  @ingredients.has_pi == operands.any(operand => operand.ingredients.has_pi)
    and @ingredients.has_unitless_sd == operands.any(operand => operand.ingredients.has_unitless_sd)
}

// Whether a product or a quotient has the mark of each operand, unless the other is surely zero.
spec fn keeps_marks(left: Quantity, right: Quantity, joined: Quantity) -> Bool {
  joined.is_marked()
    or ((not left.is_marked() or right.is_surely(0))
      and (not right.is_marked() or left.is_surely(0)))
}

pub fn exact(value: Fraction) -> Quantity {
  Quantity { value, doubt: doubt.exact(), ingredients: Ingredients {} }
}

pub fn reading(
  line: Size,
  value: Fraction,
  uncertainty: Fraction,
  take unit: Unit = unit.plain(),
) -> Quantity {
  Quantity { ..exact(value), doubt: doubt.of_reading(line, uncertainty.to_float()), unit }
}

pub fn Quantity.negated(self) -> Quantity {
  claim succeeds and every line: Size { result.effect(line) == -@effect(line) }
  claim succeeds and result.is_made_from([self])
  claim succeeds and result.is_marked() == @is_marked()

  prove every effect in @doubt.effects { effect.amount * -1.0 == -effect.amount }
  Quantity { ..self, value: @value.negated(), doubt: @doubt.scaled(Slope { amount: -1.0 }) }
}

// Notes any flat spot that's left at the end of a formula, and changes nothing else.
pub fn Quantity.settled(take self) -> Quantity {
  claim identical(result, Quantity { ..old self, doubt: result.doubt })
  claim identical(result.doubt.effects, old @doubt.effects)
  claim if old @doubt.met_flat_spot { result.doubt.met_flat_spot }

  Quantity { ..self, doubt: @doubt.settled() }
}

// Whether this is the original in another unit: exactly the same amount, with every reading's
// effect multiplied by one slope, and with the same marks.
pub spec fn Quantity.is_rescaled(self, original: Quantity, scale: Scale) -> Bool {
  @value.is_rescaled(original.value, scale)
    and @is_made_from([original])
    and @is_marked() == original.is_marked()
    and scale_slope(scale) returns slope
    and original.doubt.scaled(slope) returns doubt
    and identical(@doubt, doubt)
}

pub fn Quantity.converted(self, target: Unit) -> Quantity {
  claim if succeeds {
    result.unit == target
      and @unit.scale_to(target) is some(scale)
      and scale.converts(@unit, target)
      and result.is_rescaled(self, scale)
  }

  claim if unit.can_convert(@unit, target) {
    succeeds or fails Problem.out_of_range
  } else {
    fails Problem.no_conversion(_, _)
  }

  scale = @unit.scale_to(target) else fail Problem.no_conversion(@unit.text(), target.text())
  @rescaled(scale, target)
}

spec fn is_same_mass(left: Quantity, right: Quantity) -> Bool {
  left.value.numerator.value() * right.value.denominator.value() * right.unit.per_kilogram()
    == right.value.numerator.value() * left.value.denominator.value() * left.unit.per_kilogram()
}

// A mass's limit may be in another mass unit. Any other limit is left as it is.
pub fn Quantity.as_limit(take self, formula: Unit) -> Quantity {
  spec limit = old self
  claim if limit.unit.per_kilogram() > 0 and formula.per_kilogram() > 0 {
    if succeeds { result.unit == formula and is_same_mass(result, limit) }
  } else {
    succeeds and identical(result, limit)
  }

  if @unit == formula { return self }
  scale = @unit.mass_scale_to(formula) else return self
  @rescaled(scale, formula)
}

// The same for a formula that's shown in the target unit. The limit has to fit that, and takes it
// if it has no unit, but it's returned in the formula's own.
pub fn Quantity.as_limit_after_in(self, formula: Unit, target: Unit) -> Quantity {
  spec beside = Quantity { ..self, unit: target }
  claim if miscounts(self, beside) or joining.mixes_angles(self, beside) { fails }
  claim if @ingredients.has_unitless_sd and @unit == unit.plain() and target != unit.plain() {
    fails
  }

  // Converting the result to the unit that the limit was written in would give just the limit.
  spec stated = if @unit == unit.plain() { target } else { @unit }
  claim if succeeds {
    (stated == target or (stated.per_kilogram() > 0 and target.per_kilogram() > 0))
      and result.unit == formula
      and formula.scale_to(stated) is some(scale)
      and @value.is_rescaled(result.value, scale)
  }

  if joining.ambiguous_part(self, beside: target) is not none {
    fail Problem.bare_limit(target.text())
  }

  joining.refuse_if_pi(self, beside: target)
  written = if joining.may_be_given_unit(self) { target } else { @unit }
  if written != target and written.mass_scale_to(target) is none {
    fail Problem.units_differ(target.text(), written.text())
  }

  scale = formula.scale_to(written) else fail Problem.no_conversion(formula.text(), target.text())
  @rescaled(Scale { from: scale.to, to: scale.from }, formula)
}

fn Quantity.rescaled(self, scale: Scale, unit: Unit) -> Quantity {
  claim if succeeds {
    result.unit == unit and result.is_rescaled(self, scale)
  } else {
    fails Problem.out_of_range
  }

  doubt = @doubt.scaled(scale_slope(scale))
  Quantity { value: @value.rescaled(scale), doubt, unit, ingredients: @ingredients }
}

fn scale_slope(scale: Scale) -> Slope { exact_slope(fraction.whole(1).rescaled(scale)) }

// A value that's converted and converted back, less the original, is exactly zero.
pub proof fn converts_back(original: Quantity, there: Quantity, back: Quantity) {
  require original.converted(there.unit) returns first and identical(there, first)
  require there.converted(original.unit) returns second and identical(back, second)

  claim fraction.difference(back.value, original.value).top == 0

  if original.unit.scale_to(there.unit) is some(out)
      and there.unit.scale_to(original.unit) is some(home) {
    unit.scales_undo(original.unit, there.unit, out, home)
    fraction.rescales_back(original.value, there.value, back.value, out, home)
  }
}

pub fn Quantity.plus(self, other: Quantity) -> Quantity {
  claim if succeeds { result.is_made_from([self, other]) }
  claim if has_pi_with_degrees(self, other) { fails }
  claim if succeeds { result.is_marked() == (@is_marked() or other.is_marked()) }
  claim if miscounts(self, other) or miscounts(other, self) { fails Problem.ambiguous_number(_, _) }
  claim if succeeds {
    can_join(self, other)
      and result.unit == joined_unit(self, other)
      and fraction.sum(@value, other.value).is_kept_by(result.value)
      and every line: Size {
        identical(
          result.effect(line),
          joint_effect(@doubt.effects, other.doubt.effects, line, is_subtracted: false),
        )
      }
  }

  // Only a number that's out of range can stop a sum whose units fit.
  claim if fails and can_join(self, other) {
    fails Problem.out_of_range
      and not (fraction.sum(@value, other.value).is_in_range()
        and can_merge(@doubt, other.doubt, is_subtracted: false))
  }

  unit = joining.shared_unit(self, other)
  @joined(other, @value.plus(other.value), @doubt.plus(other.doubt), unit)
}

pub fn Quantity.minus(self, other: Quantity) -> Quantity {
  // Anything subtracted from itself is exactly zero, with no uncertainty.
  claim if identical(self, other) {
    succeeds
      and result.value.numerator.value() == 0
      and result.doubt.effects.size == 0
      and result.doubt.uncertainty() == 0.0
  }

  claim if succeeds { result.is_made_from([self, other]) }
  claim if has_pi_with_degrees(self, other) { fails }
  claim if succeeds { result.is_marked() == (@is_marked() or other.is_marked()) }
  claim if miscounts(self, other) or miscounts(other, self) { fails Problem.ambiguous_number(_, _) }
  claim if succeeds {
    can_join(self, other)
      and result.unit == joined_unit(self, other)
      and fraction.difference(@value, other.value).is_kept_by(result.value)
      and every line: Size {
        identical(
          result.effect(line),
          joint_effect(@doubt.effects, other.doubt.effects, line, is_subtracted: true),
        )
      }
  }

  claim if fails and can_join(self, other) {
    fails Problem.out_of_range
      and not (fraction.difference(@value, other.value).is_in_range()
        and can_merge(@doubt, other.doubt, is_subtracted: true))
  }

  unit = joining.shared_unit(self, other)
  @joined(other, @value.minus(other.value), @doubt.minus(other.doubt), unit)
}

// The result of an operation on these two, which remembers what went into either.
pub fn Quantity.joined(
  self,
  other: Quantity,
  take value: Fraction,
  take doubt: Doubt,
  take unit: Unit,
) -> Quantity {
  Quantity { value, doubt, unit, ingredients: @ingredients.union(other.ingredients) }
}

pub fn Quantity.times(self, other: Quantity) -> Quantity {
  claim if succeeds { result.is_made_from([self, other]) }
  claim if has_pi_with_degrees(self, other) { fails }
  claim if succeeds { keeps_marks(self, other, result) }

  joining.refuse_pi_with_degrees(self, other)

  // A product of two uncertain zeros is flat in both directions.
  is_flat = @value.is_zero() and other.value.is_zero() and other.doubt.is_any()
  through_left = if is_flat {
    @doubt.through_curve(Slope { amount: 0.0 })
  } else {
    @doubt_beside(other, slope: other.value)
  }

  through_right = other.doubt_beside(self, slope: @value)
  added = bends.of_product(@doubt.effects, other.doubt.effects)
  unit = @unit.times(other.unit)
  @joined(other, @value.times(other.value), through_left.plus(through_right).bent(added), unit)
}

pub fn Quantity.divided_by(self, other: Quantity) -> Quantity {
  claim if succeeds { result.is_made_from([self, other]) }
  claim if has_pi_with_degrees(self, other) { fails }
  claim if succeeds { keeps_marks(self, other, result) }

  joining.refuse_pi_with_degrees(self, other)
  value = @value.divided_by(other.value)

  // d(a/b) = (da - (a/b) db) / b
  spread = @doubt.minus(other.doubt_beside(self, slope: value))
  unit = @unit.times(other.unit.inverse())
  slope = exact_slope(other.value.inverse())
  doubt = spread.scaled(slope)

  // To second order, there's also -d(a/b) db / b.
  added = bends.of_product(doubt.effects, other.doubt.effects, -slope.amount)
  @joined(other, value, doubt.bent(added), unit)
}

// The doubt that this passes to a product or a quotient, by a slope that's zero if `other` is.
fn Quantity.doubt_beside(self, other: Quantity, slope: Fraction) -> Doubt {
  if other.value.is_zero() { return @doubt.through_zero(other.doubt) }
  @doubt.scaled(exact_slope(slope))
}
