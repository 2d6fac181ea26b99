// A value with its doubt, and the arithmetic that carries the doubt along. Each operation scales
// its operands' effects by its own slopes, which is the usual first-order estimate.
import ./bends
import ./doubt { Doubt, Slope, can_merge, exact_slope, joint_effect }
import ./fraction { Fraction }
import ./ingredients { Ingredients }
import ./joining { can_join, has_pi_with_degrees, joined_unit, miscounts }
import ./problem { Problem }
import ./unit { Unit }

pub data Quantity {
  value: Fraction,
  doubt: Doubt,
  unit: Unit = unit.plain(),
  // This has no default, so that no operation can forget it.
  ingredients: Ingredients,
}

// How far this moves when the reading on a line moves up by its uncertainty.
spec fn Quantity.effect(self, line: Size) -> F64 { @doubt.effect(line) }

pub spec fn Quantity.is_marked(self) -> Bool { @doubt.is_marked }

// Whether this is just that number, with no doubt and no mark.
pub spec fn Quantity.is_surely(self, number: Int) -> Bool {
  @value.numerator.value() == number * @value.denominator.value()
    and @doubt.effects.size == 0
    and not @is_marked()
}

// Whether this has each ingredient just if one of the operands does.
pub spec fn Quantity.is_made_from(self, operands: [Quantity]) -> Bool {
  @ingredients.has_pi == operands.any(operand => operand.ingredients.has_pi)
    and @ingredients.has_unitless_sd == operands.any(operand => operand.ingredients.has_unitless_sd)
}

// Whether a product or a quotient has the mark of each operand, unless the other is surely zero.
spec fn keeps_marks(left: Quantity, right: Quantity, joined: Quantity) -> Bool {
  joined.is_marked()
    or ((not left.is_marked() or right.is_surely(0))
      and (not right.is_marked() or left.is_surely(0)))
}

pub fn exact(value: Fraction) -> Quantity {
  Quantity { value, doubt: doubt.exact(), ingredients: Ingredients {} }
}

pub fn reading(
  line: Size,
  value: Fraction,
  uncertainty: Fraction,
  take unit: Unit = unit.plain(),
) -> Quantity {
  Quantity { ..exact(value), doubt: doubt.of_reading(line, uncertainty.to_float()), unit }
}

pub fn Quantity.negated(self) -> Quantity {
  claim succeeds and every line: Size { result.effect(line) == -@effect(line) }
  claim succeeds and result.is_made_from([self])
  claim succeeds and result.is_marked() == @is_marked()

  prove every effect in @doubt.effects { effect.amount * -1.0 == -effect.amount }
  Quantity { ..self, value: @value.negated(), doubt: @doubt.scaled(Slope { amount: -1.0 }) }
}

// Notes any flat spot that's left at the end of a formula, and changes nothing else.
pub fn Quantity.settled(take self) -> Quantity {
  claim identical(result, Quantity { ..old self, doubt: result.doubt })
  claim identical(result.doubt.effects, old @doubt.effects)
  claim if old @doubt.is_marked { result.doubt.is_marked }

  Quantity { ..self, doubt: @doubt.settled() }
}

pub fn Quantity.plus(self, other: Quantity) -> Quantity {
  claim if succeeds { result.is_made_from([self, other]) }
  claim if has_pi_with_degrees(self, other) { fails }
  claim if succeeds { result.is_marked() == (@is_marked() or other.is_marked()) }
  claim if miscounts(self, other) or miscounts(other, self) { fails Problem.ambiguous_number(_, _) }
  claim if succeeds {
    can_join(self, other)
      and result.unit == joined_unit(self, other)
      and fraction.sum(@value, other.value).is_kept_by(result.value)
      and every line: Size {
        identical(
          result.effect(line),
          joint_effect(@doubt.effects, other.doubt.effects, line, is_subtracted: false),
        )
      }
  }

  // Only a number that's out of range can stop a sum whose units fit.
  claim if fails and can_join(self, other) {
    fails Problem.out_of_range
      and not (fraction.sum(@value, other.value).is_in_range()
        and can_merge(@doubt, other.doubt, is_subtracted: false))
  }

  unit = joining.shared_unit(self, other)
  @joined(other, @value.plus(other.value), @doubt.plus(other.doubt), unit)
}

pub fn Quantity.minus(self, other: Quantity) -> Quantity {
  // Anything subtracted from itself is exactly zero, with no uncertainty.
  claim if identical(self, other) {
    succeeds
      and result.value.numerator.value() == 0
      and result.doubt.effects.size == 0
      and result.doubt.uncertainty() == 0.0
  }

  claim if succeeds { result.is_made_from([self, other]) }
  claim if has_pi_with_degrees(self, other) { fails }
  claim if succeeds { result.is_marked() == (@is_marked() or other.is_marked()) }
  claim if miscounts(self, other) or miscounts(other, self) { fails Problem.ambiguous_number(_, _) }
  claim if succeeds {
    can_join(self, other)
      and result.unit == joined_unit(self, other)
      and fraction.difference(@value, other.value).is_kept_by(result.value)
      and every line: Size {
        identical(
          result.effect(line),
          joint_effect(@doubt.effects, other.doubt.effects, line, is_subtracted: true),
        )
      }
  }

  claim if fails and can_join(self, other) {
    fails Problem.out_of_range
      and not (fraction.difference(@value, other.value).is_in_range()
        and can_merge(@doubt, other.doubt, is_subtracted: true))
  }

  unit = joining.shared_unit(self, other)
  @joined(other, @value.minus(other.value), @doubt.minus(other.doubt), unit)
}

// The result of an operation on these two, which remembers what went into either.
pub fn Quantity.joined(
  self,
  other: Quantity,
  take value: Fraction,
  take doubt: Doubt,
  take unit: Unit,
) -> Quantity {
  Quantity { value, doubt, unit, ingredients: @ingredients.union(other.ingredients) }
}

pub fn Quantity.times(self, other: Quantity) -> Quantity {
  claim if succeeds { result.is_made_from([self, other]) }
  claim if has_pi_with_degrees(self, other) { fails }
  claim if succeeds { keeps_marks(self, other, result) }

  joining.refuse_pi_with_degrees(self, other)

  // A product of two uncertain zeros is flat in both directions. Marking one side is enough.
  is_flat = @value.is_zero() and other.value.is_zero() and other.doubt.is_any()
  through_left = if is_flat {
    @doubt.through_flat_spot()
  } else {
    @doubt_beside(other, slope: other.value)
  }

  through_right = other.doubt_beside(self, slope: @value)
  added = bends.of_product(@doubt.effects, other.doubt.effects)
  unit = @unit.times(other.unit)
  @joined(other, @value.times(other.value), through_left.plus(through_right).bent(added), unit)
}

pub fn Quantity.divided_by(self, other: Quantity) -> Quantity {
  claim if succeeds { result.is_made_from([self, other]) }
  claim if has_pi_with_degrees(self, other) { fails }
  claim if succeeds { keeps_marks(self, other, result) }

  joining.refuse_pi_with_degrees(self, other)
  value = @value.divided_by(other.value)

  // d(a/b) = (da - (a/b) db) / b
  spread = @doubt.minus(other.doubt_beside(self, slope: value))
  unit = @unit.times(other.unit.inverse())
  slope = exact_slope(other.value.inverse())
  doubt = spread.scaled(slope)

  // To second order, there's also -d(a/b) db / b.
  added = bends.of_product(doubt.effects, other.doubt.effects, -slope.amount)
  @joined(other, value, doubt.bent(added), unit)
}

// The doubt that this passes to a product or a quotient, by a slope that's zero if `other` is.
fn Quantity.doubt_beside(self, other: Quantity, slope: Fraction) -> Doubt {
  if other.value.is_zero() { return @doubt.through_zero(other.doubt) }
  @doubt.scaled(exact_slope(slope))
}
