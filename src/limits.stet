// Brings a verdict's limit into the unit of its formula, where the two can be compared. Whether
// it's fit to be a limit is then up to Verdict.new.
import ./converting
import ./joining
import ./problem { Mistake, Problem }
import ./quantity { Quantity }
import ./syntax { Target }
import ./unit { Scale, Unit }

spec fn is_same_mass(left: Quantity, right: Quantity) -> Bool {
  left.value.numerator.value() * right.value.denominator.value() * right.unit.per_kilogram()
    == right.value.numerator.value() * left.value.denominator.value() * left.unit.per_kilogram()
}

// A mass's limit may be in another mass unit. Any other limit is left as it is.
pub fn without_in(take limit: Quantity, formula: Unit) -> Quantity {
  spec given = old limit
  claim if given.unit.per_kilogram() > 0 and formula.per_kilogram() > 0 {
    if succeeds { result.unit == formula and is_same_mass(result, given) }
  } else {
    succeeds and identical(result, given)
  }

  if limit.unit == formula { return limit }
  scale = limit.unit.mass_scale_to(formula) else return limit
  converting.rescaled(limit, scale, formula)
}

// For a formula that's shown in the unit after `in`. The limit has to fit that, but it's returned
// in the formula's own unit, since a verdict is judged before it's converted.
pub fn after_in(limit: Quantity, formula: Unit, shown: Target) -> Quantity {
  spec target = shown.unit
  spec beside = Quantity { ..limit, unit: target }
  claim if joining.miscounts(limit, beside) or joining.mixes_angles(limit, beside) { fails }
  claim if limit.ingredients.has_unitless_sd
      and limit.unit == unit.plain()
      and target != unit.plain() {
    fails
  }

  // Converting the result to the unit that the limit was written in would give just the limit.
  spec stated = if limit.unit == unit.plain() { target } else { limit.unit }
  claim if succeeds {
    (stated == target or (stated.per_kilogram() > 0 and target.per_kilogram() > 0))
      and result.unit == formula
      and formula.scale_to(stated) is some(scale)
      and limit.value.is_rescaled(result.value, scale)
  }

  // The limit fits the target by now, so if the formula can't reach it, the `in` is to blame.
  scale = formula.scale_to(unit_meant(limit, shown.unit)) else fail Mistake {
    problem: :no_conversion(formula.text(), shown.unit.text()),
    span: shown.span,
  }

  converting.rescaled(limit, Scale { from: scale.to, to: scale.from }, formula)
}

// The unit that a limit after `in` is meant in. The rules are those for a term in a sum, apart from
// the three differences that are noted here.
fn unit_meant(limit: Quantity, target: Unit) -> Unit {
  // The advice differs, since a limit's unit can simply be written after it.
  if joining.ambiguous_part(limit, beside: target) is not none {
    fail Problem.bare_limit(target.text())
  }

  joining.refuse_if_pi(limit, beside: target)

  // It takes even a compound unit, since `in` has spelled that out. It takes one even if it has
  // doubt, so that it's refused for its doubt and not for its unit.
  if joining.may_be_given_unit(limit) { return target }

  // It may be in another mass unit.
  if limit.unit == target or limit.unit.mass_scale_to(target) is not none { return limit.unit }
  fail Problem.units_differ(target.text(), limit.unit.text())
}
