// The rules for which units may be joined, in a sum, a mean, a product or a verdict. A bare number
// has no unit and no uncertainty.
import ./problem { Problem }
import ./quantity { Quantity }
import ./unit { Part, Unit }

spec fn is_bare_number(number: Quantity) -> Bool {
  number.unit == unit.plain() and number.doubt.effects.size == 0
}

// Whether joining these in a sum would count a bare number as so many percent, ppm or ppb.
pub spec fn miscounts(number: Quantity, parts: Quantity) -> Bool {
  is_bare_number(number)
    and number.value.numerator.value() != 0
    and (parts.unit == unit.of("%") or parts.unit == unit.of("ppm") or parts.unit == unit.of("ppb"))
}

// Whether joining these would take a bare number that pi went into for one that suits degrees.
pub spec fn mixes_angles(number: Quantity, angle: Quantity) -> Bool {
  is_bare_number(number)
    and number.ingredients.has_pi
    and (angle.unit == unit.of("deg") or angle.unit == unit.of("°"))
}

pub spec fn has_pi_with_degrees(left: Quantity, right: Quantity) -> Bool {
  mixes_angles(left, right) or mixes_angles(right, left)
}

spec fn takes_unit(number: Quantity, other: Quantity) -> Bool {
  is_bare_number(number)
    and not number.ingredients.has_unitless_sd
    and other.unit.is_one_symbol()
    and not miscounts(number, other)
    and not mixes_angles(number, other)
}

// Whether the rules for units allow a sum of these.
pub spec fn can_join(left: Quantity, right: Quantity) -> Bool {
  opaque

  left.unit == right.unit or takes_unit(left, right) or takes_unit(right, left)
}

pub spec fn can_join_all(terms: [Quantity]) -> Bool {
  every left in terms {
    every right in terms { can_join(left, right) }
  }
}

pub spec fn joined_unit(left: Quantity, right: Quantity) -> Unit {
  if left.unit == unit.plain() { right.unit } else { left.unit }
}

// The unit of a sum or a difference.
pub fn shared_unit(left: Quantity, right: Quantity) -> Unit {
  claim succeeds == can_join(left, right)
  claim if succeeds { result == joined_unit(left, right) }
  claim if miscounts(left, right) or miscounts(right, left) { fails Problem.ambiguous_number(_, _) }

  // Scatter that was measured without a unit is never given one.
  claim if succeeds and left.ingredients.has_unitless_sd { result == left.unit }
  claim if succeeds and right.ingredients.has_unitless_sd { result == right.unit }

  refuse_if_ambiguous(left, beside: right.unit)
  refuse_if_ambiguous(right, beside: left.unit)
  refuse_pi_with_degrees(left, right)
  if left.unit == right.unit or can_take(right, left.unit) { return left.unit }
  if can_take(left, right.unit) { return right.unit }
  fail mismatch(left.unit, right.unit)
}

fn mismatch(left: Unit, right: Unit) -> Problem {
  if right.scale_to(left) is not none {
    return :unconverted(left.text(), right.text(), left.text())
  }

  if left.scale_to(right) is not none {
    return :unconverted(left.text(), right.text(), right.text())
  }

  :units_differ(left.text(), right.text())
}

// The unit of a mean. Each term counts by itself, because in a running total some could cancel
// before they met a unit, as in mean(1, -1, drift).
pub fn common_unit(terms: [Quantity]) -> Unit {
  claim succeeds == can_join_all(terms)
  claim if succeeds {
    every term in terms { term.unit == unit.plain() or term.unit == result }
  }

  leader = terms.first_where(term => not term.unit.is_plain()) else return unit.plain()
  for term in terms { _ = shared_unit(leader, term) }
  prove every left in terms {
    every right in terms { can_join(left, right) }
  } by {
    join_each_other(leader, left, right)
  }

  leader.unit
}

proof fn join_each_other(leader: Quantity, left: Quantity, right: Quantity) {
  require leader.unit != unit.plain(), can_join(leader, left), can_join(leader, right)

  claim can_join(left, right)

  prove left.unit == leader.unit or takes_unit(left, leader)
  prove right.unit == leader.unit or takes_unit(right, leader)
}

// A bare number, as in `mass - 100`, takes the other side's unit. It doesn't take a compound one,
// because in `1 - air / steel` that would mean that the two densities' units had failed to cancel.
fn can_take(number: Quantity, unit: Unit) -> Bool {
  may_be_given_unit(number) and is_bare(number) and unit.is_one_symbol()
}

// An sd with no unit is never given one, because its series may have been meant in some other.
pub fn may_be_given_unit(number: Quantity) -> Bool {
  number.unit.is_plain() and not number.ingredients.has_unitless_sd
}

fn is_bare(number: Quantity) -> Bool { number.unit.is_plain() and not number.doubt.has_effects() }

// Beside %, ppm or ppb, a bare number may be the whole, as in `1 + drift`, or a count of parts, as
// in `100 - moisture`. Only zero is the same either way. Returns none unless it could be either.
pub fn ambiguous_part(number: Quantity, beside: Unit) -> Part? {
  if is_bare(number) and not number.value.is_zero() { beside.as_part() } else { none }
}

fn refuse_if_ambiguous(number: Quantity, beside: Unit) {
  if ambiguous_part(number, beside) is some(part) {
    fail Problem.ambiguous_number(beside.text(), part.typed_size)
  }
}

pub fn refuse_pi_with_degrees(left: Quantity, right: Quantity) {
  claim fails == has_pi_with_degrees(left, right)

  refuse_if_pi(left, beside: right.unit)
  refuse_if_pi(right, beside: left.unit)
}

// Pi beside degrees means that the angle is being taken for radians, or turned into them. It would
// still be in degrees afterward, so a sine would convert it again.
pub fn refuse_if_pi(number: Quantity, beside: Unit) {
  if number.ingredients.has_pi and is_bare(number) and beside.is_degrees() {
    fail Problem.pi_with_degrees(beside.text())
  }
}
