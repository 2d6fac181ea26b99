// Where a quantity's uncertainty comes from. Keeping each reading's effect apart, with its sign, is
// what lets a reading that reaches a result by two routes add up or cancel.
import ./bends { Bends }
import ./fraction { Fraction }
import ./problem { Problem }

part proofs/doubt

// How far a quantity moves when one reading moves up by its uncertainty. A reading is known by the
// index of its line.
//
// `remainder` is what rounding has left out of `amount`. When most of an effect cancels, as in
// m * 1.000003 - m, it supplies the lost digits, so that the rest can still cancel exactly.
pub data Effect { reading: Size, amount: Amount, remainder: F64 = 0.0 }
  // It would take hundreds of millions of products in a row to come near this.
  where remainder.abs() <= 1e-7 * amount.abs()

pub type Amount = F64 where 1e-301 <= it.abs() <= 1e301

// How strongly one quantity responds to another, and what rounding has left out of that.
pub data Slope { amount: F64, remainder: F64 = 0.0 }

pub fn exact_slope(slope: Fraction) -> Slope {
  Slope { amount: slope.to_float(), remainder: slope.float_remainder() }
}

// When two effects cancel to within this part of their size, what's left may be only the rounding
// of a slope that was worked out in floats, such as a sine's.
const cancellation = 1e-13

pub type Doubt {
  pub readonly effects: List<Effect>,
  bends: Bends,
  // Whether this is shown with the mark (?), because an uncertain input met a flat spot, as in x^2
  // where x is 0 ± 1. The result does depend on that input, but an estimate from slopes can't see
  // it.
  pub readonly is_marked: Bool = false,
}
  // No reading is counted twice.
  claim is_in_order(@effects)

spec fn is_in_order(effects: [Effect]) -> Bool {
  every later in 0..effects.size {
    every earlier in 0..later { effects[earlier].reading < effects[later].reading }
  }
}

// How far a quantity moves with one reading, which is zero if that isn't among its sources.
pub spec fn Doubt.effect(self, reading: Int) -> F64 { effect_in(@effects, reading) }

spec fn effect_in(effects: [Effect], reading: Int) -> F64 {
  claim if every effect in effects { effect.reading != reading } { identical(result, 0.0) }
  claim if is_in_order(effects) {
    every effect in effects {
      effect.reading != reading or identical(result, effect.amount)
    }
  }

  last = effects.last() else return 0.0
  if last.reading == reading { return last.amount }
  effect_in(effects[..effects.size - 1], reading)
}

spec fn remainder_in(effects: [Effect], reading: Int) -> F64 {
  claim if every effect in effects { effect.reading != reading } { identical(result, 0.0) }
  claim if is_in_order(effects) {
    every effect in effects {
      effect.reading != reading or identical(result, effect.remainder)
    }
  }

  last = effects.last() else return 0.0
  if last.reading == reading { return last.remainder }
  remainder_in(effects[..effects.size - 1], reading)
}

// A reading's effect on the sum or the difference of two terms.
pub spec fn joint_effect(
  left: [Effect],
  right: [Effect],
  reading: Int,
  is_subtracted: Bool,
) -> F64 {
  combined(
    effect_in(left, reading),
    signed(effect_in(right, reading), is_subtracted),
    remainder_in(left, reading) + signed(remainder_in(right, reading), is_subtracted),
  )
}

spec fn combined(left: F64, right: F64, remainders: F64) -> F64 {
  opaque

  if right == 0.0 { return left }
  if left == 0.0 { return right }
  sum = left + right + remainders
  if sum.abs() > 1e-13 * right.abs() { sum } else { 0.0 }
}

// What an effect comes to through a slope.
spec fn carried(effect: F64, slope: F64) -> F64 {
  if effect == 0.0 or slope == 0.0 { 0.0 } else { effect * slope }
}

// Whether every reading's combined effect is in range, in a sum or a difference.
pub spec fn can_merge(left: Doubt, right: Doubt, is_subtracted: Bool) -> Bool {
  every effect in right.effects {
    is_in_range(joint_effect(left.effects, right.effects, effect.reading, is_subtracted))
  }
}

spec fn is_in_range(amount: F64) -> Bool { amount == 0.0 or 1e-301 <= amount.abs() <= 1e301 }

spec fn signed(amount: F64, is_subtracted: Bool) -> F64 {
  if is_subtracted { -amount } else { amount }
}

pub fn exact() -> Doubt { Doubt { effects: [], bends: bends.straight() } }

pub fn of_reading(reading: Size, uncertainty: F64) -> Doubt {
  claim if succeeds {
    every other: Size {
      result.effect(other) == if other == reading { uncertainty } else { 0.0 }
    }
  } else {
    not is_in_range(uncertainty)
  }

  if uncertainty == 0.0 { return exact() }
  Doubt { ..exact(), effects: [Effect { reading, amount: checked(uncertainty) }] }
}

fn checked(amount: F64) -> Amount { Amount.of(amount) else fail Problem.out_of_range }

// Whether some reading moves this, so that it has an uncertainty to show.
pub fn Doubt.has_effects(self) -> Bool { not @effects.is_empty() }

// Whether there's any doubt at all, even doubt that a flat spot hides.
pub fn Doubt.is_any(self) -> Bool { @is_marked or @has_effects() or @bends.is_any() }

// The readings are independent, so their effects add in quadrature.
pub fn Doubt.uncertainty(self) -> F64 {
  var total = 0.0
  for effect in @effects { total = total.hypot(effect.amount) }
  total
}

// The doubt of something that responds to this quantity with the given slope.
pub fn Doubt.scaled(self, slope: Slope) -> Doubt {
  claim if succeeds { result.is_marked == @is_marked }
  claim if succeeds {
    every reading: Size {
      identical(result.effect(reading), carried(@effect(reading), slope.amount))
    }
  } else {
    slope.amount != 0.0
      and any effect in @effects { not 1e-301 <= (effect.amount * slope.amount).abs() <= 1e301 }
  }

  if slope.amount == 0.0 { return Doubt { ..exact(), is_marked: @is_marked } }

  var effects = List<Effect>()
  for at, effect in @effects {
    invariant every reading: Size {
      identical(
        effect_in(effects, reading),
        carried(effect_in(@effects[..at], reading), slope.amount),
      )
    }

    effects.push(effect.times(slope))
  }

  Doubt { effects, bends: @bends.scaled(slope.amount), is_marked: @is_marked }
}

// The doubt of a curve with this slope. Unlike a constant factor of zero, a slope of zero doesn't
// mean that the input makes no difference.
pub fn Doubt.through_curve(self, slope: Slope) -> Doubt {
  if slope.amount != 0.0 { return @scaled(slope) }
  @through_flat_spot()
}

// Nothing that moves this quantity has an effect past a flat spot, so only the mark is left of it.
pub fn Doubt.through_flat_spot(self) -> Doubt { Doubt { ..exact(), is_marked: @is_any() } }

// The doubt that this passes to a product or a quotient whose other operand is a zero. This
// quantity only drops out if that has no doubt. Otherwise a flat spot is noted now, since no bend
// gets past a zero, unless the zero gives that reading a slope, as in p * (1 - p) * (1 - 2 * p).
pub fn Doubt.through_zero(self, zero: Doubt) -> Doubt {
  if not zero.is_any() { return exact() }

  var own = copy @bends, unsloped = own.remove_unsloped(@effects)
  is_flat = unsloped.remove_unsloped(zero.effects).is_any()
  Doubt { ..exact(), is_marked: @is_marked or is_flat }
}

// Adds the bends that an operation makes itself, to those that it carried from its operands.
pub fn Doubt.bent(take self, added: Bends) -> Doubt {
  claim identical(result.effects, old @effects) and result.is_marked == old @is_marked

  if not added.is_empty() { @bends = @bends.plus(added) }
  self
}

// Notes a flat spot if any reading bends this quantity but has no effect on it. That waits for the
// end of a formula, since the rest may straighten it, as in p * (1 - p) + p^2.
pub fn Doubt.settled(take self) -> Doubt {
  if @bends.remove_unsloped(@effects).is_any() { @is_marked = true }
  self
}

pub fn Doubt.plus(self, other: Doubt) -> Doubt {
  claim if succeeds {
    every reading: Size {
      identical(
        result.effect(reading),
        joint_effect(@effects, other.effects, reading, is_subtracted: false),
      )
    }
  } else {
    fails Problem.out_of_range and not can_merge(self, other, is_subtracted: false)
  }

  @merged(other, is_subtracted: false)
}

pub fn Doubt.minus(self, other: Doubt) -> Doubt {
  claim if identical(self, other) { succeeds and not result.has_effects() }
  claim if succeeds {
    every reading: Size {
      identical(
        result.effect(reading),
        joint_effect(@effects, other.effects, reading, is_subtracted: true),
      )
    }
  } else {
    fails Problem.out_of_range and not can_merge(self, other, is_subtracted: true)
  }

  proof cancels_itself(self)
  @merged(other, is_subtracted: true)
}

fn Doubt.merged(self, other: Doubt, is_subtracted: Bool) -> Doubt {
  claim if succeeds {
    is_merged(result.effects, @effects, other.effects, is_subtracted)
      and result.is_marked == (@is_marked or other.is_marked)
  } else {
    fails Problem.out_of_range and not can_merge(self, other, is_subtracted)
  }

  var effects = List<Effect>(), next = 0
  for at, theirs in other.effects {
    invariant is_in_order(effects)
    invariant all_precede(effects, @effects[next..]) and all_precede(effects, other.effects[at..])
    invariant all_precede(@effects[..next], other.effects[at..])
    invariant all_precede(other.effects[..at], @effects[next..])
    invariant is_merged(effects, @effects[..next], other.effects[..at], is_subtracted)

    while next < @effects.size and @effects[next].reading < theirs.reading {
      invariant all_precede(@effects[..next], other.effects[at..])
      invariant is_merged(effects, @effects[..next], other.effects[..at], is_subtracted)

      spec copied = @effects[next..next + 1]
      proof keeps_ours(effects, @effects[..next], other.effects[..at], is_subtracted, copied)
      effects.push(@effects[next])
      next += 1
    }

    spec (done, ours) = (effects, @effects[..next])
    added = if is_subtracted { theirs.negated() } else { theirs }
    if next < @effects.size and @effects[next].reading == theirs.reading {
      if @effects[next].plus(added) is some(sum) { effects.push(sum) }
      next += 1
    } else {
      effects.push(added)
    }

    spec (matched, joined) = (@effects[ours.size..next], effects[done.size..])
    proof takes_theirs(done, ours, other.effects[..at], is_subtracted, matched, theirs, joined)
  }

  proof keeps_ours(effects, @effects[..next], other.effects, is_subtracted, @effects[next..])
  effects.extend(@effects[next..])
  Doubt {
    effects,
    bends: @bends.plus(other.bends, is_subtracted),
    is_marked: @is_marked or other.is_marked,
  }
}

fn Effect.times(self, slope: Slope) -> Effect {
  amount = checked(@amount * slope.amount)
  lost = @amount.mul_add(slope.amount, -amount)
  remainder = lost + @amount * slope.remainder + @remainder * (slope.amount + slope.remainder)
  Effect { reading: @reading, amount, remainder }
}

fn Effect.negated(self) -> Effect {
  Effect { reading: @reading, amount: -@amount, remainder: -@remainder }
}

// Adds two effects of one reading. Returns none if they cancel.
fn Effect.plus(self, other: Effect) -> Effect? {
  (rough, lost) = split_sum(@amount, other.amount)
  (amount, remainder) = split_sum(rough, @remainder + other.remainder)
  if amount.abs() > cancellation * other.amount.abs() {
    Effect { reading: @reading, amount: checked(amount), remainder: remainder + lost }
  } else {
    none
  }
}

// Returns a sum of floats, and exactly what rounding has left out of it. This is Knuth's TwoSum.
fn split_sum(left: F64, right: F64) -> (F64, F64) {
  sum = left + right
  from_right = sum - left
  (sum, (left - (sum - from_right)) + (right - from_right))
}
