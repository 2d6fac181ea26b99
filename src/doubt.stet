// Where a quantity's uncertainty comes from. Keeping each reading's effect apart, with its sign, is
// what lets a reading that reaches a result by two routes add up or cancel.
import ./problem { Problem }

// How far a quantity moves when one reading moves up by its uncertainty. A reading is known by the
// index of its line.
pub data Effect { reading: Size, amount: Amount }

pub type Amount = F64 where 1e-301 <= it.abs() <= 1e301

// When two effects cancel to within this part of their size, what's left is only float rounding.
const cancellation = 1e-13

pub type Doubt {
  pub readonly effects: List<Effect>,
  // Whether an uncertain input met a flat spot, as in x^2 where x is 0 ± 1. The result does depend
  // on that input, but an estimate from slopes can't see it, so the user is warned.
  pub readonly met_flat_spot: Bool = false,
}
  // No reading is counted twice.
  claim is_in_order(@effects)

spec fn is_in_order(effects: [Effect]) -> Bool {
  every later in 0..effects.size {
    every earlier in 0..later { effects[earlier].reading < effects[later].reading }
  }
}

spec fn all_precede(done: [Effect], rest: [Effect]) -> Bool {
  rest.size == 0 or every effect in done { effect.reading < rest[0].reading }
}

pub fn exact() -> Doubt { Doubt { effects: [] } }

pub fn of_reading(reading: Size, uncertainty: F64) -> Doubt {
  if uncertainty == 0.0 { return exact() }
  Doubt { effects: [Effect { reading, amount: checked(uncertainty) }] }
}

fn checked(amount: F64) -> Amount { Amount.of(amount) else fail Problem.out_of_range }

pub fn Doubt.is_exact(self) -> Bool { @effects.is_empty() }

// Whether there's any doubt at all, even doubt that a flat spot hides.
pub fn Doubt.is_any(self) -> Bool { @met_flat_spot or not @is_exact() }

// The readings are independent, so their effects add in quadrature.
pub fn Doubt.uncertainty(self) -> F64 {
  var total = 0.0
  for effect in @effects { total = total.hypot(effect.amount) }
  total
}

// The doubt of something that responds to this quantity with the given slope.
pub fn Doubt.scaled(self, slope: F64) -> Doubt {
  if slope == 0.0 { return exact() }

  var effects = List<Effect>()
  for effect in @effects {
    effects.push(Effect { reading: effect.reading, amount: checked(effect.amount * slope) })
  }

  Doubt { effects, met_flat_spot: @met_flat_spot }
}

// The same for a curve, where a slope of zero doesn't mean that the input makes no difference.
pub fn Doubt.through_curve(self, slope: F64) -> Doubt {
  if slope != 0.0 { return @scaled(slope) }
  Doubt { effects: [], met_flat_spot: @is_any() }
}

pub fn Doubt.plus(self, other: Doubt) -> Doubt { @merged(other, is_subtracted: false) }

pub fn Doubt.minus(self, other: Doubt) -> Doubt {
  claim if identical(self, other) { succeeds and result.is_exact() }

  @merged(other, is_subtracted: true)
}

fn Doubt.merged(self, other: Doubt, is_subtracted: Bool) -> Doubt {
  claim if is_subtracted and identical(self, other) { succeeds and result.is_exact() }

  var effects = List<Effect>(), next = 0
  for at, theirs in other.effects {
    invariant is_in_order(effects)
    invariant all_precede(effects, @effects[next..]) and all_precede(effects, other.effects[at..])

    while next < @effects.size and @effects[next].reading < theirs.reading {
      invariant if is_subtracted and identical(self, other) { next == at and effects.is_empty() }

      effects.push(@effects[next])
      next += 1
    }

    var amount: F64 = if is_subtracted { -theirs.amount } else { theirs.amount }
    if next < @effects.size and @effects[next].reading == theirs.reading {
      amount += @effects[next].amount
      next += 1
    }

    if amount.abs() > cancellation * theirs.amount.abs() {
      effects.push(Effect { reading: theirs.reading, amount: checked(amount) })
    }
  }

  effects.extend(@effects[next..])
  Doubt { effects, met_flat_spot: @met_flat_spot or other.met_flat_spot }
}
