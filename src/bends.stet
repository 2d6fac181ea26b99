// How a quantity curves with each reading. No number is worked out from this. It only tells a
// formula that's flat, such as p * (1 - p) at a half, from one that p drops out of, such as p / p.
import ./doubt { Effect }

// How far a quantity leaves its tangent when one reading moves by its uncertainty, to second order.
// `scale` is how far it would if no term canceled another, and rounding can leave a part of that.
//
// These may overflow. The bend then goes unseen, which is better than refusing its line.
data Bend { reading: Size, amount: F64, scale: F64 }

// A bend that has canceled to within this part of its scale may be only rounding.
const cancellation = 1e-10

// This is added to each scale, since floats that are much smaller lose their digits.
const least_scale = 1e-300

// They're in the order of their readings. A sum of readings has none.
pub type Bends { list: List<Bend> }

pub fn straight() -> Bends { Bends { list: [] } }

pub fn Bends.is_empty(self) -> Bool { @list.is_empty() }

// The bends that come of multiplying each reading's two effects, and then by a rate. `margin` is a
// size that the rate's own rounding is a part of, if that may be larger than the rate.
pub fn of_product(first: [Effect], second: [Effect], rate: F64 = 1.0, margin: F64 = 0.0) -> Bends {
  var list = List<Bend>(), next = 0
  for effect in second {
    while next < first.size and first[next].reading < effect.reading { next += 1 }
    if first.get(next) is some(other) and other.reading == effect.reading {
      amount = other.amount * (effect.amount * rate)
      scale = (other.amount * (effect.amount * (rate.abs() + margin))).abs() + least_scale
      list.push(Bend { reading: effect.reading, amount, scale })
    }
  }

  Bends { list }
}

pub fn Bends.scaled(self, slope: F64) -> Bends {
  Bends {
    list: @list.map(bend => {
      Bend { ..bend, amount: bend.amount * slope, scale: bend.scale * slope.abs() + least_scale }
    }),
  }
}

pub fn Bends.plus(self, other: Bends, is_subtracted: Bool = false) -> Bends {
  var list = List<Bend>(), next = 0
  list.reserve(@list.size + other.list.size)
  for theirs in other.list {
    while next < @list.size and @list[next].reading < theirs.reading {
      list.push(@list[next])
      next += 1
    }

    var sum = Bend { ..theirs, amount: if is_subtracted { -theirs.amount } else { theirs.amount } }
    if @list.get(next) is some(ours) and ours.reading == theirs.reading {
      sum.amount += ours.amount
      sum.scale += ours.scale
      next += 1
    }

    list.push(sum)
  }

  list.extend(@list[next..])
  Bends { list }
}

// Whether any bend is more than rounding.
pub fn Bends.is_any(self) -> Bool {
  @list.any(bend => bend.amount.abs() > cancellation * bend.scale)
}

// Removes and returns the bends of the readings that have none of these effects.
pub fn Bends.remove_unsloped(edit self, effects: [Effect]) -> Bends {
  var removed = straight(), next = 0
  @list.retain(bend => {
    while next < effects.size and effects[next].reading < bend.reading { next += 1 }
    is_sloped = effects.get(next)?.reading == bend.reading
    if not is_sloped { removed.list.push(bend) }
    is_sloped
  })

  removed
}
