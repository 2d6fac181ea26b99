// An uncertainty budget: how much of a result's doubt each reading is to blame for.
import ./doubt { Doubt, Effect }
import ./sheet { Sheet }

// Effects within this ratio are tied, since only float rounding could tell them apart.
const tie = 1.000_000_001

// A longer list of tied readings is summed up by a count.
const max_named = 3

pub const flat_spot_warning =
  "Careful: a formula is flat at an uncertain input, so this may be too sure."

// A reading's part of a result's variance. A result's portions add up to 1.
pub data Share { reading: Size, portion: F64 }

// The largest comes first.
pub fn shares(doubt: Doubt) -> List<Share> {
  total = doubt.uncertainty()
  ranked = doubt.effects.sorted_by(effect => -effect.amount.abs())
  ranked.map(effect => Share { reading: effect.reading, portion: (effect.amount / total).powi(2) })
}

// Only a whole share is shown as 100%, and none as 0%.
pub fn percent(portion: F64) -> Text {
  nearest = (portion * 100.0).round()
  if nearest < 1.0 {
    "<1%"
  } else if nearest > 99.0 and portion < 1.0 {
    ">99%"
  } else {
    "{nearest}%"
  }
}

// The reading that contributes most, and any that tie with it, in the notebook's order.
fn most_worth_improving(doubt: Doubt) -> List<Effect> {
  claim result.is_empty() == doubt.is_exact()
  claim every named in result {
    doubt.effects.has(named)
      and every other in doubt.effects { other.amount.abs() <= named.amount.abs() * 1.000_000_001 }
  }

  largest = doubt.effects.max_by(effect => effect.amount.abs()) else return []
  prove every other in doubt.effects { other.amount.abs() <= largest.amount.abs() }
  prove largest.amount.abs() <= largest.amount.abs() * tie
  doubt.effects.filter(effect => largest.amount.abs() <= effect.amount.abs() * tie)
}

// Says which measurement is most worth improving, and what that would gain. It's none if nothing is
// in doubt.
pub fn advice(sheet: Sheet, doubt: Doubt) -> Text? {
  best = most_worth_improving(doubt)
  first = try best.first()

  // Halving an uncertainty takes away three quarters of its part of the variance.
  portion = (first.amount / doubt.uncertainty()).powi(2)
  gain = percent(1.0 - (1.0 - 0.75 * portion).sqrt())

  names = best.first_items(max_named).map(effect => sheet.entry_at(effect.reading).name).join(", ")
  if best.size == 1 {
    return "{names}. Halving its doubt cuts the total by {gain}."
  }

  others = if best.size > max_named { " and {best.size - max_named} more" } else { "" }
  "{names}{others} (tied). Halving one's doubt cuts the total by {gain}."
}
