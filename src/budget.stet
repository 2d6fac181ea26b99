// An uncertainty budget: how much of a result's doubt each reading is to blame for.
import ./doubt { Doubt, Effect }
import ./sheet { Sheet }

// Effects within this ratio are tied, since only float rounding could tell them apart.
const tie = 1.000_000_001

// A share is a float, so one that's exactly on a boundary, such as a half, may arrive just short of
// it. This is enough to take it over.
const boundary_nudge = 1.0 + 1e-13

// A longer list of tied readings is summed up by a count.
const max_named = 3

pub const flat_spot_warning =
  "Careful: a formula is flat at an uncertain input, so this may be too sure."

// A reading's part of a result's variance. A result's portions add up to 1.
pub data Share { reading: Size, portion: F64 }

// The largest comes first.
pub fn shares(doubt: Doubt) -> List<Share> {
  total = doubt.uncertainty()
  ranked = doubt.effects.sorted_by(effect => -effect.amount.abs())

  // However small the others are, only a lone reading has the whole.
  most = if ranked.size == 1 { 1.0 } else { 1.0 - F64.epsilon() }
  ranked.map(effect => {
    portion = (effect.amount / total).powi(2) * boundary_nudge
    Share { reading: effect.reading, portion: min(portion, most) }
  })
}

// What's left of a result's shares after the first few have been listed.
pub fn unlisted_portion(shares: [Share], listed: Size) -> F64 {
  // Thousands of floats needn't add up to exactly 1.
  if listed == 0 { 1.0 } else { shares[listed..].sum(share => share.portion) }
}

// Only a whole share is shown as 100%, and none as 0%.
pub fn percent(portion: F64) -> Text {
  nearest = (portion * 100.0).round()
  if nearest < 1.0 {
    "<1%"
  } else if nearest > 99.0 and portion < 1.0 {
    ">99%"
  } else {
    "{nearest}%"
  }
}

// Whether no other reading's effect is larger, by more than a part in a billion.
spec fn is_foremost(effect: Effect, doubt: Doubt) -> Bool {
  every other in doubt.effects { other.amount.abs() <= effect.amount.abs() * 1.000_000_001 }
}

spec fn foremost(doubt: Doubt) -> [Effect] {
  doubt.effects.filter(effect => is_foremost(effect, doubt))
}

spec fn name_of(sheet: Sheet, effect: Effect) -> [u8] {
  if sheet.lines.get(effect.reading) is some(line) and line.content is :entry(entry) {
    entry.name.bytes
  } else {
    []
  }
}

// The names of just these readings, or three of them and a count of the rest.
spec fn naming(sheet: Sheet, readings: [Effect]) -> [u8] {
  opaque

  names = readings.map(effect => name_of(sheet, effect))
  match names.size {
    0 => []
    1 => names[0]
    2 => names[0] + ", " + names[1] + " (tied)"
    3 => names[0] + ", " + names[1] + ", " + names[2] + " (tied)"
    else => {
      count = signed_decimal(names.size - 3)
      names[0] + ", " + names[1] + ", " + names[2] + " and " + count + " more (tied)"
    }
  }
}

// Whether a text begins with a sentence that names what contributes most to a doubt.
pub spec fn names_foremost(text: [u8], sheet: Sheet, doubt: Doubt) -> Bool {
  (naming(sheet, foremost(doubt)) + ". ").is_prefix_of(text)
}

// The reading that contributes most, and any that tie with it, in the notebook's order.
fn most_worth_improving(doubt: Doubt) -> List<Effect> {
  claim result.is_empty() == not doubt.has_effects()
  claim identical(result, foremost(doubt))

  largest = doubt.effects.max_by(effect => effect.amount.abs()) else return []
  prove every other in doubt.effects { other.amount.abs() <= largest.amount.abs() }
  prove largest.amount.abs() <= largest.amount.abs() * tie

  // So comparing an effect with the largest is as good as comparing it with every other.
  prove every effect in doubt.effects {
    is_foremost(effect, doubt) == (largest.amount.abs() <= effect.amount.abs() * tie)
  }

  doubt.effects.filter(effect => largest.amount.abs() <= effect.amount.abs() * tie)
}

// Says which measurement is most worth improving, and what that would gain. It's none if nothing is
// in doubt.
pub fn advice(sheet: Sheet, doubt: Doubt) -> Text? {
  claim (result is none) == doubt.effects.is_empty()
  claim if result is some(text) { names_foremost(text.bytes, sheet, doubt) }

  best = most_worth_improving(doubt)
  first = try best.first()

  // Halving an uncertainty takes away three quarters of its part of the variance.
  portion = (first.amount / doubt.uncertainty()).powi(2)
  gain = percent(1.0 - (1.0 - 0.75 * portion).sqrt())

  whose = if best.size == 1 { "its" } else { "one's" }
  "{listed(sheet, best)}. Halving {whose} doubt cuts the total by {gain}."
}

fn listed(sheet: Sheet, best: [Effect]) -> Text {
  claim result.bytes == naming(sheet, best)

  names = best.first_items(max_named).map(effect => sheet.entry_at(effect.reading).name).join(", ")
  if best.size <= 1 { return names }

  others = if best.size > max_named { " and {best.size - max_named} more" } else { "" }
  "{names}{others} (tied)"
}
