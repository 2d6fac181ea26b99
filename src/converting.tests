// Converts between every two units, and compares that with a model that only moves decimal points.
import ./budget
import ./helpers { quantity_of }
import ./sheet { Outcome, Sheet }

type Kind = mass | parts | other_ratio | other

// A mass is 10^exponent grams, and a ratio is so much of the whole.
data Known { written: Text, kind: Kind, exponent: Int = 0 }

const masses: List<Known> = [
  ("kg", 3),
  ("g", 0),
  ("mg", -3),
  ("\u{b5}g", -6),
  ("\u{3bc}g", -6),
  ("ug", -6),
].map(((written, exponent)) => Known { written, kind: :mass, exponent })

const parts: List<Known> = [("%", -2), ("ppm", -6), ("ppb", -9)].map(
  ((written, exponent)) => Known { written, kind: :parts, exponent }
)

const others: [Str] = [
  "s", "ms", "lb", "t", "G", "Mg", "ng", "in", "deg", "rad", "ppt", "%RH", "g^2", "g^-1", "mg·g",
  "g/s", "mg/s", "mL/L", "mg^2/g^2", "mg/g/kg", "mg·s/g", "ppm/%", "g/ppm", "ppm^2",
]

fn known_units() -> List<Known> {
  var found = masses + parts + others.map(written => Known { written, kind: :other })
  for top in masses {
    for bottom in masses {
      // A mass over itself has no unit, so that's only needed once.
      if top == bottom and top.written != "g" { continue }
      written = "{top.written}/{bottom.written}"
      found.push(Known { written, kind: :other_ratio, exponent: top.exponent - bottom.exponent })
    }
  }

  found
}

fn converts(from: Known, to: Known) -> Bool {
  from == to
    or (from.kind is :mass and to.kind is :mass)
    or (from.kind is :parts | :other_ratio and to.kind is :parts)
}

fn outcomes(lines: [Text]) -> List<Outcome> {
  worked = Sheet.new(lines.join("\n"))
  List.filled_by(lines.size, at => worked.entry_at(at).outcome)
}

test "just the units that should convert do, and that only moves the decimal point" {
  units = known_units()
  for from in units {
    for to in units {
      shift = from.exponent - to.exponent
      lines = outcomes([
        "x = (-12.5 ± 0.3) {from.written}",
        "y = x in {to.written}",
        "meant = (-12.5e{shift} ± 0.3e{shift}) {to.written}",
      ])
      if not converts(from, to) {
        expect lines[1] is :mistake(mistake) and mistake.problem is :no_conversion(_, _)
        continue
      }

      (found, meant) = (quantity_of(lines[1]), quantity_of(lines[2]))
      expect found.value == meant.value and found.unit.text() == meant.unit.text()
      doubt = meant.doubt.uncertainty()
      expect found.doubt.effects is [effect] and effect.amount.is_near(doubt, 1e-15 * doubt)
    }
  }
}

// Formulas with the unit of a and b. Some use floats, outgrow 77 digits, nearly cancel or are flat.
table Formula | written: Str {
  alias       | "a"
  sum         | "a + b / 3"
  nearly_zero | "a * (1 + 1e-9 * k) - a"
  root        | "sqrt(a * b)"
  sine        | "-a * sin(k)"
  shrunk      | "a * (k / 11)^90"
  grown       | "b * (k + 1)^90"
  flat        | "a * cos(nought)"
  exact       | "step / 7"
}

type Digits = Int where 1 <= it <= 999_999

test "converting keeps the readings and their shares, and converting back gives the original" (
  formula: Formula,
  value: Digits,
  doubt: Digits,
  is_mass: Bool,
  route: (u8, u8, u8),
) {
  family = if is_mass { masses } else { parts }
  [own, first, second] = [route.0, route.1, route.2].map(at => family[at % family.size].written)
    else panic("there are three")
  lines = outcomes([
    "a = (100.{value} ± 0.000{doubt}) {own}",
    "b = [5.{doubt}, 6.{value}, 5.5] {own}",
    "k = 1.{doubt} ± {value}e-9",
    "nought = 0 ± 1",
    "step = 0.{value} {own}",
    "x = {formula.written}",
    "there = {formula.written} in {first}",
    "further = there in {second}",
    "back = further in {own}",
    "zero = back - x",
  ])
  original = quantity_of(lines[5])
  shares = Map.of(budget.shares(original.doubt), share => (share.reading, share.portion))
  for line in lines[6..9] {
    found = quantity_of(line).doubt
    expect found.met_flat_spot == original.doubt.met_flat_spot and found.effects.size == shares.size
    for share in budget.shares(found) {
      expect share.portion.is_near(shares[share.reading], 1e-14 * share.portion)
    }
  }

  zero = quantity_of(lines[9])
  expect zero.value.is_zero() and zero.doubt.effects == [] and zero.unit == original.unit
  expect zero.doubt.met_flat_spot == (formula is :flat)
}
