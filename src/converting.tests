import ./budget
import ./helpers { answer, converted_balance, judged, quantity_of, with_x }
import ./sheet { Outcome, Sheet }

// What a formula comes to, below a balance's error in mg and in g.
fn after_converting(formula: Str) -> Text {
  line = "y = {formula}"
  answer(converted_balance + [line])
}

test "in converts a whole formula's mass, and later lines get the name in its new unit" {
  expect answer(converted_balance[..5]) == "0.22 ± 0.12 mg"
  expect answer(converted_balance) == "0.00022 ± 0.00012 g"
  expect after_converting("2 * error") == "0.44 ± 0.23 mg"
  expect after_converting("back - (loads - zero - ref - drift)") == "0 ± 0 g"
  expect after_converting("loads - 100 in mg") == "0.340 ± 0.097 mg"

  micrograms = each("ug", "\u{b5}g", "\u{3bc}g")
  expect after_converting("error in {micrograms}") == "220 ± 120 {micrograms}"
}

test "in converts a ratio to parts of a whole" {
  expect after_converting("{each("back", "error")} / ref in ppm") == "2.2 ± 1.2 ppm"
  expect after_converting("1 / ref * error in ppm") == "2.2 ± 1.2 ppm"
  expect with_x("0.123 ± 0.002", "x in %") == "(12.30 ± 0.20) %"
  expect with_x("3 ± 1 ppm", "x in ppb") == "3000 ± 1000 ppb"
  expect answer(["y = 0.5 in %"]) == "(50 ± 0) %"
}

test "any other unit converts only to itself, and the reason names both" {
  expect with_x("20 ± 1 s", "x in s") == "20.0 ± 1.0 s"
  expect with_x("20 ± 1 s", "x in ms").starts_with("refused: can't convert s to ms: ")
  expect with_x("0.123 ± 0.002", "x in mg").starts_with("refused: can't convert no unit to mg: ")
  target = each("ppm", "lb", "Mg", "g^2")
  expect after_converting("error in {target}")
    .starts_with("refused: can't convert mg to {target}: ")
}

test "in is still a unit and a name" {
  expect answer(["len = 5 ± 0.1 in"]) == "5.00 ± 0.10 in"
  expect judged(["len = 5 ± 0.1 in"], "len within 6 in") == "PASS: 5.00 ± 0.20 in (k=2)"
  expect answer(["in = 2", "y = in * 3"]) == "6 ± 0"
}

test "a conversion that takes a value or its doubt out of range is refused" {
  expect with_x(each("1e299 kg", "1 ± 1e299 kg"), "x in ug").contains("the range")
  expect with_x(each("1e-299 ug", "1 ± 1e-299 ug"), "x in kg").contains("the range")
}

test "a value with more digits than a product keeps still comes back exactly" {
  lines: List<Text> = [
    "m = 3 ± 0.1 g",
    "x = m * {each("0.9", "1.0001", "(3 / 7)")}^{each(100, 333)}",
    "there = x in {each("kg", "mg", "ug")}",
    "back = there in g",
    "y = back - x",
  ]
  expect answer(lines.map(line => line[..])) == "0 ± 0 g"
}

test "in doesn't change a word, even for a limit at the very end of what counts as equal" {
  lines: List<Str> = ["x = 0.3 ± 0.07 g"]
  (limit, word) = each(("0.43999999986", "PASS"), ("0.43999999985999999999", "UNDECIDED"))
  expect judged(lines, "x {each("", "in kg", "in mg", "in ug")} within {limit} g").starts_with(word)
}

test "the conversion that a refused sum suggests lets it be worked out" {
  (a, b) = each(("g", "mg"), ("ug", "µg"), ("%", "ppm"), ("mg/g", "ppm"), ("ppb", ""))
  lines: List<Text> = ["a = (1 ± 1) {a}", "b = (1 ± 1) {b}"]
  reason = answer([lines[0], lines[1], "sum = a + b"])
  (_, some(hint)) = reason.cut_text("such as y = x ") else panic("no hint")
  expect answer([lines[0], lines[1], "c = a {hint}", "d = b {hint}", "sum = c + d"]).contains(" ± ")
}

// The rest converts between every two units, and compares that with a model that only moves decimal
// points.
type Kind = mass | parts | other_ratio | other

// A mass is 10^exponent grams, and a ratio is so much of the whole.
data Known { written: Text, kind: Kind, exponent: Int = 0 }

const masses: List<Known> = [
  ("kg", 3),
  ("g", 0),
  ("mg", -3),
  ("\u{b5}g", -6),
  ("\u{3bc}g", -6),
  ("ug", -6),
].map(((written, exponent)) => Known { written, kind: :mass, exponent })

const parts: List<Known> = [("%", -2), ("ppm", -6), ("ppb", -9)].map(
  ((written, exponent)) => Known { written, kind: :parts, exponent }
)

const others: [Str] = [
  "s", "ms", "lb", "t", "G", "Mg", "ng", "in", "deg", "rad", "ppt", "%RH", "g^2", "g^-1", "mg·g",
  "g/s", "mg/s", "mL/L", "mg^2/g^2", "mg/g/kg", "mg·s/g", "ppm/%", "g/ppm", "ppm^2",
]

fn known_units() -> List<Known> {
  var found = masses + parts + others.map(written => Known { written, kind: :other })
  for top in masses {
    for bottom in masses {
      // A mass over itself has no unit, so that's only needed once.
      if top == bottom and top.written != "g" { continue }
      written = "{top.written}/{bottom.written}"
      found.push(Known { written, kind: :other_ratio, exponent: top.exponent - bottom.exponent })
    }
  }

  found
}

fn converts(from: Known, to: Known) -> Bool {
  from == to
    or (from.kind is :mass and to.kind is :mass)
    or (from.kind is :parts | :other_ratio and to.kind is :parts)
}

fn outcomes(lines: [Text]) -> List<Outcome> {
  worked = Sheet.new(lines.join("\n"))
  List.filled_by(lines.size, at => worked.entry_at(at).outcome)
}

test "just the units that should convert do, and that only moves the decimal point" {
  units = known_units()
  for from in units {
    for to in units {
      shift = from.exponent - to.exponent
      lines = outcomes([
        "x = (-12.5 ± 0.3) {from.written}",
        "y = x in {to.written}",
        "meant = (-12.5e{shift} ± 0.3e{shift}) {to.written}",
      ])
      if not converts(from, to) {
        expect lines[1] is :mistake(mistake) and mistake.problem is :no_conversion(_, _)
        continue
      }

      (found, meant) = (quantity_of(lines[1]), quantity_of(lines[2]))
      expect found.value == meant.value and found.unit.text() == meant.unit.text()
      doubt = meant.doubt.uncertainty()
      expect found.doubt.effects is [effect] and effect.amount.is_near(doubt, 1e-15 * doubt)
    }
  }
}

// Formulas with the unit of a and b. Some use floats, outgrow 77 digits, nearly cancel or are flat.
table Formula | written: Str {
  alias       | "a"
  sum         | "a + b / 3"
  nearly_zero | "a * (1 + 1e-9 * k) - a"
  root        | "sqrt(a * b)"
  sine        | "-a * sin(k)"
  shrunk      | "a * (k / 11)^90"
  grown       | "b * (k + 1)^90"
  flat        | "a * cos(nought)"
  exact       | "step / 7"
}

type Digits = Int where 1 <= it <= 999_999

test "converting keeps the readings and their shares, and converting back gives the original" (
  formula: Formula,
  value: Digits,
  doubt: Digits,
  is_mass: Bool,
  route: (u8, u8, u8),
) {
  family = if is_mass { masses } else { parts }
  [own, first, second] = [route.0, route.1, route.2].map(at => family[at % family.size].written)
    else panic("there are three")
  lines = outcomes([
    "a = (100.{value} ± 0.000{doubt}) {own}",
    "b = [5.{doubt}, 6.{value}, 5.5] {own}",
    "k = 1.{doubt} ± {value}e-9",
    "nought = 0 ± 1",
    "step = 0.{value} {own}",
    "x = {formula.written}",
    "there = {formula.written} in {first}",
    "further = there in {second}",
    "back = further in {own}",
    "zero = back - x",
  ])
  original = quantity_of(lines[5])
  shares = Map.of(budget.shares(original.doubt), share => (share.reading, share.portion))
  for line in lines[6..9] {
    found = quantity_of(line).doubt
    expect found.is_marked == original.doubt.is_marked and found.effects.size == shares.size
    for share in budget.shares(found) {
      expect share.portion.is_near(shares[share.reading], 1e-14 * share.portion)
    }
  }

  zero = quantity_of(lines[9])
  expect zero.value.is_zero() and zero.doubt.effects == [] and zero.unit == original.unit
  expect zero.doubt.is_marked == (formula is :flat)
}
