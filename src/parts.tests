// %, ppm and ppb are parts of a whole, so a bare number beside one has two meanings.
import ./fraction { Fraction }
import ./helpers { answer }
import ./sheet { Sheet }
import ./unit

table Part | symbol: Str | exponent: Int {
  percent  | "%"         | -2
  ppm      | "ppm"       | -6
  ppb      | "ppb"       | -9
}

type Operation = add | subtract | multiply | divide | mean

// A formula on some of the lines above it.
type Formula { operation: Operation, first: u8, second: u8, third: u8 }

fn Formula.written(self, line: Size) -> Text {
  (a, b, c) = ("v{Int(@first) % line}", "v{Int(@second) % line}", "v{Int(@third) % line}")
  match @operation {
    :add => "{a} + {b}"
    :subtract => "{a} - {b}"
    :multiply => "{a} * {b}"
    :divide => "{a} / {b}"
    :mean => "mean({a}, {b}, {c})"
  }
}

// Each formula can at most double a unit's power.
const max_formulas = 4
const max_power = 16

// The suffix is a unit such as " ppm", or what that stands for, such as "e-6".
fn notebook(formulas: [Formula], suffix: Str) -> Sheet {
  var bodies: List<Text> = ["1", "3{suffix} ± 1{suffix}", "0", "-1", "2{suffix}", "5 ± 1"]
  for formula in formulas.first_items(max_formulas) { bodies.push(formula.written(bodies.size)) }
  Sheet.new(List.filled_by(bodies.size, line => "v{line} = {bodies[line]}").join("\n"))
}

test "a result in parts of a whole means what it does in plain fractions" (
  part: Part,
  formulas: List<Formula>,
) {
  in_parts = notebook(formulas, " {part.symbol}")
  in_fractions = notebook(formulas, "e{part.exponent}")
  for line in 0..in_parts.lines.size {
    :result(found) = in_parts.entry_at(line).outcome else continue
    :result(meant) = in_fractions.entry_at(line).outcome else panic("it has no meaning")
    expect any power in -max_power..=max_power {
      found.unit == unit.of(part.symbol).raised_to(fraction.whole(power))
        and found.value.times(fraction.whole(10).raised_to(part.exponent * power)) == meant.value
    }
  }
}

type Kind = bare | zero | in_unit

table Term | written: Str    | kind: Kind {
  number   | "1"             | :bare
  opposite | "(-1)"          | :bare
  tiny     | "1e-30"         | :bare
  named    | "sure"          | :bare
  worked   | "(x / x)"       | :bare
  flat     | "cos(angle)"    | :bare
  nought   | "0"             | :zero
  canceled | "(sure - 2)"    | :zero
  reading  | "x"             | :in_unit
  constant | "none_of_it"    | :in_unit
  product  | "(rate * time)" | :in_unit
}

// What a formula on those terms comes to, or why it doesn't.
fn with_terms(formula: Str, symbol: Str) -> Text {
  answer([
    "sure = 2 ± 0",
    "angle = 0 ± 1",
    "time = 2 ± 0.1 s",
    "x = (3 ± 1) {symbol}",
    "none_of_it = 0 {symbol}",
    "rate = 5 ± 1 {symbol}/s",
    "y = {formula}",
  ])
}

fn check_joined(formula: Str, terms: [Term]) {
  in_grams = with_terms(formula, "g")
  expect not in_grams.starts_with("refused")

  is_mixed = terms.any(term => term.kind is :bare) and terms.any(term => term.kind is :in_unit)
  for part in Part.all {
    found = with_terms(formula, part.symbol)
    if is_mixed {
      expect found.starts_with("refused: {part.symbol} with a bare number")
    } else {
      is_bracketed = part is :percent and in_grams.ends_with(" g")
      expected = if is_bracketed { "({in_grams.replace(" g", ") g")}" } else { in_grams }
      expect found == expected.replace("g", part.symbol)
    }
  }
}

test "parts of a whole are joined as grams are, except with a bare number that isn't zero" {
  for a in Term.all {
    for b in Term.all {
      check_joined("{a.written} + {b.written}", [a, b])
      check_joined("{a.written} - {b.written}", [a, b])
      for c in Term.all {
        check_joined("mean({a.written}, {b.written}, {c.written})", [a, b, c])
      }
    }
  }
}

test "the constant that a refusal suggests turns its unit into a plain fraction" {
  part = each(Part.all)
  (_, some(suggested)) =
    with_terms("1 + x", part.symbol).cut_text("defined as ") else panic("no hint")
  expect answer(["per = {suggested}", "x = 3 {part.symbol}", "y = x * per / 3e{part.exponent}"])
    == "1 ± 0"
}
