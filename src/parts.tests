// %, ppm and ppb are parts of a whole, so a bare number beside one has two meanings.
import ./fraction { Fraction }
import ./helpers { answer, is_ambiguous, weight_and_drift }
import ./sheet { Sheet }
import ./unit

// What the last of these lines comes to, below a weight and its balance's drift.
fn with_drift(lines: [Str]) -> Text { answer(weight_and_drift + lines) }

test "a bare number isn't counted as so many ppm, ppb or percent" {
  corrected = "corrected = m * (1 + drift)"
  expect is_ambiguous(with_drift([corrected]), "ppm")
  expect with_drift([corrected, "twice = 2 * corrected"])
    == "refused: corrected has a problem on line 3"
  expect is_ambiguous(answer(["m = 100 g", "drift = 2 %", corrected]), "%")

  warming: List<Str> = ["tc = 1.5 ± 0.5 ppm/°C", "dT = 2.0 ± 0.1 °C"]
  expect is_ambiguous(with_drift(warming + ["f = 1 - tc * dT"]), "ppm")
  expect is_ambiguous(with_drift(["one = 1", "trace = 40 ± 5 ppb", "h = trace + one"]), "ppb")

  formula = each("dry = 100 - moisture", "middle = mean(moisture, 12)")
  expect is_ambiguous(with_drift(["moisture = 12.3% ± 0.2%", formula]), "%")
}

test "a mean is refused even if its bare numbers cancel" {
  formula = each("mean(1, -1, drift)", "mean(1, drift, -1)", "mean(drift, 1, -1)")
  expect is_ambiguous(with_drift(["y = {formula}"]), "ppm")
}

test "a constant says whether a number is the whole or a count of parts" {
  expect with_drift(["per_ppm = 1e-6 ppm^-1", "corrected = m * (1 + drift * per_ppm)"])
    == "100.00030 ± 0.00022 g"
  expect with_drift(["moisture = 12.3% ± 0.2%", "whole = 100 %", "solid = whole - moisture"])
    == "(87.70 ± 0.20) %"
}

test "a bare zero, a bare factor and a bare number beside grams have only one meaning" {
  expect with_drift(["opposite = 0 - drift"]) == "-3.0 ± 1.0 ppm"
  expect with_drift(["double = 2 * drift"]) == "6.0 ± 2.0 ppm"
  expect with_drift(["nothing = drift - drift"]) == "0 ± 0 ppm"
  expect with_drift(["error = m - 100"]) == "0.00000 ± 0.00020 g"
  expect with_drift(["r = 50 g ± 2%", "less = r - 1"]) == "49.0 ± 1.0 g"
}

table Part | symbol: Str | exponent: Int {
  percent  | "%"         | -2
  ppm      | "ppm"       | -6
  ppb      | "ppb"       | -9
}

type Operation = add | subtract | multiply | divide | mean

// A formula on some of the lines above it.
type Formula { operation: Operation, first: u8, second: u8, third: u8 }

fn Formula.written(self, line: Size) -> Text {
  (a, b, c) = ("v{Int(@first) % line}", "v{Int(@second) % line}", "v{Int(@third) % line}")
  match @operation {
    :add => "{a} + {b}"
    :subtract => "{a} - {b}"
    :multiply => "{a} * {b}"
    :divide => "{a} / {b}"
    :mean => "mean({a}, {b}, {c})"
  }
}

// Each formula can at most double a unit's power.
const max_formulas = 4
const max_power = 16

// The suffix is a unit such as " ppm", or what that stands for, such as "e-6".
fn notebook(formulas: [Formula], suffix: Str) -> Sheet {
  var bodies: List<Text> = ["1", "3{suffix} ± 1{suffix}", "0", "-1", "2{suffix}", "5 ± 1"]
  for formula in formulas.first_items(max_formulas) { bodies.push(formula.written(bodies.size)) }
  Sheet.new(List.filled_by(bodies.size, line => "v{line} = {bodies[line]}").join("\n"))
}

test "a result in parts of a whole means what it does in plain fractions" (
  part: Part,
  formulas: List<Formula>,
) {
  in_parts = notebook(formulas, " {part.symbol}")
  in_fractions = notebook(formulas, "e{part.exponent}")
  for line in 0..in_parts.lines.size {
    :result(found) = in_parts.entry_at(line).outcome else continue
    :result(meant) = in_fractions.entry_at(line).outcome else panic("it has no meaning")
    expect any power in -max_power..=max_power {
      found.unit == unit.of(part.symbol).raised_to(fraction.whole(power))
        and found.value.times(fraction.whole(10).raised_to(part.exponent * power)) == meant.value
    }
  }
}

type Kind = bare | zero | in_unit

table Term | written: Str    | kind: Kind {
  number   | "1"             | :bare
  opposite | "(-1)"          | :bare
  tiny     | "1e-30"         | :bare
  named    | "sure"          | :bare
  worked   | "(x / x)"       | :bare
  flat     | "cos(angle)"    | :bare
  nought   | "0"             | :zero
  canceled | "(sure - 2)"    | :zero
  reading  | "x"             | :in_unit
  constant | "none_of_it"    | :in_unit
  product  | "(rate * time)" | :in_unit
}

// What a formula on those terms comes to, or why it doesn't.
fn with_terms(formula: Str, symbol: Str) -> Text {
  answer([
    "sure = 2 ± 0",
    "angle = 0 ± 1",
    "time = 2 ± 0.1 s",
    "x = (3 ± 1) {symbol}",
    "none_of_it = 0 {symbol}",
    "rate = 5 ± 1 {symbol}/s",
    "y = {formula}",
  ])
}

fn check_joined(formula: Str, terms: [Term]) {
  in_grams = with_terms(formula, "g")
  expect not in_grams.starts_with("refused")

  is_mixed = terms.any(term => term.kind is :bare) and terms.any(term => term.kind is :in_unit)
  for part in Part.all {
    found = with_terms(formula, part.symbol)
    if is_mixed {
      expect found.starts_with("refused: {part.symbol} with a bare number")
    } else {
      is_bracketed = part is :percent and in_grams.ends_with(" g")
      expected = if is_bracketed { "({in_grams.replace(" g", ") g")}" } else { in_grams }
      expect found == expected.replace("g", part.symbol)
    }
  }
}

test "parts of a whole are joined as grams are, except with a bare number that isn't zero" {
  for a in Term.all {
    for b in Term.all {
      check_joined("{a.written} + {b.written}", [a, b])
      check_joined("{a.written} - {b.written}", [a, b])
      for c in Term.all {
        check_joined("mean({a.written}, {b.written}, {c.written})", [a, b, c])
      }
    }
  }
}

test "the constant that a refusal suggests turns its unit into a plain fraction" {
  part = each(Part.all)
  (_, some(suggested)) =
    with_terms("1 + x", part.symbol).cut_text("defined as ") else panic("no hint")
  expect answer(["per = {suggested}", "x = 3 {part.symbol}", "y = x * per / 3e{part.exponent}"])
    == "1 ± 0"
}
