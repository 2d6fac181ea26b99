// What the tests of several subjects share. A notebook is given as its lines.
import ./fraction { Fraction }
import ./quantity { Quantity }
import ./rounding
import ./sheet { Outcome, Sheet }

// A balance that's tested against one weight.
pub const balance: List<Str> = [
  "ref = 100.00012 ± 0.00010 g (k=2)",
  "drift = 0 ± 0.00005 g (max)",
  "zero = 0.0000 g (d=0.0001)",
  "loads = [100.0003, 100.0005, 100.0001, 100.0006, 100.0002] g (d=0.0001)",
  "error = loads - zero - ref - drift",
]

// The same with amounts in other mass units, and with its error in mg and then back in g.
pub const converted_balance: List<Str> = [
  "ref = 100.00012 g ± 0.10 mg (k=2)",
  "drift = 0 g ± 50 µg (max)",
  "zero = 0.0000 g (d=0.1 mg)",
  "loads = [100.0003, 100.0005, 100.0001, 100.0006, 100.0002] g (d=0.1 mg)",
  "error = loads - zero - ref - drift in mg",
  "back = error in g",
]

// These go below the balance.
pub const single_weighings: List<Str> = [
  "one = 50.0012 g (like loads)",
  "two = 50.0001 g (like loads)",
]

// A series with scatter and no step, and one with a step and no scatter.
pub const raw = "raw = [100.0003, 100.0005, 100.0001, 100.0006, 100.0002] g"
pub const same = "same = [5.000, 5.000, 5.000] g (d=0.001 g)"

pub const weight_and_drift: List<Str> = ["m = 100.0000 ± 0.0002 g", "drift = 3 ± 1 ppm"]

pub fn number(written: Str) -> Fraction { fraction.parse(written) else panic("not a number") }

// What the last line comes to, which is "note", "refused: " and a reason, or what's shown for it.
pub fn answer(lines: [Str]) -> Text {
  worked = Sheet.new(lines.join("\n"))
  outcome: Outcome = match worked.lines[worked.lines.size - 1].content {
    :note => return "note"
    :entry(entry) => entry.outcome
    :unnamed_verdict(mistake) => :mistake(mistake)
  }

  match outcome {
    :reading(found, _) | :result(found) => rounding.text(found)
    :verdict(verdict) => rounding.verdict_text(verdict)
    :mistake(mistake) => "refused: {mistake.problem.message()}"
  }
}

pub fn last_outcome(lines: [Str]) -> Outcome {
  worked = Sheet.new(lines.join("\n"))
  worked.entry_at(worked.lines.size - 1).outcome
}

// The unrounded number on the last line, which has to be a reading or a result.
pub fn last_quantity(lines: [Str]) -> Quantity { quantity_of(last_outcome(lines)) }

pub fn quantity_of(outcome: Outcome) -> Quantity {
  match outcome {
    :reading(found, _) | :result(found) => found
    :verdict(_) => panic("a verdict has no number")
    :mistake(mistake) => panic("it was refused: {mistake.problem.message()}")
  }
}

// What a formula comes to, where x is the given reading.
pub fn with_x(reading: Str, formula: Str) -> Text { answer(["x = {reading}", "y = {formula}"]) }

// What a verdict comes to, below these lines.
pub fn judged(lines: [Str], verdict: Str) -> Text {
  line = "ok = {verdict}"
  answer(lines + [line])
}

pub fn is_ambiguous(reason: Str, unit: Str) -> Bool {
  reason.starts_with("refused: {unit} with a bare number is ambiguous")
}

pub fn is_pi_with_degrees(reason: Str) -> Bool {
  reason.starts_with("refused: pi doesn't go with degrees")
}
