// Rounding for display. Only text leaves this module, so nothing here can feed a calculation.
import big { Integer }
import ./fraction { Fraction }
import ./quantity { Quantity }
import ./series { Series }
import ./unit { Unit }
import ./verdict { Verdict }

part proofs/rounding

// A value with no uncertainty has nothing to be rounded to, so it gets at most this many digits.
const exact_digits = 15

// An uncertainty is a float, so an exact tie such as 0.0125 may arrive just short of itself. This
// is enough to round it up like any other tie.
const tie_nudge = 1.0 + 1e-13

// A value and its uncertainty, both as counts of 10^place. There's only one place for the two.
data Rounded { value: Integer, uncertainty: Integer, place: Int }

// The two numbers as they're printed. Both are to be multiplied by 10^exponent.
data Figures { value: Text, uncertainty: Text, exponent: Int }

// Returns text such as "12.503 ± 0.020 g", "(87.70 ± 0.20) %" or "(6.022 ± 0.012)e23". The
// uncertainty is multiplied by `coverage` before it's rounded.
pub fn text(quantity: Quantity, coverage: F64 = 1.0) -> Text {
  claim has_matching_places(result.bytes)

  Figures { value, uncertainty, exponent } = figures(rounded(quantity, coverage))
  unit = quantity.unit.text()

  // Without brackets, a percentage would look like a relative uncertainty.
  (open, close): (Str, Text) = if exponent != 0 {
    ("(", ")e{exponent}")
  } else if unit is "%" | "%rel" {
    ("(", ")")
  } else {
    ("", "")
  }

  suffix = if quantity.unit.is_plain() { close } else { "{close} {unit}" }
  proof reads_back(open.bytes, value.bytes, uncertainty.bytes, suffix.bytes)
  "{open}{value} ± {uncertainty}{suffix}"
}

// Returns text such as "PASS: 0.00022 ± 0.00027 g (k=2.28)", or just the word if there's no doubt.
pub fn verdict_text(verdict: Verdict) -> Text {
  if not verdict.judged.doubt.has_effects() { return verdict.word.text }
  "{verdict.word.text}: {text(verdict.judged, verdict.coverage)} (k={verdict.coverage})"
}

// Returns text such as "3 values, s = 0.00020 g".
pub fn scatter_text(series: Series, unit: Unit) -> Text {
  (digits, place) = if series.deviation.is_zero() {
    (0, 0)
  } else {
    two_digits(series.deviation.to_float())
  }

  // s is written as an uncertainty is. Beside a value of zero, it alone chooses the exponent.
  alone = Rounded { value: Integer.from_int(0), uncertainty: Integer.from_int(digits), place }
  Figures { uncertainty, exponent, .. } = figures(alone)
  power = if exponent == 0 { "" } else { "e{exponent}" }
  "{series.count} values, s = {uncertainty}{power} {unit.text()}".trim_end()
}

fn rounded(quantity: Quantity, coverage: F64) -> Rounded {
  if not quantity.doubt.has_effects() { return rounded_exact(quantity.value) }

  (digits, place) = two_digits(coverage * quantity.doubt.uncertainty())
  Rounded { value: count_of(quantity.value, place), uncertainty: Integer.from_int(digits), place }
}

fn rounded_exact(value: Fraction) -> Rounded {
  (digits, exponent) = value.to_float().abs().decimal_digits() else panic("a value is finite")
  place = exponent + max("{digits}".size - exact_digits, 0)
  Rounded { value: count_of(value, place), uncertainty: Integer.from_int(0), place }
}

// Rounds an uncertainty to two significant digits. Returns them, and the place of the second.
fn two_digits(uncertainty: F64) -> (Int, Int) {
  (digits, exponent) = (uncertainty * tie_nudge).decimal_digits() else panic("a doubt is finite")
  written = "{digits}"
  first_three = written.pad_end(3, '0').first_bytes(3).to_int() else panic("these are digits")
  nearest = (first_three + 5) / 10
  place = exponent + written.size - 2
  if nearest == 100 { (10, place + 1) } else { (nearest, place) }
}

// Returns the nearest whole number of 10^place. A tie goes away from zero.
fn count_of(value: Fraction, place: Int) -> Integer {
  ten = Integer.from_int(10)
  dividend = value.numerator.mul(ten.pow(max(-place, 0)))
  divisor = value.denominator.mul(ten.pow(max(place, 0)))
  dividend.div_rounded(divisor, :half_up) else panic("a denominator isn't zero")
}

fn figures(pair: Rounded) -> Figures {
  claim decimal_places(result.value.bytes) == decimal_places(result.uncertainty.bytes)
  claim is_number(result.value.bytes) and is_number(result.uncertainty.bytes)

  exponent = shared_exponent(pair)
  padding = Integer.from_int(10).pow(max(pair.place - exponent, 0))
  places = max(exponent - pair.place, 0)
  Figures {
    value: with_point(pair.value.mul(padding), places),
    uncertainty: with_point(pair.uncertainty.mul(padding), places),
    exponent,
  }
}

// Returns 0 unless the numbers would otherwise begin or end with a long run of zeros.
fn shared_exponent(pair: Rounded) -> Int {
  digits = max(pair.value.magnitude.decimal().size, pair.uncertainty.magnitude.decimal().size)
  leading_place = pair.place + digits - 1
  if leading_place < -6 or (pair.place > 0 and leading_place > 6) { leading_place } else { 0 }
}

fn with_point(count: Integer, places: Size) -> Text {
  claim decimal_places(result.bytes) == places
  claim is_number(result.bytes)

  digits = count.magnitude.decimal().pad_start(places + 1, '0')
  point = digits.size - places
  sign = if count.negative { "-" } else { "" }
  if places == 0 { "{sign}{digits}" } else { "{sign}{digits[..point]}.{digits[point..]}" }
}

// Whether a text begins with two numbers around a ±, with equally many digits after their points.
spec fn has_matching_places(printed: [u8]) -> Bool {
  opaque

  pair = if printed.first() == '(' { printed[1..] } else { printed }
  value = leading_number(pair)
  if not appears_at(pair, " ± ", value.size) { return false }
  uncertainty = leading_number(pair[value.size + " ± ".size..])
  is_number(value)
    and is_number(uncertainty)
    and decimal_places(value) == decimal_places(uncertainty)
}

spec fn leading_number(printed: [u8]) -> [u8] {
  printed[..printed.find_where(byte => not is_in_number(byte)) else printed.size]
}

spec fn is_in_number(byte: u8) -> Bool { byte is '0'..='9' | '.' | '-' }

spec fn is_number(printed: [u8]) -> Bool {
  printed.size > 0 and every byte in printed { is_in_number(byte) }
}

// How many characters follow a number's decimal point.
spec fn decimal_places(number: [u8]) -> Int {
  if number.find('.') is some(point) { number.size - point - 1 } else { 0 }
}
