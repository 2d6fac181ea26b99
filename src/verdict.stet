// Judges a result against a limit on either side of zero. Nothing here has been rounded.
import ./fraction { Fraction }
import ./problem { Problem }
import ./quantity { Quantity }

pub table Word | text: Str {
  passed       | "PASS"
  failed       | "FAIL"
  undecided    | "UNDECIDED"
}

pub type Verdict {
  pub readonly word: Word,
  pub readonly judged: Quantity,
  // This is k. The expanded uncertainty is so many times that of `judged`.
  pub readonly coverage: F64,
}

// Two sides that differ by at most one part in this many count as equal.
const parts = 1_000_000_000

pub fn Verdict.new(take judged: Quantity, coverage: F64, limit: Quantity) -> Verdict {
  if limit.doubt.is_any() { fail Problem.doubtful_limit }
  if limit.value.is_negative() { fail Problem.negative_limit }
  _ = judged.shared_unit(limit)

  expanded = fraction.from_float(coverage * judged.doubt.uncertainty())
  word = if judged.doubt.met_flat_spot {
    :undecided
  } else {
    compare(judged.value, expanded, limit.value)
  }

  Verdict { word, judged, coverage }
}

// This is in whole numbers, over one denominator, so that a value near its limit loses no digits.
fn compare(value: Fraction, expanded: Fraction, limit: Fraction) -> Word {
  size = value.numerator.abs().mul(limit.denominator)
  room = limit.numerator.mul(value.denominator).sub(size).mul(expanded.denominator)
  doubt = expanded.numerator.mul(value.denominator).mul(limit.denominator)
  if doubt.mul_int(parts - 1).compare(room.mul_int(parts)) <= 0 { return :passed }
  if doubt.mul_int(parts).compare(room.neg().mul_int(parts - 1)) < 0 { :failed } else { :undecided }
}
