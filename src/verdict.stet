// Judges a result against a limit on either side of zero. Nothing here has been rounded.
import ./converting
import ./fraction { Fraction }
import ./joining
import ./problem { Problem }
import ./quantity { Quantity }
import ./unit { Unit }

pub table Word | text: Str {
  passed       | "PASS"
  failed       | "FAIL"
  undecided    | "UNDECIDED"
}

pub type Verdict {
  pub readonly word: Word,
  pub readonly judged: Quantity,
  // This is k. The expanded uncertainty is so many times that of `judged`.
  pub readonly coverage: F64,
}

// Two sides that differ by at most one part in this many count as equal.
const parts = 1_000_000_000

// A value's size, its expanded uncertainty and a limit, each multiplied by all three denominators.
spec data Sizes { value: Int, expanded: Int, limit: Int }

spec fn sizes(value: Fraction, expanded: Fraction, limit: Fraction) -> Sizes {
  Sizes {
    value: value.numerator.value().abs() * limit.denominator.value() * expanded.denominator.value(),
    expanded: expanded.numerator.value() * value.denominator.value() * limit.denominator.value(),
    limit: limit.numerator.value() * value.denominator.value() * expanded.denominator.value(),
  }
}

spec fn is_about(left: Int, right: Int) -> Bool {
  (left - right).abs() * 1_000_000_000 <= max(left.abs(), right.abs())
}

spec fn word_by_rule(found: Sizes) -> Word {
  (room, excess) = (found.limit - found.value, found.value - found.limit)
  if found.expanded <= room or is_about(found.expanded, room) { return :passed }
  if found.expanded < excess and not is_about(found.expanded, excess) {
    :failed
  } else {
    :undecided
  }
}

// A pass has its value within the limit, and all but a billionth of its uncertainty too. A failure
// has all of both outside.
spec fn is_safe(word: Word, found: Sizes) -> Bool {
  overhang = found.value + found.expanded - found.limit
  match word {
    :passed => found.value <= found.limit and overhang * 1_000_000_000 <= found.expanded
    :failed => found.value - found.expanded > found.limit
    :undecided => true
  }
}

spec fn is_fit_limit(limit: Quantity, formula: Quantity) -> Bool {
  not limit.doubt.is_any()
    and limit.value.numerator.value() >= 0
    and joining.can_join(formula, limit)
}

pub fn Verdict.new(take judged: Quantity, coverage: F64, limit: Quantity) -> Verdict {
  proved require coverage >= 2.0

  spec formula = old judged
  claim if succeeds {
    is_fit_limit(limit, formula)
      and identical(result.judged, formula)
      and result.coverage == coverage
  } else {
    not is_fit_limit(limit, formula) or fails Problem.out_of_range
  }

  claim if succeeds {
    fraction.from_float(coverage * formula.doubt.uncertainty()) returns expanded
      and result.word
        == if formula.doubt.is_marked {
          :undecided
        } else {
          word_by_rule(sizes(formula.value, expanded, limit.value))
        }
  }

  claim if succeeds {
    fraction.from_float(coverage * formula.doubt.uncertainty()) returns expanded
      and is_safe(result.word, sizes(formula.value, expanded, limit.value))
  }

  if limit.doubt.is_any() { fail Problem.doubtful_limit }
  prove if limit.value.is_negative() { not limit.value.numerator.magnitude.is_zero() }
  if limit.value.is_negative() { fail Problem.negative_limit }
  _ = joining.shared_unit(judged, limit)

  expanded = fraction.from_float(coverage * judged.doubt.uncertainty())
  word = if judged.doubt.is_marked {
    :undecided
  } else {
    compare(judged.value, expanded, limit.value)
  }

  Verdict { word, judged, coverage }
}

// Converting rounds each effect, so it waits until the word has been chosen.
pub fn Verdict.converted(self, target: Unit) -> Verdict {
  claim if succeeds {
    result.word == @word and identical(result.coverage, @coverage)
  }

  Verdict { ..self, judged: converting.converted(@judged, target) }
}

// This is in whole numbers, over one denominator, so that a value near its limit loses no digits.
fn compare(value: Fraction, expanded: Fraction, limit: Fraction) -> Word {
  require not expanded.is_negative()

  claim result == word_by_rule(sizes(value, expanded, limit))

  size = value.numerator.abs().mul(limit.denominator)
  room = limit.numerator.mul(value.denominator).sub(size).mul(expanded.denominator)
  doubt = expanded.numerator.mul(value.denominator).mul(limit.denominator)
  spec found = sizes(value, expanded, limit)
  prove room.value() == found.limit - found.value
  if doubt.mul_int(parts - 1).compare(room.mul_int(parts)) <= 0 { return :passed }
  if doubt.mul_int(parts).compare(room.neg().mul_int(parts - 1)) < 0 { :failed } else { :undecided }
}
