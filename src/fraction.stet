// Exact numbers. Weighing is mostly taking small differences of large readings, and in floating
// point (100.0002 + 0.1) - 100.0002 - 0.1 leaves a residue that would look like a result.
import big { Integer, Nat }
import decimal
import ./problem { Problem }
import ./unit { Scale }

part proofs/fraction

// A fraction is exact until both of its parts need more bits than this, which is 77 digits. It's
// then shortened, so that a long chain of products can't make each key slower than the last.
const exact_bits = 256

// Sensitivities are floats, so every value has to fit in one. This is a little over 1e300.
const range_bits = 1000

// A root that isn't a fraction is kept to at least this many bits, which is 19 digits.
const root_bits = 64

// How many significant bits a float has.
const float_bits = 53

pub type Fraction { pub readonly numerator: Integer, pub readonly denominator: Integer }
  claim @denominator.value() > 0

// What arithmetic would give if it had no limits.
pub spec data Ratio { top: Int, bottom: Int }

spec fn Fraction.top(self) -> Int { @numerator.value() }

spec fn Fraction.bottom(self) -> Int { @denominator.value() }

pub spec fn sum(left: Fraction, right: Fraction) -> Ratio {
  Ratio {
    top: left.top() * right.bottom() + right.top() * left.bottom(),
    bottom: left.bottom() * right.bottom(),
  }
}

pub spec fn difference(left: Fraction, right: Fraction) -> Ratio {
  Ratio {
    top: left.top() * right.bottom() - right.top() * left.bottom(),
    bottom: left.bottom() * right.bottom(),
  }
}

// Whether this is zero, or has a size from 1e-300 to 1e300.
pub spec fn Ratio.is_in_range(self) -> Bool {
  opaque

  (top, bottom) = (@top.abs(), @bottom.abs())
  top == 0 or (top <= bottom * 10.power(300) and bottom <= top * 10.power(300))
}

// Whether a fraction is exactly this, as it has to be unless both parts have over 77 digits.
pub spec fn Ratio.is_kept_by(self, kept: Fraction) -> Bool {
  opaque

  min(@top.abs(), @bottom.abs()) >= 10.power(77) or kept.top() * @bottom == @top * kept.bottom()
}

pub fn whole(number: Int) -> Fraction {
  Fraction { numerator: Integer.from_int(number), denominator: Integer.from_int(1) }
}

// Reads a decimal number, such as 12.5 or 6.02e23. Returns none if the text isn't one.
pub fn parse(text: Str) -> Fraction? {
  written = try decimal.split(text)
  (digits, exponent) = written.significant()
  if digits.is_empty() { return whole(0) }

  // These come first, so that a huge exponent or a page of digits costs nothing.
  if (exponent + digits.size).abs() > range_bits { fail Problem.out_of_range }
  kept = digits.first_bytes(exact_bits)

  magnitude = Nat.parse_decimal(kept) else panic("significant digits are a number")
  number = Integer.from_sign_and_magnitude(written.is_negative, magnitude)
  from_decimal(number, exponent + digits.size - kept.size)
}

// Returns the shortest decimal number that the float stands for.
pub fn from_float(number: F64) -> Fraction {
  (digits, exponent) = number.decimal_digits() else fail Problem.out_of_range
  from_decimal(Integer.from_int(digits), exponent)
}

fn from_decimal(digits: Integer, exponent: Int) -> Fraction {
  reduced(digits.mul(power_of_ten(max(exponent, 0))), power_of_ten(max(-exponent, 0)))
}

fn power_of_ten(exponent: Size) -> Integer { Integer.from_int(10).pow(exponent) }

pub fn reduced(numerator: Integer, denominator: Integer) -> Fraction {
  spec exact = Ratio { top: numerator.value(), bottom: denominator.value() }
  claim if succeeds { exact.is_kept_by(result) }
  claim if fails and exact.bottom != 0 { fails Problem.out_of_range and not exact.is_in_range() }
  claim if exact.top == 0 and exact.bottom != 0 { succeeds and result.top() == 0 }

  lowest = in_lowest_terms(numerator, denominator)
  (top, bottom) = (lowest.numerator.magnitude, lowest.denominator.magnitude)
  excess = min(top.bit_length(), bottom.bit_length()) - exact_bits
  if excess <= 0 { return lowest }

  short_bottom = bottom.shr(excess)
  if short_bottom.is_zero() { panic("shortening keeps a denominator's leading bits") }

  Fraction {
    numerator: Integer.from_sign_and_magnitude(lowest.is_negative(), top.shr(excess)),
    denominator: short_bottom.to_integer(),
  }
}

fn in_lowest_terms(numerator: Integer, denominator: Integer) -> Fraction {
  spec exact = Ratio { top: numerator.value(), bottom: denominator.value() }
  claim if fails and exact.bottom != 0 { fails Problem.out_of_range and not exact.is_in_range() }
  claim if succeeds { result.top() * exact.bottom == exact.top * result.bottom() }

  if denominator.is_zero() { fail Problem.division_by_zero }
  if numerator.is_zero() { return whole(0) }

  common = numerator.magnitude.gcd(denominator.magnitude)
  top = without_factor(numerator.magnitude, common)
  bottom = without_factor(denominator.magnitude, common)
  proof bits_measure_size(top.value(), bottom.value(), common.value())
  proof bits_measure_size(bottom.value(), top.value(), common.value())
  if (top.bit_length() - bottom.bit_length()).abs() > range_bits { fail Problem.out_of_range }

  is_negative = numerator.negative != denominator.negative
  Fraction {
    numerator: Integer.from_sign_and_magnitude(is_negative, top),
    denominator: bottom.to_integer(),
  }
}

// Returns the square root of a ratio, which needn't be in range itself. It's exact if it can be.
pub fn root(numerator: Integer, denominator: Integer) -> Fraction {
  require not numerator.negative, not denominator.negative, not denominator.is_zero()

  // In lowest terms, equal ratios lose the same digits.
  common = numerator.magnitude.gcd(denominator.magnitude)
  top = without_factor(numerator.magnitude, common)
  bottom = without_factor(denominator.magnitude, common)
  reduced(
    top.mul(bottom).shl(2 * root_bits).sqrt().to_integer(),
    bottom.shl(root_bits).to_integer(),
  )
}

fn without_factor(number: Nat, factor: Nat) -> Nat {
  claim result.value() * factor.value() == number.value()

  division = number.div_rem(factor) else panic("a common factor isn't zero")
  if not division.remainder.is_zero() { panic("a common factor leaves no remainder") }
  division.quotient
}

pub fn Fraction.is_zero(self) -> Bool { @numerator.is_zero() }

pub fn Fraction.is_negative(self) -> Bool { @numerator.negative }

// Returns none unless this is a whole number that fits in an Int.
pub fn Fraction.to_int(self) -> Int? {
  if @denominator.to_int() == 1 { @numerator.to_int() } else { none }
}

pub fn Fraction.to_float(self) -> F64 {
  @numerator.divide_to_float(@denominator) else panic("a fraction is within a float's range")
}

// What `to_float` leaves out.
pub fn Fraction.float_remainder(self) -> F64 {
  // The float is digits / 2^shift.
  (mantissa, exponent) = @to_float().frexp()
  shift = max(float_bits - exponent, 0)
  digits = Integer.from_float(mantissa.ldexp(exponent + shift)) else panic("a value is finite")

  top = @numerator.shl(shift).sub(digits.mul(@denominator))
  top.divide_to_float(@denominator.shl(shift)) else panic("a remainder is less than its value")
}

pub fn Fraction.negated(self) -> Fraction {
  Fraction { numerator: @numerator.neg(), denominator: @denominator }
}

pub fn Fraction.plus(self, other: Fraction) -> Fraction {
  claim if succeeds {
    sum(self, other).is_kept_by(result)
  } else {
    fails Problem.out_of_range and not sum(self, other).is_in_range()
  }

  top = @numerator.mul(other.denominator).add(other.numerator.mul(@denominator))
  reduced(top, @denominator.mul(other.denominator))
}

pub fn Fraction.minus(self, other: Fraction) -> Fraction {
  claim if identical(self, other) { succeeds and result.is_zero() }
  claim if succeeds {
    difference(self, other).is_kept_by(result)
  } else {
    fails Problem.out_of_range and not difference(self, other).is_in_range()
  }

  top = @numerator.mul(other.denominator).sub(other.numerator.mul(@denominator))
  reduced(top, @denominator.mul(other.denominator))
}

pub fn Fraction.times(self, other: Fraction) -> Fraction {
  spec exact = Ratio { top: @top() * other.top(), bottom: @bottom() * other.bottom() }
  claim if succeeds {
    exact.is_kept_by(result)
  } else {
    fails Problem.out_of_range and not exact.is_in_range()
  }

  reduced(@numerator.mul(other.numerator), @denominator.mul(other.denominator))
}

pub fn Fraction.divided_by(self, other: Fraction) -> Fraction {
  spec exact = Ratio { top: @top() * other.bottom(), bottom: @bottom() * other.top() }
  claim if succeeds { other.top() != 0 and exact.is_kept_by(result) }
  claim if fails and other.top() != 0 { fails Problem.out_of_range and not exact.is_in_range() }

  reduced(@numerator.mul(other.denominator), @denominator.mul(other.numerator))
}

pub spec fn Fraction.is_rescaled(self, original: Fraction, scale: Scale) -> Bool {
  @top() * (original.bottom() * scale.to) == original.top() * scale.from * @bottom()
}

// The same amount in another unit. It's never shortened, so converting it back gives just this.
pub fn Fraction.rescaled(self, scale: Scale) -> Fraction {
  claim if succeeds {
    result.is_rescaled(self, scale)
  } else {
    fails Problem.out_of_range
      and not Ratio { top: @top() * scale.from, bottom: @bottom() * scale.to }.is_in_range()
  }

  in_lowest_terms(@numerator.mul_int(scale.from), @denominator.mul_int(scale.to))
}

pub fn Fraction.inverse(self) -> Fraction { whole(1).divided_by(self) }

pub fn Fraction.raised_to(self, exponent: Int) -> Fraction {
  var product = whole(1), remaining = exponent
  var square = if exponent < 0 { @inverse() } else { self }
  while remaining != 0 {
    if remaining % 2 != 0 { product = product.times(square) }
    remaining /= 2

    // A square that isn't needed could be out of range when the answer isn't.
    if remaining != 0 { square = square.times(square) }
  }

  product
}
