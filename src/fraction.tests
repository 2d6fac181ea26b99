import ./helpers { number }

test "decimal arithmetic leaves no residue" {
  expect number("0.1").plus(number("0.2")) == number("0.3")
  gross = number("100.0002").plus(number("0.1"))
  expect gross.minus(number("100.0002")).minus(number("0.1")).is_zero()
  expect whole(1).divided_by(whole(-3)).times(whole(3)) == whole(-1)
}

test "each operation is undone by its opposite" (a: i32, b: i32, places: u8) {
  left = number("{a}e-{places % 20}")
  right = number("{b}e-3")
  expect left.plus(right).minus(right) == left
  expect left.negated().plus(left).is_zero()
  if b != 0 { expect left.divided_by(right).times(right) == left }
}

test "a number is read in any of its spellings" {
  expect number(each("1250", "1250.", "+1.25e3", "0.125E+4", "001250.00")).to_int() == 1250
  expect number("-.5").to_float() == -0.5 and number("-.5").to_int() is none
  expect number("0e99999999999999999999").is_zero()
  expect number("0." + "3".repeat(10_000)).to_float() == 1.0 / 3.0
  expect parse(each("", ".", "1.2.3", "1e", "nan")) is none
  expect from_float(0.1) == number("0.1")
}

test "a number that's out of range is refused, and never becomes zero or infinity" {
  expect number("1e300").to_float() == 1e300 and number("1e-300").to_float() == 1e-300
  expect parse(each("1e302", "1e-302", "1e99999999999999999999")) fails :out_of_range
  expect number("1e-200").times(number("1e-200")) fails :out_of_range
  expect whole(2).raised_to(each(Int.max_value(), Int.min_value())) fails :out_of_range
  expect from_float(F64.infinity()) fails :out_of_range
}

test "dividing by zero is refused" {
  expect whole(each(0, 1)).divided_by(whole(0)) fails :division_by_zero
  expect whole(0).raised_to(-1) fails :division_by_zero
}

test "whole powers are exact" {
  expect number("-1.5").raised_to(3) == number("-3.375")
  expect whole(2).raised_to(-2) == number("0.25")
  expect whole(10).raised_to(300) == number("1e300")
  expect whole(7).raised_to(0) == whole(1)
}

test "a fraction that outgrows its digits stays accurate" {
  nearly_e = number("1.000000000000000001").raised_to(1_000_000_000_000_000_000)
  expect nearly_e.to_float() == 2.718281828459045
  expect nearly_e.denominator.magnitude.bit_length() <= exact_bits
}

test "a float's remainder is what it leaves out, at any size" (power: i16) {
  // A float holds 2^53 + 1 as 2^53, and any power of two exactly.
  scale = whole(2).raised_to(power % 940)
  expect whole((1 << 53) + 1).times(scale).float_remainder() == scale.to_float()
  expect whole(-3).times(scale).float_remainder() == 0.0
  expect whole(-3).inverse().float_remainder() == (-1.0 / 3.0).ldexp(-54)

  // These remainders are too small for a float.
  tiny = whole(2).raised_to(-999)
  expect tiny.times(number("1." + "0".repeat(70) + "1")).float_remainder() == 0.0
  expect whole(0).float_remainder() == 0.0
}
