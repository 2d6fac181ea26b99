import ./helpers { number }

fn series_of(written: [Text]) -> Series { Series.new(written.map(value => number(value))) }

test "s is exact if it's a fraction, however large or small the values are" (step: u16, at: i32) {
  exponent = each(-290, -4, 0, 290)
  gap = Int(step) + 1
  found = series_of([at - gap, at + gap, Int(at)].map(digits => "{digits}e{exponent}"))
  expect fraction.parse("{gap}e{exponent}") == found.deviation
  expect fraction.parse("{at}e{exponent}") == found.mean
}

test "series that scatter alike have just the same s, wherever they are" {
  (first, second) = each(("2", "1"), ("-0.125", "0.875"), ("1000000000.001", "1000000001.001"))
  expect series_of([first, second]).deviation == series_of(["1", "2"]).deviation
  expect series_of([first, second]).deviation.to_float() == 0.5.sqrt()
}

test "values that agree have no scatter, even if they have too many digits to keep" {
  value = each("0", "-5.0", "1e300", "0.{"1234567".repeat(20)}")
  expect series_of([value, value, value]).deviation.is_zero()
}

test "values of very different sizes can be in one series" {
  expect series_of(["1e300", "-1e300", "1e-300", "0"]).deviation.to_float() > 8e299
}
