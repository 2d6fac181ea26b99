import decimal
import ./helpers { number }
import ./quantity

fn shown(value: Str, uncertainty: Str) -> Text {
  text(quantity.reading(0, number(value), number(uncertainty)))
}

test "the uncertainty keeps two digits, and the value follows it" {
  expect shown("12.50349", "0.0213") == "12.503 ± 0.021"
  expect shown("12.5", "0.002") == "12.5000 ± 0.0020"
  expect shown("-0.04321", "0.5") == "-0.04 ± 0.50"
  expect shown("1234.5", "56") == "1235 ± 56"
  expect shown("123456", "2345") == "123500 ± 2300"
}

test "an uncertainty that rounds up to a new digit moves the place for both" {
  expect shown("1.23456", "0.0994") == "1.235 ± 0.099"
  expect shown("1.23456", "0.0995") == "1.23 ± 0.10"
  expect shown("9.9996", "0.02") == "10.000 ± 0.020"
}

test "a tie goes away from zero, even where a float would fall short of it" {
  expect shown("1.005", "0.145") == "1.01 ± 0.15"
  expect shown("-1.005", "0.1449") == "-1.01 ± 0.14"
  tripled = quantity.reading(0, number("1"), number("0.35")).times(quantity.exact(number("3")))
  expect text(tripled) == "3.0 ± 1.1"
}

test "a value that rounds to zero has no sign" {
  expect shown("-0.0001", "0.5") == "0.00 ± 0.50"
  expect shown("-3", "2000") == "0 ± 2000"
}

test "very large and very small numbers share one exponent" {
  expect shown("6.02214e23", "1.2e21") == "(6.022 ± 0.012)e23"
  expect shown("-1.6e-19", "2e-21") == "(-1.600 ± 0.020)e-19"
  expect shown("0", "3e-12") == "(0.0 ± 3.0)e-12"
  expect shown("299792458", "1.2") == "299792458.0 ± 1.2"
}

test "an exact value's zero is printed to the same place too" {
  expect shown("0", "0") == "0 ± 0"
  expect shown("1200", "0") == "1200 ± 0"
  expect shown("-2.50", "0") == "-2.5 ± 0.0"
  expect shown("0.66666666666666666666", "0") == "0.666666666666667 ± 0.000000000000000"
}

test "what's printed reads back within half of its last place" (a: i32, b: u16, c: i8, d: i8) {
  (value, uncertainty) = (number("{a}e{c}"), number("{Int(b) + 1}e{d}"))
  (pair, exponent) = shown("{a}e{c}", "{Int(b) + 1}e{d}").trim_prefix("(").cut_text(")e")
  (left, some(right)) = pair.cut_text(" ± ") else panic("there's no ±")
  expect left.cut('.').1?.size == right.cut('.').1?.size

  // The place is found from the printed uncertainty alone: it's that of its second digit.
  scale = "e{exponent else "0"}"
  written = decimal.split(right + scale) else panic("not a number")
  (digits, last_place) = written.significant()
  expect 1 <= digits.size <= 2
  unit = number("1e{last_place + digits.size - 2}")
  for (printed, actual) in [(left, value), (right, uncertainty)] {
    expect number(printed + scale).minus(actual).divided_by(unit).to_float().abs() <= 0.5
  }
}
