import ./helpers { number }

fn measured(line: Size, value: Str, uncertainty: Str) -> Quantity {
  reading(line, number(value), number(uncertainty))
}

fn Quantity.is_about(self, value: Str, uncertainty: F64) -> Bool {
  @value == number(value) and (@doubt.uncertainty() - uncertainty).abs() <= 1e-14 * uncertainty
}

test "independent doubts add in quadrature, in a sum or a difference" {
  (a, b) = (measured(0, "10", "0.3"), measured(1, "4", "0.4"))
  expect a.plus(b).is_about("14", 0.5) and b.plus(a).is_about("14", 0.5)
  expect a.minus(b).is_about("6", 0.5)
}

test "relative doubts add in quadrature, in a product or a quotient" {
  (a, b) = (measured(0, "10", "0.3"), measured(1, "-2", "0.08"))
  expect a.times(b).is_about("-20", 1.0)
  expect a.divided_by(b).is_about("-5", 0.25)
}

test "a reading that's used twice moves both uses together" {
  a = measured(0, "10", "0.3")
  expect a.plus(a).is_about("20", 0.6)
  expect a.times(a).is_about("100", 6.0)
  expect a.minus(a).is_about("0", 0.0) and a.plus(a.negated()).is_about("0", 0.0)
  expect a.divided_by(a).is_about("1", 0.0)
}

test "two readings that happen to agree are still two readings" {
  difference = measured(0, "10", "1").minus(measured(1, "10", "1"))
  expect difference.is_about("0", 2.0.sqrt())
}

test "a shared reading cancels, and leaves no trace" (a: i32, b: i32) {
  (kept, shared) = (measured(0, "{a}.7", "0.003"), measured(1, "{b}.1", "0.7"))
  for round_trip in [kept.plus(shared).minus(shared), kept.times(shared).divided_by(shared)] {
    expect round_trip.is_about("{a}.7", 0.003)
    expect round_trip.doubt.effects.map(effect => effect.reading) == [0]
  }
}

test "a reading that nearly cancels keeps what's left" {
  a = measured(0, "1", "1")
  left = a.times(exact(number("1.000000001"))).minus(a)
  expect left.doubt.uncertainty().is_near(1e-9, 1e-15)
}

test "a doubt that's out of range is refused, and never dropped" {
  expect measured(0, "1", "1e-200").times(exact(number("1e-200"))) fails :out_of_range
  expect measured(0, "1", "1e200").times(exact(number("1e200"))) fails :out_of_range
  expect measured(0, "1", "3e-200").plus(measured(1, "1", "4e-200")).is_about("2", 5e-200)
}
