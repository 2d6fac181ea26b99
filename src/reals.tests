// Numbers with about 200 decimal places, for models. They share no code with the notebook's own
// arithmetic, and are so fine that a nudge can measure a slope to far more digits than a float has.
import big { Integer }

const point = 704

// A count of 2^-point.
pub type Real { count: Integer }

pub fn whole(number: Int) -> Real { Real { count: Integer.from_int(number).shl(point) } }

// Returns digits × 10^exponent.
pub fn decimal(digits: Int, exponent: Int) -> Real {
  scale = Real { count: Integer.from_int(10).pow(exponent.abs()).shl(point) }
  if exponent < 0 { whole(digits).over(scale) } else { whole(digits).times(scale) }
}

pub fn from_float(number: F64) -> Real {
  (digits, exponent) = number.decimal_digits() else panic("{number} isn't finite")
  decimal(digits, exponent)
}

pub fn Real.to_float(self) -> F64 {
  @count.divide_to_float(whole(1).count) else panic("it's too large for a float")
}

// Returns text such as "1250e-3", rounded down.
pub fn Real.written(self, places: Size) -> Text {
  "{@count.mul(Integer.from_int(10).pow(places)).shr(point).decimal()}e-{places}"
}

pub fn Real.plus(self, other: Real) -> Real { Real { count: @count.add(other.count) } }

pub fn Real.minus(self, other: Real) -> Real { Real { count: @count.sub(other.count) } }

pub fn Real.times(self, other: Real) -> Real { Real { count: @count.mul(other.count).shr(point) } }

pub fn Real.over(self, other: Real) -> Real {
  Real { count: quotient(@count.shl(point), other.count) }
}

pub fn Real.abs(self) -> Real { Real { count: @count.abs() } }

fn Real.part(self, parts: Int) -> Real { Real { count: quotient(@count, Integer.from_int(parts)) } }

fn quotient(dividend: Integer, divisor: Integer) -> Integer {
  dividend.div_rem_truncated(divisor)?.quotient else panic("the model divided by zero")
}

// The series is quick for a small power, and squaring its sum doubles the power.
pub fn Real.exp(self) -> Real {
  halvings = 24
  small = @part(1 << halvings)
  var sum = whole(0), term = whole(1), index = 0
  while not term.count.is_zero() {
    sum = sum.plus(term)
    index += 1
    term = term.times(small).part(index)
  }

  for _ in 0..halvings { sum = sum.times(sum) }
  sum
}

// Each round of Halley's method triples the correct digits.
pub fn Real.ln(self) -> Real {
  var guess = from_float(@to_float().ln())
  for _ in 0..3 {
    power = guess.exp()
    guess = guess.plus(whole(2).times(@minus(power)).over(@plus(power)))
  }

  guess
}

fn sine_series(angle: Real) -> Real {
  square = angle.times(angle)
  var sum = whole(0), term = angle, index = 1
  while not term.count.is_zero() {
    sum = sum.plus(term)
    index += 2
    term = term.times(square).part(-index * (index - 1))
  }

  sum
}

fn find_pi() -> Real {
  var guess = whole(3)
  for _ in 0..6 { guess = guess.plus(sine_series(guess)) }
  guess
}

pub const pi: Real = find_pi()

pub fn Real.sin(self) -> Real {
  turn = pi.plus(pi).count
  sine_series(Real { count: @count.sub(turn.mul(quotient(@count, turn))) })
}

pub fn Real.cos(self) -> Real { @plus(pi.part(2)).sin() }

test "the model's functions agree with floats, and with each other to 180 places" {
  x = from_float(each(1e-9, 0.3, 1.0, 7.25, 40.0))
  pairs = [
    (x.exp(), x.to_float().exp()),
    (x.ln(), x.to_float().ln()),
    (x.sin(), x.to_float().sin()),
    (x.cos(), x.to_float().cos()),
  ]
  for (fine, coarse) in pairs {
    expect fine.to_float().is_near(coarse, 1e-14 * max(coarse, 1.0))
  }

  expect x.ln().exp().minus(x).to_float().abs() < 1e-180
  expect x.sin().times(x.sin()).plus(x.cos().times(x.cos())).minus(whole(1)).to_float().abs()
    < 1e-180
}
