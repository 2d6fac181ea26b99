// Repeats of one measurement, and the doubt that their scatter gives.
import big { Integer }
import ./fraction { Fraction }

pub type Series {
  pub readonly count: Size,
  pub readonly mean: Fraction,
  // This is s, the standard deviation of one value.
  pub readonly deviation: Fraction,
  // This is d, the display's step, or zero if none was given.
  step: Fraction,
}

// The sums are of whole numbers, since in floats the scatter of large values would be lost.
pub fn Series.new(values: [Fraction], step: Fraction? = none) -> Series {
  require values.size >= 2

  // A decimal number has no more places than its denominator has bits.
  places = values.map(value => value.denominator.magnitude.bit_length()).max() else 0
  scale = Integer.from_int(10).pow(places)
  var sum = Integer.from_int(0), squares = Integer.from_int(0)
  for value in values {
    scaled = value.numerator.mul(scale).div_rounded(value.denominator, :half_up)
    whole = scaled else panic("a denominator isn't zero")
    sum = sum.add(whole)
    squares = squares.add(whole.mul(whole))
  }

  // s² = (n Σx² - (Σx)²) / (n (n - 1))
  count = values.size
  spread = squares.mul_int(count).sub(sum.mul(sum))
  deviation = fraction.root(spread, scale.mul(scale).mul_int(count).mul_int(count - 1))
  mean = fraction.reduced(sum, scale.mul_int(count))
  Series { count, mean, deviation, step: step else fraction.whole(0) }
}

// The uncertainty of a mean of so many values, which is one for a single weighing.
pub fn Series.uncertainty(self, averaged: Size) -> Fraction { with_step(@scatter(averaged), @step) }

// How much of that uncertainty's variance comes from s, and not from d.
pub fn Series.scatter_portion(self, averaged: Size) -> F64 {
  (@scatter(averaged) / @uncertainty(averaged).to_float()).powi(2)
}

fn Series.scatter(self, averaged: Size) -> F64 { @deviation.to_float() / F64(averaged).sqrt() }

// Adds the doubt of a display, which may have rounded by anything up to half a step either way.
pub fn with_step(uncertainty: F64, step: Fraction) -> Fraction {
  fraction.from_float(uncertainty.hypot(step.to_float() / 12.0.sqrt()))
}
