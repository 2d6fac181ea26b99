// Compares drawn tests of a balance with a model that follows the rules for series, tags, masses
// and verdicts word for word, working to about 200 places.
import random { Rng }
import ./reals { Real }
import ./sheet { Sheet }
import ./verdict { Word }

// What the model makes of a reading.
data Source {
  body: Text,
  value: Real,
  variance: Real,
  // The series that it is or is like, and the part of its variance that comes from that one's s.
  scatter: (Repeated, Real)? = none,
}

// A series, with the squares of its s and d.
data Repeated { line: Size, count: Size, s_squared: Real, d_squared: Real }

fn Real.squared(self) -> Real { @times(self) }

fn Real.per(self, divisor: Int) -> Real { @over(reals.whole(divisor)) }

fn total(terms: [Real]) -> Real {
  var sum = reals.whole(0)
  for term in terms { sum = sum.plus(term) }
  sum
}

// Everything is written in tenths of a milligram.
fn grams(digits: Int) -> Real { reals.decimal(digits, -4) }

// Each has the number of places that a mass in grams moves by.
const masses: [(Str, Int)] = [("kg", -3), ("g", 0), ("mg", 3), ("µg", 6), ("ug", 6)]

// Writes so many tenths of a milligram in some mass unit.
fn draw_mass(edit rng: Rng, digits: Int) -> Text {
  (unit, places) = masses[rng.below(masses.size)]
  "{digits}e{places - 4} {unit}"
}

fn draw_series(edit rng: Rng, line: Size, load: Int) -> Source {
  (count, width) = (2 + rng.below([3, 12, 120][rng.below(3)]), 1 + rng.below(30))
  digits = List.filled_by(count, _ => load + rng.below(width))
  mean = total(digits.map(each => grams(each))).per(count)
  s_squared = total(digits.map(each => grams(each).minus(mean).squared())).per(count - 1)

  step = if digits.min() == digits.max() { 1 + rng.below(3) } else { rng.below(3) }
  written_step = if rng.below(2) == 0 { "{step}e-4" } else { draw_mass(edit rng, step) }
  tag = if step == 0 { "" } else { "(d={written_step})" }
  d_squared = grams(step).squared()
  Source {
    body: "[{digits.map(each => "{each}e-4").join(", ")}] g {tag}",
    value: mean,
    variance: s_squared.per(count).plus(d_squared.per(12)),
    scatter: (Repeated { line, count, s_squared, d_squared }, s_squared.per(count)),
  }
}

fn draw_source(edit rng: Rng, above: [Source]) -> Source {
  load = [0, 1_000_000, -500_000, 10_000_000_000_000_000][rng.below(4)] + rng.below(100)
  (value, amount, k) = (grams(load), 1 + rng.below(9), 1 + rng.below(3))
  (square, mass) = (grams(amount).squared(), draw_mass(edit rng, amount))
  stated = if rng.below(2) == 0 { "{load}e-4 ± {amount}e-4 g" } else { "{load}e-4 g ± {mass}" }
  series = above.filter_map(source => source.scatter?.0)
  match rng.below(9) {
    0 => Source { body: stated, value, variance: square }
    1 => Source { body: "{stated} (k={k})", value, variance: square.per(k * k) }
    2 => Source { body: "{stated} (max)", value, variance: square.per(3) }
    3 => Source { body: "{load}e-4 g (d={mass})", value, variance: square.per(12) }
    4..=6 if not series.is_empty() => {
      like = series[rng.below(series.size)]
      Source {
        body: "{load}e-4 g (like v{like.line})",
        value,
        variance: like.s_squared.plus(like.d_squared.per(12)),
        scatter: (like, like.s_squared),
      }
    }
    else => draw_series(edit rng, above.size, load)
  }
}

const freedoms = [1, 2, 3, 4, 5, 6, 7, 8, 9, 10, 15, 20, 30, 50, 100]
const hundredths = [1397, 453, 331, 287, 265, 252, 243, 237, 232, 228, 218, 213, 209, 205, 200]

// The variance and the k of a sum of the sources, each multiplied by its weight.
fn doubt_of(sources: [Source], weights: [Int]) -> (F64, F64) {
  squares = weights.map(weight => reals.whole(weight * weight))
  variance = total(List.filled_by(sources.size, at => sources[at].variance.times(squares[at])))
  if weights.all(weight => weight == 0) { return (0.0, 2.0) }

  var per_freedom = 0.0
  for line, source in sources {
    (series, _) = source.scatter else continue
    var share = reals.whole(0)
    for at, other in sources {
      if other.scatter is some((like, part)) and like.line == line {
        share = share.plus(part.times(squares[at]).over(variance))
      }
    }

    per_freedom += share.squared().per(series.count - 1).to_float()
  }

  column = freedoms.count(freedom => F64(freedom) * per_freedom <= 1.0 + 1e-9) - 1
  (variance.to_float(), F64(hundredths[column]) / 100.0)
}

// Writes a limit in grams to 50 places, and then moves its point.
fn written(limit: Real, places: Int) -> Text {
  limit.written(places: 50).replace("e-50", "e{places - 50}")
}

// Checks a drawn notebook, and returns the k of its verdicts.
fn check(seed: Int) -> F64 {
  var rng = random.new(seed), sources = List<Source>()
  for _ in 0..=rng.below(6) { sources.push(draw_source(edit rng, sources)) }
  var lines = List.filled_by(sources.size, at => "v{at} = {sources[at].body}")

  // A reading may come into the sum several times, and may cancel.
  var weights = List.filled(sources.size, 0), terms = List<Text>(), value = reals.whole(0)
  for _ in 0..=rng.below(6) {
    (at, weight) = (rng.below(sources.size), rng.below(7) - 3)
    terms.push("({weight}) * v{at}")
    weights[at] += weight
    value = value.plus(sources[at].value.times(reals.whole(weight)))
  }

  (variance, k) = doubt_of(sources, weights)
  expanded = k * variance.sqrt()

  // Each limit is this many expanded uncertainties beyond the value. None may be negative.
  margins: List<(F64, Word)> = [
    (1.0 + 1e-8, :passed),
    (1.0, :passed),
    (1.0 - 1e-8, :undecided),
    (0.0, :undecided),
    (-1.0, :undecided),
    (-1.0 - 1e-8, :failed),
  ]
  lines.push("sum = {terms.join(" + ")}")
  (shown, places) = masses[rng.below(masses.size)]
  lines.push("converted = sum in {shown}")
  var expected = List<(Word, Int)>()
  for (margin, word) in margins {
    beyond = reals.from_float(margin * expanded)

    // The last term makes up for the places that aren't written.
    limit = value.abs().plus(beyond).plus(reals.decimal(1, -45))
    if limit.to_float() < 0.0 { continue }
    (other, other_places) = masses[rng.below(masses.size)]
    in_other = "{written(limit, other_places)} {other}"
    verdicts: List<(Text, Int)> = [
      ("sum within {written(limit, 0)} g", 0),
      ("sum within {in_other}", 0),
      ("converted within {in_other}", places),
      ("sum in {shown} within {in_other}", places),
      ("sum in {shown} within {written(limit, places)}", places),
    ]
    for (body, moved) in verdicts {
      lines.push("ok{expected.size} = {body}")
      expected.push((if expanded == 0.0 { :passed } else { word }, moved))
    }
  }

  worked = Sheet.new(lines.join("\n"))
  for at, (word, moved) in expected {
    line = sources.size + 2 + at
    :verdict(found) = worked.entry_at(line).outcome else panic("{lines[line]} was refused")
    uncertainty = variance.sqrt() * 10.0.powi(moved)
    expect found.judged.doubt.uncertainty().is_near(uncertainty, 1e-13 * uncertainty)
    expect found.coverage == k and found.word == word
  }

  k
}

test "a verdict has the uncertainty, the k and the word that the rules give" (seed: Int) {
  _ = check(seed)
}

test "the notebooks that are drawn reach every column of the table" {
  expect Set.of(List.filled_by(500, seed => "{check(seed)}")).size == freedoms.size
}
