import ./helpers { answer, last_quantity, weight_and_drift }

// A reading that reaches two results by different routes has to drop out of their difference, and
// take nothing else with it. The routes are written in pairs that algebra says are the same.

// Both ways give the same result from X. `k` is a small correction, so that the long way takes a
// small difference of large terms.
table Route | long_way: Str                     | short_way: Str {
  added     | "(X + X * k) - X"                 | "X * k"
  factored  | "X * (1 + k) - X"                 | "k * X"
  divided   | "X - X / (1 + k)"                 | "X * k / (1 + k)"
  squared   | "(X * (1 + k))^2 - X^2"           | "X * X * k * (2 + k)"
  inverted  | "1 / X - (X + X * k)^-1"          | "k / (X * (1 + k))"
  averaged  | "mean(X, X, X * (1 + 3 * k)) - X" | "X * k"
  negated   | "-(X * (1 - k)) + X"              | "X * k"
  swamped   | "X + X / k - X / k"               | "X"
}

// What X is.
table Load | written: Str {
  reading  | "a"
  net      | "(a - b)"
  product  | "(a * b)"
  ratio    | "(a / b)"
}

type Digits = Int where 1 <= it <= 999_999

// The correction is from a tenth down to a part in 10^11.
type Places = Int where 2 <= it <= 11

test "what two routes share cancels exactly, and any other doubt is kept" (
  route: Route,
  load: Load,
  value: Digits,
  doubt: Digits,
  places: Places,
  is_correction_exact: Bool,
) {
  lines: List<Text> = [
    "a = 100.{value} ± 0.000{doubt}",
    "b = 5.{doubt} ± 0.00{value}",
    "k = {1 + value % 9}.{doubt % 7}e-{places} ± {if is_correction_exact { 0 } else { 7 }}% rel",
    "other = 0 ± 1e-40",
    "long = {route.long_way.replace("X", load.written)}",
    "short = {route.short_way.replace("X", load.written)}",
  ]
  zero = last_quantity(lines + ["zero = long - short"])
  expect zero.value.is_zero() and zero.doubt.effects == [] and not zero.doubt.is_marked

  rest = last_quantity(lines + ["rest = long + other - short"])
  expect rest.doubt.effects.map(effect => (effect.reading, effect.amount)) == [(3, 1e-40)]

  // If the routes differ by a part in a thousand, so much of each reading's effect is left.
  whole = last_quantity(lines).doubt.effects
  left = last_quantity(lines + ["left = long - short * 0.999"]).doubt.effects
  expect left.map(effect => effect.reading) == whole.map(effect => effect.reading)
  for at, effect in left {
    expect (effect.amount / whole[at].amount).is_near(0.001, 1e-15)
  }
}

test "a reading still cancels exactly after most of it has canceled already" {
  lines = weight_and_drift + [
    "per_ppm = 1e-6 ppm^-1",
    "corrected = m * (1 + drift * per_ppm)",
    "correction = corrected - m",
  ]
  formula = each("correction / (drift * per_ppm) - m", "correction - m * drift * per_ppm")
  expect answer(lines + ["check = {formula}"]) == "0 ± 0 g"
  expect answer(weight_and_drift + ["check = m + m * 1e6 - m * 1e6 - m"]) == "0 ± 0 g"
}
