import ./helpers { answer, with_x }

test "units are carried through formulas" {
  expect with_x("4 ± 0.2 g", "x - x") == "0 ± 0 g"
  expect with_x("4 ± 0.2 g", "x / x") == "1 ± 0"
  expect with_x("4 ± 0.2 g", each("100 - x", "-x + 100")) == "96.00 ± 0.20 g"
  expect with_x("4 ± 0.2 s", "1 / x") == "0.250 ± 0.013 s^-1"
  expect with_x("4 ± 0.2 m^2/s^4", "sqrt(x)") == "2.000 ± 0.050 m/s^2"
  expect with_x("30 ± 1 {each("deg", "°")}", "sin(x)") == "0.500 ± 0.015"
  expect answer(["m = 2 ± 0.1 g", "k = 1000 mg/g", "y = m * k"]) == "2000 ± 100 mg"
}

test "units that don't fit are refused" {
  expect answer(["m = 100 g ± 0.1 mL"]) == "refused: the units differ: g and mL"
  formula = each("a + b", "a - b", "mean(a, b)")
  expect answer(["a = 1 ± 1 g", "b = 1 mg", "y = {formula}"])
    == "refused: the units differ: g and mg, so convert first, on a line such as y = x in g"
  expect answer(["a = 1 ± 1 g", "b = 1 mL", "y = {formula}"])
    == "refused: the units differ: g and mL"
  expect answer(["a = 1 ± 1 g", "b = 1 ± 1", "y = {formula}"]).ends_with("g and no unit")
  expect with_x("4 ± 1 g", "sqrt(x)") == "refused: g can't be raised to this power"
  expect with_x("4 ± 1 g", each("ln(x)", "sin(x)", "2^x")).ends_with("not one in g")
  expect with_x("1 ± 1 g^9223372036854775807", "x * x").contains("the range")
}

test "a mean is refused even if the readings that lack its unit cancel" {
  formula = each("mean(x, -x, m)", "mean(x, 5 - x, m)", "mean(m, x, -x)", "mean(x, m, -x)")
  expect answer(["x = 1 ± 1", "m = 3 ± 1 g", "y = {formula}"])
    .starts_with("refused: the units differ")
}

test "a buoyancy correction is refused until its densities are in the same unit" {
  (air, correction) = ("air = 1.2 ± 0.01 kg/m^3", "k = 1 - air / steel")
  expect answer([air, "steel = 8 g/cm^3", correction]).starts_with("refused: the units differ")
  expect answer([air, "steel = 8000 kg/m^3", correction]) == "0.9998500 ± 0.0000013"
}

test "a named bare number takes the unit beside it, also after a conversion, as README.md says" {
  lines: List<Str> = ["m = 100.0002 ± 0.0001 g", "fine = m in mg"]
  expect answer(lines + ["nominal = 100", "y = m - nominal"]) == "0.00020 ± 0.00010 g"
  expect answer(lines + ["nominal = 100", "y = fine - nominal"]) == "99900.20 ± 0.10 mg"
  expect answer(lines + ["nominal = 100 g", "y = fine - nominal"]).starts_with("refused: the units")
}
