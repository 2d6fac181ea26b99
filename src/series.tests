import ./helpers { answer, balance, number, raw, same, single_weighings }

fn series_of(written: [Text]) -> Series { Series.new(written.map(value => number(value))) }

test "s is exact if it's a fraction, however large or small the values are" (step: u16, at: i32) {
  exponent = each(-290, -4, 0, 290)
  gap = Int(step) + 1
  found = series_of([at - gap, at + gap, Int(at)].map(digits => "{digits}e{exponent}"))
  expect fraction.parse("{gap}e{exponent}") == found.deviation
  expect fraction.parse("{at}e{exponent}") == found.mean
}

test "series that scatter alike have just the same s, wherever they are" {
  (first, second) = each(("2", "1"), ("-0.125", "0.875"), ("1000000000.001", "1000000001.001"))
  expect series_of([first, second]).deviation == series_of(["1", "2"]).deviation
  expect series_of([first, second]).deviation.to_float() == 0.5.sqrt()
}

test "values that agree have no scatter, even if they have too many digits to keep" {
  value = each("0", "-5.0", "1e300", "0.{"1234567".repeat(20)}")
  expect series_of([value, value, value]).deviation.is_zero()
}

test "values of very different sizes can be in one series" {
  expect series_of(["1e300", "-1e300", "1e-300", "0"]).deviation.to_float() > 8e299
}

test "a series is one reading, whose doubt comes from its scatter" {
  expect answer([raw]) == "100.000340 ± 0.000093 g"
  expect answer([raw, "zero = raw - raw"]) == "0 ± 0 g"
  expect answer([raw, "y = mean(raw, raw)"]) == "100.000340 ± 0.000093 g"
  expect answer(["fine = [1000000000.0000001, 1000000000.0000003]"])
    == "1000000000.00000020 ± 0.00000010"
  expect answer(["w = [12.1, 12.3, 12.5] %"]) == "(12.30 ± 0.12) %"
}

test "a series whose values agree isn't taken for exact" {
  expect answer(["m = [5.0, 5.00] g"]).starts_with("refused: these values all agree")
  expect answer([same]) == "5.00000 ± 0.00029 g"
  expect answer(["m = {each("[1e-300, 1.000001e-300]", "[1, 1] (d=1.5e-301)")}"])
    .contains("the range")
}

test "sd gives a series' s, without its step and with no doubt" {
  expect answer(balance + ["s = sd(loads)"]) == "0.000207364413533277 ± 0.000000000000000000 g"
  expect answer([same, "s = sd(same)"]) == "0 ± 0 g"
  expect answer(["w = [12.1, 12.4, 12.7] %", "most = 0.3 %", "y = sd(w) - most"]) == "(0 ± 0) %"
  expect answer(["within = 2", "sd = 3", "y = within * sd"]) == "6 ± 0"
}

test "sd and like take only a series' own name" {
  lines = balance + single_weighings + ["alias = loads", "broken = [1]"]
  use = each("y = sd(_)", "y = 5 g (like _)")
  name = each("ref", "error", "one", "alias")
  expect answer(lines + [use.replace("_", name)])
    .starts_with("refused: {name} isn't a series: write")
  expect answer(lines + [use.replace("_", "broken")]) == "refused: broken has a problem on line 9"
  expect answer(lines + [use.replace("_", "y")]) == "refused: y isn't defined above this line"
  expect answer(lines + ["loads = [1, 2] g", use.replace("_", "loads")])
    == "refused: loads has a problem on line 10"
}
