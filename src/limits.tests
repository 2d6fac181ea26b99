import ./helpers { converted_balance, is_ambiguous, is_pi_with_degrees, judged }

// Which limits a verdict accepts, and what unit each is taken to be in.

test "a limit's unit has to fit as it would in a difference" {
  lines: List<Str> = ["w = [12.1, 12.3, 12.5] %", "most = 13 %", "t = 1 ± 1 deg", "v = 1 ± 1 m/s"]
  expect judged(lines, "w within {each("13 %", "most")}") == "PASS: (12.30 ± 0.52) % (k=4.53)"
  expect is_ambiguous(judged(lines, each("w within 13", "5 within most")), "%")
  expect is_pi_with_degrees(judged(lines, "t within pi"))
  expect judged(lines, "v within 5") == "refused: the units differ: m/s and no unit"
  expect judged(lines, "t within 3") == "PASS: 1.0 ± 2.0 deg (k=2)"
}

test "a mass's limit may be in another mass unit" {
  expect judged(converted_balance, "error within 0.0005 g") == "PASS: 0.22 ± 0.27 mg (k=2.28)"
  expect judged(converted_balance + ["most = 0.48 mg"], "back within {each("0.48 mg", "most")}")
    == "UNDECIDED: 0.00022 ± 0.00027 g (k=2.28)"
  expect judged(["x = 0.3 ± 0.1 g"], "x within 500 mg") == "PASS: 0.30 ± 0.20 g (k=2)"
  expect judged(["x = 0.3 ± 0.1 g"], "x within 499.9 mg") == "UNDECIDED: 0.30 ± 0.20 g (k=2)"
}

test "no other limit is converted, and one that's converted still can't have doubt or a sign" {
  lines = converted_balance + ["creep = 3 ± 1 ppm", "rough = 5 ± 1"]
  expect judged(lines, "creep within 5000 ppb")
    == "refused: the units differ: ppm and ppb, so convert first, on a line such as y = x in ppm"
  expect judged(lines, "creep in ppb within 5 ppm") == "refused: the units differ: ppb and ppm"
  expect judged(lines, "back in mg within 1 mL") == "refused: the units differ: mg and mL"
  expect judged(lines, "creep in mg within {each("5", "5 g")}")
    .starts_with("refused: can't convert ppm to mg")

  formula = each("error", "back in mg")
  expect judged(lines, "{formula} within {each("ref", "rough")}")
    .starts_with("refused: a limit can't have")
  expect judged(lines, "{formula} within -1 kg").ends_with("it can't be negative")
}

test "in sets the unit that a verdict shows, and that of a limit with none" {
  in_mg = "PASS: 0.22 ± 0.27 mg (k=2.28)"
  expect judged(converted_balance, "back in mg within 0.5") == in_mg
  expect judged(converted_balance, "loads - zero - ref - drift in mg within 0.0005 g") == in_mg
  expect judged(converted_balance + ["most = 0.5"], "back in mg within most") == in_mg
  expect judged(converted_balance, "error / ref in ppm within 5 ppm")
    == "PASS: 2.2 ± 2.7 ppm (k=2.28)"
  expect judged(converted_balance, "error / ref in ppm within 4 ppm").starts_with("UNDECIDED")
  expect judged(converted_balance, "sd(loads) in mg within 0.208") == "PASS"
  expect judged(converted_balance, "sd(loads) in mg within 0.207") == "FAIL"
  expect judged(["x = 0.3 ± 0.1 g"], "x in mg within 500") == "PASS: 300 ± 200 mg (k=2)"
  expect judged(["v = 1 ± 1 m/s"], "v in m/s within 3") == "PASS: 1.0 ± 2.0 m/s (k=2)"
}

test "after in, a bare limit still isn't counted as parts of a whole, or pi as degrees" {
  lines: List<Str> = ["part = 0.123 ± 0.002", "half = 0.5", "t = 1 ± 1 deg"]
  parts = each("%", "ppm", "ppb")
  expect judged(lines, "part in {parts} within {each("0.5", "half")}")
    == "refused: {parts} with a bare number is ambiguous: "
      + "write the limit's unit too, as in within 5 {parts}"
  expect judged(lines, "part in {parts} within 0").starts_with("FAIL")
  expect is_pi_with_degrees(judged(lines, "t in deg within pi"))
}
