import ./helpers { answer, converted_balance, with_x }

// The ways to write a reading's value, its ± amount and their units.

test "a reading's unit can be written in the usual ways" {
  written = each("5 ± 0.1 g", "5g +- 0.1g", "5 g ± 0.1", "(5 ± 0.1) g", "5 g ± 2%", "5 g ± 2 %")
  expect answer(["m = {written}"]) == "5.00 ± 0.10 g"
  expect answer(["d = 8 ± 0.1 {each("g/cm^3", "g/cm³", "g·cm^-3")}"]) == "8.00 ± 0.10 g/cm^3"
  expect answer(["nominal = 100 g"]) == "100 ± 0 g"
}

test "an amount in % is relative if the value has some other unit" {
  expect answer(["d = 50 g ± 2%"]) == "50.0 ± 1.0 g"
  expect answer(["humidity = {each("45% ± 2%", "(45 ± 2) %")}"]) == "(45.0 ± 2.0) %"
}

test "rel makes any amount in % relative" {
  rel = each("% rel", " %\trel  # of the value", "%rel")
  expect answer(["c = 2 ± 0.1{rel}"]) == "2.0000 ± 0.0020"
  expect answer(["e = 50 g ± 2{rel}"]) == "50.0 ± 1.0 g"
  expect answer(["g = 45% ± 2{rel}"]) == "(45.00 ± 0.90) %"
  expect answer(["x = -200 ± 5{rel}"]) == "-200 ± 10"
  expect answer(["x = 1e300 ± 1e300{rel}"]).contains("the range")
}

test "rel is only a keyword after an amount in % that's outside brackets" {
  written = each("(2 ± 0.1) % rel", "2 ± 0.1 g rel", "2 ± 0.1% relative", "2 ± 0.1% rel g")
  expect answer(["x = {written}"]) == "refused: expected # before a remark"
  expect answer(["x = 2 ± 0.1 rel"]) == "2.00 ± 0.10 rel"
  expect answer(["x = {each("(45 ± 2) %rel", "45 %rel ± 2 %rel")}"]) == "(45.0 ± 2.0) %rel"
}

test "an amount in % is refused if the value has no unit, and the reason gives both meanings" {
  expect answer(["a = 12.3 ± 0.2 %"])
    == "refused: this % is ambiguous: write (12.3 ± 0.2) % for a percentage, "
      + "or 12.3 ± 0.2% rel for a relative uncertainty"
  expect answer(["b = {each("2 ± 0.1%", "-2+-0%")}"]).starts_with("refused: this % is ambiguous")
}

test "a mass's amount or d may be in another mass unit, and is shown in the value's" {
  expect answer(converted_balance[..1]) == "100.000120 ± 0.000050 g"
  expect answer(converted_balance[..each(2, 3)]) == "0.000000 ± 0.000029 g"
  expect answer(converted_balance[..4]) == "100.000340 ± 0.000097 g"
  expect answer(["big = 2 kg ± 3 g"]) == "2.0000 ± 0.0030 kg"
  expect with_x("2 kg ± 3 g", "x in g") == "2000.0 ± 3.0 g"
  expect answer(["m = 100 ± 0.1 mg"]) == "100.00 ± 0.10 mg"
  expect answer(["m = {each("1 kg ± 1e-299 ug", "1 ug (d=1e299 kg)")}"]).contains("the range")
}

test "no other amount or d is converted" {
  expect answer(["m = (5 g ± 1) mg"]) == "refused: the units differ: g and mg"
  expect answer(["x = 5 ppm ± 1 ppb"]) == "refused: the units differ: ppm and ppb"
  expect answer(["x = 5 g/s ± 1 mg/s"]) == "refused: the units differ: g/s and mg/s"
  expect answer(["x = 5 ppm (d=1 ppb)"]) == "refused: write d in the reading's own unit: ppm"
}

test "what an amount in % means doesn't depend on a sign or a tag, but does on brackets" {
  expect answer(["x = -50 g ± 2% (max)"]) == "-50.00 ± 0.58 g"
  expect answer(["x = 45 % ± 2% rel (k=2)"]) == "(45.00 ± 0.45) %"
  expect answer(["x = 45 %RH ± 2%"]) == "45.00 ± 0.90 %RH"
  expect answer(["x = (5 g ± 2) %"]) == "refused: the units differ: g and %"
}
