import ./helpers { answer, balance, raw, same, single_weighings }

test "a tag says how a reading's uncertainty is found" {
  expect answer(["ref = 100.00012 ± 0.00010 g (k=2)"]) == "100.000120 ± 0.000050 g"
  expect answer(["drift = 0 ± 0.00005 g (max)"]) == "0.000000 ± 0.000029 g"
  expect answer(["zero = 0.0000 g (d=0.0001)"]) == "0.000000 ± 0.000029 g"
  expect answer(["r = 50 g ± 2% (k=2)"]) == "50.00 ± 0.50 g"
  expect answer(["again = (12.30 ± 0.52) % (k=4.53)"]) == "(12.30 ± 0.11) %"
  expect answer(["w = 12.3 % (d=0.1{each("", " %")})"]) == "(12.300 ± 0.029) %"
  expect answer(["{raw} (d=0.0001)"]) == "100.000340 ± 0.000097 g"
  expect answer(["x = 5 ± 1 max"]) == "5.0 ± 1.0 max"
}

test "a doubt that a tag takes out of range is refused, and isn't taken for none" {
  written = each("5 ± 1e-300 (k=1e300)", "5 ± 1e300 (k=1e-300)", "5 (d=1.5e-301)")
  expect answer(["x = {written}"]).contains("the range")
}

test "readings with the same tag are still separate sources" {
  expect answer(["a = 1 (d=1)", "b = 1 (d=1)", "y = a - b"]) == "0.00 ± 0.41"
}

test "a single weighing has the scatter and the step of its series, and is its own source" {
  expect answer(balance) == "0.00022 ± 0.00012 g"
  expect answer([same, "small = 2.000 g (like same)"]) == "2.00000 ± 0.00029 g"
  expect answer(balance + single_weighings[..1]) == "50.00120 ± 0.00021 g"
  expect answer(balance + single_weighings + ["gap = one - two"]) == "0.00110 ± 0.00030 g"
  expect answer(["pair = [1, 2]", "y = 7 (like pair)"]) == "7.00 ± 0.71"
}

test "a single weighing has to be in its series' unit" {
  expect answer(balance + ["y = 5 {each("mg", "")} (like loads)"])
    == "refused: write this value in the same unit as loads: g"
}
