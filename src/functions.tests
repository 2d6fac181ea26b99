import ./helpers { answer, with_x }

test "powers and functions carry doubt by their slopes" {
  expect with_x("-3 ± 0.1", "x^2") == "9.00 ± 0.60"
  expect with_x("-3 ± 0.1", "x^2 - x * x") == "0 ± 0"
  expect with_x("-3 ± 0.1", "abs(x) + x") == "0 ± 0"
  expect with_x("4 ± 0.2", "sqrt(x)") == "2.000 ± 0.050"
  expect with_x("3 ± 0.1", "2^x") == "8.00 ± 0.55"
  expect with_x("0 ± 0.1", "x^1 + sqrt(0) + abs(0)") == "0.00 ± 0.10"
  expect with_x("2 ± 0.01", "pi * x^2") == "12.57 ± 0.13"
  expect answer(["pi = 3", "y = pi"]) == "3 ± 0"
}

test "a mean of independent readings is surer than any of them, but a repeated one isn't" {
  readings: List<Str> = ["a = 1 ± 0.2", "b = 2 ± 0.2", "c = 3 ± 0.2", "d = 5 ± 0.2"]
  expect answer(readings + ["m = mean(a, b, c, d)"]) == "2.75 ± 0.10"
  expect answer(readings + ["m = mean(a, a, a, a)"]) == "1.00 ± 0.20"
}

test "a mean still ignores scatter" {
  expect answer(["a = 100.1 ± 0.001", "b = 100.9 ± 0.001", "y = mean(a, b)"])
    == "100.50000 ± 0.00071"
}

test "a function is refused where it has no value or no slope" {
  expect with_x("-1 ± 1", each("sqrt(x)", "x^1.5")).starts_with("refused: a negative number")
  expect with_x("0 ± 1", each("ln(x)", "log10(x - 1)")).starts_with("refused: only a positive")
  expect with_x("0 ± 1", each("sqrt(x)", "abs(x)", "(-2)^x", "0^x"))
    .starts_with("refused: this has no")
  expect with_x("0 ± 1", each("x^-1", "x^-0.5", "tan(pi / 2 + x)"))
    == "refused: this divides by zero"
  expect with_x("900 ± 1", each("exp(x)", "exp(-x)", "9^x", "x^-200.5")).contains("the range")
  expect with_x("1e20 ± 1", "sin(x)") == "refused: this angle is too large to be accurate"
  expect with_x("1 ± 1", "sqrt(x, x)") == "refused: sqrt takes just one value"
  expect with_x("1 ± 1", "x(2)") == "refused: there's no function called x"
}
