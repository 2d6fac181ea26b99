fn report_on(lines: [Str]) -> Text { text("trial.txt", Sheet.new(lines.join("\n"))) }

test "the report keeps the notes, rounds each value and says what to improve" {
  report = report_on([
    "Doors shut.",
    "Full: gross = 10.12345 +- 0.0301 g  # steady",
    "tare = 4 ± 0.04 g",
    "net = gross - tare",
    "check = net - net",
    "ratio = net / check",
    "",
  ])
  expect report == """
    Report on trial.txt

    net = 6.123 ± 0.050 g
    Most worth improving: tare. Halving its doubt cuts the total by 28%.
    1 line couldn't be worked out.

    ------------------------------------------------------------------------

    Doors shut.
    Full: gross = 10.123 ± 0.030 g  # steady
    tare = 4.000 ± 0.040 g
    net = gross - tare
        = 6.123 ± 0.050 g
           64% from tare
           36% from gross
        Most worth improving: tare. Halving its doubt cuts the total by 28%.
    check = net - net
        = 0 ± 0 g
    ratio = net / check
        Not worked out: this divides by zero.

    """
}

test "minor readings are listed together, unless there's just one" {
  readings: List<Str> = ["a = 1 ± 1", "b = 1 ± 0.06", "c = 1 ± 0.06"]
  expect report_on(readings + ["y = a + b + c"]).contains("99% from a\n        1% from 2 minor")
  expect report_on(readings + ["y = a + b"]).contains("<1% from b\n")
}

test "a notebook with nothing to improve says so" {
  expect report_on([each("", "a = 1 ± 1", "y = 2 + 2")]).contains("No result has an uncertainty")
}

test "a zero that comes from a flat spot has a warning" {
  expect report_on(["x = 0 ± 1", "y = x^2"]).contains("= 0 ± 0\n    Careful: ")
}
