import ./helpers { balance, weight_and_drift }

fn report_on(lines: [Str]) -> Text { text("trial.txt", Sheet.new(lines.join("\n"))) }

test "the report keeps the notes, rounds each value and says what to improve" {
  report = report_on([
    "Doors shut.",
    "Full: gross = 10.12345 +- 0.0301 g  # steady",
    "tare = 4 ± 0.04 g",
    "net = gross - tare",
    "check = net - net",
    "ratio = net / check",
    "",
  ])
  expect report == """
    Report on trial.txt

    net = 6.123 ± 0.050 g
    Most worth improving: tare. Halving its doubt cuts the total by 28%.
    1 line couldn't be worked out.

    ------------------------------------------------------------------------

    Doors shut.
    Full: gross = 10.123 ± 0.030 g  # steady
    tare = 4.000 ± 0.040 g
    net = gross - tare
        = 6.123 ± 0.050 g
           64% from tare
           36% from gross
        Most worth improving: tare. Halving its doubt cuts the total by 28%.
    check = net - net
        = 0 ± 0 g
    ratio = net / check
        Not worked out: this divides by zero.

    """
}

test "minor readings are listed together, unless there's just one" {
  readings: List<Str> = ["a = 1 ± 1", "b = 1 ± 0.06", "c = 1 ± 0.06"]
  expect report_on(readings + ["y = a + b + c"]).contains("99% from a\n        1% from 2 minor")
  expect report_on(readings + ["y = a + b"]).contains("<1% from b\n")
}

test "a notebook with nothing to improve says so" {
  expect report_on([each("", "a = 1 ± 1", "y = 2 + 2")]).contains("No result has an uncertainty")
}

test "it doesn't if a verdict has doubt or a result is marked, and nothing takes its place" {
  report = report_on([
    "ref = 100.00012 ± 0.00010 g (k=2)",
    "loads = [100.0003, 100.0005, 100.0001, 100.0006, 100.0002] g (d=0.0001)",
    "ok = loads - ref within 0.0005 g",
  ])
  expect report.starts_with(
    "Report on trial.txt\n\nVerdicts: 1 passed, 0 failed, 0 undecided.\n\n-"
  )
  expect report_on(["a = 0 ± 1", "w = a^2"]).cut('-').0.trim() == "Report on trial.txt"
  expect report_on(["a = 1 ± 1", "z = a - a"]).contains("No result has an uncertainty to reduce")
}

test "a zero that comes from a flat spot has a warning" {
  expect report_on(["x = 0 ± 1", "y = x^2"]).contains("= 0 ± 0\n    Careful: ")
}

test "an ambiguous correction gets no number and no advice, and nor does what uses it" {
  report = report_on(weight_and_drift + ["corrected = m * (1 + drift)", "twice = 2 * corrected"])
  expect report.contains("\n2 lines couldn't be worked out.\n")
  expect report.contains("(1 + drift)\n    Not worked out: ppm with a bare number is ambiguous")
  expect report.ends_with("2 * corrected\n    Not worked out: corrected has a problem on line 3.\n")
  expect not report.contains("    = ") and not report.contains("Most worth improving")
}

test "a correction whose ppm are converted blames the weighing" {
  lines: List<Str> = ["per_ppm = 1e-6 ppm^-1", "corrected = m * (1 + drift * per_ppm)"]
  expect report_on(weight_and_drift + lines).contains("""
    = 100.00030 ± 0.00022 g
           80% from m
           20% from drift
        Most worth improving: m.
    """)
}

test "100% is said of all of a result's doubt, and of nothing less" {
  names = List.filled_by(300, at => "r{at}")
  readings = names.map(name => "{name} = 1 ± 0.3\n").join("")
  expect report_on([readings, "y = mean({names.join(", ")})"]).contains("100% from 300 minor")
  expect report_on(["a = 1 ± 1", "b = 1 ± 1e-9", "y = a + b"]).contains(">99% from a\n")
}

test "a series is kept as it's written, with its value and its scatter beneath" {
  raw = "Five: raw = [100.0003, 100.0005, 100.0001, 100.0006, 100.0002] g  # steady"
  expect report_on([raw])
    .ends_with("\n{raw}\n    = 100.000340 ± 0.000093 g\n    5 values, s = 0.00021 g\n")
}

test "s has two significant digits at any size" {
  (values, shown) = each(
    ("[100.0003, 100.0005, 100.0001] g", "0.00020 g"),
    ("[-0.125, 0, 0.125] %", "0.13 %"),
    ("[5, 5, 5] g (d=1)", "0 g"),
    ("[-996, 0, 996]", "1000"),
    ("[1e-7, 2e-7, 3e-7] g", "1.0e-7 g"),
    ("[0, 25e20, 5e21]", "2.5e21"),
  )
  expect report_on(["m = {values}"]).ends_with("\n    3 values, s = {shown}\n")
}

test "a tagged reading is kept as it's written, with its value beneath" {
  ref = "ref = 100.00012 +- 0.00010 g (k=2)  # certificate"
  expect report_on([ref]).ends_with("\n{ref}\n    = 100.000120 ± 0.000050 g\n")
  expect report_on(["a = [1, 2]", "b = 7 (like a)"]).ends_with("(like a)\n    = 7.00 ± 0.71\n")
}

test "the report leads with a result, then counts the verdicts, and gives each its budget" {
  verdicts: List<Str> = ["ok = error within 0.0005 g", "tight = error within 0.00048 g"]
  report = report_on(balance + verdicts)
  expect report.starts_with("""
    Report on trial.txt

    error = 0.00022 ± 0.00012 g
    Most worth improving: loads. Halving its doubt cuts the total by 31%.
    Verdicts: 1 passed, 0 failed, 1 undecided.
    Undecided: tight.

    ---
    """)
  expect report.contains("""
    ok = error within 0.0005 g
        PASS: 0.00022 ± 0.00027 g (k=2.28)
           69% from loads
           18% from ref
            6% from drift
            6% from zero
        Most worth improving: loads. Halving its doubt cuts the total by 31%.
    tight = error within 0.00048 g
        UNDECIDED: 0.00022 ± 0.00027 g (k=2.28)
    """)
}

test "every verdict that didn't pass is named, and a refused one is only counted as refused" {
  report = report_on([
    "x = 1 ± 1",
    "a = 2 within 1",
    "b = x within 1",
    "c = x within 9",
    "d = x + 9 within 1",
    "e = x within -1",
  ])
  expect report.contains("""
    Report on trial.txt

    Verdicts: 1 passed, 2 failed, 1 undecided.
    Failed: a, d.
    Undecided: b.
    1 line couldn't be worked out.
    """)
  expect report.contains("\na = 2 within 1\n    FAIL\nb = ")
}

const example: Str = embed "../examples/balance.txt"

test "all of the example notebook is worked out" {
  expect report_on([example]).contains("2 passed, 1 failed, 0 undecided.\nFailed: even.\n\n---")
  expect report_on([example]).contains("\nrelative_error = 2.2 ± 1.2 ppm\n")
}

table Formula | written: Str {
  reading     | "1 ± 1"
  exact       | "2 + 2"
  canceled    | "x - x"
  doubtful    | "2 * x"
  flat        | "x^2"
  peaked      | "x * (1 - x) - x"
  refused     | "1 / x"
}

type Formulas = List<(Formula, Bool)> where it.size <= 4

test "the head says there's nothing to reduce just if no advice or warning is below it" (
  formulas: Formulas,
) {
  var notebook = "x = 0 ± 1"
  for at, (formula, is_judged) in formulas {
    notebook.add("\nv{at} = {formula.written}{if is_judged { " within 3" } else { "" }}")
  }

  (head, some(body)) = report_on([notebook]).cut_text("---\n") else panic("the report has no rule")
  has_doubt = body.contains("Most worth improving") or body.contains("Careful")
  expect head.contains("No result has an uncertainty") == not has_doubt
}
