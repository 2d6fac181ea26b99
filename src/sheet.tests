import ./helpers { answer, is_ambiguous, is_pi_with_degrees, judged, with_x }

test "formulas use the readings above them" {
  expect answer(["gross = 10 ± 0.3", "Pan wiped.", "", "tare = 4 ± 0.4", "net = gross - tare"])
    == "6.00 ± 0.50"
}

test "a reading subtracted from itself is exactly zero, by any route" {
  readings: List<Str> = ["a = 100.0002 ± 0.0001", "b = 0.1 ± 0.03", "alias = a", "sum = a + b"]
  formula = each("a - a", "alias - a", "sum - b - a", "a / 3 * 3 - a", "a * b / b - a", "-a + a")
  expect answer(readings + ["zero = {formula}"]) == "0 ± 0"
}

test "so is any reading, however its name and the line are written" (value: i32, power: i8) {
  name = each("a", "Δt₁", "e3", "pi", "sqrt")
  formula = each("{name}-{name}", "{name}\t−  {name}", "({name}) - {name}  # a = 1")
  reading = "{name} = {value}e{power} ppm ± 1e{power}"
  expect answer([reading, "Check: zero={formula}"]) == "0 ± 0 ppm"
}

test "two results that share a reading remember it" {
  weighings: List<Str> = ["tare = 5 ± 1", "a = 20 ± 0.03", "b = 12 ± 0.04"]
  nets: List<Str> = ["net_a = a - tare", "net_b = b - tare"]
  expect answer(weighings + nets + ["gap = net_a - net_b"]) == "8.000 ± 0.050"
  expect answer(weighings + nets + ["both = net_a + net_b"]) == "22.0 ± 2.0"
}

test "digits that aren't shown still count later" {
  lines: List<Str> = ["a = 1.23456 ± 0.1449", "b = a / 3"]
  expect answer(lines) == "0.412 ± 0.048"
  expect answer(lines + ["c = b * 3000"]) == "1230 ± 140"
  expect answer(lines + ["d = b * 3 - a + 7"]) == "7 ± 0"
}

test "a name has to be defined once, above its use" {
  expect answer(["a = a + 1"]) == "refused: a isn't defined above this line"
  expect answer(["a = 1 ± 1", "a = 2 ± 1"]) == "refused: a is already defined on line 1"
  expect answer(["a = 1 ± 1", "a = 2 ± 1", "b = a"]) == "refused: a has a problem on line 2"
}

test "a reading in a note's remark isn't used" {
  remark = "Door opened  # rejected: m = 5.3 ± 0.1 g"
  expect answer([remark, "y = 2 * m"]) == "refused: m isn't defined above this line"
  expect answer([remark, "m = 5 ± 0.1 g", "y = 2 * m"]) == "10.00 ± 0.20 g"
}

test "a mistake spoils just the lines that use it" {
  lines: List<Str> = ["a = 2 ± 1", "b = 1 / (a - a)"]
  expect answer(lines) == "refused: this divides by zero"
  expect answer(lines + ["c = 0 * b"]) == "refused: b has a problem on line 2"
  expect answer(lines + ["c = a"]) == "2.0 ± 1.0"
}

test "a limit's unit has to fit as it would in a difference" {
  lines: List<Str> = ["w = [12.1, 12.3, 12.5] %", "most = 13 %", "t = 1 ± 1 deg", "v = 1 ± 1 m/s"]
  expect judged(lines, "w within {each("13 %", "most")}") == "PASS: (12.30 ± 0.52) % (k=4.53)"
  expect is_ambiguous(judged(lines, each("w within 13", "5 within most")), "%")
  expect is_pi_with_degrees(judged(lines, "t within pi"))
  expect judged(lines, "v within 5") == "refused: the units differ: m/s and no unit"
  expect judged(lines, "t within 3") == "PASS: 1.0 ± 2.0 deg (k=2)"
}

const converted: List<Str> = [
  "ref = 100.00012 g ± 0.10 mg (k=2)",
  "drift = 0 g ± 50 µg (max)",
  "zero = 0.0000 g (d=0.1 mg)",
  "loads = [100.0003, 100.0005, 100.0001, 100.0006, 100.0002] g (d=0.1 mg)",
  "error = loads - zero - ref - drift in mg",
  "back = error in g",
]

test "a mass's amount or d may be in another mass unit, and is shown in the value's" {
  expect answer(converted[..1]) == "100.000120 ± 0.000050 g"
  expect answer(converted[..each(2, 3)]) == "0.000000 ± 0.000029 g"
  expect answer(converted[..4]) == "100.000340 ± 0.000097 g"
  expect answer(["big = 2 kg ± 3 g"]) == "2.0000 ± 0.0030 kg"
  expect with_x("2 kg ± 3 g", "x in g") == "2000.0 ± 3.0 g"
  expect answer(["m = 100 ± 0.1 mg"]) == "100.00 ± 0.10 mg"
  expect answer(["m = {each("1 kg ± 1e-299 ug", "1 ug (d=1e299 kg)")}"]).contains("the range")
}

test "no other amount or d is converted" {
  expect answer(["m = (5 g ± 1) mg"]) == "refused: the units differ: g and mg"
  expect answer(["x = 5 ppm ± 1 ppb"]) == "refused: the units differ: ppm and ppb"
  expect answer(["x = 5 g/s ± 1 mg/s"]) == "refused: the units differ: g/s and mg/s"
  expect answer(["x = 5 ppm (d=1 ppb)"]) == "refused: write d in the reading's own unit: ppm"
}

// What a formula comes to, below a balance's error in mg and in g.
fn after_converting(formula: Str) -> Text {
  line = "y = {formula}"
  answer(converted + [line])
}

test "in converts a whole formula's mass, and later lines get the name in its new unit" {
  expect answer(converted[..5]) == "0.22 ± 0.12 mg"
  expect answer(converted) == "0.00022 ± 0.00012 g"
  expect after_converting("2 * error") == "0.44 ± 0.23 mg"
  expect after_converting("back - (loads - zero - ref - drift)") == "0 ± 0 g"
  expect after_converting("loads - 100 in mg") == "0.340 ± 0.097 mg"

  micrograms = each("ug", "\u{b5}g", "\u{3bc}g")
  expect after_converting("error in {micrograms}") == "220 ± 120 {micrograms}"
}

test "in converts a ratio to parts of a whole" {
  expect after_converting("{each("back", "error")} / ref in ppm") == "2.2 ± 1.2 ppm"
  expect after_converting("1 / ref * error in ppm") == "2.2 ± 1.2 ppm"
  expect with_x("0.123 ± 0.002", "x in %") == "(12.30 ± 0.20) %"
  expect with_x("3 ± 1 ppm", "x in ppb") == "3000 ± 1000 ppb"
  expect answer(["y = 0.5 in %"]) == "(50 ± 0) %"
}

test "any other unit converts only to itself, and the reason names both" {
  expect with_x("20 ± 1 s", "x in s") == "20.0 ± 1.0 s"
  expect with_x("20 ± 1 s", "x in ms").starts_with("refused: can't convert s to ms: ")
  expect with_x("0.123 ± 0.002", "x in mg").starts_with("refused: can't convert no unit to mg: ")
  target = each("ppm", "lb", "Mg", "g^2")
  expect after_converting("error in {target}")
    .starts_with("refused: can't convert mg to {target}: ")
}

test "in is still a unit and a name" {
  expect answer(["len = 5 ± 0.1 in"]) == "5.00 ± 0.10 in"
  expect judged(["len = 5 ± 0.1 in"], "len within 6 in") == "PASS: 5.00 ± 0.20 in (k=2)"
  expect answer(["in = 2", "y = in * 3"]) == "6 ± 0"
}

test "a conversion that takes a value or its doubt out of range is refused" {
  expect with_x(each("1e299 kg", "1 ± 1e299 kg"), "x in ug").contains("the range")
  expect with_x(each("1e-299 ug", "1 ± 1e-299 ug"), "x in kg").contains("the range")
}

test "a value with more digits than a product keeps still comes back exactly" {
  lines: List<Text> = [
    "m = 3 ± 0.1 g",
    "x = m * {each("0.9", "1.0001", "(3 / 7)")}^{each(100, 333)}",
    "there = x in {each("kg", "mg", "ug")}",
    "back = there in g",
    "y = back - x",
  ]
  expect answer(lines.map(line => line[..])) == "0 ± 0 g"
}

test "in sets the unit that a verdict shows, and that of a limit with none" {
  in_mg = "PASS: 0.22 ± 0.27 mg (k=2.28)"
  expect judged(converted, "back in mg within 0.5") == in_mg
  expect judged(converted, "loads - zero - ref - drift in mg within 0.0005 g") == in_mg
  expect judged(converted + ["most = 0.5"], "back in mg within most") == in_mg
  expect judged(converted, "error / ref in ppm within 5 ppm") == "PASS: 2.2 ± 2.7 ppm (k=2.28)"
  expect judged(converted, "error / ref in ppm within 4 ppm").starts_with("UNDECIDED")
  expect judged(converted, "sd(loads) in mg within 0.208") == "PASS"
  expect judged(converted, "sd(loads) in mg within 0.207") == "FAIL"
  expect judged(["x = 0.3 ± 0.1 g"], "x in mg within 500") == "PASS: 300 ± 200 mg (k=2)"
  expect judged(["v = 1 ± 1 m/s"], "v in m/s within 3") == "PASS: 1.0 ± 2.0 m/s (k=2)"
}

test "a mass's limit may be in another mass unit" {
  expect judged(converted, "error within 0.0005 g") == "PASS: 0.22 ± 0.27 mg (k=2.28)"
  expect judged(converted + ["most = 0.48 mg"], "back within {each("0.48 mg", "most")}")
    == "UNDECIDED: 0.00022 ± 0.00027 g (k=2.28)"
  expect judged(["x = 0.3 ± 0.1 g"], "x within 500 mg") == "PASS: 0.30 ± 0.20 g (k=2)"
  expect judged(["x = 0.3 ± 0.1 g"], "x within 499.9 mg") == "UNDECIDED: 0.30 ± 0.20 g (k=2)"
}

test "no other limit is converted, and one that's converted still can't have doubt or a sign" {
  lines = converted + ["creep = 3 ± 1 ppm", "rough = 5 ± 1"]
  expect judged(lines, "creep within 5000 ppb")
    == "refused: the units differ: ppm and ppb, so convert first, on a line such as y = x in ppm"
  expect judged(lines, "creep in ppb within 5 ppm") == "refused: the units differ: ppb and ppm"
  expect judged(lines, "back in mg within 1 mL") == "refused: the units differ: mg and mL"
  expect judged(lines, "creep in mg within {each("5", "5 g")}")
    .starts_with("refused: can't convert ppm to mg")

  formula = each("error", "back in mg")
  expect judged(lines, "{formula} within {each("ref", "rough")}")
    .starts_with("refused: a limit can't have")
  expect judged(lines, "{formula} within -1 kg").ends_with("it can't be negative")
}

test "after in, a bare limit still isn't counted as parts of a whole, or pi as degrees" {
  lines: List<Str> = ["part = 0.123 ± 0.002", "half = 0.5", "t = 1 ± 1 deg"]
  parts = each("%", "ppm", "ppb")
  expect judged(lines, "part in {parts} within {each("0.5", "half")}")
    == "refused: {parts} with a bare number is ambiguous: "
      + "write the limit's unit too, as in within 5 {parts}"
  expect judged(lines, "part in {parts} within 0").starts_with("FAIL")
  expect is_pi_with_degrees(judged(lines, "t in deg within pi"))
}

test "in doesn't change a word, even for a limit at the very end of what counts as equal" {
  lines: List<Str> = ["x = 0.3 ± 0.07 g"]
  (limit, word) = each(("0.43999999986", "PASS"), ("0.43999999985999999999", "UNDECIDED"))
  expect judged(lines, "x {each("", "in kg", "in mg", "in ug")} within {limit} g").starts_with(word)
}

test "the conversion that a refused sum suggests lets it be worked out" {
  (a, b) = each(("g", "mg"), ("ug", "µg"), ("%", "ppm"), ("mg/g", "ppm"), ("ppb", ""))
  lines: List<Text> = ["a = (1 ± 1) {a}", "b = (1 ± 1) {b}"]
  reason = answer([lines[0], lines[1], "sum = a + b"])
  (_, some(hint)) = reason.cut_text("such as y = x ") else panic("no hint")
  expect answer([lines[0], lines[1], "c = a {hint}", "d = b {hint}", "sum = c + d"]).contains(" ± ")
}
