import ./helpers { answer, balance, is_ambiguous, is_pi_with_degrees, judged, with_x }

test "formulas use the readings above them" {
  expect answer(["gross = 10 ± 0.3", "Pan wiped.", "", "tare = 4 ± 0.4", "net = gross - tare"])
    == "6.00 ± 0.50"
}

test "a reading subtracted from itself is exactly zero, by any route" {
  readings: List<Str> = ["a = 100.0002 ± 0.0001", "b = 0.1 ± 0.03", "alias = a", "sum = a + b"]
  formula = each("a - a", "alias - a", "sum - b - a", "a / 3 * 3 - a", "a * b / b - a", "-a + a")
  expect answer(readings + ["zero = {formula}"]) == "0 ± 0"
}

test "so is any reading, however its name and the line are written" (value: i32, power: i8) {
  name = each("a", "Δt₁", "e3", "pi", "sqrt")
  formula = each("{name}-{name}", "{name}\t−  {name}", "({name}) - {name}  # a = 1")
  reading = "{name} = {value}e{power} ppm ± 1e{power}"
  expect answer([reading, "Check: zero={formula}"]) == "0 ± 0 ppm"
}

test "two results that share a reading remember it" {
  weighings: List<Str> = ["tare = 5 ± 1", "a = 20 ± 0.03", "b = 12 ± 0.04"]
  nets: List<Str> = ["net_a = a - tare", "net_b = b - tare"]
  expect answer(weighings + nets + ["gap = net_a - net_b"]) == "8.000 ± 0.050"
  expect answer(weighings + nets + ["both = net_a + net_b"]) == "22.0 ± 2.0"
}

test "digits that aren't shown still count later" {
  lines: List<Str> = ["a = 1.23456 ± 0.1449", "b = a / 3"]
  expect answer(lines) == "0.412 ± 0.048"
  expect answer(lines + ["c = b * 3000"]) == "1230 ± 140"
  expect answer(lines + ["d = b * 3 - a + 7"]) == "7 ± 0"
}

test "a name has to be defined once, above its use" {
  expect answer(["a = a + 1"]) == "refused: a isn't defined above this line"
  expect answer(["a = 1 ± 1", "a = 2 ± 1"]) == "refused: a is already defined on line 1"
  expect answer(["a = 1 ± 1", "a = 2 ± 1", "b = a"]) == "refused: a has a problem on line 2"
}

test "a reading in a note's remark isn't used" {
  remark = "Door opened  # rejected: m = 5.3 ± 0.1 g"
  expect answer([remark, "y = 2 * m"]) == "refused: m isn't defined above this line"
  expect answer([remark, "m = 5 ± 0.1 g", "y = 2 * m"]) == "10.00 ± 0.20 g"
}

test "a mistake spoils just the lines that use it" {
  lines: List<Str> = ["a = 2 ± 1", "b = 1 / (a - a)"]
  expect answer(lines) == "refused: this divides by zero"
  expect answer(lines + ["c = 0 * b"]) == "refused: b has a problem on line 2"
  expect answer(lines + ["c = a"]) == "2.0 ± 1.0"
}

const same = "same = [5.000, 5.000, 5.000] g (d=0.001 g)"
const raw = "raw = [100.0003, 100.0005, 100.0001, 100.0006, 100.0002] g"

test "a series is one reading, whose doubt comes from its scatter" {
  expect answer([raw]) == "100.000340 ± 0.000093 g"
  expect answer([raw, "zero = raw - raw"]) == "0 ± 0 g"
  expect answer([raw, "y = mean(raw, raw)"]) == "100.000340 ± 0.000093 g"
  expect answer(["fine = [1000000000.0000001, 1000000000.0000003]"])
    == "1000000000.00000020 ± 0.00000010"
  expect answer(["w = [12.1, 12.3, 12.5] %"]) == "(12.30 ± 0.12) %"
}

test "a series whose values agree isn't taken for exact" {
  expect answer(["m = [5.0, 5.00] g"]).starts_with("refused: these values all agree")
  expect answer([same]) == "5.00000 ± 0.00029 g"
  expect answer(["m = {each("[1e-300, 1.000001e-300]", "[1, 1] (d=1.5e-301)")}"])
    .contains("the range")
}

test "a tag says how a reading's uncertainty is found" {
  expect answer(["ref = 100.00012 ± 0.00010 g (k=2)"]) == "100.000120 ± 0.000050 g"
  expect answer(["drift = 0 ± 0.00005 g (max)"]) == "0.000000 ± 0.000029 g"
  expect answer(["zero = 0.0000 g (d=0.0001)"]) == "0.000000 ± 0.000029 g"
  expect answer(["r = 50 g ± 2% (k=2)"]) == "50.00 ± 0.50 g"
  expect answer(["again = (12.30 ± 0.52) % (k=4.53)"]) == "(12.30 ± 0.11) %"
  expect answer(["w = 12.3 % (d=0.1{each("", " %")})"]) == "(12.300 ± 0.029) %"
  expect answer(["{raw} (d=0.0001)"]) == "100.000340 ± 0.000097 g"
  expect answer(["x = 5 ± 1 max"]) == "5.0 ± 1.0 max"
}

test "a doubt that a tag takes out of range is refused, and isn't taken for none" {
  written = each("5 ± 1e-300 (k=1e300)", "5 ± 1e300 (k=1e-300)", "5 (d=1.5e-301)")
  expect answer(["x = {written}"]).contains("the range")
}

test "readings with the same tag are still separate sources" {
  expect answer(["a = 1 (d=1)", "b = 1 (d=1)", "y = a - b"]) == "0.00 ± 0.41"
}

const single_weighings: List<Str> = ["one = 50.0012 g (like loads)", "two = 50.0001 g (like loads)"]

test "a single weighing has the scatter and the step of its series, and is its own source" {
  expect answer(balance) == "0.00022 ± 0.00012 g"
  expect answer([same, "small = 2.000 g (like same)"]) == "2.00000 ± 0.00029 g"
  expect answer(balance + single_weighings[..1]) == "50.00120 ± 0.00021 g"
  expect answer(balance + single_weighings + ["gap = one - two"]) == "0.00110 ± 0.00030 g"
  expect answer(["pair = [1, 2]", "y = 7 (like pair)"]) == "7.00 ± 0.71"
}

test "a single weighing has to be in its series' unit" {
  expect answer(balance + ["y = 5 {each("mg", "")} (like loads)"])
    == "refused: write this value in the same unit as loads: g"
}

test "sd gives a series' s, without its step and with no doubt" {
  expect answer(balance + ["s = sd(loads)"]) == "0.000207364413533277 ± 0.000000000000000000 g"
  expect answer([same, "s = sd(same)"]) == "0 ± 0 g"
  expect answer(["w = [12.1, 12.4, 12.7] %", "most = 0.3 %", "y = sd(w) - most"]) == "(0 ± 0) %"
  expect answer(["within = 2", "sd = 3", "y = within * sd"]) == "6 ± 0"
}

test "sd and like take only a series' own name" {
  lines = balance + single_weighings + ["alias = loads", "broken = [1]"]
  use = each("y = sd(_)", "y = 5 g (like _)")
  name = each("ref", "error", "one", "alias")
  expect answer(lines + [use.replace("_", name)])
    .starts_with("refused: {name} isn't a series: write")
  expect answer(lines + [use.replace("_", "broken")]) == "refused: broken has a problem on line 9"
  expect answer(lines + [use.replace("_", "y")]) == "refused: y isn't defined above this line"
  expect answer(lines + ["loads = [1, 2] g", use.replace("_", "loads")])
    == "refused: loads has a problem on line 10"
}

test "a verdict has the value and its expanded uncertainty" {
  expect judged([raw], "raw - 100 within 0.001 g") == "PASS: 0.00034 ± 0.00027 g (k=2.87)"
  expect judged(balance, "error within 0.0005 g") == "PASS: 0.00022 ± 0.00027 g (k=2.28)"
  expect judged(balance, "error within 0.00048 g") == "UNDECIDED: 0.00022 ± 0.00027 g (k=2.28)"
  expect judged(["pair = [1, 2]"], "pair within 8") == "UNDECIDED: 1.5 ± 7.0 (k=13.97)"
}

test "a verdict is judged before it's rounded" {
  (limit, word) =
    each(("0.5", "PASS"), ("0.4999", "UNDECIDED"), ("0.1", "UNDECIDED"), ("0.0999", "FAIL"))
  expect judged(["x = -0.3 ± 0.1"], "x within {limit}") == "{word}: -0.30 ± 0.20 (k=2)"
  expect judged(["y = 0.304 ± 0.1"], "y within 0.5") == "UNDECIDED: 0.30 ± 0.20 (k=2)"
}

test "a verdict with no doubt is just a word" {
  expect judged([raw], "sd(raw) within 0.000208 g") == "PASS"
  expect judged([raw], "sd(raw) within 0.000207 g") == "FAIL"
  expect judged(["m = [1.0001, 1.0004, 1.0007] g"], "sd(m) within 0.0003 g") == "PASS"
  expect judged([raw], "raw - raw within 0") == "PASS"
}

test "weighings that are like one series rest on one s, and those like two series don't" {
  expect judged(balance + single_weighings, "one - two within 0.0002 g")
    == "FAIL: 0.00110 ± 0.00085 g (k=2.87)"

  lines: List<Str> = [
    "a = [1, 2]", "b = [1, 2]", "x = 0 (like a)", "y = 0 (like a)", "z = 0 (like b)",
  ]
  expect judged(lines, "{each("x - y", "a - x")} within 1").ends_with("(k=13.97)")
  expect judged(lines, "{each("x - z", "a - b")} within 1").ends_with("(k=4.53)")
  expect judged([same], "same within 6").ends_with("(k=2)")
}

test "a limit's unit has to fit as it would in a difference" {
  lines: List<Str> = ["w = [12.1, 12.3, 12.5] %", "most = 13 %", "t = 1 ± 1 deg", "v = 1 ± 1 m/s"]
  expect judged(lines, "w within {each("13 %", "most")}") == "PASS: (12.30 ± 0.52) % (k=4.53)"
  expect is_ambiguous(judged(lines, each("w within 13", "5 within most")), "%")
  expect is_pi_with_degrees(judged(lines, "t within pi"))
  expect judged(lines, "v within 5") == "refused: the units differ: m/s and no unit"
  expect judged(lines, "t within 3") == "PASS: 1.0 ± 2.0 deg (k=2)"
}

test "a verdict can't be used in a formula, or as a limit" {
  use = each("ok + 1", "ok - ok", "0 * ok", "ok within 1", "1 within ok")
  expect answer(["ok = 1 within 2", "y = {use}"])
    == "refused: ok is a verdict, so it has no value to use"
}

const converted: List<Str> = [
  "ref = 100.00012 g ± 0.10 mg (k=2)",
  "drift = 0 g ± 50 µg (max)",
  "zero = 0.0000 g (d=0.1 mg)",
  "loads = [100.0003, 100.0005, 100.0001, 100.0006, 100.0002] g (d=0.1 mg)",
  "error = loads - zero - ref - drift in mg",
  "back = error in g",
]

test "a mass's amount or d may be in another mass unit, and is shown in the value's" {
  expect answer(converted[..1]) == "100.000120 ± 0.000050 g"
  expect answer(converted[..each(2, 3)]) == "0.000000 ± 0.000029 g"
  expect answer(converted[..4]) == "100.000340 ± 0.000097 g"
  expect answer(["big = 2 kg ± 3 g"]) == "2.0000 ± 0.0030 kg"
  expect with_x("2 kg ± 3 g", "x in g") == "2000.0 ± 3.0 g"
  expect answer(["m = 100 ± 0.1 mg"]) == "100.00 ± 0.10 mg"
  expect answer(["m = {each("1 kg ± 1e-299 ug", "1 ug (d=1e299 kg)")}"]).contains("the range")
}

test "no other amount or d is converted" {
  expect answer(["m = (5 g ± 1) mg"]) == "refused: the units differ: g and mg"
  expect answer(["x = 5 ppm ± 1 ppb"]) == "refused: the units differ: ppm and ppb"
  expect answer(["x = 5 g/s ± 1 mg/s"]) == "refused: the units differ: g/s and mg/s"
  expect answer(["x = 5 ppm (d=1 ppb)"]) == "refused: write d in the reading's own unit: ppm"
}

// What a formula comes to, below a balance's error in mg and in g.
fn after_converting(formula: Str) -> Text {
  line = "y = {formula}"
  answer(converted + [line])
}

test "in converts a whole formula's mass, and later lines get the name in its new unit" {
  expect answer(converted[..5]) == "0.22 ± 0.12 mg"
  expect answer(converted) == "0.00022 ± 0.00012 g"
  expect after_converting("2 * error") == "0.44 ± 0.23 mg"
  expect after_converting("back - (loads - zero - ref - drift)") == "0 ± 0 g"
  expect after_converting("loads - 100 in mg") == "0.340 ± 0.097 mg"

  micrograms = each("ug", "\u{b5}g", "\u{3bc}g")
  expect after_converting("error in {micrograms}") == "220 ± 120 {micrograms}"
}

test "in converts a ratio to parts of a whole" {
  expect after_converting("{each("back", "error")} / ref in ppm") == "2.2 ± 1.2 ppm"
  expect after_converting("1 / ref * error in ppm") == "2.2 ± 1.2 ppm"
  expect with_x("0.123 ± 0.002", "x in %") == "(12.30 ± 0.20) %"
  expect with_x("3 ± 1 ppm", "x in ppb") == "3000 ± 1000 ppb"
  expect answer(["y = 0.5 in %"]) == "(50 ± 0) %"
}

test "any other unit converts only to itself, and the reason names both" {
  expect with_x("20 ± 1 s", "x in s") == "20.0 ± 1.0 s"
  expect with_x("20 ± 1 s", "x in ms").starts_with("refused: can't convert s to ms: ")
  expect with_x("0.123 ± 0.002", "x in mg").starts_with("refused: can't convert no unit to mg: ")
  target = each("ppm", "lb", "Mg", "g^2")
  expect after_converting("error in {target}")
    .starts_with("refused: can't convert mg to {target}: ")
}

test "in is still a unit and a name" {
  expect answer(["len = 5 ± 0.1 in"]) == "5.00 ± 0.10 in"
  expect judged(["len = 5 ± 0.1 in"], "len within 6 in") == "PASS: 5.00 ± 0.20 in (k=2)"
  expect answer(["in = 2", "y = in * 3"]) == "6 ± 0"
}

test "a conversion that takes a value or its doubt out of range is refused" {
  expect with_x(each("1e299 kg", "1 ± 1e299 kg"), "x in ug").contains("the range")
  expect with_x(each("1e-299 ug", "1 ± 1e-299 ug"), "x in kg").contains("the range")
}

test "a value with more digits than a product keeps still comes back exactly" {
  lines: List<Text> = [
    "m = 3 ± 0.1 g",
    "x = m * {each("0.9", "1.0001", "(3 / 7)")}^{each(100, 333)}",
    "there = x in {each("kg", "mg", "ug")}",
    "back = there in g",
    "y = back - x",
  ]
  expect answer(lines.map(line => line[..])) == "0 ± 0 g"
}

test "in sets the unit that a verdict shows, and that of a limit with none" {
  in_mg = "PASS: 0.22 ± 0.27 mg (k=2.28)"
  expect judged(converted, "back in mg within 0.5") == in_mg
  expect judged(converted, "loads - zero - ref - drift in mg within 0.0005 g") == in_mg
  expect judged(converted + ["most = 0.5"], "back in mg within most") == in_mg
  expect judged(converted, "error / ref in ppm within 5 ppm") == "PASS: 2.2 ± 2.7 ppm (k=2.28)"
  expect judged(converted, "error / ref in ppm within 4 ppm").starts_with("UNDECIDED")
  expect judged(converted, "sd(loads) in mg within 0.208") == "PASS"
  expect judged(converted, "sd(loads) in mg within 0.207") == "FAIL"
  expect judged(["x = 0.3 ± 0.1 g"], "x in mg within 500") == "PASS: 300 ± 200 mg (k=2)"
  expect judged(["v = 1 ± 1 m/s"], "v in m/s within 3") == "PASS: 1.0 ± 2.0 m/s (k=2)"
}

test "a mass's limit may be in another mass unit" {
  expect judged(converted, "error within 0.0005 g") == "PASS: 0.22 ± 0.27 mg (k=2.28)"
  expect judged(converted + ["most = 0.48 mg"], "back within {each("0.48 mg", "most")}")
    == "UNDECIDED: 0.00022 ± 0.00027 g (k=2.28)"
  expect judged(["x = 0.3 ± 0.1 g"], "x within 500 mg") == "PASS: 0.30 ± 0.20 g (k=2)"
  expect judged(["x = 0.3 ± 0.1 g"], "x within 499.9 mg") == "UNDECIDED: 0.30 ± 0.20 g (k=2)"
}

test "no other limit is converted, and one that's converted still can't have doubt or a sign" {
  lines = converted + ["creep = 3 ± 1 ppm", "rough = 5 ± 1"]
  expect judged(lines, "creep within 5000 ppb")
    == "refused: the units differ: ppm and ppb, so convert first, on a line such as y = x in ppm"
  expect judged(lines, "creep in ppb within 5 ppm") == "refused: the units differ: ppb and ppm"
  expect judged(lines, "back in mg within 1 mL") == "refused: the units differ: mg and mL"
  expect judged(lines, "creep in mg within {each("5", "5 g")}")
    .starts_with("refused: can't convert ppm to mg")

  formula = each("error", "back in mg")
  expect judged(lines, "{formula} within {each("ref", "rough")}")
    .starts_with("refused: a limit can't have")
  expect judged(lines, "{formula} within -1 kg").ends_with("it can't be negative")
}

test "after in, a bare limit still isn't counted as parts of a whole, or pi as degrees" {
  lines: List<Str> = ["part = 0.123 ± 0.002", "half = 0.5", "t = 1 ± 1 deg"]
  parts = each("%", "ppm", "ppb")
  expect judged(lines, "part in {parts} within {each("0.5", "half")}")
    == "refused: {parts} with a bare number is ambiguous: "
      + "write the limit's unit too, as in within 5 {parts}"
  expect judged(lines, "part in {parts} within 0").starts_with("FAIL")
  expect is_pi_with_degrees(judged(lines, "t in deg within pi"))
}

test "in doesn't change a word, even for a limit at the very end of what counts as equal" {
  lines: List<Str> = ["x = 0.3 ± 0.07 g"]
  (limit, word) = each(("0.43999999986", "PASS"), ("0.43999999985999999999", "UNDECIDED"))
  expect judged(lines, "x {each("", "in kg", "in mg", "in ug")} within {limit} g").starts_with(word)
}

test "the conversion that a refused sum suggests lets it be worked out" {
  (a, b) = each(("g", "mg"), ("ug", "µg"), ("%", "ppm"), ("mg/g", "ppm"), ("ppb", ""))
  lines: List<Text> = ["a = (1 ± 1) {a}", "b = (1 ± 1) {b}"]
  reason = answer([lines[0], lines[1], "sum = a + b"])
  (_, some(hint)) = reason.cut_text("such as y = x ") else panic("no hint")
  expect answer([lines[0], lines[1], "c = a {hint}", "d = b {hint}", "sum = c + d"]).contains(" ± ")
}
