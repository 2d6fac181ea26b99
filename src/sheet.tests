// Names, and how readings and refusals reach the lines below them.
import ./helpers { answer }

test "formulas use the readings above them" {
  expect answer(["gross = 10 ± 0.3", "Pan wiped.", "", "tare = 4 ± 0.4", "net = gross - tare"])
    == "6.00 ± 0.50"
}

test "a reading subtracted from itself is exactly zero, by any route" {
  readings: List<Str> = ["a = 100.0002 ± 0.0001", "b = 0.1 ± 0.03", "alias = a", "sum = a + b"]
  formula = each("a - a", "alias - a", "sum - b - a", "a / 3 * 3 - a", "a * b / b - a", "-a + a")
  expect answer(readings + ["zero = {formula}"]) == "0 ± 0"
}

test "so is any reading, however its name and the line are written" (value: i32, power: i8) {
  name = each("a", "Δt₁", "e3", "pi", "sqrt")
  formula = each("{name}-{name}", "{name}\t−  {name}", "({name}) - {name}  # a = 1")
  reading = "{name} = {value}e{power} ppm ± 1e{power}"
  expect answer([reading, "Check: zero={formula}"]) == "0 ± 0 ppm"
}

test "two results that share a reading remember it" {
  weighings: List<Str> = ["tare = 5 ± 1", "a = 20 ± 0.03", "b = 12 ± 0.04"]
  nets: List<Str> = ["net_a = a - tare", "net_b = b - tare"]
  expect answer(weighings + nets + ["gap = net_a - net_b"]) == "8.000 ± 0.050"
  expect answer(weighings + nets + ["both = net_a + net_b"]) == "22.0 ± 2.0"
}

test "digits that aren't shown still count later" {
  lines: List<Str> = ["a = 1.23456 ± 0.1449", "b = a / 3"]
  expect answer(lines) == "0.412 ± 0.048"
  expect answer(lines + ["c = b * 3000"]) == "1230 ± 140"
  expect answer(lines + ["d = b * 3 - a + 7"]) == "7 ± 0"
}

test "a name has to be defined once, above its use" {
  expect answer(["a = a + 1"]) == "refused: a isn't defined above this line"
  expect answer(["a = 1 ± 1", "a = 2 ± 1"]) == "refused: a is already defined on line 1"
  expect answer(["a = 1 ± 1", "a = 2 ± 1", "b = a"]) == "refused: a has a problem on line 2"
}

test "a reading in a note's remark isn't used" {
  remark = "Door opened  # rejected: m = 5.3 ± 0.1 g"
  expect answer([remark, "y = 2 * m"]) == "refused: m isn't defined above this line"
  expect answer([remark, "m = 5 ± 0.1 g", "y = 2 * m"]) == "10.00 ± 0.20 g"
}

test "a mistake spoils just the lines that use it" {
  lines: List<Str> = ["a = 2 ± 1", "b = 1 / (a - a)"]
  expect answer(lines) == "refused: this divides by zero"
  expect answer(lines + ["c = 0 * b"]) == "refused: b has a problem on line 2"
  expect answer(lines + ["c = a"]) == "2.0 ± 1.0"
}
