// Whatever the notebook prints may be copied into another line, where it must mean the same.
import ./helpers { answer }
import ./quantity { Quantity }
import ./rounding
import ./sheet { Sheet }

const units: [Str] = ["", "g", "%", "%RH", "%rel", "rel", "%/s", "%^2", "%^-1", "g·%", "ppm", "°"]

fn read_as(body: Str) -> Quantity? {
  if Sheet.new("x = {body}").entry_at(0).outcome is :reading(found, _) { found } else { none }
}

test "what's printed is read back as the same quantity, unless its exponent has it refused" (
  value: i16,
  doubt: u8,
  power: i8,
) {
  exponent = power % 12
  for unit in units {
    original = read_as("({value}e{exponent} ± {doubt}e{exponent}) {unit}") else panic("refused")
    printed = rounding.text(original)
    if read_as(printed) is some(copied) {
      expect copied.unit == original.unit and rounding.text(copied) == printed
    } else {
      expect printed.contains(")e")
    }
  }
}

test "a percentage is printed in brackets, and is the same when it's typed back in" {
  lines: List<Str> = ["moisture = (12.3 ± 0.2) %", "whole = 100 %"]
  expect answer(lines) == "(100 ± 0) %"
  expect answer(lines + ["solid = whole - moisture"]) == "(87.70 ± 0.20) %"
  expect answer(["again = (87.70 ± 0.20) %"]) == "(87.70 ± 0.20) %"
  expect answer(["tiny = 6.0e-9 % ± 0.1e-9 %"]) == "(6.00 ± 0.10)e-9 %"
  expect answer(["h = 45 ± 2 %RH"]) == "45.0 ± 2.0 %RH"
}
