// Whatever the notebook prints may be copied into another line, where it must mean the same.
import ./quantity { Quantity }
import ./rounding
import ./sheet { Sheet }

const units: [Str] = ["", "g", "%", "%RH", "%rel", "rel", "%/s", "%^2", "%^-1", "g·%", "ppm", "°"]

fn read_as(body: Str) -> Quantity? {
  if Sheet.new("x = {body}").entry_at(0).outcome is :reading(found, _) { found } else { none }
}

test "what's printed is read back as the same quantity, unless its exponent has it refused" (
  value: i16,
  doubt: u8,
  power: i8,
) {
  exponent = power % 12
  for unit in units {
    original = read_as("({value}e{exponent} ± {doubt}e{exponent}) {unit}") else panic("refused")
    printed = rounding.text(original)
    if read_as(printed) is some(copied) {
      expect copied.unit == original.unit and rounding.text(copied) == printed
    } else {
      expect printed.contains(")e")
    }
  }
}
