// Units, as symbols with powers. Any symbol will do, and none is ever converted to another.
import ./fraction { Fraction }
import ./problem { Problem }

// No power is zero, so that units that cancel compare equal to no unit.
pub type Unit { powers: Map<Text, Int> }

pub Unit is Equal

pub fn plain() -> Unit {
  claim result.powers.size == 0

  Unit { powers: Map() }
}

pub fn of(symbol: Str) -> Unit { Unit { powers: Map.of_pairs([(symbol, 1)]) } }

pub fn Unit.is_plain(self) -> Bool { @powers.is_empty() }

pub fn Unit.is_one_symbol(self) -> Bool {
  claim result == any symbol: Text { self == of(symbol) }

  @powers.values() == [1]
}

// If this unit is a part of a whole, returns how large a part, as it would be typed.
pub fn Unit.part_size(self) -> Text? {
  claim (result is not none) == (self == of("%") or self == of("ppm") or self == of("ppb"))

  if not @is_one_symbol() { return none }
  match @powers.key_at(0) {
    "%" => "0.01"
    "ppm" => "1e-6"
    "ppb" => "1e-9"
    else => none
  }
}

pub fn Unit.is_degrees(self) -> Bool {
  claim result == (self == of("deg") or self == of("°"))

  @is_one_symbol() and @powers.key_at(0) is "deg" | "°"
}

pub fn Unit.times(self, other: Unit) -> Unit {
  var powers = copy @powers
  for symbol, power in other.powers {
    powers[symbol] = power.checked_add(powers.get(symbol) else 0) else fail Problem.out_of_range
  }

  powers.retain((_, power) => power != 0)
  Unit { powers }
}

pub fn Unit.inverse(self) -> Unit { @raised_to(fraction.whole(-1)) }

pub fn Unit.raised_to(self, exponent: Fraction) -> Unit {
  var powers = Map<Text, Int>()
  for symbol, power in @powers {
    raised = fraction.whole(power).times(exponent).to_int() else fail Problem.unit_power(@text())
    if raised != 0 { powers[symbol] = raised }
  }

  Unit { powers }
}

// Returns text such as "g/cm^3" or "s^-1", which can be typed back in. A plain number's is empty.
pub fn Unit.text(self) -> Text {
  above =
    @powers.filter_map((symbol, power) => if power > 0 { factor(symbol, power) } else { none })
  if above.is_empty() {
    return @powers.map((symbol, power) => factor(symbol, power)).join("·")
  }

  var written = above.join("·")
  for symbol, power in @powers {
    if power < 0 { written.add("/{factor(symbol, -i128(power))}") }
  }

  written
}

fn factor(symbol: Str, power: i128) -> Text {
  if power == 1 { symbol } else { "{symbol}^{power}" }
}
