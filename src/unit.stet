// Units, as symbols with powers. Any symbol will do, but only masses and ratios can be converted.
import ./fraction { Fraction }
import ./problem { Problem }

// No power is zero, so that units that cancel compare equal to no unit.
pub type Unit { powers: Map<Text, Int> }

pub Unit is Equal

pub fn plain() -> Unit {
  claim result.powers.size == 0

  Unit { powers: Map() }
}

pub fn of(symbol: Str) -> Unit { Unit { powers: Map.of_pairs([(symbol, 1)]) } }

pub fn Unit.is_plain(self) -> Bool { @powers.is_empty() }

pub fn Unit.is_one_symbol(self) -> Bool {
  claim result == any symbol: Text { self == of(symbol) }

  @powers.values() == [1]
}

// If this unit is a part of a whole, returns how large a part, as it would be typed.
pub fn Unit.part_size(self) -> Text? {
  claim (result is not none) == (self == of("%") or self == of("ppm") or self == of("ppb"))

  if not @is_one_symbol() { return none }
  match @powers.key_at(0) {
    "%" => "0.01"
    "ppm" => "1e-6"
    "ppb" => "1e-9"
    else => none
  }
}

pub fn Unit.is_degrees(self) -> Bool {
  claim result == (self == of("deg") or self == of("°"))

  @is_one_symbol() and @powers.key_at(0) is "deg" | "°"
}

// How large two units are, as counts of a smaller one.
pub data Scale { from: Count, to: Count }

pub type Count = Int where it > 0

// The first µ is the micro sign, and the second is the Greek letter.
table micrograms_in(symbol: Str) -> Count? {
  "kg"                 => 1_000_000_000
  "g"                  => 1_000_000
  "mg"                 => 1_000
  "µg" or "μg" or "ug" => 1
  else                 => none
}

table billionths_in(symbol: Str) -> Count? {
  "%"   => 10_000_000
  "ppm" => 1_000
  "ppb" => 1
  else  => none
}

const billionths_in_whole = 1_000_000_000

// Returns none unless `in` can convert this unit to the target.
pub fn Unit.scale_to(self, target: Unit) -> Scale? {
  if self == target { return Scale { from: 1, to: 1 } }
  if not target.is_one_symbol() { return none }
  to = billionths_in(target.powers.key_at(0)) else return @mass_scale_to(target)
  Scale { from: try @billionths(), to }
}

// Returns none unless both are masses.
pub fn Unit.mass_scale_to(self, target: Unit) -> Scale? {
  Scale { from: try @micrograms(), to: try target.micrograms() }
}

fn Unit.micrograms(self) -> Count? {
  if @is_one_symbol() { micrograms_in(@powers.key_at(0)) } else { none }
}

// Returns none unless this is a ratio.
fn Unit.billionths(self) -> Count? {
  if @is_plain() { return billionths_in_whole }
  if @is_one_symbol() { return billionths_in(@powers.key_at(0)) }
  (above, below) = match @powers.values() {
    [1, -1] => (0, 1)
    [-1, 1] => (1, 0)
    else => return none
  }

  top = try micrograms_in(@powers.key_at(above))
  bottom = try micrograms_in(@powers.key_at(below))
  billionths_in_whole * top / bottom
}

pub fn Unit.times(self, other: Unit) -> Unit {
  var powers = copy @powers
  for symbol, power in other.powers {
    powers[symbol] = power.checked_add(powers.get(symbol) else 0) else fail Problem.out_of_range
  }

  powers.retain((_, power) => power != 0)
  Unit { powers }
}

pub fn Unit.inverse(self) -> Unit { @raised_to(fraction.whole(-1)) }

pub fn Unit.raised_to(self, exponent: Fraction) -> Unit {
  var powers = Map<Text, Int>()
  for symbol, power in @powers {
    raised = fraction.whole(power).times(exponent).to_int() else fail Problem.unit_power(@text())
    if raised != 0 { powers[symbol] = raised }
  }

  Unit { powers }
}

// Returns text such as "g/cm^3" or "s^-1", which can be typed back in. A plain number's is empty.
pub fn Unit.text(self) -> Text {
  above =
    @powers.filter_map((symbol, power) => if power > 0 { factor(symbol, power) } else { none })
  if above.is_empty() {
    return @powers.map((symbol, power) => factor(symbol, power)).join("·")
  }

  var written = above.join("·")
  for symbol, power in @powers {
    if power < 0 { written.add("/{factor(symbol, -i128(power))}") }
  }

  written
}

fn factor(symbol: Str, power: i128) -> Text {
  if power == 1 { symbol } else { "{symbol}^{power}" }
}
