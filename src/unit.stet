// Units, as symbols with powers. Any symbol will do, but only masses and ratios can be converted.
import ./fraction { Fraction }
import ./problem { Problem }

// No power is zero, so that units that cancel compare equal to no unit.
pub type Unit { powers: Map<Text, Int> }

pub Unit is Equal

pub fn plain() -> Unit {
  claim result.powers.size == 0

  Unit { powers: Map() }
}

pub fn of(symbol: Str) -> Unit { Unit { powers: Map.of_pairs([(symbol, 1)]) } }

pub fn Unit.is_plain(self) -> Bool { @powers.is_empty() }

pub fn Unit.is_one_symbol(self) -> Bool {
  claim result == any symbol: Text { self == of(symbol) }

  @powers.values() == [1]
}

// The parts of a whole. Each has its size in billionths, and as it would be typed.
pub table Part | symbol: Str | billionths: Count | typed_size: Str {
  percent      | "%"         | 10_000_000        | "0.01"
  ppm          | "ppm"       | 1_000             | "1e-6"
  ppb          | "ppb"       | 1                 | "1e-9"
}

pub fn Unit.as_part(self) -> Part? {
  claim (result is not none) == (self == of("%") or self == of("ppm") or self == of("ppb"))
  claim if result is some(part) {
    part.billionths * @per_whole() == 1_000_000_000
  } else {
    @per_whole() == 0
  }

  if not @is_one_symbol() { return none }
  Part.all.first_where(part => part.symbol == @powers.key_at(0))
}

pub fn Unit.is_degrees(self) -> Bool {
  claim result == (self == of("deg") or self == of("°"))

  @is_one_symbol() and @powers.key_at(0) is "deg" | "°"
}

// How large two units are, as counts of a smaller one.
pub data Scale { from: Count, to: Count }

pub type Count = Int where it > 0

// The first µ is the micro sign, and the second is the Greek letter.
table micrograms_in(symbol: Str) -> Count? {
  "kg"                 => 1_000_000_000
  "g"                  => 1_000_000
  "mg"                 => 1_000
  "µg" or "μg" or "ug" => 1
  else                 => none
}

const billionths_in_whole = 1_000_000_000

// How many of this unit make a kilogram, or 0 if it isn't a mass.
pub spec fn Unit.per_kilogram(self) -> Int {
  opaque

  claim result >= 0

  if self == of("kg") { return 1 }
  if self == of("g") { return 1000 }
  if self == of("mg") { return 1000 * 1000 }
  if self == of("µg") or self == of("μg") or self == of("ug") { 1000 * 1000 * 1000 } else { 0 }
}

// How many of this unit make the whole, or 0 unless it's %, ppm or ppb.
pub spec fn Unit.per_whole(self) -> Int {
  opaque

  claim result >= 0 and (result == 0 or (@per_kilogram() == 0 and self != plain()))

  if self == of("%") { return 100 }
  if self == of("ppm") { return 1_000_000 }
  if self == of("ppb") { 1_000_000_000 } else { 0 }
}

spec fn Unit.is_ratio(self) -> Bool {
  self == plain()
    or @per_whole() > 0
    or (@as_quotient() is some((top, bottom))
      and top.per_kilogram() > 0
      and bottom.per_kilogram() > 0)
}

// Whether the rules let one unit convert to another, and make one of it `from / to` of the other.
pub spec fn Scale.converts(self, unit: Unit, target: Unit) -> Bool {
  if unit == target { return @from == @to }
  if target.per_kilogram() > 0 {
    return @from * unit.per_kilogram() == @to * target.per_kilogram()
  }

  if target.per_whole() == 0 { return false }
  if unit == plain() { return @from == @to * target.per_whole() }
  if unit.per_whole() > 0 { return @from * unit.per_whole() == @to * target.per_whole() }
  unit.as_quotient() is some((top, bottom))
    and @from * top.per_kilogram() == @to * target.per_whole() * bottom.per_kilogram()
}

pub spec fn can_convert(unit: Unit, target: Unit) -> Bool {
  unit == target
    or (unit.per_kilogram() > 0 and target.per_kilogram() > 0)
    or (unit.is_ratio() and target.per_whole() > 0)
}

pub proof fn scales_undo(unit: Unit, target: Unit, out: Scale, home: Scale) {
  require out.converts(unit, target), home.converts(target, unit)

  claim out.from * home.from == out.to * home.to
}

// Returns none unless `in` can convert this unit to the target.
pub fn Unit.scale_to(self, target: Unit) -> Scale? {
  claim (result is not none) == can_convert(self, target)
  claim if result is some(scale) { scale.converts(self, target) }

  if self == target { return Scale { from: 1, to: 1 } }
  part = target.as_part() else return @mass_scale_to(target)
  Scale { from: try @billionths(), to: part.billionths }
}

// Returns none unless both are masses.
pub fn Unit.mass_scale_to(self, target: Unit) -> Scale? {
  claim (result is not none) == (@per_kilogram() > 0 and target.per_kilogram() > 0)
  claim if result is some(scale) {
    scale.from * @per_kilogram() == scale.to * target.per_kilogram()
  }

  Scale { from: try @micrograms(), to: try target.micrograms() }
}

fn Unit.micrograms(self) -> Count? {
  claim if result is some(size) {
    size * @per_kilogram() == 1_000_000_000
  } else {
    @per_kilogram() == 0
  }

  if @is_one_symbol() { micrograms_in(@powers.key_at(0)) } else { none }
}

// Returns none unless this is a ratio.
fn Unit.billionths(self) -> Count? {
  claim if self == plain() { result == 1_000_000_000 }
  claim if @per_whole() > 0 {
    result is some(size) and size * @per_whole() == 1_000_000_000
  }

  claim if @as_quotient() is some((top, bottom))
      and top.per_kilogram() > 0
      and bottom.per_kilogram() > 0 {
    result is some(size) and size * top.per_kilogram() == 1_000_000_000 * bottom.per_kilogram()
  }

  claim if result is not none { @is_ratio() }

  if @is_plain() { return billionths_in_whole }
  if @as_part() is some(part) { return part.billionths }
  (top, bottom) = try @as_quotient()
  billionths_in_whole * (try top.micrograms()) / (try bottom.micrograms())
}

// If this is one symbol over another, returns those two.
fn Unit.as_quotient(self) -> (Unit, Unit)? {
  claim if result is some((top, bottom)) {
    @powers.size == 2
      and (every symbol, _ in top.powers { @powers.get(symbol) == 1 })
      and (every symbol, _ in bottom.powers { @powers.get(symbol) == -1 })
  }

  match @powers.values() {
    [1, -1] => (of(@powers.key_at(0)), of(@powers.key_at(1)))
    [-1, 1] => (of(@powers.key_at(1)), of(@powers.key_at(0)))
    else => none
  }
}

pub fn Unit.times(self, other: Unit) -> Unit {
  var powers = copy @powers
  for symbol, power in other.powers {
    powers[symbol] = power.checked_add(powers.get(symbol) else 0) else fail Problem.out_of_range
  }

  powers.retain((_, power) => power != 0)
  Unit { powers }
}

pub fn Unit.inverse(self) -> Unit { @raised_to(fraction.whole(-1)) }

pub fn Unit.raised_to(self, exponent: Fraction) -> Unit {
  var powers = Map<Text, Int>()
  for symbol, power in @powers {
    raised = fraction.whole(power).times(exponent).to_int() else fail Problem.unit_power(@text())
    if raised != 0 { powers[symbol] = raised }
  }

  Unit { powers }
}

// Returns text such as "g/cm^3" or "s^-1", which can be typed back in. A plain number's is empty.
pub fn Unit.text(self) -> Text {
  above =
    @powers.filter_map((symbol, power) => if power > 0 { factor(symbol, power) } else { none })
  if above.is_empty() {
    return @powers.map((symbol, power) => factor(symbol, power)).join("·")
  }

  var written = above.join("·")
  for symbol, power in @powers {
    if power < 0 { written.add("/{factor(symbol, -i128(power))}") }
  }

  written
}

fn factor(symbol: Str, power: i128) -> Text {
  if power == 1 { symbol } else { "{symbol}^{power}" }
}
