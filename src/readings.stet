// Reads the body of a reading or a series.
part of syntax

const percent_unit: Unit = unit.of("%")

// Without its space, `% rel` is read as one symbol.
const run_on_rel: Unit = unit.of("%rel")

// A number, its own spelling, and the unit that follows it.
data Written { number: Fraction, spelling: Str, unit: Unit? }

// What a ± amount that's outside brackets means.
type Meaning =
  // It's in the same unit as the value, which may be written after either or both.
  | absolute
  // It's a percentage of the value.
  | relative
  // It could be either of those.
  | ambiguous
  // It's in a unit of its own, which has to be converted.
  | other_unit(of_value: Unit, of_amount: Unit)

// Reads a reading in any of its three forms, and any tag. Returns none for a formula.
fn parse_reading(take input: Scanner) -> Reading? {
  claim if is_term(input.rest.bytes) { succeeds and result is none }

  is_bracketed = eat_any(edit input, ["("])
  value = try parse_value(edit input)
  has_amount = eat_any(edit input, plus_or_minus_signs)
  match (is_bracketed, has_amount) {
    (true, true) => parse_bracketed(edit input, value)
    (true, false) => none
    (false, true) => parse_unbracketed(edit input, value)
    (false, false) => parse_lone(edit input, value)
  }
}

fn parse_value(edit input: Scanner) -> Written? {
  start = token_start(edit input)
  number = try parse_signed_number(edit input)
  spelling = input.text_since(start)
  Written { number, spelling, unit: parse_unit(edit input) }
}

fn parse_amount(edit input: Scanner) -> Fraction {
  start = token_start(edit input)
  amount = parse_signed_number(edit input) else fail expected(input, "the uncertainty")
  if amount.is_negative() { fail mistake_since(input, start, :negative_uncertainty) }
  amount
}

// Reads the rest of 5 g or 5 (d=1). With neither a unit nor a tag, the value begins a formula.
fn parse_lone(edit input: Scanner, take value: Written) -> Reading? {
  is_constant = input.is_at_end() and value.unit is not none
  if not (is_constant or is_at_tag(input)) { return none }

  unit = value.unit else unit.plain()
  tag = parse_ending(edit input, :lone_value, unit)
  Reading { value: value.number, amount: fraction.whole(0), unit, tag }
}

// Reads what follows the ± in (5 ± 0.1) g. The unit after the brackets is the value's too, so it's
// never relative, and it can't be another mass unit.
fn parse_bracketed(edit input: Scanner, take value: Written) -> Reading {
  start = token_start(edit input)
  amount = parse_amount(edit input)
  if not eat_any(edit input, [")"]) { fail expected(input, "a closing )") }
  outer_unit = parse_unit(edit input)
  unit = value.unit else outer_unit else unit.plain()
  tag = parse_ending(edit input, :amount, unit)

  if outer_unit is some(outer) and outer != unit {
    fail mistake_since(input, start, :units_differ(unit.text(), outer.text()))
  }

  Reading { value: value.number, amount, unit, tag }
}

// Reads what follows the ± in 5 ± 0.1 g, 5 g ± 1 mg, 5 g ± 2% or 5 ± 2% rel.
fn parse_unbracketed(edit input: Scanner, take value: Written) -> Reading {
  start = token_start(edit input)
  amount = parse_amount(edit input)
  spelling = input.text_since(start)
  amount_unit = parse_unit(edit input)
  meaning = parse_meaning(edit input, value.unit, amount_unit)
  first_unit = value.unit else amount_unit else unit.plain()
  tag = parse_ending(edit input, :amount, first_unit)

  (absolute, unit): (Fraction, Unit) = match meaning {
    :absolute => (amount, first_unit)
    :relative => (percent_of(amount, value.number), value.unit else unit.plain())
    :ambiguous => fail mistake_since(input, start, :ambiguous_percent(value.spelling, spelling))
    :other_unit(own, other) => {
      scale = other.mass_scale_to(own)
        else fail mistake_since(input, start, :units_differ(own.text(), other.text()))
      (amount.rescaled(scale), own)
    }
  }

  Reading { value: value.number, amount: absolute, unit, tag }
}

// Reads any `rel` after an amount's unit, and says what the amount means.
fn parse_meaning(edit input: Scanner, value_unit: Unit?, amount_unit: Unit?) -> Meaning {
  other = amount_unit else return :absolute
  is_percent = other == percent_unit
  if is_percent and eat_name(edit input, "rel") { return :relative }
  if value_unit == other { return :absolute }
  if other == run_on_rel { return :relative }
  match value_unit {
    none => if is_percent { :ambiguous } else { :absolute }
    some(own) => if is_percent { :relative } else { :other_unit(own, other) }
  }
}

fn percent_of(percent: Fraction, value: Fraction) -> Fraction {
  size = if value.is_negative() { value.negated() } else { value }
  size.times(percent).divided_by(fraction.whole(100))
}

// Reads what follows the [ in [1.5, 1.7] g.
fn parse_series(edit input: Scanner) -> Repeats {
  var values = List<Fraction>()
  loop {
    values.push(parse_signed_number(edit input) else fail expected(input, "a number"))
    if eat_any(edit input, ["]"]) { break }
    comma = input.offset()
    if not input.eat(",") {
      fail expected(input, "a comma, or a closing ] and then any unit")
    }

    if input.eat_while(blanks).is_empty() and not input.is_at_end() {
      fail mistake_since(input, comma, :tight_comma)
    }
  }

  if values.size < 2 { fail Problem.short_series }
  unit = parse_unit(edit input) else unit.plain()
  tag = parse_ending(edit input, :series, unit)
  Repeats { values, step: if tag is some(:step(step)) { step } else { none }, unit }
}
