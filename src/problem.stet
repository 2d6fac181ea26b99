// The reasons that a line can't be worked out, and how each is put to the user.

pub type Problem =
  | out_of_range
  | division_by_zero
  | expected(Text)
  | bad_number
  | too_deep
  | negative_uncertainty
  | ambiguous_percent(value: Text, amount: Text)
  | reading_in_formula
  | tight_comma
  | short_series
  | no_scatter
  | misplaced_tag
  | not_above_zero(Text)
  | step_unit(Text)
  | not_a_series(Text)
  | series_unit(name: Text, unit: Text)
  | doubtful_limit
  | negative_limit
  | bare_limit(unit: Text)
  | verdict_as_value(Text)
  | unnamed_verdict
  | unknown_name(Text)
  | defined_twice(name: Text, line: Size)
  | needs_mending(name: Text, line: Size)
  | unknown_function(Text)
  | one_argument(Text)
  | logarithm_of_nonpositive
  | root_of_negative
  | angle_too_large
  | no_slope
  | units_differ(Text, Text)
  | unconverted(left: Text, right: Text, target: Text)
  | no_conversion(from: Text, to: Text)
  | ambiguous_number(unit: Text, part_size: Text)
  | pi_with_degrees(unit: Text)
  | pi_as_unit
  | unit_power(Text)
  | needs_plain_number(Text)

// A range of bytes in a line.
pub data Span { start: Size, end: Size }

// A problem, and the part of its line that's to blame.
pub data Mistake { problem: Problem, span: Span }

pub fn Problem.message(self) -> Text {
  match self {
    :out_of_range => "a number here is outside the range 1e-300 to 1e300"
    :division_by_zero => "this divides by zero"
    :expected(what) => "expected {what}"
    :bad_number => "this isn't a number"
    :too_deep => "this formula is nested too deeply"
    :negative_uncertainty => "an uncertainty can't be negative"
    :ambiguous_percent(value, amount) =>
      "this % is ambiguous: write ({value} ± {amount}) % for a percentage, "
        + "or {value} ± {amount}% rel for a relative uncertainty"
    :reading_in_formula => "a reading needs its own line, as in a = 1.5 ± 0.1"
    :tight_comma =>
      "this could be a decimal comma: put a space after it, or use a point, as in [1.5, 1.7]"
    :short_series => "a series needs two or more numbers, as in [1.5, 1.7]"
    :no_scatter => "these values all agree, so add the display's step, as in (d=0.01)"
    :misplaced_tag => "this tag doesn't go here: write (k=2) or (max) after a ± amount, "
      + "(d=0.01) after a lone value or a series, or (like loads) after a lone value"
    :not_above_zero(letter) => "{letter} has to be above zero, as in ({letter}=2)"
    :step_unit(unit) => "write d in the reading's own unit: {unit_name(unit)}"
    :not_a_series(name) =>
      "{name} isn't a series: write the name of a line such as loads = [1.5, 1.7]"
    :series_unit(name, unit) => "write this value in the same unit as {name}: {unit_name(unit)}"
    :doubtful_limit => "a limit can't have any doubt: write a constant, or the name of one"
    :negative_limit => "a limit is on both sides of zero, so it can't be negative"
    :bare_limit(unit) =>
      "{unit} with a bare number is ambiguous: write the limit's unit too, as in within 5 {unit}"
    :verdict_as_value(name) => "{name} is a verdict, so it has no value to use"
    :unnamed_verdict =>
      "give this verdict a one-word name before the line's first =, or put # before a note"
    :unknown_name(name) => "{name} isn't defined above this line"
    :defined_twice(name, line) => "{name} is already defined on line {line + 1}"
    :needs_mending(name, line) => "{name} has a problem on line {line + 1}"
    :unknown_function(name) => "there's no function called {name}"
    :one_argument(name) => "{name} takes just one value"
    :logarithm_of_nonpositive => "only a positive number has a logarithm"
    :root_of_negative => "a negative number has no root or fractional power"
    :angle_too_large => "this angle is too large to be accurate"
    :no_slope => "this has no slope here, so its uncertainty can't be estimated"
    :units_differ(left, right) => "the units differ: {unit_name(left)} and {unit_name(right)}"
    :unconverted(left, right, target) =>
      "the units differ: {unit_name(left)} and {unit_name(right)}, "
        + "so convert first, on a line such as y = x in {target}"
    :no_conversion(from, to) => "can't convert {unit_name(from)} to {unit_name(to)}: "
      + "a mass converts to kg, g, mg or µg, and a ratio to %, ppm or ppb"
    :ambiguous_number(unit, part_size) =>
      "{unit} with a bare number is ambiguous: if it means {unit}, define it with that unit; "
        + "if not, multiply the {unit} by a constant defined as {part_size} {unit}^-1"
    :pi_with_degrees(unit) =>
      "pi doesn't go with degrees: write sin(angle) or 90 - angle, or for radians, "
        + "define half_turn = 180 {unit} and write angle / half_turn * pi"
    :pi_as_unit => "pi isn't a unit: to multiply by it, write the *, as in 2 * pi * r"
    :unit_power(unit) => "{unit} can't be raised to this power"
    :needs_plain_number(unit) => "this needs a plain number, not one in {unit}"
  }
}

fn unit_name(unit: Str) -> Str {
  if unit.is_empty() { "no unit" } else { unit }
}
