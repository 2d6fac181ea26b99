// Reads the tag that a reading may end in, which says what kind of doubt it has.
part of syntax

pub type Tag =
  // The ± amount is this many standard uncertainties.
  | coverage(Fraction)
  // The ± amount is the most that the value can be off by.
  | tolerance
  // The display goes up in steps of this size.
  | step(Fraction)
  // The value is a single weighing, which scatters as the named series does.
  | like(Text)

// What comes before a tag.
type Tagged = amount | lone_value | series

fn Tag.may_follow(self, tagged: Tagged) -> Bool {
  match self {
    :coverage(_) | :tolerance => tagged is :amount
    :step(_) => tagged is not :amount
    :like(_) => tagged is :lone_value
  }
}

// Reads the rest of a reading in this unit, which is at most one tag.
fn parse_ending(edit input: Scanner, tagged: Tagged, unit: Unit) -> Tag? {
  start = token_start(edit input)
  tag = if is_at_tag(input) { parse_tag(edit input, unit) } else { none }
  if tag is some(found) and not found.may_follow(tagged) {
    fail mistake_since(input, start, :misplaced_tag)
  }

  input.skip_while(blanks)
  if is_at_tag(input) { fail expected(input, "just one tag, so take the other out") }
  expect_end(edit input, "# before a remark")
  tag
}

// Other brackets, as in `2 (k + 1)` or `5 ± 1 (drafty)`, are some other mistake.
fn is_at_tag(input: Scanner) -> Bool {
  var ahead = copy input
  if not eat_any(edit ahead, ["("]) { return false }
  ahead.skip_while(blanks)
  word = parse_name(edit ahead) else return false
  eat_any(edit ahead, ["="])
    or (word is "k" | "max" | "d" | "like" and eat_operator(edit ahead, Operator.all) is none)
}

fn parse_tag(edit input: Scanner, unit: Unit) -> Tag {
  _ = eat_any(edit input, ["("])
  tag: Tag = if eat_name(edit input, "k") {
    :coverage(parse_setting(edit input, "k"))
  } else if eat_name(edit input, "max") {
    :tolerance
  } else if eat_name(edit input, "d") {
    :step(parse_step(edit input, unit))
  } else if eat_name(edit input, "like") {
    :like(parse_series_name(edit input))
  } else {
    fail expected(input, "a tag, such as (k=2), (max), (d=0.01) or (like loads)")
  }

  if not eat_any(edit input, [")"]) { fail expected(input, "a closing )") }
  tag
}

// Reads what follows the letter in k=2.
fn parse_setting(edit input: Scanner, letter: Str) -> Fraction {
  if not eat_any(edit input, ["="]) { fail expected(input, "= and a number after {letter}") }
  start = token_start(edit input)
  number = parse_signed_number(edit input) else fail expected(input, "a number after {letter}=")
  if number.is_negative() or number.is_zero() {
    fail mistake_since(input, start, :not_above_zero(letter))
  }

  number
}

fn parse_step(edit input: Scanner, unit: Unit) -> Fraction {
  step = parse_setting(edit input, "d")
  start = token_start(edit input)
  written = parse_unit(edit input) else return step
  if written == unit { return step }
  scale = written.mass_scale_to(unit) else fail mistake_since(input, start, :step_unit(unit.text()))
  step.rescaled(scale)
}
