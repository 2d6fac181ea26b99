// Reads one line of a notebook, which is a note, a reading, a formula or a verdict.
import scan { Scanner }
import unicode
import ./fraction { Fraction }
import ./problem { Mistake, Problem, Span }
import ./unit { Unit }

part readings, tags, proofs/syntax

// What a line is, as far as its own text can say.
pub type Form =
  | note
  | definition(Definition)
  // It's a note too, unless one of these parts would give a verdict if it had a name.
  | nameless(bodies: List<Span>)

// Where a line has its name, and what follows the equals sign, up to any remark.
pub data Definition { name: Span, body: Span }

pub type Body =
  | reading(Reading)
  | series(Repeats)
  | formula(List<Step>, Target?)
  | verdict(List<Step>, Target?, Limit, limit_span: Span)

// `amount` is what follows the ±, or zero for a lone value. It and any d are in the value's unit.
pub data Reading { value: Fraction, amount: Fraction, unit: Unit, tag: Tag? }

// A series, as it's written.
pub data Repeats { values: List<Fraction>, step: Fraction?, unit: Unit }

// The unit after `in`.
pub data Target { unit: Unit, span: Span }

pub type Limit = constant(Fraction, Unit) | name(Text)

// A formula is a list of steps in postfix order, so a long one needs no recursion to work out.
pub data Step { action: Action, span: Span }

pub type Action =
  | number(Fraction)
  | name(Text)
  // The standard deviation of the series with this name.
  | deviation(Text)
  | negate
  | operator(Operator)
  | call(function: Text, argument_count: Size)

pub type Operator = add | subtract | multiply | divide | power

const blanks = ascii_set(" \t")
const digits = ascii_set("0123456789")
const digits_and_point = ascii_set("0123456789.")
const digits_and_minus = ascii_set("0123456789-")

// This is only to protect the stack.
const depth_limit = 500

const plus_or_minus_signs: [Str] = ["±", "+/-", "+-"]

// Whether this is a name in ASCII.
spec fn is_word(word: [u8]) -> Bool {
  word.size > 0 and starts_word(word[0]) and every byte in word { continues_word(byte) }
}

spec fn starts_word(byte: u8) -> Bool { byte is 'a'..='z' | 'A'..='Z' | '_' }

spec fn continues_word(byte: u8) -> Bool { starts_word(byte) or byte is '0'..='9' }

// Whether a line is like `zero = a - a`.
pub spec fn is_self_subtraction(line: [u8], name: [u8], operand: [u8]) -> Bool {
  opaque

  is_word(name) and is_word(operand) and line == name + " = " + operand + " - " + operand
}

// Whether these are the steps of `left - right`.
pub spec fn subtracts(steps: [Step], left: [u8], right: [u8]) -> Bool {
  steps.size == 3
    and steps[0].is_name(left)
    and steps[1].is_name(right)
    and steps[2].action is :operator(:subtract)
}

pub spec fn Step.is_name(self, name: [u8]) -> Bool {
  @action is :name(found) and found.bytes == name
}

spec fn covers(span: Span, line: [u8], part: [u8]) -> Bool {
  span.start <= span.end <= line.size and line[span.start..span.end] == part
}

// Whether this part of a line is like `a - a`.
pub spec fn has_self_subtraction(line: [u8], body: Span, operand: [u8]) -> Bool {
  is_word(operand) and covers(body, line, operand + " - " + operand)
}

// Whether this has the two parts of a line like `zero = a - a`.
spec fn Definition.splits_difference(self, line: [u8], name: [u8], operand: [u8]) -> Bool {
  covers(@name, line, name) and has_self_subtraction(line, @body, operand)
}

pub fn form_of(line: Str) -> Form {
  claim every name: Text, operand: Text {
    if is_self_subtraction(line.bytes, name.bytes, operand.bytes) {
      result is :definition(found)
        and found.splits_difference(line.bytes, name.bytes, operand.bytes)
    }
  }

  if line.trim_start().starts_with("#") { return :note }
  found = find_name_and_body(line) else return :nameless(find_nameless_bodies(line))
  if is_date(line[found.body.start..found.body.end]) { :note } else { :definition(found) }
}

// Returns none if the line has no proper name before its first =. The name may come after a bullet,
// or after any words and a colon.
fn find_name_and_body(line: Str) -> Definition? {
  claim if result is some(found) { found.name.start < found.name.end }
  claim every name: Text, operand: Text {
    if is_self_subtraction(line.bytes, name.bytes, operand.bytes) {
      result is some(found) and found.splits_difference(line.bytes, name.bytes, operand.bytes)
    }
  }

  equals = try line.find('=')
  before = line[..equals].trim_end()

  // Among the words before a name, a # that stands alone begins a remark, unlike that in
  // `Trial #2`.
  if before.words().has("#") { return none }
  lead_in = if before.find_last(':') is some(colon) { colon + 1 } else { 0 }
  name = without_bullet(before[lead_in..])
  if not is_name(name) { return none }

  body = line[equals + 1..].cut('#').0.trim_end()
  end = equals + 1 + body.size
  Definition {
    name: Span { start: before.size - name.size, end: before.size },
    body: Span { start: end - body.trim_start().size, end },
  }
}

fn without_bullet(text: Str) -> Str {
  text.trim_start().trim_prefix("- ").trim_prefix("* ").trim_start()
}

// The parts of a line with no name that could be a verdict's body, which is what follows the last =
// or : before any remark. With no name to go by, a # that doesn't stand alone may begin a remark or
// be part of `Trial #2:`, so it's tried both ways.
fn find_nameless_bodies(line: Str) -> List<Span> {
  if not line.contains("within") { return [] }

  var bodies = List<Span>(), start = 0
  for piece in line.split('#') {
    end = start + piece.size
    text = piece.trim_end()
    body: Str? = match text.bytes.find_last_where(byte => byte is '=' | ':') {
      some(at) if text[at] == '=' => text[at + 1..].trim_start()
      some(at) => without_bullet(text[at + 1..])
      none => if start == 0 { without_bullet(text) } else { none }
    }

    if body is some(found) {
      bodies.push(Span { start: start + text.size - found.size, end: start + text.size })
    }

    is_hash_alone = [end - 1, end + 1].all(beside => line.get(beside)?.is_space() else true)
    if is_hash_alone { break }
    start = end + 1
  }

  bodies
}

// Whether this is like 2027-01-09, 9/1/2027 or 09.01.2027.
fn is_date(text: Str) -> Bool {
  claim if result { text.size > 0 and not starts_word(text[0]) }

  joint = text.get(text.bytes.skip(0, digits)) else return false
  if joint is not '-' | '/' | '.' or text.size > "2027-01-09".size { return false }

  runs = text.bytes.split(joint).list()
  runs.all(run => run.all(byte => byte.is_digit()))
    and runs.map(run => run.size) is [4, 1 | 2, 1 | 2] | [1 | 2, 1 | 2, 4]
}

fn is_name(word: Str) -> Bool {
  claim if is_word(word.bytes) { result }

  chars = word.char_list()
  chars.first() is some(first) and starts_name(first) and chars.all(continues_name)
}

fn starts_name(char: Char) -> Bool { char == '_' or unicode.is_letter(char) }

fn continues_name(char: Char) -> Bool { starts_name(char) or char is '0'..='9' | '₀'..='₉' }

pub fn parse_body(line: Str, body: Span) -> Body {
  claim every operand: Text {
    if has_self_subtraction(line.bytes, body, operand.bytes) {
      succeeds
        and result is :formula(steps, none)
        and subtracts(steps, operand.bytes, operand.bytes)
    }
  } by {
    words_of_difference(operand.bytes)
  }

  found = parse_reading(scanner_for(line, body)) catch Problem(problem) {
    fail Mistake { problem, span: body }
  }

  if found is some(reading) { return :reading(reading) }

  var input = scanner_for(line, body), steps = List<Step>()
  if eat_any(edit input, ["["]) {
    return :series(parse_series(edit input) catch Problem(problem) {
      fail Mistake { problem, span: body }
    })
  }

  parse_sum(edit input, edit steps, depth: 0) catch TooDeep(_) {
    fail Mistake { problem: :too_deep, span: body }
  }

  target = parse_target(edit input) catch Problem(problem) { fail Mistake { problem, span: body } }
  if eat_name(edit input, "within") {
    start = token_start(edit input)
    limit = parse_limit(edit input) catch Problem(problem) { fail Mistake { problem, span: body } }

    return :verdict(steps, target, limit, span_since(input, start))
  }

  if target is not none {
    expect_end(edit input, "within and a limit, or # and a remark")
  }

  expect_end(edit input, "an operator, or # and a remark")
  :formula(steps, target)
}

// Reads any `in` and its unit, after a whole formula.
fn parse_target(edit input: Scanner) -> Target? {
  start = token_start(edit input)
  if not eat_name(edit input, "in") { return none }
  unit = parse_unit(edit input) else fail expected(input, "a unit to convert to, such as mg or ppm")
  Target { unit, span: span_since(input, start) }
}

// The scanner's offsets count from the start of the line.
fn scanner_for(line: Str, body: Span) -> Scanner {
  var input = scan.new(line[..body.end])
  _ = input.eat(line[..body.start])
  input
}

// Reads the rest of a verdict, after `within`.
fn parse_limit(edit input: Scanner) -> Limit {
  refusal = expected(input, "a constant or a name for the limit, as in within 0.5 g")
  limit: Limit = if parse_name(edit input) is some(name) {
    :name(name)
  } else {
    value = parse_signed_number(edit input) else fail refusal
    :constant(value, parse_unit(edit input) else unit.plain())
  }

  if eat_any(edit input, plus_or_minus_signs) {
    fail Mistake { ..refusal, problem: :doubtful_limit }
  }

  if not input.is_at_end() { fail refusal }
  limit
}

// Reads a unit such as g/cm^3, which has no spaces in it.
fn parse_unit(edit input: Scanner) -> Unit? {
  input.skip_while(blanks)
  var found = try parse_unit_factor(edit input)
  loop {
    var ahead = copy input
    is_divisor = ahead.eat("/")
    if not (is_divisor or ahead.eat("·") or ahead.eat("*")) { return found }
    factor = parse_unit_factor(edit ahead) else return found
    found = found.times(if is_divisor { factor.inverse() } else { factor })
    input = ahead
  }
}

fn parse_unit_factor(edit input: Scanner) -> Unit? {
  start = input.offset()
  symbol = input.eat_chars_while(char => unicode.is_letter(char) or char is '°' | '%')
  if symbol.is_empty() { return none }

  // The letters pi are in real units, such as pint, but π isn't.
  if symbol == "pi" or symbol.contains("π") { fail mistake_since(input, start, :pi_as_unit) }
  unit.of(symbol).raised_to(fraction.whole(parse_unit_power(edit input)))
}

fn parse_unit_power(edit input: Scanner) -> Int {
  if input.eat("²") { return 2 }
  if input.eat("³") { return 3 }

  var ahead = copy input
  if not ahead.eat("^") { return 1 }
  power = ahead.eat_while(digits_and_minus).to_int() else return 1
  input = ahead
  power
}

fn parse_sum(edit input: Scanner, edit steps: List<Step>, depth: Size) {
  spec is_wanted = is_difference(old input.rest.bytes) and (old steps).size == 0 and depth == 0
  claim if is_wanted {
    succeeds and input.rest.size == 0 and reads_difference(steps, old input.rest.bytes)
  }

  start = token_start(edit input)
  parse_product(edit input, edit steps, depth)
  loop {
    invariant if is_wanted {
      reads_name(old input.rest.bytes, [], input.rest.bytes, steps)
        or (input.rest.size == 0 and reads_difference(steps, old input.rest.bytes))
    }

    sign = token_start(edit input)
    if eat_any(edit input, plus_or_minus_signs) {
      fail mistake_since(input, sign, :reading_in_formula)
    }

    operator = eat_operator(edit input, [:add, :subtract]) else return
    parse_product(edit input, edit steps, depth)
    steps.push(step_since(input, start, :operator(operator)))
  }
}

fn parse_product(edit input: Scanner, edit steps: List<Step>, depth: Size) {
  claim if is_term(old input.rest.bytes) and depth == 0 {
    succeeds and reads_name(old input.rest.bytes, old steps, input.rest.bytes, steps)
  }

  start = token_start(edit input)
  parse_factor(edit input, edit steps, depth)
  while eat_operator(edit input, [:multiply, :divide]) is some(operator) {
    invariant if is_term(old input.rest.bytes) and depth == 0 {
      reads_name(old input.rest.bytes, old steps, input.rest.bytes, steps)
    }

    parse_factor(edit input, edit steps, depth)
    steps.push(step_since(input, start, :operator(operator)))
  }
}

fn parse_factor(edit input: Scanner, edit steps: List<Step>, depth: Size) {
  claim if is_term(old input.rest.bytes) and depth == 0 {
    succeeds and reads_name(old input.rest.bytes, old steps, input.rest.bytes, steps)
  }

  if depth >= depth_limit { fail TooDeep {} }
  start = token_start(edit input)
  if eat_operator(edit input, [:add, :subtract]) is some(sign) {
    parse_factor(edit input, edit steps, depth + 1)
    if sign is :subtract { steps.push(step_since(input, start, :negate)) }
    return
  }

  parse_operand(edit input, edit steps, depth + 1)
  if eat_operator(edit input, [:power]) is some(operator) {
    parse_factor(edit input, edit steps, depth + 1)
    steps.push(step_since(input, start, :operator(operator)))
  }
}

fn parse_operand(edit input: Scanner, edit steps: List<Step>, depth: Size) {
  claim if is_term(old input.rest.bytes) {
    succeeds and reads_name(old input.rest.bytes, old steps, input.rest.bytes, steps)
  }

  start = token_start(edit input)
  if parse_number(edit input) is some(number) {
    steps.push(step_since(input, start, :number(number)))
  } else if parse_name(edit input) is some(name) {
    action: Action = if not eat_any(edit input, ["("]) {
      :name(name)
    } else if name == "sd" {
      parse_deviation(edit input)
    } else {
      :call(name, parse_arguments(edit input, edit steps, depth))
    }

    steps.push(step_since(input, start, action))
  } else if input.eat("(") {
    parse_sum(edit input, edit steps, depth)
    if not eat_any(edit input, [")"]) { fail expected(input, "a closing )") }
  } else {
    fail expected(input, "a number or a name")
  }
}

fn parse_name(edit input: Scanner) -> Text? {
  spec text = old input.rest.bytes
  claim if is_term(text) and text == unblanked(text) {
    result is some(name)
      and name.bytes == first_word(text)
      and unblanked(input.rest.bytes) == after_word(text)
  }

  if not starts_name(try input.peek()) { return none }
  name = input.eat_chars_while(continues_name)
  prove every size in 0..=text.size {
    if is_word_end(text, size) { name.size == size }
  }

  name
}

fn eat_name(edit input: Scanner, name: Str) -> Bool {
  input.skip_while(blanks)
  var ahead = copy input
  if parse_name(edit ahead) != name { return false }
  input = ahead
  true
}

// Reads what follows the ( in sd(loads).
fn parse_deviation(edit input: Scanner) -> Action {
  name = parse_series_name(edit input)
  if not eat_any(edit input, [")"]) {
    fail expected(input, "a closing ) straight after a series' name")
  }

  :deviation(name)
}

fn parse_series_name(edit input: Scanner) -> Text {
  input.skip_while(blanks)
  parse_name(edit input) else fail expected(input, "the name of a series")
}

// Returns how many arguments there are.
fn parse_arguments(edit input: Scanner, edit steps: List<Step>, depth: Size) -> Size {
  var count: Size = 0
  loop {
    parse_sum(edit input, edit steps, depth)
    count += 1
    if eat_any(edit input, [")"]) { return count }
    if not eat_any(edit input, [","]) { fail expected(input, "a comma or a closing )") }
  }
}

fn parse_signed_number(edit input: Scanner) -> Fraction? {
  sign = eat_operator(edit input, [:add, :subtract])
  number = try parse_number(edit input)
  if sign == :subtract { number.negated() } else { number }
}

fn parse_number(edit input: Scanner) -> Fraction? {
  spec next = unblanked(old input.rest.bytes)
  claim if next.size > 0 and starts_word(next[0]) {
    succeeds and result is none and input.rest.bytes == next
  }

  start = token_start(edit input)
  if input.eat_while(digits_and_point).is_empty() { return none }

  var ahead = copy input
  if ahead.eat("e") or ahead.eat("E") {
    _ = ahead.eat("-") or ahead.eat("+")
    if not ahead.eat_while(digits).is_empty() { input = ahead }
  }

  number = fraction.parse(input.text_since(start)) catch problem {
    fail mistake_since(input, start, problem)
  }

  number else fail mistake_since(input, start, :bad_number)
}

fn eat_operator(edit input: Scanner, choices: [Operator]) -> Operator? {
  spec next = unblanked(old input.rest.bytes)
  claim if choices.size > 0
      and (next.size == 0
        or starts_word(next[0])
        or (next[0] == '-' and not choices.has(:subtract))) {
    result is none and input.rest.bytes == next
  }

  claim if next.size > 0 and next[0] == '-' and choices.has(:subtract) {
    result == :subtract and input.rest.bytes == next[1..]
  }

  for at, operator in choices {
    invariant input.rest.bytes == if at == 0 { old input.rest.bytes } else { next }
    invariant if next.size > 0 and next[0] == '-' { not choices[..at].has(:subtract) }

    is_found = match operator {
      :add => eat_any(edit input, ["+"])
      :subtract => eat_any(edit input, ["-", "−"])
      :multiply => eat_any(edit input, ["*", "×", "·"])
      :divide => eat_any(edit input, ["/", "÷"])
      :power => eat_any(edit input, ["^"])
    }

    if is_found { return operator }
  }

  none
}

fn eat_any(edit input: Scanner, spellings: [Str]) -> Bool {
  spec next = unblanked(old input.rest.bytes)
  claim if result {
    any spelling in spellings { next == spelling.bytes + input.rest.bytes }
  } else {
    input.rest.bytes == next and every spelling in spellings { not next.starts_with(spelling) }
  }

  input.skip_while(blanks)
  for spelling in spellings {
    if input.eat(spelling) { return true }
  }

  false
}

// Skips any blanks, and returns where the next token starts.
fn token_start(edit input: Scanner) -> Size {
  input.skip_while(blanks)
  input.offset()
}

fn expect_end(edit input: Scanner, wanted: Str) {
  input.skip_while(blanks)
  if not input.is_at_end() { fail expected(input, wanted) }
}

fn span_since(input: Scanner, start: Size) -> Span {
  Span { start, end: start + input.text_since(start).trim_end().size }
}

fn step_since(input: Scanner, start: Size, take action: Action) -> Step {
  Step { action, span: span_since(input, start) }
}

fn mistake_since(input: Scanner, start: Size, take problem: Problem) -> Mistake {
  Mistake { problem, span: span_since(input, start) }
}

// Blames the rest of the input.
fn expected(input: Scanner, what: Str) -> Mistake {
  span = Span { start: input.offset(), end: input.offset() + input.remaining() }
  Mistake { problem: :expected(what), span }
}
