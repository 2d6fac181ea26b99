// Works out a whole notebook, from top to bottom.
import ./converting
import ./coverage { Scatter }
import ./doubt { Doubt }
import ./fraction { Fraction }
import ./functions { Function }
import ./ingredients { Ingredients }
import ./limits
import ./problem { Mistake, Problem, Span }
import ./quantity { Quantity }
import ./series { Series }
import ./syntax { Action, Body, Definition, Limit, Operator, Reading, Repeats, Step, Target }
import ./unit { Unit }
import ./verdict { Verdict }

part proofs/sheet

pub type Outcome =
  | reading(Quantity, Origin)
  | result(Quantity)
  | verdict(Verdict)
  | mistake(Mistake)

// Where a reading's uncertainty came from. `like` has the line of a series.
pub type Origin = stated | tagged | series(Frozen<Series>) | like(line: Size, Frozen<Series>)

pub data Entry { name: Text, definition: Definition, outcome: Outcome }

pub type Content =
  | note
  | entry(Entry)
  // This is refused for want of a name, so it defines nothing. The mistake spans its whole body.
  | unnamed_verdict(Mistake)

pub data Line { text: Text, content: Content }

// Returns none unless this line defines a name.
pub fn Line.entry(self) -> read Entry? {
  if @content is :entry(entry) { entry } else { none }
}

pub type Sheet {
  pub readonly lines: List<Line>,
  // The index of the last line that defines each name.
  defined_at: Map<Text, Size>,
}
  claim is_index(@defined_at, @lines)
  claim every at, line in @lines { cancels_itself(line, above: @lines[..at]) }
  claim every at, line in @lines { heeds_refusals(line, above: @lines[..at]) }
  claim every at, line in @lines { is_own_source(line, at) }

spec fn defines(line: Line, name: Text) -> Bool {
  line.content is :entry(entry) and entry.name == name
}

spec fn is_refused(line: Line) -> Bool {
  line.content is :entry(entry) and entry.outcome is :mistake(_)
}

spec fn is_defined(name: Text, lines: [Line]) -> Bool {
  any line in lines { defines(line, name) }
}

spec fn is_verdict(line: Line) -> Bool {
  line.content is :entry(entry) and entry.outcome is :verdict(_)
}

// Whether a name is defined, but has no number.
spec fn is_spoiled(name: Text, lines: [Line]) -> Bool {
  any line in lines {
    defines(line, name) and (is_refused(line) or is_verdict(line))
  }
}

spec fn is_exactly_zero(found: Quantity) -> Bool {
  found.value.numerator.value() == 0 and found.doubt.effects.size == 0
}

// A line such as `zero = a - a` is exactly zero, if its name is new and `a` has a number.
spec fn cancels_itself(line: Line, above: [Line]) -> Bool {
  opaque

  every name: Text, operand: Text {
    if syntax.is_self_subtraction(line.text.bytes, name.bytes, operand.bytes)
        and not is_defined(name, above)
        and is_defined(operand, above)
        and not is_spoiled(operand, above) {
      line.content is :entry(entry) and entry.outcome is :result(found) and is_exactly_zero(found)
    }
  }
}

// A line is refused if it can't be read, repeats a name, or uses a verdict or a refused line.
spec fn heeds_refusals(line: Line, above: [Line]) -> Bool {
  opaque

  :entry(entry) = line.content else return true
  if is_refused(line) { return true }
  not is_defined(entry.name, above)
    and syntax.parse_body(line.text, entry.definition.body) returns body
    and can_use(body, above)
}

spec fn can_use(body: Body, above: [Line]) -> Bool {
  match body {
    :reading(reading) => if reading.tag is some(:like(name)) { not is_spoiled(name, above) }
    :series(_) => true
    :formula(steps, _) => every step in steps { can_perform(step, above) }
    :verdict(steps, _, limit, _) => (every step in steps { can_perform(step, above) })
      and if limit is :name(name) { not is_spoiled(name, above) }
  }
}

spec fn can_perform(step: Step, above: [Line]) -> Bool {
  if step.action is :name(name) | :deviation(name) { not is_spoiled(name, above) }
}

// A reading's doubt is all its own, so two readings are never taken for one. A series is just one
// source, and is never exact.
spec fn is_own_source(line: Line, at: Int) -> Bool {
  opaque

  if line.content is :entry(entry) { has_own_doubt(entry.outcome, at) }
}

spec fn has_own_doubt(outcome: Outcome, at: Int) -> Bool {
  if outcome is :reading(found, origin) {
    (every effect in found.doubt.effects { effect.reading == at })
      and if origin is :series(_) { found.doubt.effects.size == 1 }
  }
}

pub fn Sheet.new(text: Str) -> Sheet {
  claim result.lines.map(line => line.text.bytes) == text.parts('\n')

  var sheet = Sheet { lines: [], defined_at: Map() }
  for line in text.split('\n') { sheet.add_line(line) }
  sheet
}

fn Sheet.add_line(edit self, text: Str) {
  claim @lines.map(line => line.text.bytes)
    == (old @lines).map(line => line.text.bytes) + [text.bytes]

  content: Content = match syntax.form_of(text) {
    :note => :note
    :nameless(bodies) => @judge_nameless(text, bodies)
    :definition(definition) => {
      name = text[definition.name.start..definition.name.end]
      outcome = @define(text, name, definition) catch mistake { :mistake(mistake) }
      @defined_at[name] = @lines.size
      :entry(Entry { name, definition, outcome })
    }
  }

  @lines.push(Line { text, content })
}

// Refuses a line that lacks only a name to be a verdict, since as a note it could fail unseen.
fn Sheet.judge_nameless(self, text: Str, bodies: [Span]) -> Content {
  claim result is not :entry(_)

  for body in bodies {
    outcome = @work_out(text, body) catch _ { continue }
    if outcome is :verdict(_) {
      return :unnamed_verdict(Mistake { problem: :unnamed_verdict, span: body })
    }
  }

  :note
}

fn Sheet.define(self, text: Str, name: Str, definition: Definition) -> Outcome {
  claim if succeeds { not is_defined(name, @lines) }

  if @defined_at.get(name) is some(earlier) {
    fail Mistake { problem: :defined_twice(name, earlier), span: definition.name }
  }

  @work_out(text, definition.body)
}

fn Sheet.work_out(self, text: Str, body: Span) -> Outcome {
  claim if succeeds {
    syntax.parse_body(text, body) returns parsed and can_use(parsed, @lines)
  }

  claim if succeeds { has_own_doubt(result, @lines.size) }
  claim every operand: Text {
    if syntax.has_self_subtraction(text.bytes, body, operand.bytes)
        and @number_of(operand) is not none {
      succeeds and result is :result(found) and is_exactly_zero(found)
    }
  }

  match syntax.parse_body(text, body) {
    :formula(steps, none) => :result(@evaluate(steps))
    :formula(steps, some(target)) => {
      found = @evaluate(steps)
      :result(converting.converted(found, target.unit) catch problem {
        fail Mistake { problem, span: target.span }
      })
    }
    :verdict(steps, target, limit, limit_span) => {
      found = @evaluate(steps)
      :verdict(@judge(found, target, limit) catch Problem(problem) {
        fail Mistake { problem, span: limit_span }
      })
    }
    :reading(reading) => @measure(reading) catch problem { fail Mistake { problem, span: body } }
    :series(repeats) => @average(repeats) catch problem { fail Mistake { problem, span: body } }
  }
}

fn Sheet.measure(self, reading: Reading) -> Outcome {
  Reading { value, amount, unit, tag } = reading
  (uncertainty, origin): (Fraction, Origin) = match tag {
    none => (copy amount, :stated)
    some(:coverage(factor)) => (amount.divided_by(factor), :tagged)
    some(:tolerance) => (fraction.from_float(amount.to_float() / 3.0.sqrt()), :tagged)
    some(:step(step)) => (series.with_step(0.0, step), :tagged)
    some(:like(name)) => {
      (line, found, series_unit) = @series_named(name)
      if unit != series_unit { fail Problem.series_unit(name, series_unit.text()) }
      (found.uncertainty(averaged: 1), :like(line, found))
    }
  }

  :reading(quantity.reading(@lines.size, value, uncertainty, unit), origin)
}

fn Sheet.average(self, repeats: Repeats) -> Outcome {
  found = Series.new(repeats.values, repeats.step)
  measured = quantity.reading(@lines.size, found.mean, found.uncertainty(found.count), repeats.unit)
  if not measured.doubt.has_effects() { fail Problem.no_scatter }
  :reading(measured, :series(Frozen.of(found)))
}

fn Sheet.judge(self, take found: Quantity, target: Target?, limit: Limit) -> Verdict {
  bound = match limit {
    :constant(value, unit) => Quantity { ..quantity.exact(value), unit }
    :name(name) => @look_up(name)
  }

  factor = coverage.factor(@scatters(found.doubt))
  shown = target else return Verdict.new(found, factor, limits.without_in(bound, found.unit))
  Verdict.new(found, factor, limits.after_in(bound, found.unit, shown)).converted(shown.unit)
}

// A series and the readings that are like it all rest on one s, so they have one share.
fn Sheet.scatters(self, doubt: Doubt) -> List<Scatter> {
  total = doubt.uncertainty()
  var by_line = Map<Size, Scatter>()
  for effect in doubt.effects {
    (line, found, averaged) = match @entry_at(effect.reading).outcome {
      :reading(_, :series(found)) => (effect.reading, found, found.count)
      :reading(_, :like(line, found)) => (line, found, 1)
      else => continue
    }

    edit scatter = by_line.get_or_insert(line, Scatter { portion: 0.0, count: found.count })
    scatter.portion += (effect.amount / total).powi(2) * found.scatter_portion(averaged)
  }

  by_line.values()
}

fn Sheet.evaluate(self, steps: [Step]) -> Quantity {
  claim if succeeds {
    every step in steps { can_perform(step, @lines) }
  }

  claim every name: Text {
    if syntax.subtracts(steps, name.bytes, name.bytes) and @number_of(name) is not none {
      succeeds and is_exactly_zero(result)
    }
  }

  var stack = List<Quantity>()
  for at, step in steps {
    invariant every done in steps[..at] { can_perform(done, @lines) }
    invariant every name: Text {
      if syntax.subtracts(steps, name.bytes, name.bytes) and @number_of(name) is some(found) {
        if at < 3 {
          stack.size == at and every held in stack { identical(held, found) }
        } else {
          stack.size == 1 and is_exactly_zero(stack[0])
        }
      }
    }

    answer = @perform(step.action, edit stack) catch problem {
      fail Mistake { problem, span: step.span }
    }

    stack.push(answer)
  }

  pop(edit stack).settled()
}

fn Sheet.perform(self, action: Action, edit stack: List<Quantity>) -> Quantity {
  claim if succeeds and action is :deviation(_) {
    result.ingredients.has_unitless_sd == result.unit.is_plain()
  }

  match action {
    :number(number) => quantity.exact(number)
    :name(name) => @look_up(name)
    :deviation(name) => {
      (_, found, unit) = @series_named(name)
      ingredients = Ingredients { has_unitless_sd: unit.is_plain() }
      Quantity { ..quantity.exact(found.deviation), unit, ingredients }
    }
    :negate => pop(edit stack).negated()
    :operator(operator) => {
      right = pop(edit stack)
      apply(operator, pop(edit stack), right)
    }
    :call(name, argument_count) => {
      function = Function.from_name(name) else fail Problem.unknown_function(name)
      functions.call(function, stack.split_off(stack.size - argument_count))
    }
  }
}

fn pop(edit stack: List<Quantity>) -> Quantity {
  stack.pop() else panic("the parser gives every step its operands")
}

fn apply(operator: Operator, left: Quantity, right: Quantity) -> Quantity {
  match operator {
    :add => left.plus(right)
    :subtract => left.minus(right)
    :multiply => left.times(right)
    :divide => left.divided_by(right)
    :power => functions.power(left, right)
  }
}

fn Sheet.look_up(self, name: Str) -> Quantity {
  // A name stands for all that its line worked out, and not for what's shown of it.
  claim every line in @lines {
    if line.content is :entry(entry) and entry.name == name and not is_spoiled(entry.name, @lines) {
      entry.outcome is :reading(found, _) | :result(found) and succeeds and identical(result, found)
    }
  }

  line = @defined_at.get(name) else {
    return functions.constant(name) else fail Problem.unknown_name(name)
  }

  match @entry_at(line).outcome {
    :reading(found, _) | :result(found) => found
    :verdict(_) => fail Problem.verdict_as_value(name)
    :mistake(_) => fail Problem.needs_mending(name, line)
  }
}

// Returns the line that defines a series, the series and its unit.
fn Sheet.series_named(self, name: Str) -> (Size, Frozen<Series>, Unit) {
  line = @defined_at.get(name) else fail Problem.unknown_name(name)
  match @entry_at(line).outcome {
    :reading(measured, :series(found)) => (line, found, measured.unit)
    :mistake(_) => fail Problem.needs_mending(name, line)
    else => fail Problem.not_a_series(name)
  }
}

// The line has to be one that defines a name, such as the line of a reading.
pub fn Sheet.entry_at(self, line: Size) -> read Entry {
  @lines[line].entry() else panic("that line defines nothing")
}

pub fn Sheet.problem_count(self) -> Size {
  @lines.count(line => match line.content {
    :note => false
    :entry(entry) => entry.outcome is :mistake(_)
    :unnamed_verdict(_) => true
  })
}
