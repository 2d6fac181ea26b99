// Works out a whole notebook, from top to bottom.
import ./functions { Function }
import ./problem { Mistake, Problem }
import ./quantity { Quantity }
import ./syntax { Action, Definition, Operator, Reading, Step }

pub type Outcome = reading(Quantity) | result(Quantity) | mistake(Mistake)

pub data Entry { name: Text, definition: Definition, outcome: Outcome }

// A note has no entry.
pub data Line { text: Text, entry: Entry? }

pub type Sheet {
  pub readonly lines: List<Line>,
  // The index of the last line that defines each name.
  defined_at: Map<Text, Size>,
}

pub fn Sheet.new(text: Str) -> Sheet {
  var sheet = Sheet { lines: [], defined_at: Map() }
  for line in text.split('\n') { sheet.add_line(line) }
  sheet
}

fn Sheet.add_line(edit self, text: Str) {
  definition = syntax.find_definition(text) else return @lines.push(Line { text, entry: none })
  name = text[definition.name.start..definition.name.end]
  outcome = @work_out(text, name, definition) catch mistake { :mistake(mistake) }
  @defined_at[name] = @lines.size
  @lines.push(Line { text, entry: Entry { name, definition, outcome } })
}

fn Sheet.work_out(self, text: Str, name: Str, definition: Definition) -> Outcome {
  if @defined_at.get(name) is some(earlier) {
    fail Mistake { problem: :defined_twice(name, earlier), span: definition.name }
  }

  match syntax.parse_body(text, definition.body) {
    :formula(steps) => :result(@evaluate(steps))
    :reading(reading) => {
      Reading { value, uncertainty, unit } = reading
      measured = quantity.reading(@lines.size, value, uncertainty, unit) catch problem {
        fail Mistake { problem, span: definition.body }
      }

      :reading(measured)
    }
  }
}

fn Sheet.evaluate(self, steps: [Step]) -> Quantity {
  var stack = List<Quantity>()
  for step in steps {
    answer = @perform(step.action, edit stack) catch problem {
      fail Mistake { problem, span: step.span }
    }

    stack.push(answer)
  }

  pop(edit stack)
}

fn Sheet.perform(self, action: Action, edit stack: List<Quantity>) -> Quantity {
  match action {
    :number(number) => quantity.exact(number)
    :name(name) => @look_up(name)
    :negate => pop(edit stack).negated()
    :operator(operator) => {
      right = pop(edit stack)
      apply(operator, pop(edit stack), right)
    }
    :call(name, argument_count) => {
      function = Function.from_name(name) else fail Problem.unknown_function(name)
      functions.call(function, stack.split_off(stack.size - argument_count))
    }
  }
}

fn pop(edit stack: List<Quantity>) -> Quantity {
  stack.pop() else panic("the parser gives every step its operands")
}

fn apply(operator: Operator, left: Quantity, right: Quantity) -> Quantity {
  match operator {
    :add => left.plus(right)
    :subtract => left.minus(right)
    :multiply => left.times(right)
    :divide => left.divided_by(right)
    :power => functions.power(left, right)
  }
}

fn Sheet.look_up(self, name: Str) -> Quantity {
  line = @defined_at.get(name) else {
    return functions.constant(name) else fail Problem.unknown_name(name)
  }

  match @entry_at(line).outcome {
    :reading(found) | :result(found) => found
    :mistake(_) => fail Problem.needs_mending(name, line)
  }
}

// The line has to be one that defines a name, such as the line of a reading.
pub fn Sheet.entry_at(self, line: Size) -> read Entry {
  @lines[line].entry else panic("that line is a note")
}

pub fn Sheet.problem_count(self) -> Size {
  @lines.count(line => line.entry is some(entry) and entry.outcome is :mistake(_))
}
