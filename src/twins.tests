// Grows a notebook on a special number, such as pi, beside a twin that has that number's digits in
// its place. The two should only differ where a rule about the special number applies.
import ./helpers { answer, last_outcome, quantity_of }
import ./quantity { Quantity }

pub data Twins {
  // Each way to write a special number, and its digits.
  specials: List<(Text, Text)>,
  // Lines that both notebooks begin with.
  heading: List<Text> = [],
  // The body at each index defines `v` and that index. Each has a number.
  bodies: List<Text>,
}

// What a formula comes to in each notebook, and the operands that it names.
pub data Trial { found: Text, with_digits: Text, operands: List<Operand> }

// `is_special` goes by the lines' text, and not by what the program has tracked.
pub data Operand { quantity: Quantity, is_special: Bool }

// Tries a formula whose X, Y and Z stand for these lines, and keeps it if it gives a number.
pub fn Twins.add(edit self, formula: Str, operands: [Size]) -> Trial {
  var body = Text(formula), named = List<Operand>()
  for at, line in operands {
    letter = ["X", "Y", "Z"][at]
    if not body.contains(letter) { continue }
    body = body.replace(letter, "v{line}")
    quantity = quantity_of(last_outcome([@written(line + 1)]))
    named.push(Operand { quantity, is_special: @is_special(line) })
  }

  @bodies.push(body)
  written = @written(@bodies.size)
  var twin = copy written
  for (special, digits) in @specials { twin = twin.replace(special, digits) }

  if last_outcome([written]) is not :result(_) { _ = @bodies.pop() }
  Trial { found: answer([written]), with_digits: answer([twin]), operands: named }
}

// The lines that some drawn numbers pick.
pub fn Twins.lines_for(self, drawn: [u8]) -> List<Size> { drawn.map(at => Int(at) % @bodies.size) }

// Every choice of two lines.
pub fn Twins.pairs(self) -> List<(Size, Size)> {
  List.filled_by(@bodies.size * @bodies.size, at => (at / @bodies.size, at % @bodies.size))
}

pub fn Twins.last(self) -> Size { @bodies.size - 1 }

// The notebook as far as so many of its bodies.
fn Twins.written(self, count: Size) -> Text {
  (@heading + List.filled_by(count, at => "v{at} = {@bodies[at]}")).join("\n")
}

fn Twins.is_special(self, line: Size) -> Bool {
  body = @bodies[line]
  words = body.split_in(ascii_set(" +-*/^(),")).list()
  @specials.any(((special, _)) => body.contains(special))
    or any above in 0..line { words.has("v{above}") and @is_special(above) }
}
