// Pi beside degrees means that she's thinking in radians, so the two are never joined. Any other
// use of pi gives what its digits would.
import ./twins { Trial, Twins }

// A formula on X, Y and Z, and whether it's one of those that join their operands.
table Operation | written: Str    | joins: Bool {
  add           | "X + Y"         | true
  subtract      | "X - Y"         | true
  multiply      | "X * Y"         | true
  divide        | "X / Y"         | true
  mean          | "mean(X, Y, Z)" | true
  power         | "X ^ Y"         | false
  alias         | "X"             | false
  negate        | "-X"            | false
  abs           | "abs(X)"        | false
  sqrt          | "sqrt(X)"       | false
  exp           | "exp(X)"        | false
  ln            | "ln(X)"         | false
  log10         | "log10(X)"      | false
  sin           | "sin(X)"        | false
  cos           | "cos(X)"        | false
  tan           | "tan(X)"        | false
}

const digits_of_pi = "3.141592653589793"

const start: Twins = Twins {
  specials: [("pi", digits_of_pi), ("π", digits_of_pi)],
  bodies: ["30 ± 1 deg", "360°", "pi", "π / 180", "2", "2 ± 0.1", "2 cm", "v5 * pi", "v6 * pi"],
}

fn add_checked(edit notebooks: Twins, operation: Operation, lines: [Size]) {
  Trial { found, with_digits, operands } = notebooks.add(operation.written, lines)
  has_degrees = operands.any(operand => operand.quantity.unit.text() is "deg" | "°")
  has_bare_pi = operands.any(operand => {
    term = operand.quantity
    operand.is_special and term.unit.text() == "" and term.doubt.uncertainty() == 0.0
  })

  if operation.joins and has_degrees and has_bare_pi {
    // A mean may have some other fault too.
    expect found.starts_with("refused: pi doesn't go with degrees")
      or (operation is :mean and found.starts_with("refused") and found == with_digits)
  } else {
    expect found == with_digits
  }
}

type Formulas = List<(Operation, [u8; 3])> where it.size <= 8

test "just what joins degrees with a bare number made from pi differs from using pi's digits" (
  formulas: Formulas,
) {
  var notebooks = copy start
  for (operation, drawn) in formulas {
    add_checked(edit notebooks, operation, notebooks.lines_for(drawn))
  }
}

test "pi is followed through every operation, even where a unit or a doubt cancels" {
  operation = each(Operation.all)
  for (left, right) in start.pairs() {
    var notebooks = copy start
    add_checked(edit notebooks, operation, [left, right, 4])
    add_checked(edit notebooks, :multiply, [0, notebooks.last()])
  }
}
