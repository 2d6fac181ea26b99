// Pi beside degrees means that she's thinking in radians, so the two are never joined. Any other
// use of pi gives what its digits would.
import ./helpers { answer, is_pi_with_degrees }
import ./twins { Trial, Twins }

test "a number made from pi isn't joined with degrees" {
  lines: List<Str> = ["theta = {each("30 ± 1 deg", "30° ± 1°")}", "k = pi / 180"]
  formula =
    each("sin(theta * pi / 180)", "pi / 2 - theta", "k * theta", "theta / π", "mean(theta, pi)")
  expect is_pi_with_degrees(answer(lines + ["y = {formula}"]))
  expect answer(lines + ["y = {formula}", "z = 2 * y"]) == "refused: y has a problem on line 3"
}

test "the way to radians that a refusal suggests works for either spelling of degrees" {
  angle = "angle = 30 ± 1 {each("deg", "°")}"
  (_, some(hint)) = answer([angle, "y = angle * pi"]).cut_text("define ") else panic("no hint")
  (constant, some(formula)) = hint.cut_text(" and write ") else panic("no formula")
  expect answer([angle, constant, "y = {formula}"]) == "0.524 ± 0.017"
}

test "degrees still go with other numbers, and pi with what isn't in degrees" {
  theta = "theta = 30 ± 1 deg"
  expect answer([theta, "y = sin(theta)"]) == "0.500 ± 0.015"
  expect answer([theta, "y = 90 - theta"]) == "60.0 ± 1.0 deg"
  expect answer([theta, "half_turn = 180 deg", "y = theta / half_turn * pi"]) == "0.524 ± 0.017"

  circle: List<Str> = ["arc = 1.000 ± 0.001 cm", "r = 2.00 ± 0.01 cm", "turn = 360 deg"]
  expect answer(circle + ["y = arc / (2 * pi * r) * turn"]) == "28.65 ± 0.15 deg"
}

test "pi isn't taken for a unit" {
  r = "r = 2.00 ± 0.01 cm"
  expect answer([r, "c = {each("2π*r", "2pi*r", "2 pi", "2 ± 0.1 pi", "2πr")}"])
    == "refused: pi isn't a unit: to multiply by it, write the *, as in 2 * pi * r"
  expect answer([r, "c = 2 * π * r"]) == "12.566 ± 0.063 cm"
  expect answer(["jug = 2 pint"]) == "2 ± 0 pint"
  expect answer(["m = 5 ± 0.1 g", "length = 2 m"]) == "2 ± 0 m"
}

test "converting doesn't hide pi from degrees" {
  expect is_pi_with_degrees(answer(["t = 30 ± 1 deg", "k = pi in g/g", "y = k * t"]))
}

// A formula on X, Y and Z, and whether it's one of those that join their operands.
table Operation | written: Str    | joins: Bool {
  add           | "X + Y"         | true
  subtract      | "X - Y"         | true
  multiply      | "X * Y"         | true
  divide        | "X / Y"         | true
  mean          | "mean(X, Y, Z)" | true
  power         | "X ^ Y"         | false
  alias         | "X"             | false
  negate        | "-X"            | false
  abs           | "abs(X)"        | false
  sqrt          | "sqrt(X)"       | false
  exp           | "exp(X)"        | false
  ln            | "ln(X)"         | false
  log10         | "log10(X)"      | false
  sin           | "sin(X)"        | false
  cos           | "cos(X)"        | false
  tan           | "tan(X)"        | false
}

const digits_of_pi = "3.141592653589793"

const start: Twins = Twins {
  specials: [("pi", digits_of_pi), ("π", digits_of_pi)],
  bodies: ["30 ± 1 deg", "360°", "pi", "π / 180", "2", "2 ± 0.1", "2 cm", "v5 * pi", "v6 * pi"],
}

fn add_checked(edit notebooks: Twins, operation: Operation, lines: [Size]) {
  Trial { found, with_digits, operands } = notebooks.add(operation.written, lines)
  has_degrees = operands.any(operand => operand.quantity.unit.text() is "deg" | "°")
  has_bare_pi = operands.any(operand => {
    term = operand.quantity
    operand.is_special and term.unit.text() == "" and term.doubt.uncertainty() == 0.0
  })

  if operation.joins and has_degrees and has_bare_pi {
    // A mean may have some other fault too.
    expect found.starts_with("refused: pi doesn't go with degrees")
      or (operation is :mean and found.starts_with("refused") and found == with_digits)
  } else {
    expect found == with_digits
  }
}

type Formulas = List<(Operation, [u8; 3])> where it.size <= 8

test "just what joins degrees with a bare number made from pi differs from using pi's digits" (
  formulas: Formulas,
) {
  var notebooks = copy start
  for (operation, drawn) in formulas {
    add_checked(edit notebooks, operation, notebooks.lines_for(drawn))
  }
}

test "pi is followed through every operation, even where a unit or a doubt cancels" {
  operation = each(Operation.all)
  for (left, right) in start.pairs() {
    var notebooks = copy start
    add_checked(edit notebooks, operation, [left, right, 4])
    add_checked(edit notebooks, :multiply, [0, notebooks.last()])
  }
}
