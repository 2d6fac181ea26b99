// Describes how a line is read. A formula is given in postfix order.
fn read_as(line: Str) -> Text {
  :definition(found) = form_of(line) else return "note"
  body = parse_body(line, found.body) catch mistake {
    return "[{line[mistake.span.start..mistake.span.end]}] {mistake.problem.message()}"
  }

  described = match body {
    :reading(reading) => "{reading.value.to_float()} ± {reading.amount.to_float()}"
    :series(repeats) => "{repeats.values.map(value => value.to_float())}"
    :formula(steps, target) => describe_formula(steps, target)
    :verdict(steps, target, _, limit) =>
      "{describe_formula(steps, target)} within [{line[limit.start..limit.end]}]"
  }

  "{line[found.name.start..found.name.end]}: {described}"
}

fn describe_formula(steps: [Step], target: Target?) -> Text {
  conversion = if target is some(found) { " in [{found.unit.text()}]" } else { "" }
  steps.map(step => step.action.describe()).join(" ") + conversion
}

fn Action.describe(self) -> Text {
  match self {
    :number(number) => "{number.to_float()}"
    :name(name) => name
    :deviation(name) => "sd({name})"
    :negate => "negate"
    :operator(operator) => operator.name
    :call(function, count) => "{function}/{count}"
  }
}

test "a line that doesn't define a name is a note" {
  expect read_as(each("", "Doors shut.", "=====", "# a = 1", "drift ± 2", "so a = b", "a >= b"))
    == "note"
  expect read_as(each("2a = 1", "See https://example.org/?page=2", "Time: = 4")) == "note"
}

test "a reading has a plus-or-minus sign, in any of three spellings" {
  expect read_as("m = 12.5 {each("±", "+-", "+/-")} 0.2") == "m: 12.5 ± 0.2"
  expect read_as("Δt₁=−1.5e2±.5") == "Δt₁: -150 ± 0.5"
  expect read_as("m = 5 + -1") == "m: 5 1 negate add"
}

test "a definition can sit among words" {
  expect read_as("Trial #2 at 10:30: m = 1 ± 2  # a = draft: maybe") == "m: 1 ± 2"
  expect read_as(each("  - m = 1 ± 2", "* m = 1 ± 2", "\tm\t=\t1\t±\t2\t")) == "m: 1 ± 2"
}

table Word   | written: Str {
  name       | "m"
  colon      | ":"
  equals     | "="
  bullet     | "- "
  blank      | " "
  numbered   | "#2"
  reading    | "5 ± 1"
  lead_in    | "Trial: "
  definition | "m = 5 ± 1"
}

fn spelled(words: [Word]) -> Text { words.map(word => word.written).join("") }

test "a remark never changes how its line is read" (line: List<Word>, remark: List<Word>) {
  written = spelled(line.first_items(6))
  remarked = "{written}{each(" # ", "\t#\t")}{spelled(remark)}"
  expect read_as(remarked) == read_as(written)
}

table Symbol | written: Str | is_pi: Bool {
  gram       | "g"          | false
  pint       | "pint"       | false
  dots       | "dpi"        | false
  micro      | "μm"         | false
  latin      | "pi"         | true
  greek      | "π"          | true
  run_on     | "πr"         | true
}

table Joint | written: Str {
  star      | "*"
  dot       | "·"
  slash     | "/"
  squared   | "²*"
  inverted  | "^-1/"
}

test "a unit is refused just if pi is anywhere in it" (first: Symbol, rest: List<(Joint, Symbol)>) {
  unit = first.written + rest.map(((joint, symbol)) => joint.written + symbol.written).join("")
  has_pi = first.is_pi or rest.any(((_, symbol)) => symbol.is_pi)
  for form in ["2_", "-2 _", "2 ± 1 _", "2_ ± 1", "2 _ ± 1 _", "(2 ± 1) _", "2 _ ± 1% rel"] {
    found = read_as("x = {form.replace("_", unit)}")
    expect if has_pi { found.contains("] pi isn't a unit") } else { found.starts_with("x: ") }
  }
}

test "a series is two or more numbers in square brackets" {
  expect read_as("m = {each("[1.5, -2, 3e2]", "[ 1.5 ,\t−2,  +300 ]g  # a, b")}")
    == "m: [1.5, -2, 300]"
  expect read_as("m = [5.0] g").starts_with("[[5.0] g] a series needs two or more")
  expect read_as(each("m = [", "m = [1,")) == "[] expected a number"
  expect read_as("m = []") == "[]] expected a number"
  expect read_as("m = [1, 2{each("", " 3]", " g]", " ± 1]", "; 3]")}")
    .contains("expected a comma, or")
  expect read_as("m = [1, 2] g ± 1") == "[± 1] expected # before a remark"
}

test "a comma with no space after it could be a decimal comma" {
  values = each("100,3, 100,5", "1,2", "1 ,2", "1, 2,3", "1, 2,", "1,-2")
  expect read_as("m = [{values}] g").starts_with("[,] this could be a decimal comma")
}

test "each tag follows just what it's meant for" {
  (before, has_amount) = each(
    ("5 ± 1", true),
    ("(5 ± 1) g", true),
    ("5 g ± 2%", true),
    ("5 ± 2% rel", true),
    ("5", false),
    ("-5 g", false),
    ("[1, 2]", false),
    ("[1, 2] g", false),
  )
  tag = each("(k=2)", "( k = 2 )", "(max)", "(d=0.1)")
  found = read_as("x = {before}{each("", " ")}{tag}")
  if has_amount == (tag != "(d=0.1)") {
    expect found.starts_with("x: ")
    expect read_as("x = {before} {tag} {tag}").starts_with("[{tag}] expected just one tag")
  } else {
    expect found.starts_with("[{tag}] this tag doesn't go here: write ")
  }
}

test "a mistake in a tag says what to write" {
  expect read_as("x = 5 ± 1 (k=0)") == "[0] k has to be above zero, as in (k=2)"
  expect read_as("x = 5 (d=-1)") == "[-1] d has to be above zero, as in (d=2)"
  expect read_as("x = 5 g (d=0.1 mL)") == "[mL] write d in the reading's own unit: g"
  expect read_as("x = [1, 2] (d=0.1 g)") == "[g] write d in the reading's own unit: no unit"
  expect read_as("x = 5 ± 1 (k 2)") == "[2)] expected = and a number after k"
  expect read_as("x = 5 ± 1 (k=two)") == "[two)] expected a number after k="
  expect read_as("x = 5 ± 1 (k=2,5)") == "[,5)] expected a closing )"
  expect read_as("x = 5 ± 1 (K=2)").starts_with("[K=2)] expected a tag, such as (k=2)")
  expect read_as("x = 5 ± 1 (k=2) g") == "[g] expected # before a remark"
  expect read_as("x = 5 ± 1 % (k=2)").starts_with("[1 % (k=2)] this % is ambiguous")
}

test "like follows only a lone value, and both it and sd take just a name" {
  expect read_as("x = 5 g ( like  loads )") == "x: 5 ± 0"
  expect read_as("x = {each("5 ± 1", "[1, 2]")} (like loads)").contains("doesn't go here")
  expect read_as("x = 5 (like{each("", " 2", " (a)", "=a")})").ends_with("the name of a series")
  expect read_as("x = 2 * sd ( a )^2") == "x: 2 sd(a) 2 power multiply"
  expect read_as("x = sd({each("", "(a)", "+a", "[1, 2]")})").ends_with("the name of a series")
  expect read_as("x = sd(a{each(" * 2", ", b")})").ends_with("straight after a series' name")
}

test "other brackets aren't taken for a tag" {
  expect read_as("x = 2 (k + 1)") == "[(k + 1)] expected an operator, or # and a remark"
  expect read_as("x = 5 ± 1 (drafty)") == "[(drafty)] expected # before a remark"
  expect read_as("x = 2 * (max)") == "x: 2 max multiply"
}

test "within comes between a whole formula and a constant or a name" {
  expect read_as("ok = a - 100 within 0.5 g/s  # why") == "ok: a 100 subtract within [0.5 g/s]"
  expect read_as("ok = 5 within most") == "ok: 5 within [most]"
  expect read_as("within = within within within") == "within: within within [within]"
  expect read_as("x = 5 within") == "x: 5 ± 0"
  expect read_as("a within 1") == "note"

  limit = each("", "2 * b", "-b", "(b)", "sd(b)", "± 1", "1 g (max)", "1 within 2")
  expect read_as("ok = a within {limit}").starts_with("[{limit}] expected a constant or a name")
  expect read_as("ok = a within 1 ± 0.1 g").starts_with("[1 ± 0.1 g] a limit can't have any doubt")
}

test "in comes between a whole formula and a unit" {
  expect read_as("y = a - 100 in mg  # why") == "y: a 100 subtract in [mg]"
  expect read_as("y = {each("0.5 in %", "(0.5)in%")}") == "y: 0.5 in [%]"
  expect read_as("in = in in in") == "in: in in [in]"
  expect read_as("y = 5 in") == "y: 5 ± 0"

  unit = each("", "5", "(mg)")
  expect read_as("y = a in {unit}").starts_with("[{unit}] expected a unit to convert to")
  rest = each("* 2", "+ b", "in g", "(k=2)")
  expect read_as("y = a in mg {rest}") == "[{rest}] expected within and a limit, or # and a remark"
  expect read_as("y = (a in g) * 2") == "[in g) * 2] expected a closing )"
  expect read_as("y = a inch") == "[inch] expected an operator, or # and a remark"
  expect read_as("y = {each("5 g", "5 ± 1 g", "[1, 2] g")} in mg").contains("in mg] expected ")
}

test "in goes before within" {
  expect read_as("ok = a - b in mg within 0.5") == "ok: a b subtract in [mg] within [0.5]"
  expect read_as("ok = in in in within 6 in") == "ok: in in [in] within [6 in]"
  expect read_as("ok = a within {each("5", "5 g", "most")} in mg").contains("expected a constant")
}

test "operators have their usual precedence" {
  expect read_as("y = a - b - c") == "y: a b subtract c subtract"
  expect read_as("y = a + b × c ÷ 2") == "y: a b c multiply 2 divide add"
  expect read_as("y = -(a + b) * +c") == "y: a b add negate c multiply"
  expect read_as("y = -a^b^-c") == "y: a b c negate power power negate"
  expect read_as("y = mean(a, ln (b), 3)^2") == "y: a b ln/1 3 mean/3 2 power"
}

test "a mistake points at its cause" {
  expect read_as("y =") == "[] expected a number or a name"
  expect read_as("y = (a + b") == "[] expected a closing )"
  expect read_as("y = a b c") == "[b c] expected an operator, or # and a remark"
  expect read_as("y = 1,5 ± 1") == "[,5 ± 1] expected an operator, or # and a remark"
  expect read_as("y = 1.2.3 + 1") == "[1.2.3] this isn't a number"
  expect read_as("y = 1e999").starts_with("[1e999] a number here is outside")
  expect read_as("m = 1 ±") == "[] expected the uncertainty"
  expect read_as("m = 1 ± -2") == "[-2] an uncertainty can't be negative"
  expect read_as("m = 1 ± 2 * 3") == "[* 3] expected # before a remark"
  expect read_as(each("y = a +- 1", "y = 2 * (5 +- 1)")).starts_with("[+-] a reading needs")
}

test "deep nesting is refused, and a long sum isn't" {
  expect read_as("y = " + each("(", "-").repeat(100_000)).ends_with("nested too deeply")
  expect read_as("y = 1" + " + 1".repeat(10_000)).ends_with("1 add 1 add")
}

test "a formula can be nested 499 deep, by any means" {
  (open, close) = each(("(", ")"), ("abs(", ")"), ("-", ""), ("a^", ""))
  expect read_as("y = {open.repeat(499)}a{close.repeat(499)}").starts_with("y: a")
  expect read_as("y = {open.repeat(500)}a{close.repeat(500)}").ends_with("nested too deeply")
}

test "any text is read without a panic" (before: Text, after: Text) {
  _ = read_as(before + "=" + after)
  _ = read_as("a = " + before + "±" + after)
  _ = read_as("a = [1, " + before + "]" + after)
  _ = read_as("a = 1 " + before + "(d=" + after)
  _ = read_as("a = b " + before + " within " + after)
  _ = read_as("a = b " + before + " in " + after)
}
