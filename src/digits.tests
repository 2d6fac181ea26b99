// Rounding is only for display. These readings are so doubtful that most of their digits are never
// shown, so a rounded number that reached a calculation would change its answer.
import system { FakeDisk }
import ./app { App }
import ./bench { Bench }
import ./files
import ./fraction
import ./quantity { Quantity }
import ./sheet { Sheet }

with Fs, Disk, FileInfo, FileControl = FakeDisk.new()

type Digits = Int where 1 <= it <= 999_999_999

// A step from the last result to the next, which stays positive. `a` and `b` are readings.
table Step  | written: Str {
  alias     | "_"
  add       | "_ + a"
  subtract  | "_ + 9 - b"
  multiply  | "_ * b"
  divide    | "a / _"
  third     | "_ / 3"
  square    | "_^2"
  root      | "sqrt(_)"
  logarithm | "ln(2 + _)"
  mean      | "mean(_, a, b)"
}

type Steps = List<Step> where it.size <= 6

// Types each line and saves it, so that every number has been shown before the next line uses it.
fn typed(lines: [Text]) -> App {
  var bench = Bench("")
  for line in lines {
    _ = bench.press(line)
    _ = bench.press("\x13\r")
  }

  bench.app
}

fn check_chain(value: Digits, doubt: Digits, steps: [Step]) {
  (a, a_doubt) = ("1.{value}37", "0.3{doubt}37")
  readings: List<Text> = ["a = {a} +- {a_doubt}", "b = 2.{doubt}91 +- 0.7{value}91"]
  var lines = readings + ["y0 = a"], at_once = "a"
  for at, step in steps {
    lines.push("y{at + 1} = {step.written.replace("_", "y{at}")}")
    at_once = step.written.replace("_", "({at_once})")
  }

  unshown = Sheet.new((readings + ["y = {at_once}"]).join("\n"))
  :result(expected) = unshown.entry_at(2).outcome else panic("{at_once} was refused")

  app = typed(lines)
  reopened = Sheet.new(files.load("lab.txt"))
  expect files.load("lab.txt") == lines.join("\n")
  for worked in [app.sheet.value, reopened] {
    // Bends aren't compared, since a line forgets those of a reading that has dropped out of it.
    :result(last) = worked.entry_at(lines.size - 1).outcome else panic("the last was refused")
    expect Quantity { ..last, doubt: expected.doubt } == expected
    expect last.doubt.effects == expected.doubt.effects
    expect last.doubt.is_marked == expected.doubt.is_marked

    :result(first) = worked.entry_at(2).outcome else panic("y0 was refused")
    expect first.value == fraction.parse(a) and first.doubt.uncertainty() == a_doubt.to_float()
  }
}

test "a result that's shown and saved at each step equals one that's worked out all at once" (
  value: Digits,
  doubt: Digits,
  steps: Steps,
) {
  check_chain(value, doubt, steps)
}

test "so does one whose reading drops out on the way, and comes back" {
  check_chain(1, 1, [:root, :square, :divide, :divide])
}
