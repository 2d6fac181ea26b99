// README.md's first notebook has to run as it's shown there.
import system { FakeDisk }
import ./bench { Bench }

with Fs, Disk, FileInfo, FileControl = FakeDisk.new()

const readme: Str = embed "../README.md"
const example: Str = embed "../examples/weight.txt"

// Whether README.md has these rows as an indented block, with each run of blank ones as one.
fn is_shown(text: Str) -> Bool {
  renamed = text.trim_end().replace("lab.txt", "examples/weight.txt")
  var rows = renamed.lines().map(row => Text("    {row}".trim_end()))
  rows.dedup()
  readme.contains("\n\n{rows.join("\n")}\n\n")
}

test "the first notebook's screen and report are those in README.md" {
  var bench = Bench(example, (80, 24))
  expect is_shown(bench.press("\x1b[B".repeat(5)).text())

  _ = bench.press("\x13")
  report = Fs.files["lab.txt.report.txt"].utf8() else panic("the report isn't text")
  (summary, some(body)) = report.cut_text("\n---") else panic("the report has no rule")
  (_, some(verdict)) = body.cut_text("\nok = ") else panic("the report has no verdict")
  expect is_shown(summary) and is_shown("ok = {verdict}")
}
