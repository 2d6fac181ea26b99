// Follows refused lines through drawn notebooks, as far as the screen and the saved report.
import system { FakeDisk }
import ./bench { Bench }
import ./helpers { balance }

with Fs, Disk, FileInfo, FileControl = FakeDisk.new()

// With so few, names are often repeated or used too soon. Only pi has a value before it's defined.
type Name = a | b | c | d | pi

table Fault  | body: Str        | reason: Str {
  division   | "1 / 0"          | "this divides by zero"
  unfinished | "(2 +"           | "expected a number or a name"
  misspelled | "1.2.3"          | "this isn't a number"
  negative   | "7 +- -1"        | "an uncertainty can't be negative"
  units      | "7 g +- 1 mL"    | "the units differ: g and mL"
  domain     | "ln(0)"          | "only a positive number has a logarithm"
  unknown    | "root(4)"        | "there's no function called root"
  tiny_doubt | "7 +- 0.95e-301" | "a number here is outside the range 1e-300 to 1e300"
}

// Each keeps a positive number positive, so it can't fail by itself. Some don't need its value.
table Use  | written: Str {
  alias    | "_"
  doubled  | "_ + _"
  root     | "sqrt(_)"
  averaged | "mean(1, _)"
  zeroed   | "0 * _ + 1"
  canceled | "_ - _ + 1"
  base     | "_^0"
  exponent | "1^_"
}

type Drawn =
  | note
  | reading(Name)
  | broken(Name, Fault)
  | formula(Name, first: (Use, Name), second: (Use, Name))

type Notebook = List<Drawn> where it.size <= 8

fn Drawn.written(self) -> Text {
  match self {
    :note => "Doors shut."
    :reading(name) => "{name} = 7.1234 +- 0.25"
    :broken(name, fault) => "{name} = {fault.body}"
    :formula(name, first, second) => {
      terms = [first, second].map(((use, used)) => use.written.replace("_", used.name))
      "{name} = {terms.join(" + ")}"
    }
  }
}

fn Drawn.name(self) -> Name? {
  if self is :reading(name) | :broken(name, _) | :formula(name, _, _) { name } else { none }
}

// Why a line should be refused, or none if it shouldn't.
fn reason_at(lines: [Drawn], at: Size) -> Text? {
  name = try lines[at].name()
  if last_defined(lines[..at], name) is some(earlier) {
    return "{name} is already defined on line {earlier + 1}"
  }

  if lines[at] is :broken(_, fault) { return fault.reason }
  :formula(_, (_, first), (_, second)) = lines[at] else return none
  for used in [first, second] {
    if last_defined(lines[..at], used) is some(source) {
      if reason_at(lines, source) is not none { return "{used} has a problem on line {source + 1}" }
    } else if used is not :pi {
      return "{used} isn't defined above this line"
    }
  }

  none
}

fn last_defined(lines: [Drawn], name: Name) -> Size? {
  lines.find_last_where(line => line.name() == name)
}

// Saves a notebook, and returns the rows of the screen with the caret on each of its lines.
fn screens(lines: [Str], rows: Int = 18) -> List<List<Text>> {
  var bench = Bench(lines.join("\n"), (160, rows)), shown = List<List<Text>>()
  for at in 0..max(lines.size, 1) {
    frame = bench.press(if at == 0 { "\x13" } else { "\x1b[B" })
    shown.push(frame.text().lines().map(row => Text(row)))
  }

  shown
}

const panel_row = 12

fn check_screen(lines: [Drawn], at: Size, rows: [Text]) {
  name = lines[at].name() else return
  (_, some(beside)) = rows[at + 1].cut_text(lines[at].written()) else panic("the line isn't shown")
  if reason_at(lines, at) is some(reason) {
    expect beside.trim() == "! {reason}"
    expect rows[panel_row].contains(" {name} can't be worked out ")
    expect rows[panel_row + 1..rows.size - 1].join("").trim() == reason
    expect not rows.any(row => row.contains("%"))
  } else {
    expect beside.contains(" ± ")
  }
}

fn check_report(lines: [Drawn], report: Str) {
  (summary, some(body)) = report.cut_text("---\n") else panic("the report has no rule")
  paragraphs = body.trim().replace("\n    ", "\t").lines().map(line => Text(line))
  var refused = 0
  for at, line in lines {
    if reason_at(lines, at) is some(reason) {
      expect paragraphs[at] == "{line.written()}\tNot worked out: {reason}."
      refused += 1
    } else {
      expect paragraphs[at].contains(" ± ") == (line is not :note)
    }
  }

  expect summary.contains("\n{refused.with_noun("line", "lines")} couldn't be") == (refused > 0)

  // The report may only lead with a result that it has below.
  if summary.lines()[2].cut_text(" = ") is (name, some(number)) {
    expect paragraphs.any(found => found.starts_with("{name} =") and found.contains("\t= {number}"))
  }
}

fn check(lines: [Drawn]) {
  Fs.files.clear()
  written = lines.map(line => line.written())
  shown = screens(written)
  for at in 0..lines.size { check_screen(lines, at, shown[at]) }
  check_report(lines, Fs.files["lab.txt.report.txt"].utf8() else panic("the report isn't text"))
}

test "just the refused lines and those that use them show a reason in place of a number" (
  lines: Notebook,
) {
  check(lines)
}

test "every kind of refusal spoils every kind of use, however far down" {
  (fault, use) = (each(Fault.all), each(Use.all))
  check([
    :reading(:a),
    :broken(:pi, fault),
    :formula(:b, (:alias, :a), (use, :pi)),
    :formula(:c, (use, :b), (:alias, :a)),
    :formula(:d, (use, :a), (:alias, :a)),
  ])
}

// The lines that a misuse may name.
const usable: List<Str> = balance
  + ["ok = error within 0.0005 g", "fine = error in mg", "part = 0.123 ± 0.002", "t = 20 ± 1 s"]

table Misuse     | body: Str                     | reason: Str {
  one_value      | "[5.0] g"                     | "a series needs two or more"
  no_scatter     | "[5.0, 5.0] g"                | "these values all agree, so add"
  decimal_comma  | "[100,3, 100,5] g"            | "this could be a decimal comma"
  k_on_series    | "[1, 2] (k=2)"                | "this tag doesn't go here"
  max_on_value   | "5 g (max)"                   | "this tag doesn't go here"
  zero_k         | "5 ± 1 g (k=0)"               | "k has to be above zero"
  d_on_amount    | "5 ± 1 g (d=0.1)"             | "this tag doesn't go here"
  two_tags       | "5 ± 1 g (k=2) (max)"         | "expected just one tag"
  zero_d         | "5 g (d=0)"                   | "d has to be above zero"
  unit_of_d      | "5 g (d=0.1 mL)"              | "write d in the reading's own unit"
  unit_of_like   | "5 mg (like loads)"           | "write this value in the same unit"
  like_reading   | "5 g (like ref)"              | "ref isn't a series"
  sd_of_reading  | "sd(ref)"                     | "ref isn't a series"
  sd_of_formula  | "sd(loads * 2)"               | "expected a closing ) straight after"
  negative_limit | "error within -1 g"           | "a limit is on both sides of zero"
  doubtful_limit | "error within ref"            | "a limit can't have any doubt"
  unit_of_limit  | "error within 0.5 mL"         | "the units differ: g and mL"
  bare_limit     | "error / ref in ppm within 5" | "ppm with a bare number is ambiguous"
  mass_to_ratio  | "error in ppm"                | "can't convert g to ppm"
  ratio_to_mass  | "part in mg"                  | "can't convert no unit to mg"
  other_unit     | "t in ms"                     | "can't convert s to ms"
  unknown_mass   | "error in lb"                 | "can't convert g to lb"
  inner_in       | "(error in g) * 2"            | "expected a closing )"
  mixed_masses   | "fine + ref"                  | "the units differ: mg and g, so convert"
  unit_of_amount | "5 g ± 1 mL"                  | "the units differ: g and mL"
  used_verdict   | "ok + 1"                      | "ok is a verdict"
}

// Where the panel starts on a screen of 26 rows.
const tall_panel_row = 18

test "a misused series, tag, verdict or unit shows only its reason, and spoils what uses it" {
  misuse = each(Misuse.all)
  uses: List<Str> = [
    "a = 2 * x", "b = sd(x)", "c = 5 g (like x)", "d = x within 1", "e = 1 within x", "f = x in g",
  ]
  own_line = "x = {misuse.body}"
  lines = usable + [own_line[..]] + uses
  Fs.files.clear()
  shown = screens(lines, rows: 26)
  report = Fs.files["lab.txt.report.txt"].utf8() else panic("the report isn't text")
  expect report.contains("Verdicts: 1 passed, 0 failed, 0 undecided.\n7 lines couldn't be worked")

  for at in usable.size..lines.size {
    reason = if at == usable.size { misuse.reason } else { "x has a problem on line 10" }
    (_, some(beside)) = shown[at][at + 1].cut_text(lines[at]) else panic("the line isn't shown")
    expect beside.trim().starts_with("! {reason}")
    expect shown[at][tall_panel_row + 1].trim().starts_with(reason)
    expect report.contains("\n{lines[at]}\n    Not worked out: {reason}")

    below = shown[at][usable.size + 1..].join("\n")
    expect not ["PASS", "FAIL", "UNDECIDED"].any(word => below.contains(word))
  }
}

test "a verdict with no proper name shows only its reason, and the report counts it as refused" {
  unnamed: List<Text> = [
    "r1 within 1 g",
    "repeat ok = r1 within 1 g",
    "1. ok = r1 within 1 g  # again",
    "Check (k=2): ok = r1 within 1 g",
    "Check: r1 within 9 g",
  ]
  above: List<Text> = ["r1 = 5 ± 0.1 g", "good = r1 within 9 g"]
  lines = above + unnamed
  shown = screens(lines)
  report = Fs.files["lab.txt.report.txt"].utf8() else panic("the report isn't text")
  expect report.contains("Verdicts: 1 passed, 0 failed, 0 undecided.\n5 lines couldn't be worked")

  reason = "give this verdict a one-word name before the line's first =, or put # before a note"
  for at in above.size..lines.size {
    (_, some(beside)) = shown[at][at + 1].cut_text(lines[at]) else panic("the line isn't shown")
    expect beside.trim() == "! {reason}"
    expect shown[at][panel_row].contains("─ This line can't be worked out ")
    expect shown[at][panel_row + 1..shown[at].size - 1].join("").trim() == reason
  }

  expect report.ends_with(unnamed.map(line => "{line}\n    Not worked out: {reason}.\n").join(""))
}

test "just the part of a refused line that's to blame is underlined" {
  (line, blamed) = each(
    ("a = t in mg within 5", "in mg"),
    ("b = t within 1 g", "1 g"),
    ("c = t in s within 1 g", "1 g"),
    ("d = 1 + 2 / (t - t)", "2 / (t - t)"),
    ("t = 3", "t"),
    ("Check: 2 within 1", "2 within 1"),
    // A limit that doesn't fit is found before an `in` that doesn't.
    ("e = t in mg within 1 s", "1 s"),
    ("f = t in mg within 1 g", "in mg"),
  )
  var bench = Bench("t = 20 ± 1 s\n{line}")
  frame = bench.press("")
  expect frame.text().lines()[2].contains(" ! ")
  underlined = frame.runs().flat_map(runs => runs.filter(run => run.style.underline))
  expect underlined.map(run => run.text).join("") == blamed
}
