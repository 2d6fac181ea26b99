// Which lines are notes, and which only look like them.
import ./helpers { answer }
import ./report
import ./sheet { Sheet }

const r1 = "r1 = 5 ± 0.1 g"

test "a line that wouldn't give a verdict under a proper name is a note" {
  line = each(
    "# ok = r1 within 1 g",
    "Room within 2 degrees",
    "r1 within 1 g of last week",
    "r1 within limits",
    "empty pan = 1 ± 2",
  )
  expect answer([r1, line]) == "note"
}

test "a verdict's name can come after words and a colon" {
  expect answer([r1, "Check 2: fine = r1 within 9 g"]) == "PASS: 5.00 ± 0.20 g (k=2)"
}

// What may come before a proper name, and some slips that spoil one.
table LeadIn | written: Str {
  indent     | " \t"
  words      | "Check: "
  numbered   | "Trial #2 at 10:30: "
  setting    | "Check (k=2): "
  both       | "Run at T=20, #3:"
}

table Naming | written: Str {
  missing    | ""
  dash       | "- "
  star       | "* "
  colon      | "ok: "
  empty      | "= "
  two_words  | "repeat ok = "
  listed     | "1. ok="
  hyphenated | "r1-ok = "
  hashed     | "check #1 = "
  pascal     | "ok := "
}

table Subject | written: Str {
  reading     | "r1"
  difference  | "-(r1 - 5)"
  converted   | "r1 in mg"
  scatter     | "sd(loads)"
  flat        | "r1 * cos(angle)"
  number      | "2"
  prose       | "kept r1"
  unknown     | "Room"
  refused     | "broken"
}

table Ending | written: Str {
  tight      | " within 1 g"
  loose      | "\twithin 9000 mg "
  bare       | " within 5"
  named      | " within most"
  other_unit | " within 1 mL"
  unknown    | " within limits"
  prose      | " within 1 g of last week"
  nothing    | ""
}

table Remark | written: Str {
  nothing    | ""
  spaced     | "  # again"
  run_on     | "#again"
  setting    | " #k=2: fine"
  verdict    | " # was: ok = r1 within 2 g"
}

const above: List<Str> = [r1, "most = 6 g", "loads = [1, 2] g", "angle = 0 ± 1", "broken = 1 / 0"]

type LeadIns = List<LeadIn> where it.size <= 3

test "a line with no proper name is refused just if it would give a verdict under one" (
  lead_ins: LeadIns,
  subject: Subject,
  ending: Ending,
) {
  lead_in = lead_ins.map(each => each.written).join("")
  for remark in Remark.all {
    body = "{subject.written}{ending.written}{remark.written}"
    named = Sheet.new("{above.join("\n")}\nok = {body}")
    is_verdict = named.entry_at(above.size).outcome is :verdict(_)
    for naming in Naming.all {
      line = "{lead_in}{naming.written}{body}"
      found = answer(above + [line[..]])
      expect if is_verdict { found.starts_with("refused: give this") } else { found == "note" }

      // The advice works, and the line leaves no trace on those below it but in the count.
      expect answer(above + ["# {line}"]) == "note" and answer(above + ["So # {line}"]) == "note"
      below = Sheet.new("{above.join("\n")}\n{line}\n{line}\nok = r1 within 9 g")
      refused = if is_verdict { "3 lines" } else { "1 line" }
      expect report.text("", below).contains("1 passed, 0 failed, 0 undecided.\n{refused} couldn't")
    }
  }
}

test "a date is a note, which defines nothing and counts as no problem" {
  dates: List<Str> = ["date = 2027-01-09", "date = 9/1/2027  # again", "Date = 09.01.2027"]
  expect answer([each(dates)]) == "note"
  expect Sheet.new(dates.join("\n")).problem_count() == 0
  expect answer(dates + ["next = date + 1"]) == "refused: date isn't defined above this line"
  expect answer([r1, "date = 2027-01-09 #was: r1 within 1 g"]) == "note"
}

test "a numbered verdict and a division that's shaped like a date stay notes in the report" {
  notebook = [r1, "1. r1 within 1 g", "q = 1000/10/2"].join("\n")
  worked = Sheet.new(notebook)
  written = report.text("", worked)
  expect written.ends_with(" g\n1. r1 within 1 g\nq = 1000/10/2\n")
  expect worked.problem_count() == 0 and not written.contains("couldn't be worked out")
  expect answer([notebook, "z = 9/1/27"]) == "0.333333333333333 ± 0.000000000000000"
}

test "what only looks like a date is still worked out" {
  expect answer(["y = 2027 - 01 - 09"]) == "2017 ± 0"
  expect answer(["y = 100-20-5"]) == "75 ± 0"
  expect answer(["y = 1/2/4"]) == "0.125 ± 0.000"
}

test "initials need a colon, since they can't be told from a mistyped name" {
  expect answer(["Operator = JS"]) == "refused: JS isn't defined above this line"
  expect answer(["Operator: JS"]) == "note"
}

const date_sizes: List<List<Int>> = [
  [4, 1, 1],
  [4, 1, 2],
  [4, 2, 1],
  [4, 2, 2],
  [1, 1, 4],
  [1, 2, 4],
  [2, 1, 4],
  [2, 2, 4],
]

test "just three runs of digits with the sizes and the joints of a date make a note" {
  joints: List<Str> = ["-", "/", ".", "+", " - ", "--"]
  (first, second) = (each(joints), each(joints))
  for shape in 0..6 * 6 * 6 {
    sizes: List<Int> = [shape / 36, shape / 6 % 6, shape % 6]
    runs = sizes.map(size => Text("90210"[..size]))
    written = "{runs[0]}{first}{runs[1]}{second}{runs[2]}"
    is_date = date_sizes.has(sizes) and first == second and first is "-" | "/" | "."
    expect (answer(["Run 2: day ={written}\t#again"]) == "note") == is_date
  }
}

test "a date with anything more, or with other characters, isn't one" {
  date = each("2027-01-09", "9/1/2027", "09.01.2027")
  form = each("-_", "_ + 1", "(_)", "_ g", "_-1", "_/1", "_.1", "_ within 1", "_ ± 1")
  expect answer(["y = {form.replace("_", date)}"]) != "note"
  expect answer(["y = {date.replace(each("1", "7"), each("x", "e"))}"]) != "note"
}
