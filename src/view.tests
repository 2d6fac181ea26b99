import file_details
import io
import system { FakeDisk }
import unicode
import extra/tui { Frame }
import ./bench { Bench }
import ./helpers { balance }

with Fs, Disk, FileInfo, FileControl = FakeDisk.new()

const up = "\x1b[A"
const down = "\x1b[B"
const to_end = "\x1b[1;5F"

// The row of the screen that the caret is on.
fn caret_row(frame: Frame) -> Text {
  (_, row) = frame.cursor else panic("the caret isn't shown")
  frame.text().lines()[row]
}

test "notes, readings and formulas are typed, and results appear beside them" {
  var bench = Bench("")
  frame = bench.press("Pan levelx\x7f\ra = 1.5 +- 0.1 g\rb = 2 * a\rc = b / (a - a)\rd = e")
  expect frame.text().lines()[1..6] == [
    "       1 Pan level",
    "       2 a = 1.5 +- 0.1 g                       1.50 ± 0.10 g",
    "       3 b = 2 * a                            = 3.00 ± 0.20 g",
    "       4 c = b / (a - a)                      ! this divides by zero",
    "       5 d = e                                ! e isn't defined above this l…",
  ]
  expect frame.cursor == (14, 5)
}

test "a result that doesn't fit beside its formula goes below it, whole" {
  var bench = Bench("weight = 123456.789 ± 0.001 g\ntwice = weight + weight", (42, 20))
  expect bench.press("")
    .text()
    .contains("weight + weight\n                 = 246913.5780 ± 0.0020 g\n")
}

test "a long reading isn't repeated on a second row" {
  var bench = Bench("weight = 123456.789 ± 0.001 g\nnext", (42, 20))
  expect bench.press("").text().contains("0.001 g\n       2 next")
}

test "a tagged reading gets that row, since its uncertainty isn't the one that's written" {
  var bench = Bench("weight = 123456.789 ± 0.002 g (k=2)", (48, 20))
  expect bench.press("").text().lines()[2].trim() == "123456.7890 ± 0.0010 g"
}

test "the page scrolls only as far as the caret needs" {
  var bench = Bench(List.filled_by(100, at => "note {at + 1}").join("\n"))
  bottom = bench.press(to_end)
  expect caret_row(bottom).ends_with("100 note 100")
  expect bench.press(up).text() == bottom.text()
  expect bench.press(up.repeat(40)).text().lines()[1].ends_with("59 note 59")
}

const weighing = """
  gross = 10 ± 0.03 g
  tare = 4 ± 0.04 g
  drift = 0 ± 0.001 g
  unused = 1 ± 1
  net = gross - tare + drift
  back = net + tare - drift
  """

// The background of the text on each of the weighing's rows.
fn backgrounds(frame: Frame) -> List<tui.Color> {
  frame.runs()[1..7].map(runs => {
    runs.first_where(run => run.style.background is not :usual)?.style.background else :usual
  })
}

test "with the caret on a result, its readings are shaded by their shares" {
  var bench = Bench(weighing)
  frame = bench.press(down.repeat(4))
  margins = frame.text().lines()[1..6].map(line => unicode.first_graphemes(line, 12))
  expect margins == [" 36%▓  1 gro", " 64%█  2 tar", " <1%░  3 dri", "       4 unu", "       5 net"]
  expect backgrounds(frame)
    == [:numbered(172), :numbered(220), :numbered(58), :usual, :usual, :usual]
}

test "a reading that cancels isn't shaded, and nothing is once the caret leaves" {
  var bench = Bench(weighing)
  expect backgrounds(bench.press(to_end))
    == [:numbered(220), :usual, :usual, :usual, :usual, :usual]
  expect backgrounds(bench.press(up + up)).all(color => color is :usual)
}

test "the panel has the budget of the result under the caret" {
  var bench = Bench(weighing)
  lines = bench.press(down.repeat(4)).text().lines().map(line => line.trim_chars(" ")).join("\n")
  expect lines.contains("── net = 6.000 ± 0.050 g ──")
  expect lines.contains("""
    Most worth improving: tare. Halving its doubt cuts the total by 28%.
    64% █████████████        tare, line 2
    36% ▓▓▓▓▓▓▓              gross, line 1
    <1% ░                    drift, line 3
    """)
}

test "the panel sums up the shares that it has no room for" {
  names = List.filled_by(10, at => "r{at}")
  var bench = Bench(names.map(name => "{name} = 1 ± 1\n").join("") + "y = {names.join("+")}")
  expect bench.press(to_end).text().contains(" 70% ██████████████       7 other readings")
}

test "the panel explains a note, a mistake, an exact result and a flat spot" {
  var bench = Bench("Notes\nx = 0 ± 1\na = missing_name\nb = x - x\nc = x^2")
  expect bench.press("").text().contains("A reading     gross = ")
  expect bench.press(down + down).text().contains("\n missing_name isn't defined above this line")
  expect bench.press(down).text().contains("No reading's doubt reaches this result.")
  flat = bench.press(down).text()
  expect flat.contains("= 0 ± 0 (?)") and flat.contains("Careful: a formula is flat")
}

test "the help has room for series, tags, sd, verdicts and converting" {
  var bench = Bench("")
  expect bench.press("").text().lines()[17..23] == [
    " A reading     gross = 100.0213 g +- 0.4 mg   A series: loads = [5.2, 5.4] g",
    " Its tag       +- 0.2 (k=2), +- 0.2 (max), 5 g (d=1 mg), 5.2 g (like loads)",
    " A formula     net = gross - tare             A verdict: ok = net within 1 g",
    " Formulas use  + - * / ^ ( ) pi sqrt abs exp ln log10 sin cos tan mean sd",
    " Converting    y = net in mg   r = net / tare in ppm   ok = net in mg within 5",
    " A note        any other line, or after #   Shading: put the caret on a result",
  ]
}

test "an ambiguous sum shows its reason in place of a number, and the panel has all of it" {
  var bench = Bench("m = 100 ± 1 g\ndrift = 3 ± 1 ppm\nfixed = m * (1 + drift)\ntwice = 2 * fixed")
  lines = bench.press(down + down).text().lines()
  expect lines[3..5] == [
    "       3 fixed = m * (1 + drift)              ! ppm with a bare number is am…",
    "       4 twice = 2 * fixed                    ! fixed has a problem on line 3",
  ]
  expect lines[17..19] == [
    " ppm with a bare number is ambiguous: if it means ppm, define it with that",
    " unit; if not, multiply the ppm by a constant defined as 1e-6 ppm^-1",
  ]
}

test "a series has its value even if that needs a row, and its scatter is in the panel" {
  var bench = Bench("raw = [100.0003, 100.0005, 100.0001, 100.0006, 100.0002] g")
  lines = bench.press("").text().lines()
  expect lines[2].trim() == "100.000340 ± 0.000093 g"
  expect lines[16].starts_with("── raw = 100.000340 ± 0.000093 g ──")
  expect lines[17] == " 5 values, s = 0.00021 g"
}

test "Ctrl-Z undoes and Ctrl-R redoes" {
  var bench = Bench("")
  expect not bench.press("oops\x1a").text().contains("oops")
  expect bench.press("\x12").text().contains("oops")
}

test "Ctrl-K cuts to the end of the line, and Ctrl-Y puts that back" {
  var bench = Bench("a = 1 ± 0.1\nb = 2 * a")
  cut = bench.press("\x1b[C".repeat("a = 1".size) + "\x0b")
  expect bench.app.text() == "a = 1\nb = 2 * a" and cut.text().lines()[2].ends_with(" = 2 ± 0")
  restored = bench.press("\x19")
  expect bench.app.text() == "a = 1 ± 0.1\nb = 2 * a"
  expect restored.text().lines()[2].ends_with(" = 2.00 ± 0.20")
}

test "after two cuts, Ctrl-Y puts back just the last and undo has the rest, as README.md says" {
  var bench = Bench("one\ntwo")
  _ = bench.press("\x0b\x0b\x19")
  expect bench.app.text() == "\ntwo"
  _ = bench.press("\x1a\x1a\x1a")
  expect bench.app.text() == "one\ntwo"
}

const save = "\x13"
const overwrite = "\x0f"
const discard = "\x18"

fn file(name: Str) -> Text? { Text(try (try Fs.files.get(name)).utf8()) }

test "Ctrl-S saves the notebook as it was typed, and its report" {
  var bench = Bench("")
  expect bench.press("a = 1.23456 +- 0.1\rb = 2a +")
    .text()
    .lines()[0]
    .ends_with("1 problem  unsaved")
  screen = bench.press(save).text()
  expect screen.contains("Saved, with a report in lab.txt.report.txt")
  expect not screen.contains("unsaved")
  expect file("lab.txt") == "a = 1.23456 +- 0.1\nb = 2a +"
  expect file("lab.txt.report.txt") is some(report) and report.contains("a = 1.23 ± 0.10\n")
  expect not bench.press(up).text().contains("Saved")
}

test "a percentage is in brackets beside its line, in the panel and in the report" {
  var bench = Bench("moisture = 12.3% ± 0.2%\nwhole = 100 %\nsolid = whole - moisture")
  frame = bench.press(to_end + save)
  expect caret_row(frame).ends_with(" = (87.70 ± 0.20) %")
  expect frame.text().contains("── solid = (87.70 ± 0.20) % ──")
  expect file("lab.txt.report.txt") is some(report)
    and report.contains("\nmoisture = (12.30 ± 0.20) %\nwhole = (100 ± 0) %\n")
    and report.contains("\n    = (87.70 ± 0.20) %\n")
}

test "a formula whose slopes cancel has its mark, and a warning in the panel and the report" {
  var bench = Bench("p = 0.5 ± 0.01\nv = p * (1 - p)")
  frame = bench.press(to_end + save)
  expect caret_row(frame).ends_with(" = 0.25 ± 0.00 (?)")
  expect frame.text().contains("Careful: a formula is flat")
  expect file("lab.txt.report.txt") is some(report) and report.contains("0.00\n    Careful: ")
}

test "a verdict is beside its line and in the panel, with its formula's shading and advice" {
  (limit, word) = each(("0.0005", "PASS"), ("0.00048", "UNDECIDED"))
  shown = "{word}: 0.00022 ± 0.00027 g (k=2.28)"
  var bench = Bench("{balance.join("\n")}\nok = error within {limit} g", (120, 24))
  frame = bench.press(to_end)
  lines = frame.text().lines()
  expect caret_row(frame).ends_with("  {shown}")
  expect lines[1..5].map(line => unicode.first_graphemes(line, 12))
    == [" 18%▒  1 ref", "  6%▒  2 dri", "  6%▒  3 zer", " 69%█  4 loa"]
  expect lines[16].starts_with("── ok = {shown} ──")
  expect lines[17].starts_with(" Most worth improving: loads. ")
  expect lines[18].starts_with("  69% █") and lines[18].ends_with(" loads, line 4")
}

test "a converted result has the shading and advice of its formula" {
  var bench = Bench("{balance.join("\n")} in mg", (120, 24))
  frame = bench.press(to_end + save)
  lines = frame.text().lines()
  expect caret_row(frame).ends_with(" = 0.22 ± 0.12 mg")
  expect lines[1..5].map(line => unicode.first_graphemes(line, 12))
    == [" 18%▒  1 ref", "  6%▒  2 dri", "  6%▒  3 zer", " 69%█  4 loa"]
  expect lines[16].starts_with("── error = 0.22 ± 0.12 mg ──")
  expect file("lab.txt.report.txt") is some(report)
    and report.contains("\nerror = 0.22 ± 0.12 mg\nMost worth improving: loads. ")
}

test "two weighings that are like one series have half of their difference's doubt each" {
  weighings = "one = 50.0012 g (like loads)\ntwo = 50.0001 g (like loads)"
  var bench = Bench("{balance.join("\n")}\n{weighings}\ngap = one - two", (120, 24))
  expect bench.press(to_end).text().lines()[4..8].map(line => line.starts_with(" 50%█"))
    == [false, false, true, true]
}

test "a verdict on a flat formula has its mark and its warning" {
  var bench = Bench("p = 0.5 ± 0.01\nok = p * (1 - p) within 1")
  frame = bench.press(to_end + save)
  expect caret_row(frame).ends_with("  UNDECIDED (?)")
  expect frame.text().contains("Careful: a formula is flat")
  expect file("lab.txt.report.txt") is some(report) and report.contains("UNDECIDED\n    Careful: ")
}

test "a converted verdict with a flat part has its mark, its budget and then its warning" {
  line = "ok = p * (1 - p) + q in % within 90 %"
  var bench = Bench("p = 0.5 ± 0.01\nq = 0.1 ± 0.01\n{line}", (120, 24))
  expect caret_row(bench.press(to_end + save)).ends_with("  UNDECIDED: (35.0 ± 2.0) % (k=2) (?)")
  expect file("lab.txt.report.txt") is some(report) and report.ends_with("""
    {line}
        UNDECIDED: (35.0 ± 2.0) % (k=2)
          100% from q
        Most worth improving: q. Halving its doubt cuts the total by 50%.
        Careful: a formula is flat at an uncertain input, so this may be too sure.

    """)
}

test "a save that fails says so, and the notebook still counts as unsaved" {
  var bench = Bench("")
  Fs.free_bytes = 0
  screen = bench.press("notes" + save).text()
  expect screen.contains("Not saved") and screen.contains("unsaved")
}

test "a report that can't be saved doesn't stop the notebook from being saved" {
  var bench = Bench("")
  Fs.files["lab.txt.report.txt/in the way"] = []
  expect bench.press("notes" + save).text().contains("but its report isn't")
  expect file("lab.txt") == "notes"
}

test "the report never replaces the notebook, even if a link makes them one file" {
  if each(true, false) {
    file_details.make_symlink("lab.txt", at: "lab.txt.report.txt")
  } else {
    file_details.make_symlink("lab.txt.report.txt", at: "lab.txt")
  }

  var bench = Bench("")
  screen = bench.press("a = 1.23456 +- 0.1" + save).text()
  expect io.read_text("lab.txt") == "a = 1.23456 +- 0.1"
  expect screen.contains("but its report isn't")
}

test "changes that someone else made are overwritten only when she says so" {
  var bench = Bench("")
  _ = bench.press("mine" + save)
  Fs.files["lab.txt"] = copy "theirs".bytes
  expect bench.press("!" + save).text().contains("The file has changed")
  expect not bench.press("x\x1b").text().contains("The file has changed")
  expect file("lab.txt") == "theirs"
  _ = bench.press(save + overwrite)
  expect file("lab.txt") == "mine!"
}

test "both versions of a changed file can be kept" {
  var bench = Bench("")
  Fs.files["lab.txt"] = copy "theirs".bytes
  expect bench.press("mine" + save + "c").text().contains("Your version is in lab.txt.unsaved-1")
  expect file("lab.txt") == "theirs" and file("lab.txt.unsaved-1") == "mine"
}

const quit = "\x11"

test "quitting asks first, but only if there are unsaved changes" {
  var bench = Bench("")
  key = each(quit, "\x03")
  expect bench.press("notes" + key).text().contains("Save before quitting?")
  _ = bench.press("\x1b")
  expect not bench.session.has_quit()
  _ = bench.press("\x1a" + key)
  expect bench.session.has_quit()
}

test "at quitting, changes are saved or discarded as she chooses" {
  var bench = Bench("")
  choice = each("s", discard)
  _ = bench.press("notes" + quit + choice)
  expect bench.session.has_quit() and (file("lab.txt") == "notes") == (choice == "s")
}

test "typing on doesn't answer a question, and Ctrl-O and Ctrl-X do" {
  var bench = Bench("")
  Fs.files["lab.txt"] = copy "theirs".bytes
  screen = bench.press("mine" + save + "Door").text()
  expect file("lab.txt") == "theirs"
  expect screen.contains("The file has changed") and screen.contains("ctrl+o overwrite")
  _ = bench.press(overwrite)
  expect file("lab.txt") == "mine"

  expect bench.press("!" + quit + "d").text().contains("ctrl+x discard")
  expect not bench.session.has_quit()
  _ = bench.press(discard)
  expect bench.session.has_quit() and file("lab.txt") == "mine"
}

test "with no question showing, Ctrl-O and Ctrl-X do nothing" {
  var bench = Bench("")
  Fs.files["lab.txt"] = copy "theirs".bytes
  screen = bench.press("mine").text()
  expect bench.press(each(overwrite, discard)).text() == screen
  expect not bench.session.has_quit() and file("lab.txt") == "theirs"
  _ = bench.press("!")
  expect bench.app.text() == "mine!"
}

// Types on after a key that may have asked a question, with and without someone else's changes.
fn check_nothing_is_lost(keys: Str) {
  for is_changed in [true, false] {
    for asking in [save, quit, quit + "s"] {
      Fs.files.clear()
      if is_changed { Fs.files["lab.txt"] = copy "theirs".bytes }
      var bench = Bench("")
      _ = bench.press("mine" + asking + keys)
      if is_changed { expect file("lab.txt") == "theirs" }
      if bench.session.has_quit() { expect file("lab.txt") == "mine" }
    }
  }
}

test "no letter overwrites someone's changes or discards hers, even with Alt" {
  alt = each("", "\x1b")
  for letter in 32..127 { check_nothing_is_lost("{alt}{Char(u8(letter))}") }
  check_nothing_is_lost(alt + each("\r", "\t\r", "\t ", "ö"))
}

test "nor does a paste, whatever keys are in it" (text: Text) {
  pasted = text.replace("\x1b", "") + each("", "o", "d", overwrite, discard)
  check_nothing_is_lost("\x1b[200~{pasted}\x1b[201~")
}

test "the program stays open if that save fails" {
  var bench = Bench("")
  Fs.free_bytes = 0
  expect bench.press("notes" + quit + "s").text().contains("Not saved")
  expect not bench.session.has_quit()
}

const some_keys: [Str] = [
  up,
  down,
  to_end,
  "\x1b[1;5H",
  "\x1b[C",
  "\x1b[D",
  "\x1b[5~",
  "\x1b[6~",
  "\x1b[3~",
  "\x7f",
  "\r",
  "\x1a",
  "\x12",
  "\x0b",
  "\x19",
  "a",
  "=",
  " ",
  "1",
  "±",
  "天",
  "\u{301}",
  "b = a * a",
  "a = 2 ± 1",
  "\x1b[200~one\r\ntwo\tthree \u{2028}four five six seven\x1b[201~",
]

type Move = press(u8) | resize(u8, u8)

test "whatever is typed at any size, the caret is in view and results are fresh" (
  text: Text,
  moves: List<Move>,
) {
  var bench = Bench("a = 1 ± 0.1\nb = a + a\n{text}")
  for move in moves.first_items(25) {
    if move is :resize(columns, rows) { bench.session.resize((columns % 60, rows % 20)) }
    frame = bench.press(if move is :press(key) { some_keys[key % some_keys.size] } else { "" })
    expect bench.app.sheet.lines.map(line => line.text).join("\n") == bench.app.text()
    if frame.columns >= 12 and frame.rows >= 8 {
      expect frame.cursor is some((x, y)) and 0 <= x < frame.columns and 0 <= y < frame.rows
    }
  }
}

test "readings with equal shares are shaded alike, and half of the doubt is shaded strongly" {
  var bench = Bench("a = 1 ± 0.3\nb = 1 ± 0.1\ny = a + 3 * b")
  expect bench.press(to_end).text().lines()[1..3].all(line => line.starts_with(" 50%█"))
}

test "a pasted byte-order mark isn't saved, or taken for someone else's change" {
  var bench = Bench("")
  _ = bench.press("\x1b[200~\u{feff}notes\x1b[201~" + save)
  expect not bench.press("!" + save).text().contains("The file has changed")
  expect file("lab.txt") == "notes!"
}
