// A Session runs the view with no terminal.
import extra/tui { Frame }

const up = "\x1b[A"
const down = "\x1b[B"
const to_end = "\x1b[1;5F"

type Bench { app: App, session: ui.Session }

fn Bench.new(text: Str, size: (Int, Int) = (72, 20)) -> Bench {
  Bench { app: App.new(text), session: ui.Session.new(size) }
}

// Types some keys, and returns what's then on the screen.
fn Bench.press(edit self, keys: Str) -> Frame {
  @session.send_keys(keys)
  @session.render((edit provider) => with ui.View = edit provider { show(edit @app) })
}

// The row of the screen that the caret is on.
fn caret_row(frame: Frame) -> Text {
  (_, row) = frame.cursor else panic("the caret isn't shown")
  frame.text().lines()[row]
}

test "notes, readings and formulas are typed, and results appear beside them" {
  var bench = Bench("")
  frame = bench.press("Pan levelx\x7f\ra = 1.5 +- 0.1 g\rb = 2 * a\rc = b / (a - a)\rd = e")
  expect frame.text().lines().first_items(5) == [
    " 1 Pan level",
    " 2 a = 1.5 +- 0.1 g                       1.50 ± 0.10 g",
    " 3 b = 2 * a                            = 3.00 ± 0.20 g",
    " 4 c = b / (a - a)                      ! this divides by zero",
    " 5 d = e                                ! e isn't defined above this l…",
  ]
  expect frame.cursor == (8, 4)
}

test "a result that doesn't fit beside its formula goes below it, whole" {
  var bench = Bench("weight = 123456.789 ± 0.001 g\ntwice = weight + weight", (36, 20))
  expect bench.press("").text().contains("weight + weight\n           = 246913.5780 ± 0.0020 g\n")
}

test "the page scrolls only as far as the caret needs" {
  var bench = Bench(List.filled_by(100, at => "note {at + 1}").join("\n"))
  bottom = bench.press(to_end)
  expect caret_row(bottom).ends_with("100 note 100")
  expect bench.press(up).text() == bottom.text()
  expect bench.press(up.repeat(40)).text().lines()[0].ends_with("59 note 59")
}

test "Ctrl-Z undoes and Ctrl-R redoes" {
  var bench = Bench("")
  expect not bench.press("oops\x1a").text().contains("oops")
  expect bench.press("\x12").text().contains("oops")
}

const some_keys: [Str] = [
  up,
  down,
  to_end,
  "\x1b[1;5H",
  "\x1b[C",
  "\x1b[D",
  "\x1b[5~",
  "\x1b[6~",
  "\x1b[3~",
  "\x7f",
  "\r",
  "\x1a",
  "\x12",
  "\x0b",
  "\x19",
  "a",
  "=",
  " ",
  "1",
  "±",
  "天",
  "\u{301}",
  "b = a * a",
  "a = 2 ± 1",
  "\x1b[200~one\r\ntwo\tthree \u{2028}four five six seven\x1b[201~",
]

type Move = press(u8) | resize(u8, u8)

test "whatever is typed at any size, the caret is in view and results are fresh" (
  text: Text,
  moves: List<Move>,
) {
  var bench = Bench("a = 1 ± 0.1\nb = a + a\n{text}")
  for move in moves.first_items(25) {
    if move is :resize(columns, rows) { bench.session.resize((columns % 60, rows % 20)) }
    frame = bench.press(if move is :press(key) { some_keys[key % some_keys.size] } else { "" })
    expect bench.app.sheet.lines.map(line => line.text).join("\n") == bench.app.text()
    if frame.columns >= 12 and frame.rows >= 4 {
      expect frame.cursor is some((x, y)) and 0 <= x < frame.columns and 0 <= y < frame.rows
    }
  }
}
