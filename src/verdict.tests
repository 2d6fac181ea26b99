import ./helpers { answer, balance, judged, number, raw, same, single_weighings }

fn word_for(value: Str, uncertainty: Str, limit: Str) -> Word {
  judged = quantity.reading(0, number(value), number(uncertainty))
  Verdict.new(judged, 2.0, quantity.exact(number(limit))).word
}

test word_for {
  "-0.3", "0.1", "0.5"    => :passed
  "-0.3", "0.1", "0.4999" => :undecided
  "-0.3", "0.1", "0.1"    => :undecided
  "-0.3", "0.1", "0.0999" => :failed
  "0.304", "0.1", "0.5"   => :undecided
  "0", "0", "0"           => :passed
  "0", "1e-300", "0"      => :undecided
  "1e-300", "0", "0"      => :failed
}

test "sides within a part in a billion count as equal, and no others" {
  expect word_for("5", "0.5", "5.9999999991") == :passed
  expect word_for("5", "0.5", "5.9999999989") == :undecided
  expect word_for("5", "0.5", "3.9999999991") == :undecided
  expect word_for("5", "0.5", "3.9999999989") == :failed
}

test "that part is of the uncertainty, so a large value has nothing more to spare" {
  expect word_for("1000000000000000000000", "0.05", "1000000000000000000000.1") == :passed
  expect word_for("1000000000000000000000", "0.05", "1000000000000000000000.09") == :undecided
  expect word_for("1.00000000000000000000001", "0", "1") == :failed
}

test "a verdict says where the whole interval lies, at any size" (value: i8, doubt: u8, limit: u8) {
  scale = each("e-290", "e-1", "", "e290")
  (low, high) = (Int(value) - doubt % 8 * 2, Int(value) + doubt % 8 * 2)
  expect word_for("{value}{scale}", "{doubt % 8}{scale}", "{limit}{scale}")
    == if -Int(limit) <= low and high <= limit {
      :passed
    } else if high < -Int(limit) or limit < low {
      :failed
    } else {
      :undecided
    }
}

test "a verdict has the value and its expanded uncertainty" {
  expect judged([raw], "raw - 100 within 0.001 g") == "PASS: 0.00034 ± 0.00027 g (k=2.87)"
  expect judged(balance, "error within 0.0005 g") == "PASS: 0.00022 ± 0.00027 g (k=2.28)"
  expect judged(balance, "error within 0.00048 g") == "UNDECIDED: 0.00022 ± 0.00027 g (k=2.28)"
  expect judged(["pair = [1, 2]"], "pair within 8") == "UNDECIDED: 1.5 ± 7.0 (k=13.97)"
}

test "a verdict is judged before it's rounded" {
  (limit, word) =
    each(("0.5", "PASS"), ("0.4999", "UNDECIDED"), ("0.1", "UNDECIDED"), ("0.0999", "FAIL"))
  expect judged(["x = -0.3 ± 0.1"], "x within {limit}") == "{word}: -0.30 ± 0.20 (k=2)"
  expect judged(["y = 0.304 ± 0.1"], "y within 0.5") == "UNDECIDED: 0.30 ± 0.20 (k=2)"
}

test "a verdict with no doubt is just a word" {
  expect judged([raw], "sd(raw) within 0.000208 g") == "PASS"
  expect judged([raw], "sd(raw) within 0.000207 g") == "FAIL"
  expect judged(["m = [1.0001, 1.0004, 1.0007] g"], "sd(m) within 0.0003 g") == "PASS"
  expect judged([raw], "raw - raw within 0") == "PASS"
}

test "weighings that are like one series rest on one s, and those like two series don't" {
  expect judged(balance + single_weighings, "one - two within 0.0002 g")
    == "FAIL: 0.00110 ± 0.00085 g (k=2.87)"

  lines: List<Str> = [
    "a = [1, 2]", "b = [1, 2]", "x = 0 (like a)", "y = 0 (like a)", "z = 0 (like b)",
  ]
  expect judged(lines, "{each("x - y", "a - x")} within 1").ends_with("(k=13.97)")
  expect judged(lines, "{each("x - z", "a - b")} within 1").ends_with("(k=4.53)")
  expect judged([same], "same within 6").ends_with("(k=2)")
}

test "a verdict can't be used in a formula, or as a limit" {
  use = each("ok + 1", "ok - ok", "0 * ok", "ok within 1", "1 within ok")
  expect answer(["ok = 1 within 2", "y = {use}"])
    == "refused: ok is a verdict, so it has no value to use"
}
