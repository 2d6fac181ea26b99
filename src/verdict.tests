import ./helpers { number }

fn word_for(value: Str, uncertainty: Str, limit: Str) -> Word {
  judged = quantity.reading(0, number(value), number(uncertainty))
  Verdict.new(judged, 2.0, quantity.exact(number(limit))).word
}

test word_for {
  "-0.3", "0.1", "0.5"    => :passed
  "-0.3", "0.1", "0.4999" => :undecided
  "-0.3", "0.1", "0.1"    => :undecided
  "-0.3", "0.1", "0.0999" => :failed
  "0.304", "0.1", "0.5"   => :undecided
  "0", "0", "0"           => :passed
  "0", "1e-300", "0"      => :undecided
  "1e-300", "0", "0"      => :failed
}

test "sides within a part in a billion count as equal, and no others" {
  expect word_for("5", "0.5", "5.9999999991") == :passed
  expect word_for("5", "0.5", "5.9999999989") == :undecided
  expect word_for("5", "0.5", "3.9999999991") == :undecided
  expect word_for("5", "0.5", "3.9999999989") == :failed
}

test "that part is of the uncertainty, so a large value has nothing more to spare" {
  expect word_for("1000000000000000000000", "0.05", "1000000000000000000000.1") == :passed
  expect word_for("1000000000000000000000", "0.05", "1000000000000000000000.09") == :undecided
  expect word_for("1.00000000000000000000001", "0", "1") == :failed
}

test "a verdict says where the whole interval lies, at any size" (value: i8, doubt: u8, limit: u8) {
  scale = each("e-290", "e-1", "", "e290")
  (low, high) = (Int(value) - doubt % 8 * 2, Int(value) + doubt % 8 * 2)
  expect word_for("{value}{scale}", "{doubt % 8}{scale}", "{limit}{scale}")
    == if -Int(limit) <= low and high <= limit {
      :passed
    } else if high < -Int(limit) or limit < low {
      :failed
    } else {
      :undecided
    }
}
