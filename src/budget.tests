import ./helpers { last_quantity }
import ./shading

fn budget_of(text: Str) -> List<Text> {
  worked = Sheet.new(text)
  shares(last_quantity([text]).doubt).map(share => {
    "{worked.entry_at(share.reading).name} {percent(share.portion)}"
  })
}

fn advice_for(text: Str) -> Text? { advice(Sheet.new(text), last_quantity([text]).doubt) }

test "shares are parts of the variance, largest first" {
  expect budget_of("a = 1 ± 3\nb = 1 ± 4\ny = a - b") == ["b 64%", "a 36%"]
  expect budget_of("a = 1 ± 1000\nb = 1 ± 1\ny = a + b") == ["a >99%", "b <1%"]
}

test "a reading that cancels, or is exact, has no share" {
  expect budget_of("a = 1 ± 1\nt = 5 ± 9\nk = 2 ± 0\nn = a - t\ny = k * (n + t)") == ["a 100%"]
  expect advice_for("a = 1 ± 1\ny = a - a") is none
}

test "advice goes by a reading's effect, and not by its own uncertainty" {
  expect advice_for("a = 1 ± 4\nb = 1 ± 0.01\ny = a - 10000 * b")
    == "b. Halving its doubt cuts the total by 50%."
}

test "tied readings are all named" {
  expect advice_for("a = 1 ± 0.3\nb = 1 ± 0.1\nc = 1 ± 0.001\ny = a + 3 * b + c")
    == "a, b (tied). Halving one's doubt cuts the total by 21%."

  readings = ["a", "b", "c", "d", "e"].map(name => "{name} = 1 ± 1\n").join("")
  expect advice_for(readings + "y = mean(a, b, c, d, e)")
    == "a, b, c and 2 more (tied). Halving one's doubt cuts the total by 8%."
}

// A sum of readings, each with a weight and an uncertainty. The one at `halved` is improved.
fn weighted_sum(terms: [(i8, u8)], halved: Size?) -> Doubt {
  var text = "", formula = "y = 0"
  for at, (weight, uncertainty) in terms {
    text.add("r{at} = 1 ± {F64(uncertainty) / if halved == at { 2.0 } else { 1.0 }}\n")
    formula.add(" + {weight} * r{at}")
  }

  last_quantity([text + formula]).doubt
}

test "improving any other reading would gain no more" (drawn: List<(i8, u8)>) {
  terms = drawn.first_items(6)
  original = weighted_sum(terms, none)
  for best in most_worth_improving(original) {
    expect shares(original).sum(share => share.portion).is_near(1.0, 1e-12)
    improved = weighted_sum(terms, best.reading).uncertainty()
    expect every other in 0..terms.size {
      improved <= weighted_sum(terms, other).uncertainty() + 1e-9
    }
  }
}

// Readings' effects, as whole multiples of one doubt. With few and small ones, a share is often
// exactly on a boundary, such as 50% or 12.5%.
type Weight = Int where 1 <= it <= 3
type Weights = List<Weight> where 1 <= it.size <= 12

// Checks what's shown for some readings against their exact share, which is `part` of `whole`.
fn check_shown(portion: F64, part: Int, whole: Int) {
  nearest = (200 * part + whole) / (2 * whole)
  expect percent(portion) == if nearest == 0 { "<1%" } else { "{nearest}%" }
  expect Int(shading.for_portion(portion)) == [5, 20, 50].count(step => 100 * part >= step * whole)
}

test "a share is shown and shaded as its exact fraction would be, alone or in a group" (
  drawn: Weights,
  doubt: u16,
) {
  // Equal readings are the commonest case.
  weights = each(drawn.map(weight => Int(weight)), List.filled(drawn.size, 1))
  var text = "", formula = "y = 0"
  for at, weight in weights {
    // Each effect is reached by a different product, so that each is rounded differently.
    text.add("r{at} = 1 ± {(Int(doubt) + 1) * (at + 1)}e-4\n")
    formula.add(" + r{at} * {weight} / {at + 1}")
  }

  found = shares(last_quantity([text + formula]).doubt)
  whole = weights.sum(weight => weight * weight)
  parts = found.map(share => weights[share.reading] * weights[share.reading])
  for at, share in found {
    check_shown(share.portion, parts[at], whole)
    check_shown(unlisted_portion(found, at), parts[at..].sum(), whole)
  }
}
