// Compares the notebook with the spec's own words: nudge each original reading, work everything
// out again in plain floats, and see how strongly each result responds.
import ./sheet { Sheet }

type Operation =
  | add
  | subtract
  | multiply
  | divide
  | power
  | cube
  | sqrt
  | abs
  | exp
  | ln
  | log10
  | sin
  | cos
  | tan
  | mean

// A formula on two of the lines above it.
type Formula { operation: Operation, left: u8, right: u8 }

const values = [1.7, -0.6, 2.9]
const uncertainties = [0.02, 0.3, 0.001]
const nudge = 1e-6

fn Formula.operands(self, line: Size) -> (Size, Size) { (Int(@left) % line, Int(@right) % line) }

fn Formula.written(self, line: Size) -> Text {
  (left, right) = @operands(line)
  match @operation {
    :add => "v{left} + v{right}"
    :subtract => "v{left} - v{right}"
    :multiply => "v{left} * v{right}"
    :divide => "v{left} / v{right}"
    :power => "abs(v{left}) ^ v{right}"
    :cube => "v{left} ^ 3"
    :mean => "mean(v{left}, v{right}, 1)"
    else => "{@operation.name}(v{left})"
  }
}

fn plain_values(formulas: [Formula], nudged: Size, by: F64) -> List<F64> {
  var found = copy values[..]
  found[nudged] += by
  for formula in formulas {
    (left, right) = formula.operands(found.size)
    (x, y) = (found[left], found[right])
    found.push(match formula.operation {
      :add => x + y
      :subtract => x - y
      :multiply => x * y
      :divide => x / y
      :power => x.abs().pow(y)
      :cube => x * x * x
      :sqrt => x.sqrt()
      :abs => x.abs()
      :exp => x.exp()
      :ln => x.ln()
      :log10 => x.log10()
      :sin => x.sin()
      :cos => x.cos()
      :tan => x.tan()
      :mean => (x + y + 1.0) / 3.0
    })
  }

  found
}

// A nudge only measures a slope where results are of a moderate size and respond gently.
fn measurable(candidates: [Formula]) -> List<Formula> {
  var kept = List<Formula>()
  for candidate in candidates.first_items(12) {
    kept.push(candidate)
    line = values.size + kept.size - 1
    is_gentle = every reading in 0..values.size { plain_slope(kept, line, reading).abs() < 100.0 }
    if not (is_gentle and 0.01 < plain_values(kept, 0, 0.0)[line].abs() < 100.0) { _ = kept.pop() }
  }

  kept
}

fn plain_slope(formulas: [Formula], line: Size, reading: Size) -> F64 {
  above = plain_values(formulas, reading, nudge)[line]
  below = plain_values(formulas, reading, -nudge)[line]
  (above - below) / (2.0 * nudge)
}

test "each result responds to each reading as a nudge shows" (candidates: List<Formula>) {
  formulas = measurable(candidates)
  var lines = List.filled_by(values.size, at => "v{at} = {values[at]} ± {uncertainties[at]}")
  for formula in formulas { lines.push("v{lines.size} = {formula.written(lines.size)}") }

  worked = Sheet.new(lines.join("\n"))
  for line in values.size..lines.size {
    :result(found) = worked.entry_at(line).outcome else panic("{lines[line]} was refused")
    expect (found.value.to_float() - plain_values(formulas, 0, 0.0)[line]).abs() < 1e-9

    var variance = 0.0
    for reading, uncertainty in uncertainties {
      slope = plain_slope(formulas, line, reading)
      effect = found.doubt.effects.first_where(effect => effect.reading == reading)?.amount else 0.0
      expect (effect / uncertainty - slope).abs() < 1e-4
      variance += (slope * uncertainty).powi(2)
    }

    expect (found.doubt.uncertainty() - variance.sqrt()).abs() < 1e-4
  }
}
