import random { Rng }

// How a spreadsheet writes numbers.
data Style { thousands: Text, point: Text }

const styles: List<Style> = [
  Style { thousands: "", point: "." },
  Style { thousands: "", point: "," },
  Style { thousands: ",", point: "." },
  Style { thousands: ".", point: "," },
]

fn written(thousandths: Int, style: Style) -> Text {
  whole = (thousandths / 1000).with_commas().replace(",", style.thousands)
  var decimals = (thousandths % 1000).zero_pad(3)
  while decimals.ends_with("0") { decimals.truncate(decimals.size - 1) }
  if decimals.is_empty() { whole } else { "{whole}{style.point}{decimals}" }
}

fn read_back(scores: [Int], style: Style) -> List<Int> {
  text = scores.map(score => "a\tSalmo\t{written(score, style)}").join("\n")
  read_matches(text).hits.map(hit => hit.score.units)
}

// Returns a few scores in thousandths, which are multiples of `step`.
fn draw_scores(edit rng: Rng, low: Int, high: Int, step: Int) -> List<Int> {
  List.filled_by(rng.between(1, 5), _ => rng.between(low * 1000 / step, high * 1000 / step) * step)
}

test "bit scores in any style are refused, or read as they were meant" (seed: Int) {
  var rng = random.new(seed)
  for high in [1_500, 30_000] {
    for step in [100, 1000] {
      scores = draw_scores(edit rng, 30, high, step) + draw_scores(edit rng, 101, 999, step)
      for style in styles {
        read = read_back(scores, style) catch _ {
          expect style.thousands != ""
          continue
        }

        expect read == scores
      }
    }
  }
}

test "percentages and fractions in any style are read as they were meant" (seed: Int) {
  var rng = random.new(seed)
  for (low, high) in [(10, 100), (0, 1)] {
    scores = draw_scores(edit rng, low, high, 1) + [high * 1000]
    for style in styles { expect read_back(scores, style) == scores }
  }
}
