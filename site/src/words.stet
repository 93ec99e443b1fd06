// Numbers as the page writes them.
import ./rules/settling { Score }

pub fn reads_text(count: Int) -> Text {
  "{count.with_commas()} {if count == 1 { "read" } else { "reads" }}"
}

// A part is never rounded to nothing, or to the whole.
pub fn percent_text(part: Int, whole: Int) -> Text {
  if part == 0 { return "0%" }
  if part == whole { return "100%" }
  percent = 100.0 * F64(part) / F64(whole)
  if percent < 0.1 { "<0.1%" } else if percent > 99.9 { ">99.9%" } else { "{percent.to_fixed(1)}%" }
}

// Writes a score with no zeros after its last decimal.
pub fn score_text(score: Score) -> Text {
  var text = "{score}"
  while text.has('.') and (text.ends_with("0") or text.ends_with(".")) {
    text.truncate(text.size - 1)
  }

  text
}

expect [(0, 0), (1, 9999), (1, 8), (9998, 9999), (7, 7)].map(
  ((part, whole)) => percent_text(part, whole)
) == ["0%", "<0.1%", "12.5%", ">99.9%", "100%"]

expect score_text(100) == "100" and score_text(99.4) == "99.4" and score_text(0) == "0"
