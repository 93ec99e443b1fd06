// Reads scored matches: a sequence, a taxon and a score on each line.
import ../rules/settling { Score, Thousandths }
import ./names { Name, is_missing, is_unassigned, read_name }
import ./sheet { Line, Problem, read_sheet }

pub data NamedMatch { sequence: Text, name: Name, score: Score }

pub data Matches { header: Line?, hits: List<NamedMatch> }

// Columns after the third are passed over. The second has to give the classification's name for a
// taxon, since an accession number, such as BLAST gives there, isn't looked up.
pub fn read_matches(text: Str) -> Matches fails Problem {
  sheet = read_sheet(text)
  sheet.check_comments(has_score)
  lines = sheet.lines
  first = lines.first()
    else fail Problem { line: 1, message: "Paste the matches for each sequence." }
  if first.cells.size < 3 {
    fail first.problem("A match needs a sequence, a taxon and a score.")
  }

  header: Line? = if is_header(first) { first } else { none }
  var hits = List<NamedMatch>(), scored = List<Line>()
  for line in lines[if header is none { 0 } else { 1 }..] {
    line.check_width(first.cells.size)
    if is_no_match(line) { continue }
    hits.push(read_match(line))
    scored.push(line)
  }

  could_be_percentages = hits.all(hit => hit.score <= 100)
  for mark in [",", "."] { check_decimal_mark(scored, mark, could_be_percentages) }
  Matches { header, hits }
}

// Beside a score of 987, "1,204" may be the better one. The mark is safely a decimal one if another
// score shows that it is, or if every score has it, so that they rank the same either way.
fn check_decimal_mark(lines: [Line], mark: Str, could_be_percentages: Bool) fails Problem {
  marked = lines.filter(line => line.cells[2].contains(mark))
  if marked.size == lines.size { return }
  if not marked.all(line => could_mark_thousands(line.cells[2], mark)) { return }
  for line in marked {
    score = line.cells[2]

    // No match is under 10% identical, but "99,401" is a likely percentage.
    if could_be_percentages and score.cut_text(mark).0.size > 1 { continue }
    fail line.problem(
      "“{score}” could be {score.replace(mark, "")}. Leave out thousands marks, or give every score its decimals."
    )
  }
}

pub fn could_mark_thousands(score: Str, mark: Str) -> Bool {
  (whole, some(rest)) = score.cut_text(mark) else return false
  1 <= whole.size <= 3 and not whole.starts_with("0") and rest.size == 3 and not rest.ends_with("%")
}

// A score with a typing mistake still has a digit, so its line isn't dropped as a header. Nor is
// one whose score is missing.
fn is_header(line: Line) -> Bool {
  not is_no_match(line)
    and not is_missing(line.cells[2])
    and not line.cells[2].bytes.any(byte => byte.is_digit())
}

// Whether a line only says that its sequence matched nothing.
fn is_no_match(line: Line) -> Bool {
  is_unassigned(line.cells[1]) or (is_missing(line.cells[1]) and is_missing(line.cells[2]))
}

// Whether this is a sound line, with a score.
fn has_score(line: Line) -> Bool {
  if line.cells.size < 3 { return false }
  _ = read_match(line) catch _ { return false }
  true
}

fn read_match(line: Line) -> NamedMatch fails Problem {
  (sequence, taxon, score) = (line.cells[0], line.cells[1], line.cells[2])
  if sequence.is_empty() { fail line.problem("This match has no sequence.") }
  NamedMatch {
    sequence,
    name: read_name(taxon) else fail line.problem("This match names no taxon."),
    score: read_score(score) else fail bad_score(line),
  }
}

pub fn bad_score(line: Line) -> Problem {
  line.problem(
    "“{line.cells[2]}” isn't a score. Use a number from 0 to 1,000,000, where higher is better."
  )
}

// An exponent is refused, since it's the mark of an E-value, where lower is better.
pub fn read_score(cell: Str) -> Score? {
  number = (cell.strip_suffix("%") else cell).trim().replace(",", ".")
  if not number.bytes.all(byte => byte.is_digit() or byte == '.') { return none }
  Score.of(try Thousandths.from_float(try number.to_float(), :half_even))
}
