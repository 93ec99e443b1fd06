// Reads the read counts: a line for each sequence, and a column for each sample.
import ./sheet { Line, Problem, read_sheet }

pub data Counts { header: Line, samples: List<Text>, reads: Map<Text, List<u32>> }

pub fn read_counts(text: Str) -> Counts fails Problem {
  sheet = read_sheet(text)
  sheet.check_comments(has_reads)
  lines = sheet.lines
  header = lines.first() else fail Problem { line: 1, message: "Paste the table of read counts." }
  var counts = Counts { header, samples: read_samples(header), reads: Map() }
  for line in lines[1..] {
    line.check_width(header.cells.size)
    sequence = line.cells[0]
    check_name(sequence, "sequence", line, is_repeated: counts.reads.has(sequence))
    counts.reads[sequence] = line.cells[1..].map(cell => read_count(cell, line))
  }

  if counts.reads.is_empty() {
    fail header.problem("Add a line for each sequence under the samples' names.")
  }

  counts
}

// Whether this is a sound line for a sequence, with some reads.
fn has_reads(line: Line) -> Bool {
  check_name(line.cells[0], "sequence", line) catch _ { return false }
  reads = line.cells[1..].map(cell => read_count(cell, line)) catch _ { return false }
  reads.any(count => count > 0)
}

fn read_samples(header: Line) -> List<Text> fails Problem {
  var samples = List<Text>()
  for name in header.cells[1..] {
    check_name(name, "sample", header, is_repeated: samples.has(name))
    samples.push(name)
  }

  if samples.is_empty() {
    fail header.problem("The first line needs a heading, and then each sample's name.")
  }

  samples
}

const heading_words: List<Text> = [
  "id", "name", "sequence", "sequences", "seq", "seqid", "otu", "otuid", "zotu", "asv", "feature",
  "featureid", "sample", "samples",
]

// Samples may be named by numbers, and then only the heading tells their line from a sequence's.
pub fn Counts.may_lack_header(self) -> Bool {
  is_usual =
    plain_words(@header.cells[0]) is some(words) and words.all(word => heading_words.has(word))
  not is_usual and @samples.any(name => count_of(name) is not none)
}

// The words may run together, as in "RowSums".
fn sounds_like_sum(name: Str) -> Bool {
  var rest = (plain_words(name) else return false).join("")
  for word in ["grand", "row", "column", "col", "of", "reads", "read", "counts", "count"] {
    rest = rest.replace(word, "")
  }

  rest is "total" | "totals" | "sum" | "sums"
}

// Returns a name's words in lower case, or none if it has a digit or anything outside ASCII.
fn plain_words(name: Str) -> List<Text>? {
  if name.bytes.any(byte => byte.is_digit() or byte > 127) { return none }
  letters = name.lower_ascii().bytes.map(byte => if byte is 'a'..='z' { byte } else { ' ' })
  letters.utf8_lossy().words().list().map(word => Text(word))
}

fn check_name(name: Str, kind: Str, line: Line, is_repeated: Bool = false) fails Problem {
  if name.is_empty() { fail line.problem("A {kind} here has no name.") }
  if is_repeated { fail line.problem("The {kind} {name} is listed twice.") }
  if sounds_like_sum(name) {
    fail line.problem("“{name}” looks like a sum, which would count its reads twice. Remove it.")
  }
}

// An empty cell has no reads.
fn read_count(cell: Str, line: Line) -> u32 fails Problem {
  if cell.is_empty() { return 0 }
  count_of(cell) else fail line.problem(
    "“{cell}” isn't a read count. Use a whole number, in digits alone, up to 4 billion."
  )
}

// BIOM writes 12 as "12.0", but "12.000" may be twelve thousand.
fn count_of(cell: Str) -> u32? { u32.of(try (cell.strip_suffix(".0") else cell).to_int()) }
