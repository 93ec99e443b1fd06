// Splits pasted text into cells, whether it came from a spreadsheet or from a file.
import csv
import unicode

// Something in the pasted text that has to be mended. Lines count from 1.
pub data Problem { line: Size, message: Text }

pub data Line { number: Size, cells: List<Text> }

// Returns the lines that hold something, with their cells trimmed. "# " begins a comment.
pub fn read_lines(text: Str) -> List<Line> fails Problem {
  // A comment is blanked and not removed, so that the lines keep their numbers. It ends at a lone
  // carriage return too, as a row does.
  content = text
    .replace("\r\n", "\n")
    .replace("\r", "\n")
    .lines()
    .map(line => if line.starts_with("# ") { "" } else { line })
    .join("\n")
  separator = separator_of(content)
  strict =
    csv.repair(content, separator, csv.Leniency { quotes: :allow_bare, trim_around_quotes: true })
  var reader = csv.reader(strict, separator), lines = List<Line>()
  while reader.next() catch e {
    fail Problem {
      line: e.line,
      message: "This line can't be split into cells: {e.kind.message()}.",
    }
  } {
    if reader.row.any(cell => cell.has('\n') and cell.bytes.has(separator)) {
      fail Problem {
        line: reader.line,
        message: "A quotation mark here runs on into the next line. Remove it, or close it.",
      }
    }

    cells = reader.row.map(cell => Text(unicode.trim(cell)))
    if cells.any(cell => not cell.is_empty()) { lines.push(Line { number: reader.line, cells }) }
  }

  lines
}

// Names may hold commas or semicolons, as "OTU1;size=9" does, so a header is the best guide.
fn separator_of(text: Str) -> csv.Separator {
  if text.lines().any(line => line.trim().has('\t')) { return '\t' }
  first = text.lines().first_where(line => line.has(';') or line.has(',')) else ""
  if first.has(';') { ';' } else { ',' }
}

// A row of the wrong width is often the only sign that a number was split at its comma.
pub fn Line.check_width(self, width: Int) fails Problem {
  if @cells.size != width {
    fail @problem(
      "This line has {@cells.size.with_noun("cell", "cells")}, but the first has {width}."
    )
  }
}

pub fn Line.problem(self, message: Str) -> Problem { Problem { line: @number, message } }
