// Splits pasted text into cells, whether it came from a spreadsheet or from a file.
import csv
import unicode

// Something in the pasted text that has to be mended. Lines count from 1.
pub data Problem { line: Size, message: Text }

pub data Line { number: Size, cells: List<Text> }

// Each comment is kept as the line that it would be without its mark.
pub data Sheet { lines: List<Line>, comments: List<Line> }

const comment_mark = "# "

pub const open_quote = "A quotation mark here runs on into the next line. Remove it, or close it."

pub fn read_sheet(text: Str) -> Sheet fails Problem {
  // A comment is blanked and not removed, so that the lines keep their numbers. It ends at a lone
  // carriage return too, as a row does.
  whole = text.replace("\r\n", "\n").replace("\r", "\n")
  written = whole.lines()
  content = written.map(line => if line.starts_with(comment_mark) { "" } else { line }).join("\n")
  separator = separator_of(if content.is_blank() { whole } else { content })

  var comments = List<Line>()
  for i, line in written {
    comment = line.strip_prefix(comment_mark) else continue

    // One that can't be split into cells is no line of the table.
    split = split_lines(comment, separator) catch _ { continue }
    if split.first() is some(first) { comments.push(Line { ..first, number: i + 1 }) }
  }

  Sheet { lines: split_lines(content, separator), comments }
}

// A line of data that's skipped as a comment would lose its match or its reads.
pub fn Sheet.check_comments(self, is_data: fn(Line) -> Bool) fails Problem {
  for comment in @comments {
    if comment.cells.size == (@lines.first() else comment).cells.size and is_data(comment) {
      fail comment.problem(
        "This comment looks like a line of data. Remove its “# ” to use it, or remove the line."
      )
    }
  }
}

// Returns the lines that hold something, with their cells trimmed.
fn split_lines(content: Str, separator: csv.Separator) -> List<Line> fails Problem {
  strict =
    csv.repair(content, separator, csv.Leniency { quotes: :allow_bare, trim_around_quotes: true })
  var reader = csv.reader(strict, separator), lines = List<Line>()
  while reader.next() catch e {
    fail Problem {
      line: e.line,
      message: "This line can't be split into cells: {e.kind.message()}.",
    }
  } {
    if reader.row.any(cell => cell.has('\n') and cell.bytes.has(separator)) {
      fail Problem { line: reader.line, message: open_quote }
    }

    cells = reader.row.map(cell => Text(unicode.trim(cell)))
    if cells.any(cell => not cell.is_empty()) { lines.push(Line { number: reader.line, cells }) }
  }

  lines
}

// Names may hold commas or semicolons, as "OTU1;size=9" does, so a header is the best guide.
fn separator_of(text: Str) -> csv.Separator {
  if text.lines().any(line => line.trim().has('\t')) { return '\t' }
  first = text.lines().first_where(line => line.has(';') or line.has(',')) else ""
  if first.has(';') { ';' } else { ',' }
}

// A row of the wrong width is often the only sign that a number was split at its comma.
pub fn Line.check_width(self, width: Int) fails Problem {
  if @cells.size != width {
    fail @problem(
      "This line has {@cells.size.with_noun("cell", "cells")}, but the first has {width}."
    )
  }
}

pub fn Line.problem(self, message: Str) -> Problem { Problem { line: @number, message } }
