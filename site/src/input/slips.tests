// Pastes drawn surveys as people do, with slips. A slip may be refused, but it may never lose a
// line.
import random { Rng }
import ../analysis/cases { draw_case }
import ../analysis/model { Case, Sampled, samples }
import ./survey { Part, Source, Survey, read_survey }

type Rows = List<List<Text>>

data Tables { matches: Rows, counts: Rows }

fn tables_of(case: Case) -> Tables {
  var tables = Tables {
    matches: [["id", "taxon", "score", "note"]],
    counts: [[Text("id")].list() + samples],
  }

  for sequence in case.sequences {
    tables.counts.push([sequence.name].list() + sequence.reads.map(count => "{count}"))
    for hit in sequence.hits {
      tables.matches.push([sequence.name, hit.name, "{hit.score}", ""])
    }
  }

  tables
}

fn paste(case: Case, tables: Tables, separator: Str) -> Survey {
  read_survey(Source {
    ..case.source(),
    matches: tables.matches.map(row => row.join(separator)).join("\n"),
    counts: tables.counts.map(row => row.join(separator)).join("\n"),
  })
}

fn expect_every_line(case: Case, survey: Survey) {
  expect survey.sequences.map(it => it.reads.map(count => Int(count)))
    == case.sequences.map(it => it.reads)
  for i, sequence in case.sequences {
    // The page lists a sequence that the two tables spell differently, under "Loose ends".
    if survey.sequences[i].name != sequence.name and survey.uncounted.has(sequence.name) {
      continue
    }

    for hit in sequence.hits {
      expect survey.sequences[i].scores.has(hit.name.lower_ascii())
    }
  }
}

type Slip = no_header | commented_header | word_for_score | quote_before | quote_after

// Stray quotes go in the column `words`, since one in a number is refused as a bad number.
fn make_slip(edit rows: Rows, slip: Slip, words: Size, edit rng: Rng) {
  if rows.size < 2 { return }
  row = rng.below(rows.size)
  match slip {
    :no_header => if rows[0][0] == "id" { _ = rows.remove(0) }
    :commented_header => if rows[0][0] == "id" { rows[0][0] = "# id" }
    :word_for_score => rows[row][2] = rng.choice(["NaN", "none", "?"]) else ""
    :quote_before => rows[row][words] = "\"{rows[row][words]}"
    :quote_after => rows[row][words] += "\""
  }
}

test "tables with any slips are refused, or read with every line" (seed: Int) {
  var rng = random.new(seed)
  case = draw_case(seed)
  for separator in ["\t", ",", ";"] {
    for _ in 0..10 {
      var tables = tables_of(case)
      in_matches = rng.chance(0.5)
      edit rows = if in_matches { tables.matches } else { tables.counts }
      for slip in Slip.all {
        if rng.chance(0.4) {
          make_slip(edit rows, slip, if in_matches { 3 } else { 0 }, edit rng)
        }
      }

      survey = paste(case, tables, separator) catch _ { continue }
      expect_every_line(case, survey)
    }
  }
}

test "a mark before any line is refused there, unless the line holds no reads" (seed: Int) {
  var rng = random.new(seed)
  case = draw_case(seed)
  for separator in ["\t", ",", ";"] {
    for part in [Part.matches, Part.counts] {
      var tables = tables_of(case)
      edit rows = if part == :matches { tables.matches } else { tables.counts }

      // With nothing under its header, a table is refused for that.
      if rows.size < 3 { continue }
      row = rng.between(1, rows.size - 1)
      name = copy rows[row][0]
      rows[row][0] = "# {if rng.chance(0.5) { name } else { "\"{name}\"" }}"
      holds_data = part == :matches or case.sequences[row - 1].reads.sum() > 0
      survey = paste(case, tables, separator) catch found {
        expect holds_data and found.part == part and found.problem.line == row + 1
        continue
      }

      expect not holds_data
      expect_every_line(
        Case { ..case, sequences: case.sequences.filter(it => it.name != name) },
        survey,
      )
    }
  }
}

test "lines that match “Unassigned” change nothing, whatever their scores and places" (seed: Int) {
  var rng = random.new(seed)
  case = draw_case(seed)
  spellings: List<Text> = [
    "Unassigned", "unassigned", "UNASSIGNED", " UnAssigned ", "k__Unassigned",
  ]
  scores: List<Text> = ["100", "0", "", "NA", "NaN", "none", "-1", "1e-5", "1.204", "9999999"]
  for separator in ["\t", ",", ";"] {
    var tables = tables_of(case)
    without = paste(case, tables, separator)
    has_header = rng.chance(0.5)
    if not has_header { _ = tables.matches.remove(0) }
    for sequence in case.sequences {
      line: List<Text> = [
        sequence.name,
        rng.choice(spellings) else "",
        rng.choice(scores) else "",
        "",
      ]
      tables.matches.insert(rng.between(Int(has_header), tables.matches.size), line)
    }

    expect paste(case, tables, separator) == without
  }
}

test "sound tables are read, though their samples are numbers and their cells quoted" (seed: Int) {
  case = draw_case(seed)
  for heading in ["", "id", "sequence", "#OTU ID", "ASV_ID", "Feature ID"] {
    var tables = tables_of(case)
    tables.counts[0] = [heading, "1", "\"2\"", "3", "4"]
    for edit row in tables.matches { row[3] = "\"seen by\nthe \"\"lab\"\"\"" }
    for separator in ["\t", ",", ";"] { expect_every_line(case, paste(case, tables, separator)) }
  }
}
