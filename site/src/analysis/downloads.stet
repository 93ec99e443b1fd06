// The files that the analyst takes away. They cover every sample, whichever one is shown.
import csv
import unicode
import ../positions { positions }
import ../rules/ledger { Ledger, Scope }
import ../rules/tree { Taxon }
import ../words { score_text }
import ./checklist_lookup { find_checklist_name }
import ./choices { Checklist, Choices }
import ./close_matches { candidates_of }
import ./corrections { effect_of }
import ./explain { counted_as, dependence_of, describe_outcome }
import ./findings { Finding, Report, is_report_of, needs_mark }
import ./study { Study }

// Excel needs this mark to read a file as UTF-8.
const byte_order_mark = "\u{feff}"

const species_headings: List<Text> = [
  "Identification", "Common name", "Lineage", "Level", "Close matches", "Exclusions",
  "Trace in blanks", "Possible trace in blanks",
]

const sequence_headings: List<Text> = [
  "Sequence", "Counted as", "Its matches say", "Close matches", "Exclusions", "Reads",
  "Under the minimum", "In blanks",
]

const newcomer_heading = "Not on the checklist"

// That column is there only while there's a checklist.
fn checklist_cell(study: Study, text: Str) -> List<Text> {
  if study.checklist is none { [] } else { [text] }
}

// Each sample's column adds up to all of its reads, since the last two rows hold those that weren't
// assigned.
pub fn species_csv(study: Study) -> Text {
  report = Report(study, study.scope(study.field_samples()))
  samples = positions(study.samples.size)
  ledgers = [report.ledger].list() + samples.map(sample => study.ledger(study.scope([sample])))
  var rows = species_rows(study, report, ledgers)
  rows.push(leftover_row(study, "Unassigned", ledgers.map(ledger => ledger.unassigned())))
  rows.push(leftover_row(study, "Filtered out", ledgers.map(ledger => ledger.filtered())))
  counted =
    [Text("All samples but blanks")].list() + samples.map(sample => sample_heading(study, sample))
  as_csv(species_headings + checklist_cell(study, newcomer_heading) + counted, rows)
}

fn species_rows(study: Study, report: Report, ledgers: [Ledger]) -> List<List<Text>> {
  proved require is_report_of(report, study)

  // Each finding has a row, and no row is without its mark.
  claim result.size == report.findings.size
  claim every taxon, _ in report.findings {
    any cells in result { is_species_row(cells, study, report.scope, taxon) }
  }

  claim every cells in result {
    any taxon, _ in report.findings { is_species_row(cells, study, report.scope, taxon) }
  }

  report.ranked().map(finding => species_row(study, finding, ledgers))
}

// Whether a row names this taxon, and has an Exclusions cell just when it depends on one.
spec fn is_species_row(cells: [Text], study: Study, scope: Scope, taxon: Taxon) -> Bool {
  cells.size > 5
    and cells[0] == study.taxonomy.latin(taxon)
    and (cells[5] != "") == needs_mark(study, scope, taxon)
}

fn species_row(study: Study, finding: Finding, ledgers: [Ledger]) -> List<Text> {
  claim result.size > 5 and result[0] == study.taxonomy.latin(finding.taxon)
  claim (result[5] != "") == finding.depends_on_exclusion()

  name = study.taxonomy.node(finding.taxon).name
  cells: List<Text> = [
    name.latin,
    name.common,
    lineage_of(study, finding.taxon),
    finding.status(),
    finding.describe_candidates(study),
    finding.dependence(study),
    "{finding.blank_reads}",
    "{finding.possible_trace}",
  ]
  cells
    + checklist_cell(study, "{finding.newcomer_reads}")
    + ledgers.map(ledger => "{ledger.settled[finding.taxon]}")
}

pub fn sequences_csv(study: Study) -> Text {
  as_csv(sequence_headings + checklist_cell(study, newcomer_heading), sequence_rows(study))
}

fn sequence_rows(study: Study) -> List<List<Text>> {
  // Each sequence has a row, with an Exclusions cell just when it depends on one.
  claim result.size == study.sequences.size
  claim every i, cells in result {
    cells.size > 4
      and cells[0] == study.sequences[i].name
      and (cells[4] != "") == study.rows[i].placement.depends_on_exclusion()
  }

  scope = study.scope(study.field_samples())
  positions(study.rows.size).map(sequence => {
    row = study.rows[sequence]
    share = row.share(scope)
    cells: List<Text> = [
      study.sequences[sequence].name,
      counted_as(row.placement.outcome, share),
      describe_outcome(study, row.placement.outcome),
      study.taxonomy.list_names(candidates_of(study, [sequence])),
      dependence_of(study, sequence),
      "{share.total()}",
      "{share.too_few}",
      "{study.blank_reads(sequence)}",
    ]
    cells + checklist_cell(study, if row.placement.is_newcomer { "Yes" } else { "" })
  })
}

fn as_csv(headings: [Text], rows: [List<Text>]) -> Text {
  var sheet = csv.Writer.for_people(',')
  sheet.write_row(headings)
  for row in rows { sheet.write_row(row) }
  "{byte_order_mark}{sheet.take_text()}"
}

// Lists all that someone else would need to get the same list from the same tables.
pub fn methods_text(study: Study, choices: Choices, needs_confirming: Bool) -> Text {
  blanks = study.blank_names().join(", ")
  var lines: List<Text> = [
    "Each sequence was assigned to the lowest common ancestor of its close matches.",
    "A sequence's best match that wasn't excluded had to score at least {score_text(choices.thresholds.min_score)}. If it did, every remaining match within {score_text(choices.thresholds.margin)} of it was close, even one under that minimum.",
    "A sequence's reads in a sample were filtered out if there were fewer than {choices.thresholds.min_reads}.",
    if blanks.is_empty() {
      "There were no blank controls."
    } else {
      "Reads in these blank controls were flagged, and not subtracted: {blanks}."
    },
  ]
  if needs_confirming {
    lines.push(
      "The blanks are unconfirmed, so a sample may have been wrongly guessed from its name."
    )
  }

  for key, exclusion in choices.exclusions {
    if study.taxonomy.find(key) is none { continue }
    lines.push(
      "Excluded {exclusion.name}: {if exclusion.reason.is_blank() { "no reason given" } else { exclusion.reason }}"
    )
  }

  for key, correction in choices.corrections {
    if effect_of(study.taxonomy, key, correction) == :applied {
      lines.push("Moved {correction.name} into {correction.parent_name}")
    }
  }

  if choices.checklist is some(checklist) { lines.append(checklist_lines(study, checklist)) }
  "{lines.join("\n")}\n"
}

fn checklist_lines(study: Study, checklist: Checklist) -> List<Text> {
  var lines: List<Text> = [
    "Checklist: {checklist.shown_title()}",
    "A taxon was expected if the checklist named it, or anything above or inside it. Any other in a group that it covered was unexpected.",
    "If one of a sequence's close matches was expected, its unexpected matches were set aside, and close was measured again from the best match left, with no minimum score.",
  ]
  for key, group in checklist.groups {
    lines.push(
      if study.taxonomy.find(key) is none {
        "Group not in this data, so it covers nothing: {group}"
      } else {
        "Group covered: {group}"
      }
    )
  }

  lines + checklist.names.map(name => name_line(study, name))
}

fn name_line(study: Study, name: Str) -> Text {
  node = study.taxonomy.node(
    find_checklist_name(study.taxonomy, name) else return "Name not found: {name}"
  )
  written = if node.key == unicode.name_key(name) { "" } else { ", from “{name}”" }
  "Name found: {node.name.latin}{written}"
}

fn leftover_row(study: Study, title: Str, counts: [Int]) -> List<Text> {
  cells: List<Text> = [title, "", "", "", "", "", "", ""]
  cells + checklist_cell(study, "") + counts.map(count => "{count}")
}

fn sample_heading(study: Study, sample: Size) -> Text {
  "{study.samples[sample]}{if study.blanks.has(sample) { " (blank)" } else { "" }}"
}

fn lineage_of(study: Study, taxon: Taxon) -> Text {
  study.taxonomy.tree.lineage(taxon)[1..].map(step => Text(study.taxonomy.latin(step))).join(" > ")
}
