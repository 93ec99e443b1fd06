// The files that the analyst takes away. They cover every sample, whichever one is shown.
import csv
import ../rules/tree { Taxon }
import ../words { score_text }
import ./choices { Choices }
import ./corrections { effect_of }
import ./explain { counted_as, dependence_of, describe_outcome }
import ./findings { Report }
import ./study { Study, positions }

// Excel needs this mark to read a file as UTF-8.
const byte_order_mark = "\u{feff}"

// Each sample's column adds up to all of its reads, since the last two rows hold those that weren't
// assigned.
pub fn species_csv(study: Study) -> Text {
  report = Report(study, study.scope(study.field_samples()))
  ledgers = [report.ledger].list()
    + positions(study.samples.size).map(sample => study.ledger(study.scope([sample])))
  var sheet = csv.Writer.for_people(',')
  headings: List<Text> = [
    "Identification",
    "Common name",
    "Lineage",
    "Level",
    "Close matches",
    "Exclusions",
    "Trace in blanks",
    "All samples but blanks",
  ]
  sheet.write_row(
    headings + positions(study.samples.size).map(sample => sample_heading(study, sample))
  )
  for finding in report.ranked() {
    name = study.taxonomy.node(finding.taxon).name
    cells: List<Text> = [
      name.latin,
      name.common,
      lineage_of(study, finding.taxon),
      finding.status(),
      finding.describe_candidates(study),
      finding.dependence(study),
      "{finding.blank_reads}",
    ]
    sheet.write_row(cells + ledgers.map(ledger => "{ledger.settled[finding.taxon]}"))
  }

  sheet.write_row(leftover_row("Unassigned", ledgers.map(ledger => ledger.unassigned())))
  sheet.write_row(leftover_row("Filtered out", ledgers.map(ledger => ledger.filtered())))
  "{byte_order_mark}{sheet.take_text()}"
}

pub fn sequences_csv(study: Study) -> Text {
  scope = study.scope(study.field_samples())
  var sheet = csv.Writer.for_people(',')
  sheet.write_row([
    "Sequence", "Counted as", "Its matches say", "Close matches", "Exclusions", "Reads",
    "Under the minimum", "In blanks",
  ])
  for sequence, row in study.rows {
    share = row.share(scope)
    sheet.write_row([
      study.sequences[sequence].name,
      counted_as(row.placement.outcome, share),
      describe_outcome(study, row.placement.outcome),
      study.names(study.candidates([sequence])),
      dependence_of(study, sequence),
      "{share.total()}",
      "{share.too_few}",
      "{study.blank_reads(sequence)}",
    ])
  }

  "{byte_order_mark}{sheet.take_text()}"
}

// Lists all that someone else would need to get the same list from the same tables.
pub fn methods_text(study: Study, choices: Choices) -> Text {
  blanks = study.blanks.map(sample => study.samples[sample]).join(", ")
  var lines: List<Text> = [
    "Each sequence was assigned to the lowest common ancestor of its close matches.",
    "A match was close if it scored at least {score_text(choices.thresholds.min_score)}, and was within {score_text(choices.thresholds.margin)} of the best match that wasn't excluded.",
    "A sequence's reads in a sample were filtered out if there were fewer than {choices.thresholds.min_reads}.",
    if blanks.is_empty() {
      "There were no blank controls."
    } else {
      "Reads in these blank controls were flagged, and not subtracted: {blanks}."
    },
  ]
  for key, exclusion in choices.exclusions {
    if study.taxonomy.find(key) is none { continue }
    lines.push(
      "Excluded {exclusion.name}: {if exclusion.reason.is_blank() { "no reason given" } else { exclusion.reason }}"
    )
  }

  for key, correction in choices.corrections {
    if effect_of(study.taxonomy, key, correction) == :applied {
      lines.push("Moved {correction.name} into {correction.parent_name}")
    }
  }

  "{lines.join("\n")}\n"
}

fn leftover_row(title: Str, counts: [Int]) -> List<Text> {
  cells: List<Text> = [title, "", "", "", "", "", ""]
  cells + counts.map(count => "{count}")
}

fn sample_heading(study: Study, sample: Size) -> Text {
  "{study.samples[sample]}{if study.blanks.has(sample) { " (blank)" } else { "" }}"
}

fn lineage_of(study: Study, taxon: Taxon) -> Text {
  study.taxonomy.tree.lineage(taxon)[1..].map(step => Text(study.taxonomy.latin(step))).join(" > ")
}
