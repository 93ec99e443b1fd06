// The species as plain text, for the analyst to paste into a report.
import unicode
import ../rules/tree { Taxon }
import ../words { reads_text }
import ./findings { Finding, Report, is_named }
import ./grounds { describe_dependence, merged }
import ./study { Study }

// A species, with the rows that the species list has for it and for its subspecies and synonyms.
data Species { taxon: Taxon, rows: List<Finding> }

// `sample` is the one that the report covers, or none if it covers all but the blanks.
pub fn short_list(study: Study, report: Report, sample: Size?) -> Text {
  named = species_in(study, report)
  place = if sample is some(shown) { study.samples[shown][..] } else { "all samples but blanks" }
  heading = "{named.size.with_commas()} species in {place}"
  lines = [heading].list() + named.map(species => species.line(study))

  // A spreadsheet's cell can have a line break in it, and so can a name.
  lines.map(line => line.replace("\n", " ")).join("\n")
}

// Returns the species named, in alphabetical order.
fn species_in(study: Study, report: Report) -> List<Species> {
  rows = rows_by_species(study, report)
  report.species_named(study)
    .keys()
    .sorted_by(taxon => alphabetical_key(study.taxonomy.latin(taxon)))
    .map(taxon => Species { taxon, rows: rows[taxon] })
}

// Splitting off its accents puts "Isoëtes" before "Isolepis".
fn alphabetical_key(latin: Str) -> Text { unicode.nfd(unicode.name_key(latin)) }

fn rows_by_species(study: Study, report: Report) -> List<List<Finding>> {
  var rows = List.filled(study.taxonomy.size(), List<Finding>())
  for finding in report.findings.values() {
    if study.taxonomy.species_of(finding.taxon) is some(species) { rows[species].push(finding) }
  }

  rows
}

fn Species.reads(self) -> Int { @rows.sum(row => row.reads) }

fn Species.line(self, study: Study) -> Text {
  name = study.taxonomy.node(@taxon).name
  common = if name.common.is_empty() { "" } else { " ({name.common})" }
  found = "{name.latin}{common}: {reads_text(@reads())}{@trace_note()}"

  // Rule 3 follows an identification out of the page, where the client can't look it up.
  dependence = @dependence(study)
  if dependence.is_empty() { found } else { "{found}. {dependence}" }
}

fn Species.trace_note(self) -> Str {
  if @rows.any(row => row.blank_reads > 0) { return ", also in blanks" }
  if @rows.any(row => row.possible_trace > 0) { ", possibly in blanks" } else { "" }
}

fn Species.dependence(self, study: Study) -> Text {
  describe_dependence(
    study,
    @reads(),
    @rows.sum(row => row.dependent_reads),
    merged(study, @rows.map(row => row.grounds)),
    merged(study, @rows.map(row => row.trace_grounds)),
  )
}
