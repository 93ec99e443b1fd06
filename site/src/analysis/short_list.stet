// The species as plain text, for the analyst to paste into a report.
import unicode
import ../input/ranks { disclaims_species }
import ../rules/ledger { Sample, reads_in }
import ../rules/settling { Match }
import ../rules/tree { Taxon, is_within }
import ../words { reads_text }
import ./close_matches { is_close_match }
import ./findings {
  Finding, Report, has_its_marks, is_named, is_report_of, needs_mark, trace_has_a_row,
}
import ./grounds { are_hers, describe_dependence, merged }
import ./possible_traces { close_match_leaves_a_trace, possible_trace_of, possible_traces }
import ./study { Study }
import ./taxonomy { species_is_its_own }

// A species, with the rows that the species list has for it and for its subspecies and synonyms.
// It has a possible trace of its own, even if none of those rows is its own.
data Species { taxon: Taxon, rows: List<Finding>, possible_trace: Int }

// `sample` is the one that the report covers, or none if it covers all but the blanks.
pub fn short_list(study: Study, report: Report, sample: Size?) -> Text {
  named = species_in(study, report)
  place = if sample is some(shown) { study.samples[shown][..] } else { "all samples but blanks" }
  heading = "{named.size.with_commas()} species in {place}"
  lines = [heading].list() + named.map(species => species.line(study))

  // A spreadsheet's cell can have a line break in it, and so can a name.
  lines.map(line => line.replace("\n", " ")).join("\n")
}

// Returns the species named, in alphabetical order.
fn species_in(study: Study, report: Report) -> List<Species> {
  // They're just those that "Species named" counts, each once, with all of its rows and no others.
  claim result.size == report.species_named(study).size
  claim result.all_distinct(species => species.taxon)
  claim every taxon: Taxon {
    is_named(report, study, taxon) == any species in result { species.taxon == taxon }
  }

  claim every species in result {
    identical(species.rows, rows_of(study, report, species.taxon))
  }

  claim every species in result { not disclaims_species(study.taxonomy.latin(species.taxon)) }
  claim every species in result {
    species.possible_trace == possible_trace_of(study, species.taxon)
  }

  (rows, possible) = (rows_by_species(study, report), possible_traces(study))
  report.species_named(study)
    .keys()
    .sorted_by(taxon => alphabetical_key(study.taxonomy.latin(taxon)))
    .map(taxon => Species { taxon, rows: rows[taxon], possible_trace: possible[taxon] })
}

spec fn rows_of(study: Study, report: Report, species: Taxon) -> [Finding] {
  report.findings.values().filter(row => study.taxonomy.species_of(row.taxon) == species)
}

// Splitting off its accents puts "Isoëtes" before "Isolepis".
fn alphabetical_key(latin: Str) -> Text { unicode.nfd(unicode.name_key(latin)) }

fn rows_by_species(study: Study, report: Report) -> List<List<Finding>> {
  claim result.size == study.taxonomy.size()
  claim every species, rows in result { identical(rows, rows_of(study, report, species)) }

  var rows = List.filled(study.taxonomy.size(), List<Finding>())
  findings = report.findings.values()
  for at, finding in findings {
    invariant rows.size == study.taxonomy.size() and every taxon in 0..rows.size {
      identical(
        rows[taxon],
        findings[..at].filter(row => study.taxonomy.species_of(row.taxon) == taxon),
      )
    }

    if study.taxonomy.species_of(finding.taxon) is some(species) { rows[species].push(finding) }
  }

  rows
}

fn Species.reads(self) -> Int { @rows.sum(row => row.reads) }

fn Species.line(self, study: Study) -> Text {
  claim result.starts_with(study.taxonomy.latin(@taxon)) and result.ends_with(@dependence(study))
  claim result.contains(@trace_note())

  name = study.taxonomy.node(@taxon).name
  common = if name.common.is_empty() { "" } else { " ({name.common})" }
  found = "{name.latin}{common}: {reads_text(@reads())}{@trace_note()}"

  // Rule 3 follows an identification out of the page, where the client can't look it up.
  dependence = @dependence(study)
  if dependence.is_empty() { found } else { "{found}. {dependence}" }
}

fn Species.trace_note(self) -> Str {
  if @rows.any(row => row.blank_reads > 0) { return ", also in blanks" }
  if @possible_trace > 0 { ", possibly in blanks" } else { "" }
}

fn Species.dependence(self, study: Study) -> Text {
  claim if @rows.all(row => are_hers(row.grounds, study) and are_hers(row.trace_grounds, study)) {
    result.is_empty() == not @rows.any(row => row.depends_on_exclusion())
  }

  describe_dependence(
    study,
    @reads(),
    @rows.sum(row => row.dependent_reads),
    merged(study, @rows.map(row => row.grounds)),
    merged(study, @rows.map(row => row.trace_grounds)),
  )
}

// A species has a dependence to give just when a marked sequence has reads at it, a subspecies or a
// synonym, in the samples shown or in a blank. `species_in` claims what this requires of its rows.
pub proof fn copied_species_keeps_its_mark(study: Study, report: Report, species: Species) {
  require is_report_of(report, study)
  require identical(species.rows, rows_of(study, report, species.taxon))
  claim if species.dependence(study) returns said {
    (not said.is_empty()) == any taxon in 0..study.taxonomy.size() {
      study.taxonomy.species_of(taxon) == species.taxon and needs_mark(study, report.scope, taxon)
    }
  }

  prove every row in species.rows {
    report.findings.get(row.taxon) is some(found)
      and identical(found, row)
      and study.taxonomy.species_of(row.taxon) == species.taxon
  }

  prove every row in species.rows { row.taxon < study.taxonomy.size() }
  prove every row in species.rows { has_its_marks(row, study, report.scope) }
  prove every row in species.rows {
    are_hers(row.grounds, study) and are_hers(row.trace_grounds, study)
  }

  prove every row in species.rows {
    row.depends_on_exclusion() == needs_mark(study, report.scope, row.taxon)
  }

  prove every taxon in 0..study.taxonomy.size() {
    if needs_mark(study, report.scope, taxon) { report.findings.has(taxon) }
  }

  prove every taxon, _ in report.findings {
    if study.taxonomy.species_of(taxon) == species.taxon {
      any row in species.rows { row.taxon == taxon }
    }
  }
}

// A copied species never looks clean if a sequence with reads in a blank has a close match at it or
// inside it. `species_in` claims what this requires of its rows and its possible trace.
pub proof fn copied_species_in_a_blank_is_flagged(
  study: Study,
  report: Report,
  species: Species,
  sequence: Size,
  hit: Match,
  blank: Sample,
) {
  require is_report_of(report, study) and is_named(report, study, species.taxon)
  require identical(species.rows, rows_of(study, report, species.taxon))
  require study.taxonomy.species_of(species.taxon) returns _
  require species.possible_trace == possible_trace_of(study, species.taxon)
  require sequence < study.rows.size and is_close_match(study, sequence, hit)
  require is_within(study.taxonomy.tree, hit.taxon, species.taxon)
  require study.blanks.has(blank) and reads_in(study.rows[sequence], blank) > 0

  claim species.trace_note() is ", also in blanks" | ", possibly in blanks"

  close_match_leaves_a_trace(study, sequence, hit, blank, species.taxon)
  if study.traces[species.taxon] > 0 { trace_is_in_its_rows(study, report, species.taxon) }
}

proof fn trace_is_in_its_rows(study: Study, report: Report, species: Taxon) {
  require is_report_of(report, study) and is_named(report, study, species)
  require study.taxonomy.species_of(species) returns _
  require species < study.traces.size and study.traces[species] > 0
  claim any row in rows_of(study, report, species) { row.blank_reads > 0 }

  trace_has_a_row(study, report, species)
  prove every taxon in 0..study.taxonomy.size() {
    if study.taxonomy.species_of(taxon) == species { study.taxonomy.species_of(species) == species }
  } by {
    if study.taxonomy.species_of(taxon) == species {
      species_is_its_own(study.taxonomy, taxon, species)
    }
  }
}
