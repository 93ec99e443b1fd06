// What a copied species never leaves out. What these require of a species is claimed by
// `in_alphabetical_order`, and `line_of` claims that its line has the words.
import ../rules/ledger { Sample, reads_in }
import ../rules/settling { Match }
import ../rules/tree { Taxon, is_within }
import ./close_matches { is_close_match }
import ./findings { Report, has_its_marks, is_report_of, needs_mark, trace_has_a_row }
import ./grounds { are_hers }
import ./possible_traces { close_match_leaves_a_trace, possible_trace_of }
import ./short_list { trace_note }
import ./species { Species, is_named, rows_of }
import ./study { Study }
import ./taxonomy { species_is_its_own }

// A species has a dependence to give just when a marked sequence has reads at it, a subspecies or a
// synonym, in the samples shown or in a blank.
pub proof fn copied_species_keeps_its_mark(study: Study, report: Report, species: Species) {
  require is_report_of(report, study)
  require identical(species.rows, rows_of(study, report, species.taxon))
  claim if species.dependence(study) returns said {
    (not said.is_empty()) == any taxon in 0..study.taxonomy.size() {
      study.taxonomy.species_of(taxon) == species.taxon and needs_mark(study, report.scope, taxon)
    }
  }

  prove every row in species.rows {
    report.findings.get(row.taxon) is some(found)
      and identical(found, row)
      and study.taxonomy.species_of(row.taxon) == species.taxon
  }

  prove every row in species.rows { row.taxon < study.taxonomy.size() }
  prove every row in species.rows { has_its_marks(row, study, report.scope) }
  prove every row in species.rows {
    are_hers(row.grounds, study) and are_hers(row.trace_grounds, study)
  }

  prove every row in species.rows {
    row.depends_on_exclusion() == needs_mark(study, report.scope, row.taxon)
  }

  prove every taxon in 0..study.taxonomy.size() {
    if needs_mark(study, report.scope, taxon) { report.findings.has(taxon) }
  }

  prove every taxon, _ in report.findings {
    if study.taxonomy.species_of(taxon) == species.taxon {
      any row in species.rows { row.taxon == taxon }
    }
  }
}

// A copied species never looks clean if a sequence with reads in a blank has a close match at it or
// inside it.
pub proof fn copied_species_in_a_blank_is_flagged(
  study: Study,
  report: Report,
  species: Species,
  sequence: Size,
  hit: Match,
  blank: Sample,
) {
  require is_report_of(report, study) and is_named(report, study, species.taxon)
  require identical(species.rows, rows_of(study, report, species.taxon))
  require study.taxonomy.species_of(species.taxon) returns _
  require species.possible_trace == possible_trace_of(study, species.taxon)
  require sequence < study.rows.size and is_close_match(study, sequence, hit)
  require is_within(study.taxonomy.tree, hit.taxon, species.taxon)
  require study.blanks.has(blank) and reads_in(study.rows[sequence], blank) > 0

  claim trace_note(species) is ", also in blanks" | ", possibly in blanks"

  close_match_leaves_a_trace(study, sequence, hit, blank, species.taxon)
  if study.traces[species.taxon] > 0 { trace_is_in_its_rows(study, report, species.taxon) }
}

proof fn trace_is_in_its_rows(study: Study, report: Report, species: Taxon) {
  require is_report_of(report, study) and is_named(report, study, species)
  require study.taxonomy.species_of(species) returns _
  require species < study.traces.size and study.traces[species] > 0
  claim any row in rows_of(study, report, species) { row.blank_reads > 0 }

  trace_has_a_row(study, report, species)
  prove every taxon in 0..study.taxonomy.size() {
    if study.taxonomy.species_of(taxon) == species { study.taxonomy.species_of(species) == species }
  } by {
    if study.taxonomy.species_of(taxon) == species {
      species_is_its_own(study.taxonomy, taxon, species)
    }
  }
}
