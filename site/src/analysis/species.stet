// The species named, each put together from its rows of the species list. "Species named" counts
// them, and short_list.stet writes them out.
import ../input/ranks { disclaims_species }
import ../positions { positions }
import ../rules/tree { Taxon }
import ./findings { Finding, Report, is_report_of }
import ./grounds { are_hers, describe_dependence, merged }
import ./possible_traces { possible_trace_of }
import ./study { Study }

// A species, with the rows that the species list has for it and for its subspecies and synonyms.
// It has a possible trace of its own, even if none of those rows is its own.
pub data Species { taxon: Taxon, rows: List<Finding>, possible_trace: Int }

// Returns the species that have reads in the report's samples.
pub fn species_named(study: Study, report: Report) -> List<Species> {
  claim are_species_named(result, study, report)

  rows = rows_by_species(study, report)
  positions(rows.size).filter(taxon => rows[taxon].any(row => row.reads > 0)).map(taxon => Species {
    taxon,
    rows: rows[taxon],
    possible_trace: report.possible_traces[taxon],
  })
}

fn rows_by_species(study: Study, report: Report) -> List<List<Finding>> {
  claim result.size == study.taxonomy.size()
  claim every species, rows in result { identical(rows, rows_of(study, report, species)) }

  var rows = List.filled(study.taxonomy.size(), List<Finding>())
  findings = report.findings.values()
  for at, finding in findings {
    invariant rows.size == study.taxonomy.size() and every taxon in 0..rows.size {
      identical(
        rows[taxon],
        findings[..at].filter(row => study.taxonomy.species_of(row.taxon) == taxon),
      )
    }

    if study.taxonomy.species_of(finding.taxon) is some(species) { rows[species].push(finding) }
  }

  rows
}

// Whether these are just the species named, each once, with all of its rows and no others.
pub spec fn are_species_named(named: [Species], study: Study, report: Report) -> Bool {
  named.all_distinct(species => species.taxon)
    and (every taxon: Taxon {
      is_named(report, study, taxon) == any species in named { species.taxon == taxon }
    })
    and every species in named {
      identical(species.rows, rows_of(study, report, species.taxon))
        and not disclaims_species(study.taxonomy.latin(species.taxon))
        and if is_report_of(report, study) {
          species.possible_trace == possible_trace_of(study, species.taxon)
        }
    }
}

pub spec fn is_named(report: Report, study: Study, species: Taxon) -> Bool {
  any taxon, finding in report.findings {
    finding.reads > 0 and study.taxonomy.species_of(taxon) == species
  }
}

pub spec fn rows_of(study: Study, report: Report, species: Taxon) -> [Finding] {
  report.findings.values().filter(row => study.taxonomy.species_of(row.taxon) == species)
}

pub fn Species.reads(self) -> Int { @rows.sum(row => row.reads) }

fn Species.dependent_reads(self) -> Int { @rows.sum(row => row.dependent_reads) }

pub fn Species.has_trace(self) -> Bool { @rows.any(row => row.blank_reads > 0) }

// Says what its rows depend on, or is empty if there's nothing.
pub fn Species.dependence(self, study: Study) -> Text {
  claim if @rows.all(row => are_hers(row.grounds, study) and are_hers(row.trace_grounds, study)) {
    result.is_empty() == not @rows.any(row => row.depends_on_exclusion())
  }

  describe_dependence(
    study,
    @reads(),
    @dependent_reads(),
    merged(study, @rows.map(row => row.grounds)),
    merged(study, @rows.map(row => row.trace_grounds)),
  )
}

// A species is `dependent` if all of its reads are.
pub data SpeciesCount { found: Int, dependent: Int, in_blanks: Int }

pub fn count_species(study: Study, report: Report) -> SpeciesCount {
  claim result.found == species_named(study, report).size

  named = species_named(study, report)
  SpeciesCount {
    found: named.size,
    dependent: named.count(species => species.dependent_reads() == species.reads()),
    in_blanks: named.count(species => species.has_trace()),
  }
}
