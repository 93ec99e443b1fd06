// The species list: each taxon where reads have settled, with its doubts.
import ../rules/ledger { Ledger, Scope }
import ../rules/tree { Taxon }
import ./study { Study }

// `reads` is 0 for a taxon that's only a trace in the blanks.
pub data Finding {
  key taxon: Taxon,
  is_species: Bool,
  reads: Int,
  blank_reads: Int,
  // The close matches that the sequences can't be told apart from, and those that were ruled out.
  candidates: List<Taxon>,
  excluded_candidates: List<Taxon>,
  // The excluded branches that it depends on, and how many of its reads do.
  exclusions: List<Taxon>,
  dependent_reads: Int,
  // The excluded branches that its trace in the blanks depends on.
  trace_exclusions: List<Taxon>,
}

// A study as it's seen in some of its samples.
pub data Report {
  scope: Scope,
  ledger: Ledger,
  // The reads in each whole branch.
  within: List<Int>,
  findings: Map<Taxon, Finding>,
}

pub fn Report.new(study: Study, scope: Scope) -> Report {
  ledger = study.ledger(scope)
  var in_scope = Map<Taxon, List<Size>>(), in_blanks = Map<Taxon, List<Size>>()
  for sequence, row in study.rows {
    taxon = row.placement.outcome.taxon() else continue
    if row.share(scope).kept > 0 { in_scope.get_or_insert(taxon, []).push(sequence) }
    if study.blank_reads(sequence) > 0 { in_blanks.get_or_insert(taxon, []).push(sequence) }
  }

  var findings = Map<Taxon, Finding>()
  for taxon in 0..study.taxonomy.size() {
    sequences = in_scope.get(taxon) else in_blanks.get(taxon) else continue
    findings[taxon] = Finding {
      taxon,
      is_species: study.taxonomy.species_of(taxon) is not none,
      reads: ledger.settled[taxon],
      blank_reads: study.traces[taxon],
      candidates: study.candidates(sequences),
      excluded_candidates: study.excluded_candidates(sequences),
      exclusions: study.exclusions_behind(in_scope.get(taxon) else []),
      dependent_reads: ledger.dependent[taxon],
      trace_exclusions: study.exclusions_behind(in_blanks.get(taxon) else []),
    }
  }

  Report { scope, within: study.taxonomy.add_up(ledger.settled), ledger, findings }
}

pub fn Finding.is_ambiguous(self) -> Bool { @reads > 0 and not @is_species }

pub fn Finding.depends_on_exclusion(self) -> Bool { @exclusions.size + @trace_exclusions.size > 0 }

pub fn Finding.status(self) -> Str {
  if @reads == 0 { "Only in blanks" } else if @is_species { "Species" } else { "Ambiguous" }
}

// An exclusion can shorten the list of candidates without moving any reads, so that's said too.
pub fn Finding.describe_candidates(self, study: Study, most: Size? = none) -> Text {
  names = study.names(@candidates, most: most)
  if @excluded_candidates.is_empty() {
    names
  } else {
    "{names} (ruled out: {study.names(@excluded_candidates, most: most)})"
  }
}

// Says which exclusions it depends on, or is empty if there are none.
pub fn Finding.dependence(self, study: Study) -> Text {
  var sentences = List<Text>()
  if not @exclusions.is_empty() {
    part = "{@dependent_reads.with_commas()} of its {@reads.with_commas()} reads depend"
    sentences.push(
      "{if @dependent_reads == @reads { "Depends" } else { part }} on excluding {study.names(@exclusions)}"
    )
  }

  if @trace_exclusions.any(branch => not @exclusions.has(branch)) {
    sentences.push("Its trace in blanks depends on excluding {study.names(@trace_exclusions)}")
  }

  sentences.join(". ")
}

// Returns the findings with the most reads first.
pub fn Report.ranked(self) -> List<Finding> {
  @findings.values().sorted_by(finding => -finding.reads)
}

pub data SpeciesCount { found: Int, dependent: Int, in_blanks: Int }

// A species counts once with its subspecies and synonyms. It's `dependent` if all of its reads are.
pub fn Report.count_species(self, study: Study) -> SpeciesCount {
  var found = Set<Taxon>(), unaided = Set<Taxon>(), in_blanks = Set<Taxon>()
  for taxon, finding in @findings {
    species = study.taxonomy.species_of(taxon) else continue
    if finding.reads > 0 { _ = found.add(species) }
    if finding.reads > finding.dependent_reads { _ = unaided.add(species) }
    if finding.blank_reads > 0 { _ = in_blanks.add(species) }
  }

  SpeciesCount {
    found: found.size,
    dependent: found.size - unaided.size,
    in_blanks: found.count(species => in_blanks.has(species)),
  }
}
