// The species list: each taxon where reads have settled, with its doubts.
import ../rules/ledger { Ledger, Row, Scope, is_account_of, kept_reads, reads_ending, reads_in }
import ../rules/tree { Taxon }
import ./close_matches { candidates_of, rivals_of }
import ./grounds { Grounds, describe_dependence, grounds_of, rests_on }
import ./possible_traces { possible_trace_of, possible_traces }
import ./study { Study }

// `reads` is 0 for a taxon that's only a trace in the blanks.
pub data Finding {
  key taxon: Taxon,
  is_species: Bool,
  reads: Int,
  blank_reads: Int,
  // The reads in the blanks that may be from it, though they settled somewhere else.
  possible_trace: Int,
  // The close matches that the sequences can't be told apart from, those that were ruled out, and
  // those that the checklist set aside.
  candidates: List<Taxon>,
  excluded_candidates: List<Taxon>,
  set_aside_candidates: List<Taxon>,
  // What it depends on, and how many of its reads do.
  grounds: Grounds,
  dependent_reads: Int,
  // What its trace in the blanks depends on.
  trace_grounds: Grounds,
  // How many of its reads are from newcomers, the sequences that aren't on the checklist.
  newcomer_reads: Int,
}

// A study as it's seen in some of its samples.
pub type Report {
  pub readonly scope: Scope,
  pub readonly ledger: Ledger,
  // The reads in each whole branch.
  pub readonly within: List<Int>,
  // Each taxon's possible trace, whether or not it has a finding.
  pub readonly possible_traces: List<Int>,
  pub readonly findings: Map<Taxon, Finding>,
}
  claim every taxon, finding in @findings { finding.taxon == taxon }

pub fn Report.new(study: Study, scope: Scope) -> Report {
  claim result.scope == scope and is_report_of(result, study)

  ledger = study.ledger(scope)
  (in_scope, in_blanks) = (gather(study, scope), gather(study, study.blank_scope()))
  possible = possible_traces(study)
  var findings = Map<Taxon, Finding>()
  for taxon in 0..study.taxonomy.size() {
    invariant every listed, _ in findings { listed < taxon }
    invariant findings.values().sum(finding => finding.reads) == ledger.settled[..taxon].sum()

    (counted, traced) = (in_scope[taxon], in_blanks[taxon])
    proof nothing_without_a_sequence(study.rows, scope, taxon)
    if counted.is_empty() and traced.is_empty() { continue }
    sequences = if counted.is_empty() { traced } else { counted }
    (candidates, rivals) = (candidates_of(study, sequences), rivals_of(study, sequences))
    findings[taxon] = Finding {
      taxon,
      is_species: study.taxonomy.species_of(taxon) is not none,
      reads: ledger.settled[taxon],
      blank_reads: study.traces[taxon],
      possible_trace: possible[taxon],
      candidates,
      excluded_candidates: rivals.excluded,
      // What's set aside for one sequence can still be a candidate for another.
      set_aside_candidates: rivals.set_aside.filter(rival => not candidates.has(rival)),
      grounds: grounds_at(study, scope, taxon, counted),
      dependent_reads: ledger.dependent[taxon],
      trace_grounds: grounds_at(study, study.blank_scope(), taxon, traced),
      newcomer_reads: ledger.newcomers[taxon],
    }
  }

  within = study.taxonomy.add_up(ledger.settled)
  Report { scope, ledger, within, possible_traces: possible, findings }
}

// Returns, for each taxon, the sequences that have reads there.
fn gather(study: Study, scope: Scope) -> List<List<Size>> {
  claim result.size == study.taxonomy.size()
  claim every taxon in 0..result.size { are_all_at(result[taxon], study, scope, taxon) }
  claim every taxon in 0..result.size { (result[taxon].size > 0) == has_reads(study, scope, taxon) }

  var groups = List.filled(study.taxonomy.size(), List<Size>())
  for sequence, row in study.rows {
    taxon = row.placement.outcome.taxon() else continue
    if row.share(scope).kept > 0 { groups[taxon].push(sequence) }
  }

  groups
}

fn grounds_at(study: Study, scope: Scope, taxon: Taxon, sequences: [Size]) -> Grounds {
  proved require are_all_at(sequences, study, scope, taxon)
  claim are_behind(result, study, scope, taxon)

  grounds_of(study, sequences)
}

// Whether a report accounts for a study's reads, and lists just the taxa where some settled, in its
// samples or in a blank.
pub spec fn is_report_of(report: Report, study: Study) -> Bool {
  report.ledger.settled.size == study.taxonomy.size()
    and is_account_of(report.ledger, study.rows, report.scope)
    and report.findings.values().sum(finding => finding.reads) == report.ledger.settled.sum()
    and (every taxon in 0..study.taxonomy.size() {
      report.possible_traces.get(taxon) == possible_trace_of(study, taxon)
    })
    and (every taxon in 0..study.taxonomy.size() {
      report.findings.has(taxon)
        == (has_reads(study, report.scope, taxon) or has_reads(study, study.blank_scope(), taxon))
    })
    and every taxon, finding in report.findings {
      finding.taxon == taxon
        and has_its_counts(finding, study, report.ledger)
        and has_its_marks(finding, study, report.scope)
    }
}

// Whether rule 3 applies to a taxon, for its reads in these samples or for its trace.
pub spec fn needs_mark(study: Study, scope: Scope, taxon: Taxon) -> Bool {
  has_marked_reads(study, scope, taxon) or has_marked_reads(study, study.blank_scope(), taxon)
}

pub spec fn is_counted_at(row: Row, scope: Scope, taxon: Taxon) -> Bool {
  row.placement.outcome == :settled(taxon) and kept_reads(row, scope) > 0
}

proof fn nothing_without_a_sequence(rows: [Row], scope: Scope, taxon: Taxon) {
  claim reads_ending(rows, scope, :settled(taxon)) == 0
    or any row in rows { is_counted_at(row, scope, taxon) }
}

pub proof fn trace_has_a_row(study: Study, report: Report, taxon: Taxon) {
  require is_report_of(report, study) and taxon < study.traces.size and study.traces[taxon] > 0
  claim report.findings.get(taxon) is some(finding) and finding.blank_reads > 0

  prove every row in study.rows {
    kept_reads(row, study.blank_scope()) == study.blanks.sum(blank => reads_in(row, blank))
  }

  prove reads_ending(study.rows, study.blank_scope(), :settled(taxon)) == study.traces[taxon]

  nothing_without_a_sequence(study.rows, study.blank_scope(), taxon)
}

spec fn are_all_at(sequences: [Size], study: Study, scope: Scope, taxon: Taxon) -> Bool {
  every sequence: Size {
    sequences.has(sequence)
      == (sequence < study.rows.size and is_counted_at(study.rows[sequence], scope, taxon))
  }
}

pub spec fn has_reads(study: Study, scope: Scope, taxon: Taxon) -> Bool {
  any row in study.rows { is_counted_at(row, scope, taxon) }
}

// Whether any of the reads at a taxon are from a sequence that `place` marked.
pub spec fn has_marked_reads(study: Study, scope: Scope, taxon: Taxon) -> Bool {
  any row in study.rows {
    is_counted_at(row, scope, taxon) and row.placement.depends_on_exclusion()
  }
}

// Whether these are all the grounds that the reads at a taxon rest on, and no others.
pub spec fn are_behind(grounds: Grounds, study: Study, scope: Scope, taxon: Taxon) -> Bool {
  grounds.is_empty() != has_marked_reads(study, scope, taxon)
    and grounds.has_checklist == (any row in study.rows {
      is_counted_at(row, scope, taxon) and row.placement.depends_on_checklist
    })
    and every branch: Taxon {
      grounds.exclusions.has(branch) == any row in study.rows {
        is_counted_at(row, scope, taxon) and rests_on(study, row, branch)
      }
    }
}

pub spec fn has_its_marks(finding: Finding, study: Study, scope: Scope) -> Bool {
  are_behind(finding.grounds, study, scope, finding.taxon)
    and are_behind(finding.trace_grounds, study, study.blank_scope(), finding.taxon)
}

pub spec fn has_its_counts(finding: Finding, study: Study, ledger: Ledger) -> Bool {
  ledger.settled.get(finding.taxon) == finding.reads
    and ledger.dependent.get(finding.taxon) == finding.dependent_reads
    and ledger.newcomers.get(finding.taxon) == finding.newcomer_reads
    and study.traces.get(finding.taxon) == finding.blank_reads
    and possible_trace_of(study, finding.taxon) == finding.possible_trace
}

pub fn Finding.is_ambiguous(self) -> Bool { @reads > 0 and not @is_species }

pub fn Finding.is_newcomer(self) -> Bool { @newcomer_reads > 0 }

pub fn Finding.depends_on_exclusion(self) -> Bool {
  claim result == not (@grounds.is_empty() and @trace_grounds.is_empty())

  not @grounds.is_empty() or not @trace_grounds.is_empty()
}

pub fn Finding.status(self) -> Str {
  if @reads == 0 { "Only in blanks" } else if @is_species { "Species" } else { "Ambiguous" }
}

// An exclusion can shorten the list of candidates without moving any reads, so that's said too.
pub fn Finding.describe_candidates(self, study: Study, most: Size? = none) -> Text {
  var text = study.taxonomy.list_names(@candidates, most: most)
  for (label, taxa) in [("ruled out", @excluded_candidates), ("set aside", @set_aside_candidates)] {
    if not taxa.is_empty() {
      text += " ({label}: {study.taxonomy.list_names(taxa, most: most)})"
    }
  }

  text
}

// Says what it depends on, or is empty if there's nothing.
pub fn Finding.dependence(self, study: Study) -> Text {
  claim result.is_empty() == not @depends_on_exclusion()

  describe_dependence(study, @reads, @dependent_reads, @grounds, @trace_grounds)
}

// Returns the findings with the most reads first.
pub fn Report.ranked(self) -> List<Finding> {
  claim is_permutation(result, @findings.values())

  @findings.values().sorted_by(finding => -finding.reads)
}

pub fn Report.count_newcomers(self) -> Int {
  @findings.count((_, finding) => finding.is_newcomer())
}
