// The brief's three rules, from a survey and the analyst's choices to the report that the page
// draws. What they require of a study and of a report is claimed by `Study.new` and `Report.new`.
import ../input/names { Key }
import ../input/survey { Sequence, Survey }
import ../rules/ledger { Sample, all_reads, reads_in }
import ../rules/placement { is_excluded, place, remaining }
import ../rules/promises { most_matches, never_too_deep, unmarked_needs_no_exclusion }
import ../rules/settling { Match, is_close }
import ../rules/tree { Taxon, is_within }
import ./choices { Choices }
import ./findings { Report, blanks_of, is_counted_at, is_report_of }
import ./possible_traces { may_be_from, possible_reads, possible_trace_of }
import ./study { Study, follows_choices, has_whole_survey }

spec fn pasted_reads(sequence: Sequence, samples: [Sample]) -> Int {
  samples.sum(sample => Int(sequence.reads.get(sample) else 0))
}

// No choice gains or loses a read. Those in the species list, the unassigned and the filtered add
// up to what was pasted for these samples.
pub proof fn every_read_is_counted_once(survey: Survey, study: Study, report: Report) {
  require has_whole_survey(study, survey) and is_report_of(report, study)

  spec assigned = report.findings.values().sum(finding => finding.reads)
  spec unassigned = report.ledger.no_matches + report.ledger.weak_matches
  spec filtered = report.ledger.ruled_out + report.ledger.too_few
  claim assigned + unassigned + filtered
    == survey.sequences.sum(sequence => pasted_reads(sequence, report.scope.samples))

  prove every i in 0..study.rows.size {
    all_reads(study.rows[i], report.scope)
      == pasted_reads(survey.sequences[i], report.scope.samples)
  }
}

// Whether the analyst has ruled out this name, or a group that holds it.
spec fn is_ruled_out(study: Study, choices: Choices, name: Key) -> Bool {
  study.taxonomy.find(name) is some(taxon) and any key, _ in choices.exclusions {
    study.taxonomy.find(key) is some(branch) and is_within(study.taxonomy.tree, taxon, branch)
  }
}

proof fn excluded_by_name(study: Study, choices: Choices, name: Key, taxon: Taxon) {
  require follows_choices(study, choices) and study.taxonomy.find(name) == taxon
  claim is_excluded(study.taxonomy.tree, study.excluded, taxon)
    == is_ruled_out(study, choices, name)
}

// A sequence settles at a taxon that holds every pasted match which remains and is close.
pub proof fn no_close_match_is_left_out(
  survey: Survey,
  choices: Choices,
  study: Study,
  sequence: Size,
  name: Key,
) {
  require has_whole_survey(study, survey) and follows_choices(study, choices)
  require sequence < survey.sequences.size

  spec scores = survey.sequences[sequence].scores

  require scores.has(name) and not is_ruled_out(study, choices, name)
  require any best, score in scores {
    not is_ruled_out(study, choices, best) and score >= choices.thresholds.min_score
  }

  require every rival, score in scores {
    is_ruled_out(study, choices, rival)
      or score.units - scores[name].units <= choices.thresholds.margin.units
  }

  claim study.rows[sequence].placement.outcome is :settled(settled)
    and study.taxonomy.find(name) is some(taxon)
    and is_within(study.taxonomy.tree, taxon, settled)

  (tree, matches) = (study.taxonomy.tree, study.sequences[sequence].matches)
  matched = study.taxonomy.find(name) else return
  hit = Match { taxon: matched, score: scores[name] }
  prove every other in matches {
    is_excluded(tree, study.excluded, other.taxon)
      == is_ruled_out(study, choices, study.taxonomy.node(other.taxon).key)
  } by {
    excluded_by_name(study, choices, study.taxonomy.node(other.taxon).key, other.taxon)
  }

  prove is_close(hit, remaining(tree, study.excluded, matches), study.thresholds.closeness())
  never_too_deep(tree, study.excluded, matches, study.thresholds.closeness(), hit)
}

// If taking back any of the exclusions would move some reads that a finding reports, it says so.
pub proof fn unmarked_finding_needs_no_exclusion(
  study: Study,
  report: Report,
  fewer: [Taxon],
  sequence: Size,
  taxon: Taxon,
) {
  require is_report_of(report, study) and sequence < study.rows.size

  spec matches = study.sequences[sequence].matches
  spec closeness = study.thresholds.closeness()

  require matches.size <= most_matches
  require every branch in fewer { study.excluded.has(branch) }
  require is_counted_at(study.rows[sequence], report.scope, taxon)
    or is_counted_at(study.rows[sequence], blanks_of(study), taxon)
  require place(study.taxonomy.tree, fewer, matches, closeness).outcome != :settled(taxon)

  claim report.findings.get(taxon) is some(finding) and finding.depends_on_exclusion()

  if not study.rows[sequence].placement.depends_on_exclusion() {
    unmarked_needs_no_exclusion(study.taxonomy.tree, study.excluded, fewer, matches, closeness)
  }
}

// A listed taxon that's a close match of a sequence with reads in a blank never looks clean.
pub proof fn close_match_in_a_blank_is_flagged(
  study: Study,
  report: Report,
  sequence: Size,
  hit: Match,
  blank: Sample,
) {
  require is_report_of(report, study) and sequence < study.rows.size
  require study.is_close_match(sequence, hit)
  require study.blanks.has(blank) and reads_in(study.rows[sequence], blank) > 0

  claim if report.findings.get(hit.taxon) is some(finding) {
    finding.blank_reads > 0 or finding.possible_trace > 0
  }

  never_too_deep(
    study.taxonomy.tree,
    study.excluded,
    study.sequences[sequence].matches,
    study.thresholds.closeness(),
    hit,
  )
  prove study.rows[sequence].placement.outcome is :settled(_)
  prove study.blanks.sum(it => reads_in(study.rows[sequence], it)) > 0
  if study.rows[sequence].placement.outcome == :settled(hit.taxon) {
    prove study.traces[hit.taxon] > 0
  } else {
    prove may_be_from(study, sequence, hit.taxon)
    prove possible_reads(study, sequence, hit.taxon) > 0
    prove range_list(0, study.rows.size).has(sequence)
    prove every other in range_list(0, study.rows.size) {
      possible_reads(study, other, hit.taxon) >= 0
    }

    prove possible_trace_of(study, hit.taxon) > 0
  }
}
