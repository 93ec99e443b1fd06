// The brief's three rules, from a survey and the analyst's choices to the report that the page
// draws. What they require of a study and of a report is claimed by `Study.new` and `Report.new`.
import ../input/names { Key }
import ../input/survey { Sequence, Survey }
import ../rules/ledger { Sample, all_reads, reads_in }
import ../rules/placement { is_excluded, place, remaining }
import ../rules/promises { never_too_deep, unmarked_needs_no_exclusion }
import ../rules/putting_back { most_matches }
import ../rules/region { Region }
import ../rules/settling { Match, is_close }
import ../rules/tiebreak { acts_on, is_unexpected }
import ../rules/tree { Taxon, is_within }
import ./choices { Choices }
import ./close_matches { contest_of, is_close_match, kept_matches }
import ./findings { Report, is_counted_at, is_report_of }
import ./possible_traces { close_match_leaves_a_trace }
import ./study { Study, follows_choices, has_whole_survey }

spec fn pasted_reads(sequence: Sequence, samples: [Sample]) -> Int {
  samples.sum(sample => Int(sequence.reads.get(sample) else 0))
}

// No choice gains or loses a read. Those in the species list, the unassigned and the filtered add
// up to what was pasted for these samples.
pub proof fn every_read_is_counted_once(survey: Survey, study: Study, report: Report) {
  require has_whole_survey(study, survey) and is_report_of(report, study)

  spec assigned = report.findings.values().sum(finding => finding.reads)
  spec unassigned = report.ledger.no_matches + report.ledger.weak_matches
  spec filtered = report.ledger.ruled_out + report.ledger.too_few
  claim assigned + unassigned + filtered
    == survey.sequences.sum(sequence => pasted_reads(sequence, report.scope.samples))

  prove every i in 0..study.rows.size {
    all_reads(study.rows[i], report.scope)
      == pasted_reads(survey.sequences[i], report.scope.samples)
  }
}

// Whether the analyst has ruled out this name, or a group that holds it.
spec fn is_ruled_out(study: Study, choices: Choices, name: Key) -> Bool {
  study.taxonomy.find(name) is some(taxon) and any key, _ in choices.exclusions {
    study.taxonomy.find(key) is some(branch) and is_within(study.taxonomy.tree, taxon, branch)
  }
}

proof fn excluded_by_name(study: Study, choices: Choices, name: Key, taxon: Taxon) {
  require follows_choices(study, choices) and study.taxonomy.find(name) == taxon
  claim is_excluded(study.taxonomy.tree, study.excluded, taxon)
    == is_ruled_out(study, choices, name)
}

// Whether the checklist has set aside a sequence's match to this name.
spec fn is_set_aside(study: Study, sequence: Size, name: Key) -> Bool {
  acts_on(study.region, kept_matches(study, sequence), study.thresholds.closeness())
    and study.taxonomy.find(name) is some(taxon)
    and study.region.get(taxon) == :unexpected
}

// A sequence settles at a taxon that holds every pasted match which remains and is close.
pub proof fn no_close_match_is_left_out(
  survey: Survey,
  choices: Choices,
  study: Study,
  sequence: Size,
  name: Key,
) {
  require has_whole_survey(study, survey) and follows_choices(study, choices)
  require sequence < survey.sequences.size

  spec scores = survey.sequences[sequence].scores

  require scores.has(name) and not is_ruled_out(study, choices, name)
  require not is_set_aside(study, sequence, name)
  require any best, score in scores {
    not is_ruled_out(study, choices, best) and score >= choices.thresholds.min_score
  }

  require every rival, score in scores {
    is_ruled_out(study, choices, rival)
      or is_set_aside(study, sequence, rival)
      or score.units - scores[name].units <= choices.thresholds.margin.units
  }

  claim study.rows[sequence].placement.outcome is :settled(settled)
    and study.taxonomy.find(name) is some(taxon)
    and is_within(study.taxonomy.tree, taxon, settled)

  (tree, matches) = (study.taxonomy.tree, study.sequences[sequence].matches)
  matched = study.taxonomy.find(name) else return
  hit = Match { taxon: matched, score: scores[name] }
  prove every other in matches {
    is_excluded(tree, study.excluded, other.taxon)
      == is_ruled_out(study, choices, study.taxonomy.node(other.taxon).key)
  } by {
    excluded_by_name(study, choices, study.taxonomy.node(other.taxon).key, other.taxon)
  }

  contest = contest_of(study, sequence)
  prove every other in contest.matches {
    key = study.taxonomy.node(other.taxon).key
    matches.has(other)
      and scores.get(key) == other.score
      and study.taxonomy.find(key) == other.taxon
      and not is_ruled_out(study, choices, key)
      and not is_set_aside(study, sequence, key)
  }

  prove is_close(hit, contest.matches, contest.closeness)
  never_too_deep(tree, study.excluded, study.region, matches, study.thresholds.closeness(), hit)
}

// If taking back any of the exclusions, with the checklist or without, would move some reads that a
// finding reports, it says so.
pub proof fn unmarked_finding_needs_no_exclusion(
  study: Study,
  report: Report,
  fewer: [Taxon],
  later_region: Region,
  sequence: Size,
  taxon: Taxon,
) {
  require is_report_of(report, study) and sequence < study.rows.size

  spec matches = study.sequences[sequence].matches
  spec closeness = study.thresholds.closeness()

  require matches.size <= most_matches
  require every branch in fewer { study.excluded.has(branch) }
  require identical(later_region, study.region) or later_region.is_empty()
  require is_counted_at(study.rows[sequence], report.scope, taxon)
    or is_counted_at(study.rows[sequence], study.blank_scope(), taxon)
  require place(study.taxonomy.tree, fewer, later_region, matches, closeness).outcome
    != :settled(taxon)

  claim report.findings.get(taxon) is some(finding) and finding.depends_on_exclusion()

  if not study.rows[sequence].placement.depends_on_exclusion() {
    unmarked_needs_no_exclusion(
      study.taxonomy.tree, study.excluded, study.region, fewer, later_region, matches, closeness,
    )
  }
}

// A listed taxon that's a close match of a sequence with reads in a blank never looks clean.
pub proof fn close_match_in_a_blank_is_flagged(
  study: Study,
  report: Report,
  sequence: Size,
  hit: Match,
  blank: Sample,
) {
  require is_report_of(report, study) and sequence < study.rows.size
  require is_close_match(study, sequence, hit)
  require study.blanks.has(blank) and reads_in(study.rows[sequence], blank) > 0

  claim if report.findings.get(hit.taxon) is some(finding) {
    finding.blank_reads > 0 or finding.possible_trace > 0
  }

  close_match_leaves_a_trace(study, sequence, hit, blank, hit.taxon)
}
