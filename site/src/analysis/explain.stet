// Says why a sequence is where it is.
import ../positions { positions }
import ../rules/ledger { Scope, Share, kept_reads }
import ../rules/placement { Outcome, settle_with }
import ../rules/settling { Match }
import ../rules/tiebreak { settle_allowing }
import ../rules/tree { Taxon }
import ./close_matches { close_matches_of, contest_of, kept_matches }
import ./grounds { grounds_of }
import ./study { Study }

pub table Standing | label: Str {
  close            | "close"
  behind           | "too far behind"
  weak             | "too weak"
  excluded         | "ruled out"
  set_aside        | "set aside by the checklist"
}

pub data Judged { key taxon: Taxon, hit: Match, standing: Standing }

// Returns a sequence's matches, best first, with the part that each one plays.
pub fn judge_matches(study: Study, sequence: Size) -> List<Judged> {
  matches = study.sequences[sequence].matches
  (kept, left) = (kept_matches(study, sequence), contest_of(study, sequence).matches)
  close = close_matches_of(study, sequence)
  matches.map(hit => {
    standing: Standing = if not kept.has(hit) {
      :excluded
    } else if not left.has(hit) {
      :set_aside
    } else if close.has(hit) {
      :close
    } else if close.is_empty() {
      :weak
    } else {
      :behind
    }

    Judged { taxon: hit.taxon, hit, standing }
  })
}

pub fn describe_outcome(study: Study, outcome: Outcome) -> Text {
  match outcome {
    :settled(taxon) => study.taxonomy.latin(taxon)
    :no_matches => "No matches"
    :weak_matches => "No match is good enough"
    :ruled_out => "Every good match is ruled out"
  }
}

// Says how a sequence's reads are counted, apart from any that are under the minimum.
pub fn counted_as(outcome: Outcome, share: Share) -> Str {
  if share.total() == 0 { return "No reads" }
  if share.kept == 0 or outcome is :ruled_out { return "Filtered out" }
  if outcome is :settled(_) { "Assigned" } else { "Unassigned" }
}

// Says what a sequence's outcome depends on, or is empty if there's nothing.
pub fn dependence_of(study: Study, sequence: Size) -> Text {
  require sequence < study.rows.size
  claim result.is_empty() == not study.rows[sequence].placement.depends_on_exclusion()

  grounds = grounds_of(study, [sequence])
  if grounds.is_empty() { "" } else { "Depends on {grounds.in_full(study)}" }
}

// A finding covers only the samples that are counted. This says what a taxon's other reads depend
// on, or is empty if there's nothing.
pub fn dependence_elsewhere(study: Study, scope: Scope, taxon: Taxon) -> Text {
  claim (result.size > 0) == any row in study.rows {
    row.placement.outcome == :settled(taxon)
      and row.placement.depends_on_exclusion()
      and kept_reads(row, scope) == 0
      and any count in row.reads { count > 0 }
  }

  uncounted = positions(study.rows.size).filter(sequence => {
    row = study.rows[sequence]
    row.placement.outcome == :settled(taxon)
      and row.share(scope).kept == 0
      and row.reads.any(count => count > 0)
  })

  grounds = grounds_of(study, uncounted)
  if grounds.is_empty() { "" } else { "Some of these reads depend on {grounds.in_full(study)}" }
}

// Says where a sequence would settle but for what it depends on.
pub fn alternative_of(study: Study, sequence: Size) -> Text? {
  sentences = [if_allowed(study, sequence), if_put_back(study, sequence)].filter_map(it => it)
  if sentences.is_empty() { none } else { sentences.join(" ") }
}

// Tells of the best decisive match that would move it alone, or else of two that would together.
fn if_allowed(study: Study, sequence: Size) -> Text? {
  decisive = study.rows[sequence].placement.decisive
  best = study.taxonomy.latin((try decisive.first()).taxon)
  for hit in decisive {
    name = new_place(study, sequence, [hit]) else continue
    return "If its match to {study.taxonomy.latin(hit.taxon)} were allowed, it would settle at {name}."
  }

  for other in decisive[1..] {
    name = new_place(study, sequence, [decisive[0], other]) else continue
    return "If its matches to {best} and {study.taxonomy.latin(other.taxon)} were allowed, it would settle at {name}."
  }

  "With the checklist, it would stay here even if its match to {best} were allowed."
}

// It's none if allowing these matches wouldn't move the sequence.
fn new_place(study: Study, sequence: Size, allowed: [Match]) -> Text? {
  kept = kept_matches(study, sequence)
  taxon = try settle_allowing(
    study.taxonomy.tree,
    study.region,
    kept,
    allowed,
    study.thresholds.closeness(),
  )
  if study.rows[sequence].placement.outcome == :settled(taxon) {
    none
  } else {
    study.taxonomy.latin(taxon)
  }
}

// Tells of the best match that's set aside and would move it.
fn if_put_back(study: Study, sequence: Size) -> Text? {
  contest = contest_of(study, sequence)
  for hit in kept_matches(study, sequence) {
    if contest.matches.has(hit) { continue }
    taxon = settle_with(study.taxonomy.tree, contest.matches, hit, contest.closeness) else continue
    if study.rows[sequence].placement.outcome != :settled(taxon) {
      return "If its match to {study.taxonomy.latin(hit.taxon)} weren't set aside, it would settle at {study.taxonomy.latin(taxon)}."
    }
  }

  none
}
