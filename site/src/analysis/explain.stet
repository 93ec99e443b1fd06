// Says why a sequence is where it is.
import ../rules/ledger { Scope, Share, kept_reads }
import ../rules/placement { Outcome, remaining, settle_with }
import ../rules/settling { Match, close_matches }
import ../rules/tree { Taxon }
import ./grounds { grounds_of }
import ./study { Study, positions }

pub table Standing | label: Str {
  close            | "close"
  behind           | "too far behind"
  weak             | "too weak"
  excluded         | "ruled out"
}

pub data Judged { key taxon: Taxon, hit: Match, standing: Standing }

// Returns a sequence's matches, best first, with the part that each one plays.
pub fn judge_matches(study: Study, sequence: Size) -> List<Judged> {
  matches = study.sequences[sequence].matches
  kept = remaining(study.taxonomy.tree, study.excluded, matches)
  close = close_matches(kept, study.thresholds.closeness())
  matches.map(hit => {
    standing: Standing = if not kept.has(hit) {
      :excluded
    } else if close.has(hit) {
      :close
    } else if close.is_empty() {
      :weak
    } else {
      :behind
    }

    Judged { taxon: hit.taxon, hit, standing }
  })
}

pub fn describe_outcome(study: Study, outcome: Outcome) -> Text {
  match outcome {
    :settled(taxon) => study.taxonomy.latin(taxon)
    :no_matches => "No matches"
    :weak_matches => "No match is good enough"
    :ruled_out => "Every good match is ruled out"
  }
}

// Says how a sequence's reads are counted, apart from any that are under the minimum.
pub fn counted_as(outcome: Outcome, share: Share) -> Str {
  if share.total() == 0 { return "No reads" }
  if share.kept == 0 or outcome is :ruled_out { return "Filtered out" }
  if outcome is :settled(_) { "Assigned" } else { "Unassigned" }
}

// Says what a sequence's outcome depends on, or is empty if there's nothing.
pub fn dependence_of(study: Study, sequence: Size) -> Text {
  require sequence < study.rows.size
  claim result.is_empty() == not study.rows[sequence].placement.depends_on_exclusion()

  grounds = grounds_of(study, [sequence])
  if grounds.is_empty() { "" } else { "Depends on {grounds.in_full(study)}" }
}

// A finding covers only the samples that are counted. This says what a taxon's other reads depend
// on, or is empty if there's nothing.
pub fn dependence_elsewhere(study: Study, scope: Scope, taxon: Taxon) -> Text {
  claim (result.size > 0) == any row in study.rows {
    row.placement.outcome == :settled(taxon)
      and row.placement.depends_on_exclusion()
      and kept_reads(row, scope) == 0
      and any count in row.reads { count > 0 }
  }

  uncounted = positions(study.rows.size).filter(sequence => {
    row = study.rows[sequence]
    row.placement.outcome == :settled(taxon)
      and row.share(scope).kept == 0
      and row.reads.any(count => count > 0)
  })

  grounds = grounds_of(study, uncounted)
  if grounds.is_empty() { "" } else { "Some of these reads depend on {grounds.in_full(study)}" }
}

// Says where a sequence would settle if its best decisive match were allowed.
pub fn alternative_of(study: Study, sequence: Size) -> Text? {
  hit = try study.rows[sequence].placement.decisive.first()
  kept = remaining(study.taxonomy.tree, study.excluded, study.sequences[sequence].matches)
  taxon = try settle_with(study.taxonomy.tree, kept, hit, study.thresholds.closeness())
  "If its match to {study.taxonomy.latin(hit.taxon)} were allowed, it would settle at {study.taxonomy.latin(taxon)}."
}
