// Says where the reads went when a decision changed.
import ../rules/ledger { Scope }
import ../rules/placement { Outcome }
import ./grounds { grounds_of }
import ./study { Study }

const most_named = 3

// The two studies have to be of the same survey.
pub fn describe_movement(before: Study, after: Study, scope: Scope) -> Text {
  var moved = Map<Text, Int>()
  for sequence, row in after.rows {
    reads = row.share(scope).kept
    origin = in_terms_of(after, before, before.rows[sequence].placement.outcome)
    if reads == 0 or origin == row.placement.outcome { continue }
    caveat = if row.placement.outcome is :settled(_) and row.placement.depends_on_exclusion() {
      " (by {grounds_of(after, [sequence]).as_means()})"
    } else {
      ""
    }

    moved.get_or_insert("{heading(after, origin, row.placement.outcome)}{caveat}", 0) += reads
  }

  if moved.is_empty() { return "No reads moved in the samples shown." }
  ranked = moved.keys().sorted_by(way => -moved[way])
  named = min(ranked.size, most_named)
  var parts = ranked[..named].map(way => "{moved[way].with_commas()} {way}")
  if named < ranked.size {
    parts.push("{ranked[named..].sum(way => moved[way]).with_commas()} elsewhere")
  }

  "Reads moved: {parts.join(", ")}."
}

// A correction renumbers the taxa, so an earlier outcome has to be looked up again by name.
fn in_terms_of(after: Study, before: Study, outcome: Outcome) -> Outcome {
  :settled(taxon) = outcome else return outcome
  :settled(
    after.taxonomy.find(before.taxonomy.node(taxon).key) else panic("no decision removes a taxon")
  )
}

fn heading(study: Study, origin: Outcome, outcome: Outcome) -> Text {
  :settled(to) = outcome
    else return if outcome is :ruled_out { "to Filtered out" } else { "to Unassigned" }
  name = study.taxonomy.latin(to)
  :settled(from) = origin else return "to {name}"
  if study.taxonomy.tree.contains(from, to) { return "down to {name}" }
  if study.taxonomy.tree.contains(to, from) { "up to {name}" } else { "across to {name}" }
}
