// Where a sequence settles once branches are excluded, and whether that depends on the exclusions.
import ./settling { Closeness, Match, Score, are_in_tree, holds_close_matches, settle }
import ./tree { Taxon, Tree, is_within }

pub type Outcome =
  | settled(Taxon)
  | no_matches
  | weak_matches  // None of its matches reaches the minimum score.
  | ruled_out     // Some do, but all of those are excluded.

pub data Placement {
  outcome: Outcome,
  // The excluded matches that would change the outcome if one of them were put back.
  decisive: List<Match>,
}

pub fn Placement.depends_on_exclusion(self) -> Bool { not @decisive.is_empty() }

pub fn Outcome.taxon(self) -> Taxon? {
  if self is :settled(taxon) { taxon } else { none }
}

pub fn is_excluded(tree: Tree, excluded: [Taxon], taxon: Taxon) -> Bool {
  require taxon < tree.size()
  claim result == any branch in excluded { is_within(tree, taxon, branch) }

  excluded.any(branch => tree.contains(branch, taxon))
}

pub fn remaining(tree: Tree, excluded: [Taxon], matches: [Match]) -> List<Match> {
  require are_in_tree(tree, matches)
  claim are_in_tree(tree, result)
  claim every hit: Match {
    result.has(hit) == (matches.has(hit) and not is_excluded(tree, excluded, hit.taxon))
  }

  matches.filter(hit => not is_excluded(tree, excluded, hit.taxon))
}

// Returns where a sequence would settle if one more match joined those that it has.
pub fn settle_with(tree: Tree, kept: [Match], restored: Match, closeness: Closeness) -> Taxon? {
  require are_in_tree(tree, kept) and restored.taxon < tree.size()
  claim never panics
  claim (result is none)
    == (restored.score < closeness.min_score
      and every hit in kept { hit.score < closeness.min_score })
  claim if result is some(taxon) {
    every branch: Int {
      is_within(tree, taxon, branch)
        == holds_close_matches(tree, branch, kept + [restored], closeness)
    }
  }

  var matches: List<Match> = kept
  matches.push(restored)
  settle(tree, matches, closeness)
}

pub fn place(tree: Tree, excluded: [Taxon], matches: [Match], closeness: Closeness) -> Placement {
  require are_in_tree(tree, matches)
  claim never panics
  spec left = remaining(tree, excluded, matches)
  claim result.outcome.taxon() == settle(tree, left, closeness)
  claim (result.outcome is :no_matches) == matches.is_empty()
  claim (result.outcome is :no_matches | :weak_matches)
    == every hit in matches { hit.score < closeness.min_score }
  claim every hit: Match {
    result.decisive.has(hit)
      == (matches.has(hit)
        and is_excluded(tree, excluded, hit.taxon)
        and settle_with(tree, left, hit, closeness) != result.outcome.taxon())
  }

  kept = remaining(tree, excluded, matches)
  found = settle(tree, kept, closeness)
  decisive = matches.filter(
    hit => is_excluded(tree, excluded, hit.taxon)
      and settle_with(tree, kept, hit, closeness) != found
  )
  outcome: Outcome = if found is some(taxon) {
    :settled(taxon)
  } else if matches.is_empty() {
    :no_matches
  } else if matches.all(hit => hit.score < closeness.min_score) {
    :weak_matches
  } else {
    :ruled_out
  }

  Placement { outcome, decisive }
}
