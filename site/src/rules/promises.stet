// The brief's rules about placement, worded from the analyst's side and proved of `place`.
import ./placement { is_excluded, place, remaining, settle_with }
import ./region { Region }
import ./settling {
  Closeness, Match, are_in_tree, close_matches, holds_close_matches, is_close, settle,
}
import ./tiebreak { Contest, acts_on, is_unexpected }
import ./tree { Taxon, Tree, is_within }

// The prover has to know that a list of matches has room for one more. No browser comes near this.
pub const most_matches = 1 << 40

// A sequence is never placed where one of its close matches would be left outside. That goes for a
// match that's close among those that remain, and for one that was close before any exclusion, so
// long as some match that remains reaches the minimum. Otherwise it isn't placed at all. It also
// goes for one that's close once the checklist has acted, but not for one that it has set aside.
pub proof fn never_too_deep(
  tree: Tree,
  excluded: [Taxon],
  region: Region,
  matches: [Match],
  closeness: Closeness,
  hit: Match,
) {
  require are_in_tree(tree, matches)
  require matches.has(hit) and not is_excluded(tree, excluded, hit.taxon)

  spec kept = remaining(tree, excluded, matches)
  spec contest = Contest(region, kept, closeness)

  require not (acts_on(region, kept, closeness) and is_unexpected(region, hit))
  require is_close(hit, kept, closeness)
    or is_close(hit, contest.matches, contest.closeness)
    or (is_close(hit, matches, closeness)
      and any left in kept { left.score >= closeness.min_score })

  claim place(tree, excluded, region, matches, closeness).outcome is :settled(taxon)
    and is_within(tree, hit.taxon, taxon)
}

// The minimum score decides whether a sequence is named, and never which name it gets.
pub proof fn minimum_moves_no_sequence(
  tree: Tree,
  excluded: [Taxon],
  region: Region,
  matches: [Match],
  before: Closeness,
  after: Closeness,
) {
  require are_in_tree(tree, matches) and before.margin == after.margin
  claim if place(tree, excluded, region, matches, before).outcome is :settled(first)
      and place(tree, excluded, region, matches, after).outcome is :settled(second) {
    first == second
  }

  // The close matches are the same under both, so each place holds the other.
  kept = remaining(tree, excluded, matches)
  if settle(tree, kept, before) is some(first) and settle(tree, kept, after) is some(second) {
    prove is_within(tree, first, second) and is_within(tree, second, first)
  }
}

// A sequence is never identified as something that the analyst has ruled out.
pub proof fn never_in_excluded_branch(
  tree: Tree,
  excluded: [Taxon],
  region: Region,
  matches: [Match],
  closeness: Closeness,
) {
  require are_in_tree(tree, matches)
  claim if place(tree, excluded, region, matches, closeness).outcome is :settled(taxon) {
    not is_excluded(tree, excluded, taxon)
  }

  kept = remaining(tree, excluded, matches)
  if close_matches(kept, closeness).first() is some(hit) {
    prove not is_excluded(tree, excluded, hit.taxon)
  }
}

// A checklist can change which taxon a sequence has, and nothing else about its outcome. It can do
// even that only if the sequence has an expected close match.
pub proof fn checklist_only_breaks_ties(
  tree: Tree,
  excluded: [Taxon],
  region: Region,
  no_region: Region,
  matches: [Match],
  closeness: Closeness,
) {
  require are_in_tree(tree, matches) and no_region.is_empty()

  spec before = place(tree, excluded, no_region, matches, closeness).outcome
  spec after = place(tree, excluded, region, matches, closeness).outcome
  claim after == before or (before is :settled(_) and after is :settled(_))
  claim after == before or acts_on(region, remaining(tree, excluded, matches), closeness)
}

// A placement that isn't marked stays where it is whichever exclusions are taken back, even all,
// and whether the checklist is then kept or removed.
pub proof fn unmarked_needs_no_exclusion(
  tree: Tree,
  excluded: [Taxon],
  region: Region,
  fewer: [Taxon],
  later_region: Region,
  matches: [Match],
  closeness: Closeness,
) {
  require are_in_tree(tree, matches) and matches.size <= most_matches
  require every branch in fewer { excluded.has(branch) }
  require identical(later_region, region) or later_region.is_empty()
  require not place(tree, excluded, region, matches, closeness).depends_on_exclusion()
  claim place(tree, fewer, later_region, matches, closeness).outcome
    == place(tree, excluded, region, matches, closeness).outcome

  kept = remaining(tree, excluded, matches)
  more = remaining(tree, fewer, matches)
  one_at_a_time_is_enough(tree, kept, more, closeness)
}

// If no one match moves a sequence when it's put back, then no set of them does.
proof fn one_at_a_time_is_enough(tree: Tree, kept: [Match], more: [Match], closeness: Closeness) {
  require are_in_tree(tree, kept) and are_in_tree(tree, more) and kept.size <= most_matches
  require every hit in kept { more.has(hit) }
  require every hit in more {
    kept.has(hit) or settle_with(tree, kept, hit, closeness) == settle(tree, kept, closeness)
  }

  claim settle(tree, more, closeness) == settle(tree, kept, closeness)

  wide = settle(tree, more, closeness) else return
  best = more.max_by(hit => hit.score.units) else return
  prove more.has(best) and best.score >= closeness.min_score
  prove settle_with(tree, kept, best, closeness) is not none
  if settle(tree, kept, closeness) is some(narrow) {
    // It can't rise, since each match that's close now would have been close by itself.
    prove holds_close_matches(tree, narrow, more, closeness)

    // It can't sink, since the best match would then have sunk it by itself.
    prove holds_close_matches(tree, wide, more, closeness)
    prove is_within(tree, narrow, wide)
  }
}
