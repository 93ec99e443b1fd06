// The brief's rules about placement, worded from the analyst's side and proved of `place`.
import ./placement {
  excluded_among, is_decisive, is_excluded, moves_alone, place, remaining, settle_with,
}
import ./putting_back {
  most_matches, one_at_a_time_is_enough, same_close_matches, stays_if_checklist_is_idle,
  stays_if_checklist_wakes,
}
import ./region { Region }
import ./settling { Closeness, Match, are_in_tree, close_matches, is_close, settle }
import ./tiebreak { Contest, acts_on, is_unexpected }
import ./tree { Taxon, Tree, is_within }

// A sequence is never placed where one of its close matches would be left outside. That goes for a
// match that's close among those that remain, and for one that was close before any exclusion, so
// long as some match that remains reaches the minimum. Otherwise it isn't placed at all. It also
// goes for one that's close once the checklist has acted, but not for one that it has set aside.
pub proof fn never_too_deep(
  tree: Tree,
  excluded: [Taxon],
  region: Region,
  matches: [Match],
  closeness: Closeness,
  hit: Match,
) {
  require are_in_tree(tree, matches)
  require matches.has(hit) and not is_excluded(tree, excluded, hit.taxon)

  spec kept = remaining(tree, excluded, matches)
  spec contest = Contest(region, kept, closeness)

  require not (acts_on(region, kept, closeness) and is_unexpected(region, hit))
  require is_close(hit, kept, closeness)
    or is_close(hit, contest.matches, contest.closeness)
    or (is_close(hit, matches, closeness)
      and any left in kept { left.score >= closeness.min_score })

  claim place(tree, excluded, region, matches, closeness).outcome is :settled(taxon)
    and is_within(tree, hit.taxon, taxon)

  prove kept.has(hit) and contest.matches.has(hit)
  prove every rival in contest.matches { kept.has(rival) and matches.has(rival) }
  prove is_close(hit, contest.matches, contest.closeness)
}

// The minimum score decides whether a sequence is named, and never which name it gets.
pub proof fn minimum_moves_no_sequence(
  tree: Tree,
  excluded: [Taxon],
  region: Region,
  matches: [Match],
  before: Closeness,
  after: Closeness,
) {
  require are_in_tree(tree, matches) and before.margin == after.margin
  claim if place(tree, excluded, region, matches, before).outcome is :settled(first)
      and place(tree, excluded, region, matches, after).outcome is :settled(second) {
    first == second
  }

  // The close matches are the same under both, so the checklist does the same too.
  kept = remaining(tree, excluded, matches)
  (first, second) = (Contest(region, kept, before), Contest(region, kept, after))
  if settle(tree, first.matches, first.closeness) is not none
      and settle(tree, second.matches, second.closeness) is not none {
    same_close_matches(tree, first.matches, first.closeness, second.matches, second.closeness)
  }
}

// A sequence is never identified as something that the analyst has ruled out.
pub proof fn never_in_excluded_branch(
  tree: Tree,
  excluded: [Taxon],
  region: Region,
  matches: [Match],
  closeness: Closeness,
) {
  require are_in_tree(tree, matches)
  claim if place(tree, excluded, region, matches, closeness).outcome is :settled(taxon) {
    not is_excluded(tree, excluded, taxon)
  }

  contest = Contest(region, remaining(tree, excluded, matches), closeness)
  if close_matches(contest.matches, contest.closeness).first() is some(hit) {
    prove not is_excluded(tree, excluded, hit.taxon)
  }
}

// A checklist can change which taxon a sequence has, and nothing else about its outcome. It can do
// even that only if the sequence has an expected close match.
pub proof fn checklist_only_breaks_ties(
  tree: Tree,
  excluded: [Taxon],
  region: Region,
  no_region: Region,
  matches: [Match],
  closeness: Closeness,
) {
  require are_in_tree(tree, matches) and no_region.is_empty()

  spec before = place(tree, excluded, no_region, matches, closeness).outcome
  spec after = place(tree, excluded, region, matches, closeness).outcome
  claim after == before or (before is :settled(_) and after is :settled(_))
  claim after == before or acts_on(region, remaining(tree, excluded, matches), closeness)
}

// A placement that isn't marked stays where it is whichever exclusions are taken back, even all,
// and whether the checklist is then kept or removed.
pub proof fn unmarked_needs_no_exclusion(
  tree: Tree,
  excluded: [Taxon],
  region: Region,
  fewer: [Taxon],
  later_region: Region,
  matches: [Match],
  closeness: Closeness,
) {
  require are_in_tree(tree, matches) and matches.size <= most_matches
  require every branch in fewer { excluded.has(branch) }
  require identical(later_region, region) or later_region.is_empty()
  require not place(tree, excluded, region, matches, closeness).depends_on_exclusion()
  claim place(tree, fewer, later_region, matches, closeness).outcome
    == place(tree, excluded, region, matches, closeness).outcome

  kept = remaining(tree, excluded, matches)
  more = remaining(tree, fewer, matches)
  out = excluded_among(tree, excluded, matches)
  now = Contest(region, kept, closeness)
  found = settle(tree, now.matches, now.closeness)
  prove every hit in out { not is_decisive(tree, region, kept, out, hit, closeness) }
  prove every hit in out { not moves_alone(tree, region, kept, hit, closeness) }
  prove every hit in more { kept.has(hit) or out.has(hit) }
  prove every hit in more {
    now.matches.has(hit) or settle_with(tree, now.matches, hit, now.closeness) == found
  }

  if not acts_on(later_region, more, closeness) {
    stays_if_checklist_is_idle(tree, region, later_region, kept, more, closeness)
  } else if acts_on(region, kept, closeness) {
    later = Contest(later_region, more, closeness)
    one_at_a_time_is_enough(tree, now.matches, later.matches, now.closeness)
  } else {
    stays_if_checklist_wakes(tree, region, kept, out, more, closeness)
  }
}
