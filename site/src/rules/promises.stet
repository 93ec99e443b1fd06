// The brief's rules about placement, worded from the analyst's side and proved of `place`.
import ./placement {
  excluded_among, is_decisive, is_excluded, move_together, moves_alone, place, remaining,
  settle_with, wakes_checklist,
}
import ./region { Region }
import ./settling {
  Closeness, Match, are_in_tree, close_matches, holds_close_matches, is_close, settle,
}
import ./tiebreak {
  Contest, acts_on, holds_last_matches, is_expected, is_unexpected, settle_allowing,
}
import ./tree { Taxon, Tree, is_within }

// The prover has to know that a list of matches has room for one more. No browser comes near this.
pub const most_matches = 1 << 40

// A sequence is never placed where one of its close matches would be left outside. That goes for a
// match that's close among those that remain, and for one that was close before any exclusion, so
// long as some match that remains reaches the minimum. Otherwise it isn't placed at all. It also
// goes for one that's close once the checklist has acted, but not for one that it has set aside.
pub proof fn never_too_deep(
  tree: Tree,
  excluded: [Taxon],
  region: Region,
  matches: [Match],
  closeness: Closeness,
  hit: Match,
) {
  require are_in_tree(tree, matches)
  require matches.has(hit) and not is_excluded(tree, excluded, hit.taxon)

  spec kept = remaining(tree, excluded, matches)
  spec contest = Contest(region, kept, closeness)

  require not (acts_on(region, kept, closeness) and is_unexpected(region, hit))
  require is_close(hit, kept, closeness)
    or is_close(hit, contest.matches, contest.closeness)
    or (is_close(hit, matches, closeness)
      and any left in kept { left.score >= closeness.min_score })

  claim place(tree, excluded, region, matches, closeness).outcome is :settled(taxon)
    and is_within(tree, hit.taxon, taxon)

  prove kept.has(hit) and contest.matches.has(hit)
  prove every rival in contest.matches { kept.has(rival) and matches.has(rival) }
  prove is_close(hit, contest.matches, contest.closeness)
  prove settle(tree, contest.matches, contest.closeness) is some(taxon)
    and is_within(tree, hit.taxon, taxon)
}

// The minimum score decides whether a sequence is named, and never which name it gets.
pub proof fn minimum_moves_no_sequence(
  tree: Tree,
  excluded: [Taxon],
  region: Region,
  matches: [Match],
  before: Closeness,
  after: Closeness,
) {
  require are_in_tree(tree, matches) and before.margin == after.margin
  claim if place(tree, excluded, region, matches, before).outcome is :settled(first)
      and place(tree, excluded, region, matches, after).outcome is :settled(second) {
    first == second
  }

  // The close matches are the same under both, so the checklist does the same too.
  kept = remaining(tree, excluded, matches)
  (first, second) = (Contest(region, kept, before), Contest(region, kept, after))
  if settle(tree, first.matches, first.closeness) is not none
      and settle(tree, second.matches, second.closeness) is not none {
    prove any hit in kept { hit.score >= before.min_score }
    prove any hit in kept { hit.score >= after.min_score }
    prove acts_on(region, kept, before) == acts_on(region, kept, after)
    same_close_matches(tree, first.matches, first.closeness, second.matches, second.closeness)
  }
}

// A sequence is never identified as something that the analyst has ruled out.
pub proof fn never_in_excluded_branch(
  tree: Tree,
  excluded: [Taxon],
  region: Region,
  matches: [Match],
  closeness: Closeness,
) {
  require are_in_tree(tree, matches)
  claim if place(tree, excluded, region, matches, closeness).outcome is :settled(taxon) {
    not is_excluded(tree, excluded, taxon)
  }

  contest = Contest(region, remaining(tree, excluded, matches), closeness)
  if close_matches(contest.matches, contest.closeness).first() is some(hit) {
    prove not is_excluded(tree, excluded, hit.taxon)
  }
}

// A checklist can change which taxon a sequence has, and nothing else about its outcome. It can do
// even that only if the sequence has an expected close match.
pub proof fn checklist_only_breaks_ties(
  tree: Tree,
  excluded: [Taxon],
  region: Region,
  no_region: Region,
  matches: [Match],
  closeness: Closeness,
) {
  require are_in_tree(tree, matches) and no_region.is_empty()

  spec before = place(tree, excluded, no_region, matches, closeness).outcome
  spec after = place(tree, excluded, region, matches, closeness).outcome
  claim after == before or (before is :settled(_) and after is :settled(_))
  claim after == before or acts_on(region, remaining(tree, excluded, matches), closeness)
}

// A placement that isn't marked stays where it is whichever exclusions are taken back, even all,
// and whether the checklist is then kept or removed.
pub proof fn unmarked_needs_no_exclusion(
  tree: Tree,
  excluded: [Taxon],
  region: Region,
  fewer: [Taxon],
  later_region: Region,
  matches: [Match],
  closeness: Closeness,
) {
  require are_in_tree(tree, matches) and matches.size <= most_matches
  require every branch in fewer { excluded.has(branch) }
  require identical(later_region, region) or later_region.is_empty()
  require not place(tree, excluded, region, matches, closeness).depends_on_exclusion()
  claim place(tree, fewer, later_region, matches, closeness).outcome
    == place(tree, excluded, region, matches, closeness).outcome

  kept = remaining(tree, excluded, matches)
  more = remaining(tree, fewer, matches)
  out = excluded_among(tree, excluded, matches)
  now = Contest(region, kept, closeness)
  found = settle(tree, now.matches, now.closeness)
  prove every hit in out { not is_decisive(tree, region, kept, out, hit, closeness) }
  prove every hit in out { not moves_alone(tree, region, kept, hit, closeness) }
  prove every hit in more { kept.has(hit) or out.has(hit) }
  prove every hit in more {
    now.matches.has(hit) or settle_with(tree, now.matches, hit, now.closeness) == found
  }

  if not acts_on(later_region, more, closeness) {
    stays_if_checklist_is_idle(tree, region, later_region, kept, more, closeness)
  } else if acts_on(region, kept, closeness) {
    later = Contest(later_region, more, closeness)
    one_at_a_time_is_enough(tree, now.matches, later.matches, now.closeness)
    prove now.closeness == later.closeness
  } else {
    prove identical(later_region, region)
    stays_if_checklist_wakes(tree, region, kept, out, more, closeness)
  }
}

proof fn stays_if_checklist_is_idle(
  tree: Tree,
  region: Region,
  later_region: Region,
  kept: [Match],
  more: [Match],
  closeness: Closeness,
) {
  require are_in_tree(tree, kept) and are_in_tree(tree, more) and kept.size <= most_matches
  require (every hit in kept { more.has(hit) }) and not acts_on(later_region, more, closeness)

  spec now = Contest(region, kept, closeness)
  spec later = Contest(later_region, more, closeness)
  spec found = settle(tree, now.matches, now.closeness)

  require every hit in more {
    now.matches.has(hit) or settle_with(tree, now.matches, hit, now.closeness) == found
  }

  claim settle(tree, later.matches, later.closeness) == found

  one_at_a_time_is_enough(tree, now.matches, more, now.closeness)
  prove later.closeness == closeness
  prove every hit in more { later.matches.has(hit) }
  prove every hit in later.matches { more.has(hit) }
  prove if acts_on(region, kept, closeness) {
    any hit in more { hit.score >= closeness.min_score }
  }

  prove (settle(tree, more, now.closeness) is none)
    == (settle(tree, later.matches, later.closeness) is none)
  same_close_matches(tree, more, now.closeness, later.matches, later.closeness)
}

proof fn stays_if_checklist_wakes(
  tree: Tree,
  region: Region,
  kept: [Match],
  out: [Match],
  more: [Match],
  closeness: Closeness,
) {
  require are_in_tree(tree, kept) and are_in_tree(tree, more) and are_in_tree(tree, out)
  require kept.size <= most_matches and every hit in kept { more.has(hit) }
  require every hit in more { kept.has(hit) or out.has(hit) }
  require every hit in out { not is_decisive(tree, region, kept, out, hit, closeness) }
  require acts_on(region, more, closeness) and not acts_on(region, kept, closeness)

  spec now = Contest(region, kept, closeness)
  spec later = Contest(region, more, closeness)
  spec found = settle(tree, now.matches, now.closeness)
  claim settle(tree, later.matches, later.closeness) == found

  prove every hit in out { not moves_alone(tree, region, kept, hit, closeness) }
  best = more.first_where(hit => hit.score >= closeness.min_score) else return
  prove kept.has(best) or settle_with(tree, now.matches, best, now.closeness) == found
  prove any hit in kept { hit.score >= closeness.min_score }

  // Only a match that's allowed again can have woken the checklist.
  waker = close_matches(more, closeness).first_where(hit => is_expected(region, hit)) else return
  prove more.has(waker) and is_close(waker, more, closeness)
  prove is_close(waker, kept, closeness)
  prove wakes_checklist(region, kept, waker, closeness) and out.has(waker)
  prove settle_allowing(tree, region, kept, [waker], closeness) == found
  prove every hit in out { not move_together(tree, region, kept, hit, waker, closeness) }
  two_at_a_time_is_enough(tree, region, kept, more, waker, closeness)
}

// Once a match has woken the checklist, it's enough to try each of the others beside that one.
proof fn two_at_a_time_is_enough(
  tree: Tree,
  region: Region,
  kept: [Match],
  more: [Match],
  waker: Match,
  closeness: Closeness,
) {
  require are_in_tree(tree, kept) and are_in_tree(tree, more) and kept.size <= most_matches
  require every hit in kept { more.has(hit) }
  require any hit in kept { hit.score >= closeness.min_score }
  require more.has(waker) and is_expected(region, waker) and is_close(waker, more, closeness)

  spec found = settle_allowing(tree, region, kept, [waker], closeness)
  spec later = Contest(region, more, closeness)

  require every hit in more {
    kept.has(hit) or settle_allowing(tree, region, kept, [hit, waker], closeness) == found
  }

  claim settle(tree, later.matches, later.closeness) == found

  woken = Contest(region, kept + [waker], closeness)
  prove is_close(waker, kept, closeness) and is_close(waker, kept + [waker], closeness)
  prove acts_on(region, kept + [waker], closeness) and acts_on(region, more, closeness)
  prove settle(tree, woken.matches, woken.closeness) == found
  prove every hit in later.matches {
    woken.matches.has(hit) or settle_with(tree, woken.matches, hit, woken.closeness) == found
  } by {
    joins_woken_contest(tree, region, kept, waker, hit, closeness)
  }

  one_at_a_time_is_enough(tree, woken.matches, later.matches, woken.closeness)
  prove woken.closeness == later.closeness
}

proof fn joins_woken_contest(
  tree: Tree,
  region: Region,
  kept: [Match],
  waker: Match,
  hit: Match,
  closeness: Closeness,
) {
  require are_in_tree(tree, kept) and kept.size <= most_matches
  require waker.taxon < tree.size() and hit.taxon < tree.size() and not is_unexpected(region, hit)
  require is_expected(region, waker) and is_close(waker, kept, closeness)
  require hit.score.units - waker.score.units <= closeness.margin.units

  spec woken = Contest(region, kept + [waker], closeness)
  claim settle_with(tree, woken.matches, hit, woken.closeness)
    == settle_allowing(tree, region, kept, [hit, waker], closeness)

  prove is_close(waker, kept + [waker], closeness) and acts_on(region, kept + [waker], closeness)
  prove is_close(waker, kept + [hit, waker], closeness)
    and acts_on(region, kept + [hit, waker], closeness)
  prove every other: Match {
    (woken.matches + [hit]).has(other)
      == ((kept + [hit, waker]).has(other) and not is_unexpected(region, other))
  }

  prove every branch: Int {
    holds_close_matches(tree, branch, woken.matches + [hit], woken.closeness)
      == holds_last_matches(tree, region, branch, kept + [hit, waker], closeness)
  } by {
    holds_those_left(
      tree,
      region,
      branch,
      kept + [hit, waker],
      closeness,
      woken.matches + [hit],
      woken.closeness,
    )
  }

  if settle_with(tree, woken.matches, hit, woken.closeness) is some(first)
      and settle_allowing(tree, region, kept, [hit, waker], closeness) is some(second) {
    prove is_within(tree, first, second) and is_within(tree, second, first)
  }
}

proof fn holds_those_left(
  tree: Tree,
  region: Region,
  branch: Int,
  matches: [Match],
  closeness: Closeness,
  left: [Match],
  afresh: Closeness,
) {
  require acts_on(region, matches, closeness)
  require afresh.margin == closeness.margin and afresh.min_score == 0
  require every hit: Match {
    left.has(hit) == (matches.has(hit) and not is_unexpected(region, hit))
  }

  claim holds_close_matches(tree, branch, left, afresh)
    == holds_last_matches(tree, region, branch, matches, closeness)

  prove every hit in left {
    hit.score >= 0 and matches.has(hit) and not is_unexpected(region, hit)
  }

  prove every hit in matches { left.has(hit) or is_unexpected(region, hit) }
}

// Where a sequence settles follows from which of its matches are close.
proof fn same_close_matches(
  tree: Tree,
  matches: [Match],
  closeness: Closeness,
  others: [Match],
  other_closeness: Closeness,
) {
  require are_in_tree(tree, matches) and are_in_tree(tree, others)
  require every hit: Match { matches.has(hit) == others.has(hit) }
  require closeness.margin == other_closeness.margin
  require (settle(tree, matches, closeness) is none)
    == (settle(tree, others, other_closeness) is none)
  claim settle(tree, matches, closeness) == settle(tree, others, other_closeness)

  if settle(tree, matches, closeness) is some(first)
      and settle(tree, others, other_closeness) is some(second) {
    prove is_within(tree, first, second) and is_within(tree, second, first)
  }
}

// If no one match moves a sequence when it's put back, then no set of them does.
proof fn one_at_a_time_is_enough(tree: Tree, kept: [Match], more: [Match], closeness: Closeness) {
  require are_in_tree(tree, kept) and are_in_tree(tree, more) and kept.size <= most_matches + 1
  require every hit in kept { more.has(hit) }
  require every hit in more {
    kept.has(hit) or settle_with(tree, kept, hit, closeness) == settle(tree, kept, closeness)
  }

  claim settle(tree, more, closeness) == settle(tree, kept, closeness)

  wide = settle(tree, more, closeness) else return
  best = more.max_by(hit => hit.score.units) else return
  prove more.has(best) and best.score >= closeness.min_score
  prove settle_with(tree, kept, best, closeness) is not none
  if settle(tree, kept, closeness) is some(narrow) {
    // It can't rise, since each match that's close now would have been close by itself.
    prove holds_close_matches(tree, narrow, more, closeness)

    // It can't sink, since the best match would then have sunk it by itself.
    prove holds_close_matches(tree, wide, more, closeness)
    prove is_within(tree, narrow, wide)
  }
}
