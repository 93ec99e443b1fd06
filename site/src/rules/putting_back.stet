// Why it's enough to try putting matches back one or two at a time. `promises` uses these lemmas.
import ./placement { is_decisive, move_together, moves_alone, settle_with, wakes_checklist }
import ./region { Region }
import ./settling {
  Closeness, Match, are_in_tree, close_matches, holds_close_matches, is_close, settle,
}
import ./tiebreak {
  Contest, acts_on, holds_last_matches, is_expected, is_unexpected, settle_allowing,
}
import ./tree { Tree, is_within }

// The prover has to know that a list of matches has room for one more. No browser comes near this.
pub const most_matches = 1 << 40

// If no checklist acts on the larger set, its set-aside matches come back with the excluded ones.
pub proof fn stays_if_checklist_is_idle(
  tree: Tree,
  region: Region,
  later_region: Region,
  kept: [Match],
  more: [Match],
  closeness: Closeness,
) {
  require are_in_tree(tree, kept) and are_in_tree(tree, more) and kept.size <= most_matches
  require (every hit in kept { more.has(hit) }) and not acts_on(later_region, more, closeness)

  spec now = Contest(region, kept, closeness)
  spec later = Contest(later_region, more, closeness)
  spec found = settle(tree, now.matches, now.closeness)

  require every hit in more {
    now.matches.has(hit) or settle_with(tree, now.matches, hit, now.closeness) == found
  }

  claim settle(tree, later.matches, later.closeness) == found

  one_at_a_time_is_enough(tree, now.matches, more, now.closeness)
  same_close_matches(tree, more, now.closeness, later.matches, later.closeness)
}

// If the checklist acts only on the larger set, a match that would move it is decisive in a pair.
pub proof fn stays_if_checklist_wakes(
  tree: Tree,
  region: Region,
  kept: [Match],
  out: [Match],
  more: [Match],
  closeness: Closeness,
) {
  require are_in_tree(tree, kept) and are_in_tree(tree, more) and are_in_tree(tree, out)
  require kept.size <= most_matches and every hit in kept { more.has(hit) }
  require every hit in more { kept.has(hit) or out.has(hit) }
  require every hit in out { not is_decisive(tree, region, kept, out, hit, closeness) }
  require acts_on(region, more, closeness) and not acts_on(region, kept, closeness)

  spec now = Contest(region, kept, closeness)
  spec later = Contest(region, more, closeness)
  spec found = settle(tree, now.matches, now.closeness)
  claim settle(tree, later.matches, later.closeness) == found

  prove every hit in out { not moves_alone(tree, region, kept, hit, closeness) }
  best = more.first_where(hit => hit.score >= closeness.min_score) else return
  prove kept.has(best) or settle_with(tree, now.matches, best, now.closeness) == found
  prove any hit in kept { hit.score >= closeness.min_score }

  // Only a match that's allowed again can have woken the checklist.
  waker = close_matches(more, closeness).first_where(hit => is_expected(region, hit)) else return
  prove more.has(waker) and is_close(waker, more, closeness)
  prove is_close(waker, kept, closeness)
  prove wakes_checklist(region, kept, waker, closeness) and out.has(waker)
  prove settle_allowing(tree, region, kept, [waker], closeness) == found
  prove every hit in out { not move_together(tree, region, kept, hit, waker, closeness) }
  two_at_a_time_is_enough(tree, region, kept, more, waker, closeness)
}

// Once a match has woken the checklist, it's enough to try each of the others beside that one.
proof fn two_at_a_time_is_enough(
  tree: Tree,
  region: Region,
  kept: [Match],
  more: [Match],
  waker: Match,
  closeness: Closeness,
) {
  require are_in_tree(tree, kept) and are_in_tree(tree, more) and kept.size <= most_matches
  require every hit in kept { more.has(hit) }
  require any hit in kept { hit.score >= closeness.min_score }
  require more.has(waker) and is_expected(region, waker) and is_close(waker, more, closeness)

  spec found = settle_allowing(tree, region, kept, [waker], closeness)
  spec later = Contest(region, more, closeness)

  require every hit in more {
    kept.has(hit) or settle_allowing(tree, region, kept, [hit, waker], closeness) == found
  }

  claim settle(tree, later.matches, later.closeness) == found

  woken = Contest(region, kept + [waker], closeness)
  prove is_close(waker, kept, closeness) and is_close(waker, kept + [waker], closeness)
  prove acts_on(region, kept + [waker], closeness) and acts_on(region, more, closeness)
  prove settle(tree, woken.matches, woken.closeness) == found
  prove every hit in later.matches {
    woken.matches.has(hit) or settle_with(tree, woken.matches, hit, woken.closeness) == found
  } by {
    joins_woken_contest(tree, region, kept, waker, hit, closeness)
  }

  one_at_a_time_is_enough(tree, woken.matches, later.matches, woken.closeness)
}

// Allowing a second match is the same as adding it to those that the woken checklist has left.
proof fn joins_woken_contest(
  tree: Tree,
  region: Region,
  kept: [Match],
  waker: Match,
  hit: Match,
  closeness: Closeness,
) {
  require are_in_tree(tree, kept) and kept.size <= most_matches
  require waker.taxon < tree.size() and hit.taxon < tree.size() and not is_unexpected(region, hit)
  require is_expected(region, waker) and is_close(waker, kept, closeness)
  require hit.score.units - waker.score.units <= closeness.margin.units

  spec woken = Contest(region, kept + [waker], closeness)
  claim settle_with(tree, woken.matches, hit, woken.closeness)
    == settle_allowing(tree, region, kept, [hit, waker], closeness)

  prove is_close(waker, kept + [waker], closeness) and acts_on(region, kept + [waker], closeness)
  prove is_close(waker, kept + [hit, waker], closeness)
    and acts_on(region, kept + [hit, waker], closeness)
  prove every other: Match {
    (woken.matches + [hit]).has(other)
      == ((kept + [hit, waker]).has(other) and not is_unexpected(region, other))
  }

  prove every branch: Int {
    holds_close_matches(tree, branch, woken.matches + [hit], woken.closeness)
      == holds_last_matches(tree, region, branch, kept + [hit, waker], closeness)
  } by {
    holds_those_left(
      tree,
      region,
      branch,
      kept + [hit, waker],
      closeness,
      woken.matches + [hit],
      woken.closeness,
    )
  }

  if settle_with(tree, woken.matches, hit, woken.closeness) is some(first)
      and settle_allowing(tree, region, kept, [hit, waker], closeness) is some(second) {
    prove is_within(tree, first, second) and is_within(tree, second, first)
  }
}

proof fn holds_those_left(
  tree: Tree,
  region: Region,
  branch: Int,
  matches: [Match],
  closeness: Closeness,
  left: [Match],
  afresh: Closeness,
) {
  require acts_on(region, matches, closeness)
  require afresh.margin == closeness.margin and afresh.min_score == 0
  require every hit: Match {
    left.has(hit) == (matches.has(hit) and not is_unexpected(region, hit))
  }

  claim holds_close_matches(tree, branch, left, afresh)
    == holds_last_matches(tree, region, branch, matches, closeness)
}

// Where a sequence settles follows from which of its matches are close.
pub proof fn same_close_matches(
  tree: Tree,
  matches: [Match],
  closeness: Closeness,
  others: [Match],
  other_closeness: Closeness,
) {
  require are_in_tree(tree, matches) and are_in_tree(tree, others)
  require every hit: Match { matches.has(hit) == others.has(hit) }
  require closeness.margin == other_closeness.margin
  require (settle(tree, matches, closeness) is none)
    == (settle(tree, others, other_closeness) is none)
  claim settle(tree, matches, closeness) == settle(tree, others, other_closeness)

  if settle(tree, matches, closeness) is some(first)
      and settle(tree, others, other_closeness) is some(second) {
    prove is_within(tree, first, second) and is_within(tree, second, first)
  }
}

// If no one match moves a sequence when it's put back, then no set of them does.
pub proof fn one_at_a_time_is_enough(
  tree: Tree,
  kept: [Match],
  more: [Match],
  closeness: Closeness,
) {
  require are_in_tree(tree, kept) and are_in_tree(tree, more) and kept.size <= most_matches + 1
  require every hit in kept { more.has(hit) }
  require every hit in more {
    kept.has(hit) or settle_with(tree, kept, hit, closeness) == settle(tree, kept, closeness)
  }

  claim settle(tree, more, closeness) == settle(tree, kept, closeness)

  wide = settle(tree, more, closeness) else return
  best = more.max_by(hit => hit.score.units) else return
  prove more.has(best) and best.score >= closeness.min_score
  prove settle_with(tree, kept, best, closeness) is not none
  if settle(tree, kept, closeness) is some(narrow) {
    // It can't rise, since each match that's close now would have been close by itself.
    prove holds_close_matches(tree, narrow, more, closeness)

    // It can't sink, since the best match would then have sunk it by itself.
    prove holds_close_matches(tree, wide, more, closeness)
    prove is_within(tree, narrow, wide)
  }
}
