// Where a sequence settles once branches are excluded, and whether that depends on the exclusions.
import ./region { Region }
import ./settling {
  Closeness, Match, Score, are_in_tree, holds_close_matches, is_close, keeps_up, settle,
}
import ./tiebreak {
  Contest, acts_on, has_expected_close_match, is_expected, is_newcomer, is_unexpected,
  settle_allowing,
}
import ./tree { Taxon, Tree, is_within }

pub type Outcome =
  | settled(Taxon)
  | no_matches
  | weak_matches  // None of its matches reaches the minimum score.
  | ruled_out     // Some do, but all of those are excluded.

pub data Placement {
  outcome: Outcome,
  // The matches that the analyst has ruled out, and that the outcome depends on.
  decisive: List<Match>,
  // Whether putting back a match that the checklist has set aside would change the outcome.
  depends_on_checklist: Bool = false,
  // Whether it's a newcomer, which the page calls "not on the checklist".
  is_newcomer: Bool = false,
}

// Setting a match aside is a manual exclusion too.
pub fn Placement.depends_on_exclusion(self) -> Bool {
  claim result == (@decisive.size > 0 or @depends_on_checklist)

  not @decisive.is_empty() or @depends_on_checklist
}

pub fn Outcome.taxon(self) -> Taxon? {
  if self is :settled(taxon) { taxon } else { none }
}

pub fn is_excluded(tree: Tree, excluded: [Taxon], taxon: Taxon) -> Bool {
  require taxon < tree.size()
  claim result == any branch in excluded { is_within(tree, taxon, branch) }

  excluded.any(branch => tree.contains(branch, taxon))
}

pub fn remaining(tree: Tree, excluded: [Taxon], matches: [Match]) -> List<Match> {
  require are_in_tree(tree, matches)
  claim are_in_tree(tree, result)
  claim every hit: Match {
    result.has(hit) == (matches.has(hit) and not is_excluded(tree, excluded, hit.taxon))
  }

  matches.filter(hit => not is_excluded(tree, excluded, hit.taxon))
}

pub fn excluded_among(tree: Tree, excluded: [Taxon], matches: [Match]) -> List<Match> {
  require are_in_tree(tree, matches)
  claim are_in_tree(tree, result)
  claim every hit: Match {
    result.has(hit) == (matches.has(hit) and is_excluded(tree, excluded, hit.taxon))
  }

  matches.filter(hit => is_excluded(tree, excluded, hit.taxon))
}

// Returns where a sequence would settle if one more match joined those that it has.
pub fn settle_with(tree: Tree, kept: [Match], restored: Match, closeness: Closeness) -> Taxon? {
  require are_in_tree(tree, kept) and restored.taxon < tree.size()
  claim never panics
  claim (result is none)
    == (restored.score < closeness.min_score
      and every hit in kept { hit.score < closeness.min_score })
  claim if result is some(taxon) {
    every branch: Int {
      is_within(tree, taxon, branch)
        == holds_close_matches(tree, branch, kept + [restored], closeness)
    }
  }

  var matches: List<Match> = kept
  matches.push(restored)
  settle(tree, matches, closeness)
}

pub fn place(
  tree: Tree,
  excluded: [Taxon],
  region: Region,
  matches: [Match],
  closeness: Closeness,
) -> Placement {
  require are_in_tree(tree, matches)
  claim never panics
  spec left = remaining(tree, excluded, matches)
  spec last = Contest(region, left, closeness)
  claim result.outcome.taxon() == settle(tree, last.matches, last.closeness)
  claim (result.outcome is :no_matches) == matches.is_empty()
  claim (result.outcome is :no_matches | :weak_matches)
    == every hit in matches { hit.score < closeness.min_score }
  claim every hit: Match {
    result.decisive.has(hit)
      == (matches.has(hit)
        and is_excluded(tree, excluded, hit.taxon)
        and is_decisive(
          tree,
          region,
          left,
          excluded_among(tree, excluded, matches),
          hit,
          closeness,
        ))
  }

  claim result.depends_on_checklist == any hit in left {
    not last.matches.has(hit)
      and settle_with(tree, last.matches, hit, last.closeness) != result.outcome.taxon()
  }

  claim result.is_newcomer == is_newcomer(region, left, closeness)

  kept = remaining(tree, excluded, matches)
  contest = Contest(region, kept, closeness)
  found = settle(tree, contest.matches, contest.closeness)
  outcome: Outcome = if found is some(taxon) {
    :settled(taxon)
  } else if matches.is_empty() {
    :no_matches
  } else if matches.all(hit => hit.score < closeness.min_score) {
    :weak_matches
  } else {
    :ruled_out
  }

  ruled_out = excluded_among(tree, excluded, matches)
  Placement {
    outcome,
    decisive: decisive_among(tree, region, kept, ruled_out, closeness),
    depends_on_checklist: contest.matches.size < kept.size
      and kept.any(
        hit => is_unexpected(region, hit)
          and settle_with(tree, contest.matches, hit, contest.closeness) != found
      ),
    is_newcomer: is_newcomer(region, kept, closeness),
  }
}

// Whether an excluded match would move a sequence if it were put back, either beside the matches
// that the checklist has left, or before the checklist has its say.
pub spec fn moves_alone(
  tree: Tree,
  region: Region,
  kept: [Match],
  hit: Match,
  closeness: Closeness,
) -> Bool {
  contest = Contest(region, kept, closeness)
  found = settle(tree, contest.matches, contest.closeness)
  settle_with(tree, contest.matches, hit, contest.closeness) != found
    or (not region.is_empty() and settle_allowing(tree, region, kept, [hit], closeness) != found)
}

pub fn move_together(
  tree: Tree,
  region: Region,
  kept: [Match],
  first: Match,
  second: Match,
  closeness: Closeness,
) -> Bool {
  require are_in_tree(tree, kept) and first.taxon < tree.size() and second.taxon < tree.size()
  claim never panics

  contest = Contest(region, kept, closeness)
  settle_allowing(tree, region, kept, [first, second], closeness)
    != settle(tree, contest.matches, contest.closeness)
}

// Whether allowing this match would make the checklist act on a sequence that it now leaves alone.
pub spec fn wakes_checklist(
  region: Region,
  kept: [Match],
  hit: Match,
  closeness: Closeness,
) -> Bool {
  not acts_on(region, kept, closeness)
    and is_expected(region, hit)
    and is_close(hit, kept, closeness)
}

// Two matches that each leave a sequence in place can move it together, but only if one of them
// wakes the checklist. The other may be close only after that.
pub spec fn is_decisive(
  tree: Tree,
  region: Region,
  kept: [Match],
  ruled_out: [Match],
  hit: Match,
  closeness: Closeness,
) -> Bool {
  moves_alone(tree, region, kept, hit, closeness) or any other: Match {
    ruled_out.has(other)
      and not moves_alone(tree, region, kept, other, closeness)
      and (wakes_checklist(region, kept, hit, closeness)
        or wakes_checklist(region, kept, other, closeness))
      and move_together(tree, region, kept, hit, other, closeness)
  }
}

fn decisive_among(
  tree: Tree,
  region: Region,
  kept: [Match],
  ruled_out: [Match],
  closeness: Closeness,
) -> List<Match> {
  require are_in_tree(tree, kept) and are_in_tree(tree, ruled_out)
  claim never panics
  claim every hit: Match {
    result.has(hit)
      == (ruled_out.has(hit) and is_decisive(tree, region, kept, ruled_out, hit, closeness))
  }

  if ruled_out.is_empty() { return [] }
  contest = Contest(region, kept, closeness)
  found = settle(tree, contest.matches, contest.closeness)
  idle = ruled_out.filter(
    hit => settle_with(tree, contest.matches, hit, contest.closeness) == found
      and (region.is_empty() or settle_allowing(tree, region, kept, [hit], closeness) == found)
  )

  prove every hit: Match {
    idle.has(hit) == (ruled_out.has(hit) and not moves_alone(tree, region, kept, hit, closeness))
  }

  wakers = if has_expected_close_match(region, kept, closeness) {
    List<Match>()
  } else {
    idle.filter(hit => is_expected(region, hit) and keeps_up(hit, kept, closeness))
  }

  prove every hit: Match {
    wakers.has(hit) == (idle.has(hit) and wakes_checklist(region, kept, hit, closeness))
  }

  prove every hit in idle { ruled_out.has(hit) }
  prove every hit in wakers { idle.has(hit) }
  ruled_out.filter(
    hit => not idle.has(hit)
      or (if wakers.has(hit) { idle } else { wakers }).any(
        other => move_together(tree, region, kept, hit, other, closeness)
      )
  )
}
