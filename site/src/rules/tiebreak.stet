// How a checklist breaks a tie among the matches that the analyst's own exclusions have left.
import ./region { Region }
import ./settling {
  Closeness, Match, are_in_tree, close_matches, holds_close_matches, is_close, settle,
}
import ./tree { Taxon, Tree, is_within }

// The matches that decide where a sequence settles, and how close is measured among them.
pub data Contest { matches: List<Match>, closeness: Closeness }

pub fn is_expected(region: Region, hit: Match) -> Bool { region.get(hit.taxon) == :expected }

pub fn is_unexpected(region: Region, hit: Match) -> Bool { region.get(hit.taxon) == :unexpected }

// Whether the checklist acts on a sequence, which takes a close match that's expected.
pub spec fn acts_on(region: Region, kept: [Match], closeness: Closeness) -> Bool {
  any hit in kept { is_expected(region, hit) and is_close(hit, kept, closeness) }
}

pub fn has_expected_close_match(region: Region, kept: [Match], closeness: Closeness) -> Bool {
  claim result == acts_on(region, kept, closeness)

  not region.is_empty() and close_matches(kept, closeness).any(hit => is_expected(region, hit))
}

pub fn Contest.new(region: Region, kept: [Match], closeness: Closeness) -> Contest {
  spec acts = acts_on(region, kept, closeness)
  claim every hit: Match {
    result.matches.has(hit) == (kept.has(hit) and not (acts and is_unexpected(region, hit)))
  }

  claim result.matches.size <= kept.size and result.closeness.margin == closeness.margin
  claim result.closeness.min_score == if acts { 0 } else { closeness.min_score }

  if not has_expected_close_match(region, kept, closeness) {
    return Contest { matches: kept, closeness }
  }

  // The best match has reached the minimum, which isn't asked again of the best that's left.
  Contest {
    matches: kept.filter(hit => not is_unexpected(region, hit)),
    closeness: Closeness { ..closeness, min_score: 0 },
  }
}

// A sequence is a newcomer if a close match is unexpected, and none is expected.
pub fn is_newcomer(region: Region, kept: [Match], closeness: Closeness) -> Bool {
  claim result
    == (not acts_on(region, kept, closeness) and any hit in kept {
      is_unexpected(region, hit) and is_close(hit, kept, closeness)
    })

  if region.is_empty() { return false }
  close = close_matches(kept, closeness)
  close.any(hit => is_unexpected(region, hit)) and not close.any(hit => is_expected(region, hit))
}

// Whether a branch holds each of these matches that's close once the checklist has had its say.
pub spec fn holds_last_matches(
  tree: Tree,
  region: Region,
  branch: Int,
  matches: [Match],
  closeness: Closeness,
) -> Bool {
  if not acts_on(region, matches, closeness) {
    return holds_close_matches(tree, branch, matches, closeness)
  }

  every hit in matches {
    is_unexpected(region, hit) or is_within(tree, hit.taxon, branch) or any rival in matches {
      not is_unexpected(region, rival)
        and rival.score.units - hit.score.units > closeness.margin.units
    }
  }
}

// Returns where a sequence would settle if these matches were allowed, and the checklist then had
// its say.
pub fn settle_allowing(
  tree: Tree,
  region: Region,
  kept: [Match],
  allowed: [Match],
  closeness: Closeness,
) -> Taxon? {
  require are_in_tree(tree, kept) and are_in_tree(tree, allowed)
  claim never panics
  claim (result is none) == every hit in kept + allowed { hit.score < closeness.min_score }
  claim if result is some(taxon) {
    every branch: Int {
      is_within(tree, taxon, branch)
        == holds_last_matches(tree, region, branch, kept + allowed, closeness)
    }
  }

  matches = kept + allowed
  contest = Contest(region, matches, closeness)
  prove every branch: Int {
    holds_close_matches(tree, branch, contest.matches, contest.closeness)
      == holds_last_matches(tree, region, branch, matches, closeness)
  }

  settle(tree, contest.matches, contest.closeness)
}
