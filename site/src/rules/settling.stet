// Where one sequence settles, given its matches.
import ./tree { Taxon, Tree, is_within }

pub type Thousandths = Decimal(3)

// A higher score is a better match. Scores are exact, so 99.4 is within 0.6 of 100.
pub type Score = Thousandths where 0 <= it <= 1_000_000

pub data Match { taxon: Taxon, score: Score }

// If the best match reaches `min_score`, then each that's within `margin` of it is close.
pub data Closeness { min_score: Score, margin: Score }

pub fn are_in_tree(tree: Tree, matches: [Match]) -> Bool {
  matches.all(hit => hit.taxon < tree.size())
}

pub spec fn is_close(hit: Match, rivals: [Match], closeness: Closeness) -> Bool {
  (hit.score >= closeness.min_score or any rival in rivals { rival.score >= closeness.min_score })
    and every rival in rivals {
      rival.score.units - hit.score.units <= closeness.margin.units
    }
}

pub spec fn holds_close_matches(
  tree: Tree,
  branch: Int,
  matches: [Match],
  closeness: Closeness,
) -> Bool {
  every hit in matches {
    if is_close(hit, matches, closeness) { is_within(tree, hit.taxon, branch) }
  }
}

pub fn close_matches(matches: [Match], closeness: Closeness) -> List<Match> {
  claim every hit: Match {
    result.has(hit) == (matches.has(hit) and is_close(hit, matches, closeness))
  }

  claim result.is_empty() == every hit in matches { hit.score < closeness.min_score }

  best = matches.max_by(hit => hit.score.units) else return []
  if best.score < closeness.min_score { return [] }
  lowest = best.score.units - closeness.margin.units
  matches.filter(hit => hit.score.units >= lowest)
}

// Whether a match would be close if it joined `rivals`.
pub fn keeps_up(hit: Match, rivals: [Match], closeness: Closeness) -> Bool {
  claim result == is_close(hit, rivals, closeness)

  best = max(hit.score, rivals.max_by(rival => rival.score.units)?.score else hit.score)
  best >= closeness.min_score and best.units - hit.score.units <= closeness.margin.units
}

// Returns the common ancestor of the close matches, or none if no match is good enough.
pub fn settle(tree: Tree, matches: [Match], closeness: Closeness) -> Taxon? {
  require are_in_tree(tree, matches)
  claim never panics
  claim (result is none) == every hit in matches { hit.score < closeness.min_score }
  claim if result is some(place) { place < tree.size() }
  claim if result is some(place) {
    every branch: Int {
      is_within(tree, place, branch) == holds_close_matches(tree, branch, matches, closeness)
    }
  }

  close = close_matches(matches, closeness)
  var place = (try close.first()).taxon
  for done, hit in close {
    invariant every branch: Int {
      is_within(tree, place, branch)
        == (is_within(tree, close[0].taxon, branch)
          and every earlier in close[..done] { is_within(tree, earlier.taxon, branch) })
    }

    place = tree.common_ancestor(place, hit.taxon)
  }

  place
}
