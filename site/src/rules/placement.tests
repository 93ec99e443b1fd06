import ./region { region_of }
import ./small_tree { family, genus, grayling, matches_of, otter, salmon, small_tree, trout, usual }
import ./tree { root }

// Returns the outcome, and the taxa of the decisive matches.
fn place_scores(scores: [(Taxon, Score)], excluded: [Taxon]) -> (Outcome, List<Taxon>) {
  placement = place(small_tree(), excluded, Region(), matches_of(scores), usual)
  (placement.outcome, placement.decisive.map(hit => hit.taxon))
}

test "excluding one of two tied species moves a sequence down, and says so" {
  expect place_scores([(trout, 100), (salmon, 100)], []) == (:settled(genus), [])
  expect place_scores([(trout, 100), (salmon, 100)], [salmon]) == (:settled(trout), [salmon])
}

test "excluding the best match can move a sequence up" {
  scores: List<(Taxon, Score)> = [(trout, 100), (salmon, 98.5), (grayling, 98)]
  expect place_scores(scores, []) == (:settled(trout), [])
  expect place_scores(scores, [trout]) == (:settled(family), [trout])
}

test "an exclusion that changes nothing isn't reported" {
  expect place_scores([(trout, 100), (salmon, 98)], [salmon]) == (:settled(trout), [])
  expect place_scores([(trout, 100), (salmon, 100), (grayling, 100)], [salmon])
    == (:settled(family), [])
}

test "exclusions that cancel each other out are still reported" {
  scores: List<(Taxon, Score)> = [(trout, 100), (salmon, 99), (grayling, 98.5), (otter, 98.2)]
  expect place_scores(scores, [trout, otter]) == (:settled(family), [trout, otter])

  with_genus: List<(Taxon, Score)> = [(trout, 100), (genus, 99), (otter, 98.2)]
  expect place_scores(with_genus, []) == (:settled(genus), [])
  expect place_scores(with_genus, [trout, otter]) == (:settled(genus), [otter])
}

test "an exclusion inside an excluded branch hides nothing" {
  expect place_scores([(otter, 100), (trout, 100)], [trout, family]) == (:settled(otter), [trout])
}

test "a sequence that settles nowhere says why" {
  expect place_scores([], [root]) == (:no_matches, [])
  expect place_scores([(trout, 90)], [trout]) == (:weak_matches, [])
  expect place_scores([(trout, 100), (otter, 90)], [genus]) == (:ruled_out, [trout])
}

// The checklist covers all life.
fn place_with_checklist(
  scores: [(Taxon, Score)],
  named: [Taxon],
  excluded: [Taxon] = [],
) -> Placement {
  place(small_tree(), excluded, region_of(small_tree(), named, [root]), matches_of(scores), usual)
}

test "a checklist breaks a tie, and says so" {
  expect place_with_checklist([(salmon, 100), (trout, 99)], [trout])
    == Placement { outcome: :settled(trout), decisive: [], depends_on_checklist: true }
}

test "a newcomer stays, and is flagged unless it's too weak" {
  expect place_with_checklist([(salmon, 100), (trout, 98.999)], [trout])
    == Placement { outcome: :settled(salmon), decisive: [], is_newcomer: true }
  expect place_with_checklist([(salmon, 96)], [trout])
    == Placement { outcome: :weak_matches, decisive: [] }
}

test "close is measured again from the best match left, with no minimum" {
  expect place_with_checklist([(salmon, 100), (trout, 99), (otter, 98.5)], [trout, otter]).outcome
    == :settled(root)
  expect place_with_checklist([(salmon, 97), (trout, 96.5)], [trout]).outcome == :settled(trout)
}

test "a match that's set aside and would move nothing leaves no mark, even under the minimum" {
  expect place_with_checklist(
    [(salmon, 97), (trout, 96.5), (grayling, 96.5), (otter, 90)],
    [trout, grayling],
  ) == Placement { outcome: :settled(family), decisive: [] }
}

test "an exclusion is named where the checklist would've done the same" {
  expect place_with_checklist([(trout, 100), (salmon, 100)], [trout], excluded: [salmon])
    == Placement { outcome: :settled(trout), decisive: [Match { taxon: salmon, score: 100 }] }
}

test "an exclusion is named where allowing it would let the checklist act" {
  placement =
    place_with_checklist([(trout, 100), (salmon, 100), (grayling, 100)], [trout], excluded: [trout])
  expect placement.outcome == :settled(family) and placement.is_newcomer
  expect placement.decisive.map(hit => hit.taxon) == [trout]
}

test "two exclusions are named if it takes both to move a sequence" {
  tree = small_tree()
  region = region_of(tree, [trout], [genus])
  matches = matches_of([(salmon, 100), (grayling, 99), (trout, 99), (otter, 98.5)])
  expect place(tree, [], region, matches, usual).outcome == :settled(root)
  for alone in [trout, otter] {
    expect place(tree, [alone], region, matches, usual).outcome == :settled(family)
  }

  placement = place(tree, [trout, otter], region, matches, usual)
  expect placement.outcome == :settled(family) and placement.decisive == matches[2..]
}
