import ./small_tree { family, genus, grayling, matches_of, otter, salmon, small_tree, trout, usual }
import ./tree { root }

fn settle_scores(scores: [(Taxon, Score)]) -> Taxon? {
  settle(small_tree(), matches_of(scores), usual)
}

test "a sequence settles at the deepest taxon that holds its close matches" {
  expect settle_scores([(trout, 100)]) == trout
  expect settle_scores([(trout, 100), (salmon, 100)]) == genus
  expect settle_scores([(trout, 100), (grayling, 99.5), (salmon, 99.5)]) == family
  expect settle_scores([(otter, 99.5), (trout, 100)]) == root
  expect settle_scores([(trout, 100), (genus, 100)]) == genus
}

test "a match that's exactly at a threshold is close" {
  expect settle_scores([(trout, 99.4), (salmon, 98.4)]) == genus
  expect settle_scores([(trout, 99.4), (salmon, 98.399)]) == trout
  expect settle_scores([(trout, 97.5), (salmon, 97)]) == genus
}

test "the minimum is asked only of the best match" {
  expect settle_scores([(trout, 97.5), (salmon, 96.999)]) == genus
  expect settle_scores([(trout, 97), (salmon, 96)]) == genus
  expect settle_scores([(trout, 97), (salmon, 95.999)]) == trout
}

test "a sequence with no good match settles nowhere" {
  expect settle_scores([]) is none
  expect settle_scores([(trout, 96.999)]) is none
}

test "a lineage runs from the root to the taxon" {
  expect small_tree().lineage(salmon) == [root, family, genus, salmon]
  expect small_tree().lineage(root) == [root]
}
