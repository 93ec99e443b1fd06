import ./settling { small_tree }
import ./tree { root }

const family = 1
const genus = 2
const trout = 3
const salmon = 4
const grayling = 5
const otter = 6

const usual = Closeness { min_score: 97, margin: 1 }

// Returns the outcome, and the taxa of the decisive matches.
fn place_scores(scores: [(Taxon, Score)], excluded: [Taxon]) -> (Outcome, List<Taxon>) {
  matches = scores.map(((taxon, score)) => Match { taxon, score })
  placement = place(small_tree(), excluded, matches, usual)
  (placement.outcome, placement.decisive.map(hit => hit.taxon))
}

test "excluding one of two tied species moves a sequence down, and says so" {
  expect place_scores([(trout, 100), (salmon, 100)], []) == (:settled(genus), [])
  expect place_scores([(trout, 100), (salmon, 100)], [salmon]) == (:settled(trout), [salmon])
}

test "excluding the best match can move a sequence up" {
  scores: List<(Taxon, Score)> = [(trout, 100), (salmon, 98.5), (grayling, 98)]
  expect place_scores(scores, []) == (:settled(trout), [])
  expect place_scores(scores, [trout]) == (:settled(family), [trout])
}

test "an exclusion that changes nothing isn't reported" {
  expect place_scores([(trout, 100), (salmon, 98)], [salmon]) == (:settled(trout), [])
  expect place_scores([(trout, 100), (salmon, 100), (grayling, 100)], [salmon])
    == (:settled(family), [])
}

test "exclusions that cancel each other out are still reported" {
  scores: List<(Taxon, Score)> = [(trout, 100), (salmon, 99), (grayling, 98.5), (otter, 98.2)]
  expect place_scores(scores, [trout, otter]) == (:settled(family), [trout, otter])

  with_genus: List<(Taxon, Score)> = [(trout, 100), (genus, 99), (otter, 98.2)]
  expect place_scores(with_genus, []) == (:settled(genus), [])
  expect place_scores(with_genus, [trout, otter]) == (:settled(genus), [otter])
}

test "an exclusion inside an excluded branch hides nothing" {
  expect place_scores([(otter, 100), (trout, 100)], [trout, family]) == (:settled(otter), [trout])
}

test "a sequence that settles nowhere says why" {
  expect place_scores([], [root]) == (:no_matches, [])
  expect place_scores([(trout, 90)], [trout]) == (:weak_matches, [])
  expect place_scores([(trout, 100), (otter, 90)], [genus]) == (:ruled_out, [trout])
}
