import ./small_tree { family, genus, grayling, otter, salmon, small_tree, trout }
import ./tree { root }

// Returns the expected taxa, and then the unexpected.
fn divide(named: [Taxon], covered: [Taxon]) -> (List<Taxon>, List<Taxon>) {
  region = region_of(small_tree(), named, covered)
  (
    region.keys().filter(taxon => region[taxon] == :expected),
    region.keys().filter(taxon => region[taxon] == :unexpected),
  )
}

test "a name makes all that's above it and inside it expected" {
  expect divide([trout], [root]) == ([root, family, genus, trout], [salmon, grayling, otter])
  expect divide([genus], [root]) == ([root, family, genus, trout, salmon], [grayling, otter])
}

test "only a covered taxon is unexpected, but any can be expected" {
  expect divide([otter], [genus]) == ([root, otter], [genus, trout, salmon])
  expect divide([trout], []) == ([root, family, genus, trout], [])
}
