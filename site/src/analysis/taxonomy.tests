import ../input/classification { read_classification }

fn corrected(moves: [(Str, Str)]) -> Taxonomy {
  classification = read_classification("A;B;C\nA;D\nE;F") catch _ { panic("it's valid") }
  Taxonomy(classification, Map.of(moves, ((key, parent)) => (Text(key), Text(parent))))
}

fn lineage_of(taxonomy: Taxonomy, key: Str) -> Text {
  taxon = taxonomy.find(key) else return "missing"
  taxonomy.tree.lineage(taxon)[1..].map(step => taxonomy.node(step).key).join("")
}

test "a branch moves with all that it holds" {
  expect lineage_of(corrected([]), "c") == "abc"
  expect lineage_of(corrected([("b", "f")]), "c") == "efbc"
  expect lineage_of(corrected([("b", "")]), "c") == "bc"
}

test "a parent and its child can trade places" {
  expect lineage_of(corrected([("a", "b"), ("b", "e")]), "d") == "ebad"
}

test "a move that makes a loop or names a stranger is left out" {
  expect lineage_of(corrected([("a", "f"), ("e", "c")]), "c") == "efabc"
  expect lineage_of(corrected([("b", "z"), ("z", "a")]), "c") == "abc"
}

type Letter = a | b | c | d | e | f | z

test "no moves can lose or repeat a taxon" (moves: List<(Letter, Letter)>) {
  taxonomy = corrected(moves.map(((key, parent)) => (key.name, parent.name)))
  expect taxonomy.nodes.map(node => node.key).sorted().join("") == "abcdef"
}

test "counts add up through the branches" {
  expect corrected([]).add_up([1, 2, 4, 8, 16, 32, 64]) == [127, 30, 12, 8, 16, 96, 64]
}

test "a subspecies belongs to its species, and a genus to none" {
  taxonomy = Taxonomy(read_classification("Salmo;Salmo trutta;Salmo trutta fario"), Map())
  expect [1, 2, 3].map(taxon => taxonomy.species_of(taxon)) == [none, some(2), some(2)]
}
