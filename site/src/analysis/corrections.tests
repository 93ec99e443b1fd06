import ../input/classification { read_classification }

type Letter = a | b | c | d
type Step = move(Letter, Letter) | to_top(Letter) | take_back(Letter)

fn parents(taxonomy: Taxonomy) -> List<Text> {
  Letter.all.map(
    letter => taxonomy.node(taxonomy.tree.parent(taxonomy.find(letter.name) else root)).key
  )
}

test "after any history, a move changes just the parent that it names" (steps: List<Step>) {
  classification = read_classification("a;b;c\nd")
  var choices = Choices {}
  for step in steps {
    (letter, parent_key) = match step {
      :move(moved, into) => (moved, into.name)
      :to_top(moved) => (moved, "")
      :take_back(moved) => {
        choices.corrections.retain((key, _) => key != moved.name)
        continue
      }
    }

    taxonomy = Taxonomy(classification, choices.moves())
    (taxon, parent) = (taxonomy.find(letter.name) else root, taxonomy.find(parent_key) else root)
    if not can_move(taxonomy, taxon, parent) { continue }
    var expected = parents(taxonomy)
    expected[Int(letter)] = parent_key
    correct(edit choices, classification, taxonomy, taxon, parent)
    expect parents(Taxonomy(classification, choices.moves())) == expected
  }
}

test "a correction says why it has no effect" {
  taxonomy = Taxonomy(read_classification("a;b"), Map())
  into = Correction { name: "", parent: "b", parent_name: "" }
  expect effect_of(taxonomy, "a", into) == :makes_loop
    and effect_of(taxonomy, "z", into) == :names_missing
}
