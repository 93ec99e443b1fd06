import ../input/classification { owners_words, read_classification }

fn corrected(moves: [(Str, Str)]) -> Taxonomy {
  classification = read_classification("A;B;C\nA;D\nE;F") catch _ { panic("it's valid") }
  Taxonomy(classification, Map.of(moves, ((key, parent)) => (Text(key), Text(parent))))
}

fn lineage_of(taxonomy: Taxonomy, key: Str) -> Text {
  taxon = taxonomy.find(key) else return "missing"
  taxonomy.tree.lineage(taxon)[1..].map(step => taxonomy.node(step).key).join("")
}

test "a branch moves with all that it holds" {
  expect lineage_of(corrected([]), "c") == "abc"
  expect lineage_of(corrected([("b", "f")]), "c") == "efbc"
  expect lineage_of(corrected([("b", "")]), "c") == "bc"
}

test "a parent and its child can trade places" {
  expect lineage_of(corrected([("a", "b"), ("b", "e")]), "d") == "ebad"
}

test "a move that makes a loop or names a stranger is left out" {
  expect lineage_of(corrected([("a", "f"), ("e", "c")]), "c") == "efabc"
  expect lineage_of(corrected([("b", "z"), ("z", "a")]), "c") == "abc"
}

type Letter = a | b | c | d | e | f | z

test "no moves can lose or repeat a taxon" (moves: List<(Letter, Letter)>) {
  taxonomy = corrected(moves.map(((key, parent)) => (key.name, parent.name)))
  expect taxonomy.nodes.map(node => node.key).sorted().join("") == "abcdef"
}

test "counts add up through the branches" {
  expect corrected([]).add_up([1, 2, 4, 8, 16, 32, 64]) == [127, 30, 12, 8, 16, 96, 64]
}

test "a subspecies belongs to its species, and a genus to none" {
  taxonomy = Taxonomy(read_classification("Salmo;Salmo trutta;Salmo trutta fario"), Map())
  expect [1, 2, 3].map(taxon => taxonomy.species_of(taxon)) == [none, some(2), some(2)]
}

// Returns the species that each of these is counted as, which is "" if there's none.
fn counted_as(classification: Str, keys: [Str]) -> List<Text> {
  taxonomy = Taxonomy(read_classification(classification), Map())
  keys.map(key => {
    taxon = taxonomy.find(key) else panic("it's in the classification")
    taxonomy.species_of(taxon).map(species => Text(taxonomy.latin(species))) else ""
  })
}

// In each of these, * stands for a name that holds two species. The second has a synonym.
const lamprey_classifications: List<Text> = [
  "Lampetra;*;Lampetra fluviatilis\nLampetra;*;Lampetra planeri;Petromyzon planeri",
  "Lampetra;*;Lampetra fluviatilis\n*;planeri group;Lampetra planeri;Petromyzon planeri",
  "Lampetra planeri;Petromyzon planeri\n*;Lampetra planeri\nLampetra;*;Lampetra fluviatilis",
  "g__Lampetra;s__*;s__fluviatilis\ng__Lampetra;s__*;s__planeri;Petromyzon planeri",
  "genus;species;subspecies\nLampetra;*;Lampetra fluviatilis\nLampetra;*;Lampetra planeri\n;Lampetra planeri;Petromyzon planeri",
]

test "a name with one of the words hides no species, whatever its rank and whatever they hold" {
  classification = each(lamprey_classifications)
  keys = ["lampetra fluviatilis", "lampetra planeri", "petromyzon planeri"]
  for word in owners_words {
    for name in ["Lampetra {word}", "Lampetra planeri {word}.", "{word} A"] {
      expect counted_as(classification.replace("*", name), keys)
        == ["Lampetra fluviatilis", "Lampetra planeri", "Lampetra planeri"]
    }
  }
}

test "inside a species, such a name belongs to it, and so does all that it holds" {
  name = "salmo {each(owners_words)} a"
  expect counted_as("Salmo;Salmo trutta;{name};Salmo fario", [name, "salmo fario"])
    == ["Salmo trutta", "Salmo trutta"]
}
