import ../input/checklist { read_checklist }
import ../input/classification { read_classification }

fn tree_of(classification: Str) -> Taxonomy { Taxonomy(read_classification(classification), Map()) }

fn found_as(name: Str) -> Text? {
  taxonomy = tree_of("Salmo;Salmo trutta;Salmo trutta fario")
  taxonomy.latin(try find_checklist_name(taxonomy, name))
}

test "a whole name is tried first, and then its first two words" {
  expect found_as("SALMO TRUTTA FARIO") == "Salmo trutta fario"
  expect found_as("Salmo trutta Linnaeus") == "Salmo trutta"
  expect found_as("Salmo trutta lacustris Linnaeus") == "Salmo trutta"
}

test "a misspelled species isn't taken for its genus" {
  expect found_as(each("Salmo salr", "Salmo salr Linnaeus", "Salmo (Salmo) trutta")) is none
}

test "a taxon is found once, and a group that the data lacks covers nothing" {
  taxonomy = tree_of("Salmo;Salmo trutta")
  text = "Salmo trutta\nSalmo trutta Linnaeus, 1758\nSalmo salr\nsalmo_salr"
  groups = Map.of(["Amphibia", "Salmo"], name => (name.lower_ascii(), Text(name)))
  checklist = Checklist { title: "Upper river", text, names: read_checklist(text), groups }
  expect ChecklistLookup(taxonomy, checklist)
    == ChecklistLookup { named: [2], missing: ["Salmo salr"], covered: [1] }
}
