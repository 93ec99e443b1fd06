import ../example/example
import ../input/survey { read_survey }
import ./choices { Correction, Exclusion }
import ./study { example_study }

test "each sample's column adds up to what was pasted" {
  study = example_study(each([], ["salmo marmoratus", "mammalia", "gallus"], ["actinopterygii"]))
  rows = csv.rows(species_csv(study), ',')
  totals = positions(7).map(column => rows[1..].sum(row => row[7 + column].to_int() else -1))
  expect totals == [113_012, 25100, 33534, 30186, 24192, 437, 279]
}

test "the methods name only the decisions that had an effect on this data" {
  var choices = Choices {}
  choices.exclusions["dodo"] = Exclusion { name: "Dodo" }
  choices.exclusions["homo"] = Exclusion { name: "Homo" }
  choices.corrections["dodo"] = Correction { name: "Dodo", parent: "aves", parent_name: "Aves" }
  choices.corrections["esox"] = Correction { name: "Esox", parent: "aves", parent_name: "Aves" }
  study = Study(read_survey(example.source()), choices)
  expect methods_text(study, choices).lines()[4..]
    == ["Excluded Homo: no reason given", "Moved Esox into Aves"]
}
