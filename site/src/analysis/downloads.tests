import ./study { example_study }

test "each sample's column adds up to what was pasted" {
  study = example_study(each([], ["salmo marmoratus", "mammalia", "gallus"], ["actinopterygii"]))
  rows = csv.rows(species_csv(study), ',')
  totals = positions(7).map(column => rows[1..].sum(row => row[7 + column].to_int() else -1))
  expect totals == [113_012, 25100, 33534, 30186, 24192, 437, 279]
}
