import ../analysis/study { example_study }

fn names_of(study: Study, taxa: [Taxon]) -> List<Text> {
  taxa.map(taxon => Text(study.taxonomy.latin(taxon)))
}

test "a group with one matched branch is passed through" {
  study = example_study()
  layout = Layout(study, root)
  expect names_of(study, layout.stops[root].children)
    == ["Actinopterygii", "Lampetra", "Aves", "Mammalia", "Leuciscus cephalus"]
  expect layout.columns.map(column => column.rank) == ["", "class", "order", "family", "genus"]
}

test "each stop is downstream of its parent, and no two crowd each other" {
  layout = Layout(example_study(), root, most_rows: each(1, 8, 15, 90))
  for taxon, stop in layout.stops {
    if stop.parent is some(parent) { expect layout.stops[parent].x < stop.x }
    expect layout.stops.all(
      (other, near) => other == taxon or near.x != stop.x or (near.y - stop.y).abs() >= row_height
    )
  }
}

test "exclusions don't change the shape" {
  expect Layout(example_study(["salmo", "anas rubripes"]), root) == Layout(example_study(), root)
}

test "a tall tree is folded, and its taxa are shown at the fold" {
  study = example_study()
  layout = Layout(study, root, most_rows: 8)
  expect layout.stops.count((_, stop) => not stop.is_fork()) <= 8
  trout = study.taxonomy.find("salmo trutta") else panic("it's in the example")
  expect layout.stop_for(study.taxonomy, trout) == study.taxonomy.find("actinopterygii")
}
