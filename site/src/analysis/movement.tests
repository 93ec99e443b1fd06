import ./study { example_study }

fn movement(before: [Str], after: [Str]) -> Text {
  study = example_study(after)
  describe_movement(example_study(before), study, study.scope(study.field_samples()))
}

test "reads move down, up, across and out" {
  expect movement([], ["cottus sibiricus"])
    == "Reads moved: 14,490 down to Cottus gobio (by exclusion)."
  expect movement(["cottus sibiricus"], []) == "Reads moved: 14,490 up to Cottus."
  expect movement([], ["anas"]) == "Reads moved: 3,130 across to Mareca strepera (by exclusion)."
  expect movement([], ["homo"]) == "Reads moved: 3,455 to Filtered out."
  expect movement(["homo"], []) == "Reads moved: 3,455 to Homo sapiens."
  expect movement([], ["gallus"]) == "No reads moved in the samples shown."
}

test "the largest moves are named, and the rest are added up" {
  expect movement(["aves", "mammalia", "lampetra"], [])
    == "Reads moved: 3,455 to Homo sapiens, 3,130 to Anas rubripes, 2,370 to Lampetra, 959 elsewhere."
}
