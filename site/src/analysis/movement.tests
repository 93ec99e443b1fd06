import ./cases { draw_case }
import ./model { Case, Model }
import ./study { example_study, study_of }

fn movement(before: [Str], after: [Str]) -> Text {
  study = example_study(after)
  describe_movement(example_study(before), study, study.scope(study.field_samples()))
}

test "reads move down, up, across and out" {
  expect movement([], ["cottus sibiricus"])
    == "Reads moved: 14,490 down to Cottus gobio (by exclusion)."
  expect movement(["cottus sibiricus"], []) == "Reads moved: 14,490 up to Cottus."
  expect movement([], ["anas"]) == "Reads moved: 3,130 across to Mareca strepera (by exclusion)."
  expect movement([], ["homo"]) == "Reads moved: 3,455 to Filtered out."
  expect movement(["homo"], []) == "Reads moved: 3,455 to Homo sapiens."
  expect movement([], ["gallus"]) == "No reads moved in the samples shown."
}

test "the largest moves are named, and the rest are added up" {
  expect movement(["aves", "mammalia", "lampetra"], [])
    == "Reads moved: 3,455 to Homo sapiens, 3,130 to Anas rubripes, 2,370 to Lampetra, 959 elsewhere."
}

test "a notice says when the place that it names depends on an exclusion" (seed: Int) {
  case = draw_case(seed, has_checklist: each(false, true))
  for sequence in case.sequences {
    // One sequence at a time, so that its move is always among those named.
    after = Model(Case { ..case, sequences: [sequence] })
    before = Model(Case { ..after.case, excluded: case.excluded.filter(name => name > "D") })
    :at(name) = after.fate(sequence) else continue
    if before.fate(sequence) == :at(name) or after.kept(sequence, after.field()) == 0 { continue }
    study = study_of(after)
    caveat = match (after.needs_checklist([sequence]), after.blamed([sequence]).size > 0) {
      (false, false) => ""
      (false, true) => " (by exclusion)"
      (true, false) => " (by the checklist)"
      (true, true) => " (by the checklist and by exclusion)"
    }

    expect describe_movement(study_of(before), study, study.scope(study.field_samples()))
      .ends_with(" to {name}{caveat}.")
  }
}
