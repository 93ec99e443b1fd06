import ./cases { draw_case }
import ./findings { report_of }
import ./model { Model }
import ./study { example_study, study_of, views_of }

test "the species are counted, with those in doubt" {
  expect count_species(example_study(), report_of(example_study()))
    == SpeciesCount { found: 11, dependent: 0, in_blanks: 2 }
  study = example_study(["salmo marmoratus", "cottus sibiricus", "homo"])
  expect count_species(study, report_of(study))
    == SpeciesCount { found: 11, dependent: 1, in_blanks: 1 }
}

test "the counts for each choice of samples agree with the model" (seed: Int) {
  model = Model(draw_case(seed, has_checklist: each(false, true)))
  study = study_of(model)
  for (chosen, scope) in views_of(model, study) {
    count = count_species(study, Report(study, scope))
    expect (count.found, count.dependent, count.in_blanks) == model.species_counts(chosen)
  }
}
