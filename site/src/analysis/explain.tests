import ./study { example_study }

const black_duck = 10
const minnow = 1

fn standings(study: Study, sequence: Size) -> List<Standing> {
  judge_matches(study, sequence).map(it => it.standing)
}

test "each match has a standing, which follows the best that remains" {
  expect standings(example_study(), minnow) == [:close, :behind]
  expect standings(example_study(["phoxinus"]), minnow) == [:excluded, :weak]
  expect standings(example_study(), black_duck) == [:close, :behind, :behind]
  expect standings(example_study(["anas rubripes"]), black_duck) == [:excluded, :close, :close]
}

test "a sequence names the branch that it depends on, and where it would be otherwise" {
  study = example_study(["anas", "homo"])
  expect dependence_of(study, black_duck) == "Depends on excluding Anas"
  expect alternative_of(study, black_duck)
    == "If its match to Anas rubripes were allowed, it would settle at Anas rubripes."
  expect dependence_of(study, minnow) == "" and alternative_of(study, minnow) is none
}
