import ./cases { draw_case }
import ./model { Case, Hit, Model, Sampled, top }
import ./study { example_study, latins, study_of }

const black_duck = 10
const minnow = 1

fn standings(study: Study, sequence: Size) -> List<Standing> {
  judge_matches(study, sequence).map(it => it.standing)
}

test "each match has a standing, which follows the best that remains" {
  expect standings(example_study(), minnow) == [:close, :behind]
  expect standings(example_study(["phoxinus"]), minnow) == [:excluded, :weak]
  expect standings(example_study(), black_duck) == [:close, :behind, :behind]
  expect standings(example_study(["anas rubripes"]), black_duck) == [:excluded, :close, :close]
}

test "a sequence names the branch that it depends on, and where it would be otherwise" {
  study = example_study(["anas", "homo"])
  expect dependence_of(study, black_duck) == "Depends on excluding Anas"
  expect alternative_of(study, black_duck)
    == "If its match to Anas rubripes were allowed, it would settle at Anas rubripes."
  expect dependence_of(study, minnow) == "" and alternative_of(study, minnow) is none
}

test "the matches that are set aside, and those that are close, agree with the model" (seed: Int) {
  model = Model(draw_case(seed, has_checklist: true))
  study = study_of(model)
  for i, sequence in model.case.sequences {
    for (standing, names) in [
      (Standing.set_aside, model.set_aside(sequence)),
      (Standing.close, model.candidates([sequence])),
    ] {
      judged = judge_matches(study, i).filter(it => it.standing == standing)
      expect latins(study, judged.map(it => it.taxon)).sorted() == names
    }

    expect (alternative_of(study, i) is none) == (model.caveat(sequence) == "")
  }
}

// The genus G has A and B, and the family F has G and C. The checklist names A, and covers G.
fn alternative_for(scores: [(Str, Int)], excluded: List<Text>) -> Text? {
  parents = [("F", top), ("G", "F"), ("A", "G"), ("B", "G"), ("C", "F"), ("D", top)]
  hits = scores.map(((name, score)) => Hit { name, score })
  case = Case {
    pasted: Map.of(parents, ((name, parent)) => (Text(name), Text(parent))),
    sequences: [Sampled { name: "a", hits, reads: [5, 0, 0, 0] }],
    excluded,
    checklist: ["A"],
    covered: ["G"],
    min_score: 0,
    margin: 2,
    min_reads: 0,
  }

  alternative_of(study_of(Model(case)), 0)
}

test "what's said of another place for a sequence allows for the checklist" {
  expect alternative_for([("A", 9), ("B", 9)], [])
    == "If its match to B weren't set aside, it would settle at G."
  expect alternative_for([("A", 9), ("B", 9)], ["B"])
    == "With the checklist, it would stay here even if its match to B were allowed."
  expect alternative_for([("A", 9), ("B", 9)], ["A"])
    == "If its match to A were allowed, it would settle at A."
  expect alternative_for([("B", 9), ("C", 7), ("A", 7), ("D", 6)], ["A", "D"])
    == "If its matches to A and D were allowed, it would settle at All life."
}
