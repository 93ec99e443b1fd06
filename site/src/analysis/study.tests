import ../example/example
import ../input/survey { Source, read_survey }
import ../rules/settling { Score }
import ./choices { Correction, Exclusion }

pub fn example_study(excluded: [Str] = []) -> Study {
  var choices = Choices {}
  for key in excluded { choices.exclusions[key] = Exclusion { name: key } }
  Study(read_survey(example.source()) catch _ { panic("the example is valid") }, choices)
}

test "the example's river samples add up" {
  study = example_study()
  ledger = study.ledger(study.scope(study.field_samples()))
  expect study.blanks == [4, 5]
  expect (ledger.total, ledger.unassigned(), ledger.filtered()) == (113012, 3105, 38)
}

// The rest of this file compares a study with a slow model that knows a taxon only by its path.
// The model's names spell their lineages, so "abd" is in "ab", which is in "a".
type Path = a | ab | ac | abd | abe | acf | g | gh | gi
type Points = Int where 0 <= it <= 4
data Sampled { hits: List<(Path, Points)>, river: Points, blank: Points }

data Case {
  sequences: List<Sampled>,
  excluded: List<Path>,
  min_score: Points,
  margin: Points,
  min_reads: Points,
}

fn study_of(case: Case) -> Study {
  var source = Source {
    classification: "a;ab;abd\nab;abe\na;ac;acf\ng;gh\ng;gi",
    matches: "id,taxon,score",
    counts: "id,River,Blank\nnone,0,0",
  }

  for i, sequence in case.sequences {
    source.counts += "\ns{i},{sequence.river},{sequence.blank}"
    for (path, points) in sequence.hits { source.matches += "\ns{i},{path.name},{points}" }
  }

  var choices = Choices {
    thresholds: Thresholds {
      min_score: score_of(case.min_score),
      margin: score_of(case.margin),
      min_reads: case.min_reads,
    },
  }

  for path in case.excluded {
    choices.exclusions[path.name] = Exclusion { name: path.name }
  }

  Study(read_survey(source) catch _ { panic("it's valid") }, choices)
}

fn score_of(points: Points) -> Score { Score.units(points * 1000) }

fn model_place(case: Case, sequence: Sampled, excluded: [Path]) -> Text? {
  left = sequence.hits.filter(
    ((path, _)) => not excluded.any(branch => path.name.starts_with(branch.name))
  )
  close = left.filter(
    ((_, points)) => points >= case.min_score
      and left.all(((_, other)) => other <= points + case.margin)
  )
  var shared: Text = (try close.first()).0.name
  while not close.all(((path, _)) => path.name.starts_with(shared)) {
    shared.truncate(shared.size - 1)
  }

  shared
}

test "a study of pasted text agrees with the model" (case: Case) {
  study = study_of(case)
  ledger = study.ledger(study.scope(study.field_samples()))
  expect ledger.total == case.sequences.sum(sequence => sequence.river)
  for taxon in 0..study.taxonomy.size() {
    here = case.sequences.filter(
      sequence => model_place(case, sequence, case.excluded) == study.taxonomy.node(taxon).key
    )
    expect ledger.settled[taxon]
      == here.filter(sequence => sequence.river >= case.min_reads).sum(sequence => sequence.river)
    expect study.traces[taxon] == here.sum(sequence => sequence.blank)
  }

  for i, sequence in case.sequences {
    blamed = study.exclusions_behind([i + 1]).map(taxon => study.taxonomy.node(taxon).key)
    place = model_place(case, sequence, case.excluded)
    if model_place(case, sequence, []) != place { expect not blamed.is_empty() }
    for path in case.excluded {
      if model_place(case, sequence, case.excluded.filter(other => other != path)) != place {
        expect blamed.has(path.name)
      }
    }
  }
}
