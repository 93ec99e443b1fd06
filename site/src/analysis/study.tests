import ../example/example
import ../input/survey { read_survey }
import ./close_matches { candidates_of }
import ./grounds { exclusions_behind }
import ./possible_traces { possible_traces }
import ./cases { draw_case }
import ./choices { Exclusion }
import ./model { Case, Fate, Model, key_of, pasted_reads, samples }

pub fn example_study(excluded: [Str] = []) -> Study {
  var choices = Choices {}
  for key in excluded { choices.exclusions[key] = Exclusion { name: key } }
  Study(read_survey(example.source()) catch _ { panic("the example is valid") }, choices)
}

test "the example's river samples add up" {
  study = example_study()
  ledger = study.ledger(study.scope(study.field_samples()))
  expect study.blanks == [4, 5]
  expect (ledger.total, ledger.unassigned(), ledger.filtered()) == (113012, 3105, 38)
}

pub fn study_of(model: Model) -> Study {
  Study(read_survey(model.case.source()) catch _ { panic("it's valid") }, model.choices())
}

pub fn taxon_of(study: Study, name: Str) -> Taxon {
  study.taxonomy.find(key_of(name)) else panic("{name} is missing")
}

pub fn latins(study: Study, taxa: [Taxon]) -> List<Text> {
  taxa.map(taxon => Text(study.taxonomy.latin(taxon)))
}

// Returns each choice of samples that the page offers, by their names and by their columns.
pub fn views_of(model: Model, study: Study) -> List<(List<Text>, Scope)> {
  var views = [(model.field(), study.scope(study.field_samples()))].list()
  for sample in positions(samples.size) { views.push(([samples[sample]], study.scope([sample]))) }
  views
}

fn fate_of(study: Study, row: Row) -> Fate {
  match row.placement.outcome {
    :settled(taxon) => :at(study.taxonomy.latin(taxon))
    :no_matches | :weak_matches => :unassigned
    :ruled_out => :filtered
  }
}

test "the corrected tree agrees with the model" (seed: Int) {
  model = Model(draw_case(seed, has_checklist: each(false, true)))
  study = study_of(model)
  expect study.taxonomy.size() == model.taxa().size
  for name in model.taxa() {
    expect latins(study, study.taxonomy.tree.lineage(taxon_of(study, name))) == model.lineage(name)
  }
}

test "each sequence settles, and names its exclusions, as in the model" (seed: Int) {
  model = Model(draw_case(seed, has_checklist: each(false, true)))
  study = study_of(model)
  expect study.sequences.map(it => it.name) == model.case.sequences.map(it => it.name)
  for i, sequence in model.case.sequences {
    expect fate_of(study, study.rows[i]) == model.fate(sequence)
    expect latins(study, candidates_of(study, [i])).sorted() == model.candidates([sequence])
    expect latins(study, exclusions_behind(study, [i])) == model.blamed([sequence])
    expect study.rows[i].placement.depends_on_checklist == model.needs_checklist([sequence])
    expect study.rows[i].placement.is_newcomer == model.is_newcomer(sequence)
  }
}

test "an exclusion that can't be taken back without moving a sequence is named" (seed: Int) {
  model = Model(draw_case(seed, has_checklist: each(false, true)))
  study = study_of(model)
  for i, sequence in model.case.sequences {
    blamed = latins(study, exclusions_behind(study, [i]))
    fate = model.fate(sequence)
    if model.fate_excluding(sequence, []) != fate { expect not blamed.is_empty() }
    for name in model.case.excluded {
      others = model.case.excluded.filter(other => other != name)
      if model.fate_excluding(sequence, others) != fate { expect blamed.has(name) }
    }
  }
}

test "changing the minimum score never moves a sequence to another taxon" (seed: Int) {
  case = draw_case(seed, has_checklist: each(false, true))
  studies = List.filled_by(5, min_score => study_of(Model(Case { ..case, min_score })))
  for i in 0..case.sequences.size {
    expect Set.of(studies.filter_map(study => study.rows[i].placement.outcome.taxon())).size <= 1
  }
}

test "the account of each choice of samples agrees with the model" (seed: Int) {
  model = Model(draw_case(seed, has_checklist: each(false, true)))
  study = study_of(model)
  for (chosen, scope) in views_of(model, study) {
    ledger = study.ledger(scope)
    expect [ledger.total, ledger.assigned(), ledger.unassigned(), ledger.filtered()]
      == model.balance(chosen)
    for name in model.taxa() {
      expect ledger.settled[taxon_of(study, name)] == model.reads(:at(name), chosen)
    }
  }

  for name in model.taxa() {
    expect study.traces[taxon_of(study, name)]
      == model.ending(:at(name)).sum(sequence => pasted_reads(sequence, model.case.blanks))
  }
}

test "a taxon is ruled out as in the model, and by the innermost exclusion over it" (seed: Int) {
  model = Model(draw_case(seed))
  study = study_of(model)
  for name in model.taxa() {
    taxon = taxon_of(study, name)
    innermost = model.lineage(name).last_where(step => model.case.excluded.has(step))
    expect study.is_ruled_out(taxon) == model.is_out(name, model.case.excluded)
    expect study.exclusion_over(taxon) == innermost.map(branch => taxon_of(study, branch))
  }
}

test "each taxon is expected, unexpected or neither, as in the model" (seed: Int) {
  model = Model(draw_case(seed, has_checklist: each(false, true)))
  study = study_of(model)
  for name in model.taxa() {
    presence = study.region.get(taxon_of(study, name))
    expect (presence == :expected, presence == :unexpected)
      == (model.is_expected(name), model.is_unexpected(name))
  }
}

test "a checklist changes no read's account, and moves only for an expected close match" (
  seed: Int,
) {
  checked = Model(draw_case(seed, has_checklist: true))
  plain = Model(draw_case(seed))
  (before, after) = (study_of(plain), study_of(checked))
  for i, sequence in plain.case.sequences {
    (was, now) = (before.rows[i].placement.outcome, after.rows[i].placement.outcome)
    if was == now { continue }
    expect was is :settled(_) and now is :settled(_)
    expect plain.candidates([sequence]).any(name => checked.is_expected(name))
  }
}

test "an unmarked sequence stays put whatever is taken back, with the checklist or without" (
  seed: Int,
) {
  case = draw_case(seed, has_checklist: true)
  study = study_of(Model(case))
  for subset in 0..1 << case.excluded.size {
    excluded =
      positions(case.excluded.size).filter(i => (subset >> i) & 1 == 1).map(i => case.excluded[i])
    for base in [case, draw_case(seed)] {
      later = study_of(Model(Case { ..base, excluded }))
      for i, row in study.rows {
        expect row.placement.depends_on_exclusion()
          or later.rows[i].placement.outcome == row.placement.outcome
      }
    }
  }
}

test "a match gives a possible trace if it's close before or after the checklist acts" (seed: Int) {
  model = Model(draw_case(seed, has_checklist: true))
  study = study_of(model)
  possible = possible_traces(study)
  for name in model.taxa() {
    expect possible[taxon_of(study, name)]
      == model.suspects(name).sum(sequence => pasted_reads(sequence, model.case.blanks))
  }
}
