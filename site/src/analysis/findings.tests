import ../input/survey { Source, read_survey }
import ./cases { draw_case }
import ./choices { Choices, Exclusion }
import ./model { Model, SpeciesRow }
import ./study { example_study, latins, study_of, taxon_of, views_of }

pub fn report_of(study: Study) -> Report { Report(study, study.scope(study.field_samples())) }

fn finding_at(study: Study, key: Str) -> Finding? {
  report_of(study).findings.get(try study.taxonomy.find(key))
}

test "an ambiguous finding lists what it could be" {
  study = example_study()
  percidae = finding_at(study, "percidae") else panic("it's found")
  expect percidae.reads == 8990 and percidae.is_ambiguous()
  expect study.taxonomy.list_names(percidae.candidates)
    == "Perca fluviatilis, Perca flavescens, Sander lucioperca"
}

test "a trace is reported though it's under the minimum, and so is one that's only in a blank" {
  study = example_study()
  expect finding_at(study, "phoxinus phoxinus")?.blank_reads == 4
  expect finding_at(study, "gallus gallus") is some(chicken)
    and chicken.status() == "Only in blanks"
  expect finding_at(study, "sander lucioperca") is none
}

test "a finding says how much of it depends on an exclusion" {
  study = example_study(["salmo marmoratus", "cottus sibiricus", "gallus gallus"])
  said = ["salmo trutta", "cottus gobio", "salmo salar"].map(
    key => finding_at(study, key)?.dependence(study) else "missing"
  )
  expect said == [
    "24,530 of its 25,560 reads depend on excluding Salmo marmoratus",
    "Depends on excluding Cottus sibiricus",
    "",
  ]
}

test "the findings hold every assigned read" {
  report = report_of(example_study(["anas rubripes", "lampetra"]))
  expect report.ranked().sum(finding => finding.reads) == report.ledger.assigned()
  expect report.within[0] == report.ledger.assigned()
}

test "a trace that an exclusion brought to a species says so, though the species doesn't need it" {
  survey = read_survey(Source {
    classification: "Salmo;Salmo trutta\nSalmo;Salmo salar",
    matches: "sure,Salmo trutta,100\ntied,Salmo trutta,100\ntied,Salmo salar,100",
    counts: "id,River,Blank\nsure,50,0\ntied,0,2",
  })

  var choices = Choices {}
  choices.exclusions["salmo salar"] = Exclusion { name: "Salmo salar" }
  study = Study(survey, choices)
  expect finding_at(study, "salmo trutta")?.dependence(study)
    == "Its trace in blanks depends on excluding Salmo salar"
}

test "a long list of candidates is cut short, and one that was never close isn't among those ruled out" {
  study = example_study(["leuciscus leuciscus"])
  expect finding_at(study, "percidae")?.describe_candidates(study, most: 2)
    == "Perca fluviatilis, Perca flavescens and 1 more"
  expect finding_at(study, "")?.describe_candidates(study)
    == "Squalius cephalus, Leuciscus cephalus"
}

test "a finding is marked by any of its sequences, and not only by its first" {
  survey = read_survey(Source {
    classification: "Salmo;Salmo trutta\nSalmo;Salmo salar",
    matches: "sure,Salmo trutta,100\ntied,Salmo trutta,100\ntied,Salmo salar,100",
    counts: "id,River\nsure,50\ntied,20",
  })

  var choices = Choices {}
  choices.exclusions["salmo salar"] = Exclusion { name: "Salmo salar" }
  study = Study(survey, choices)
  expect finding_at(study, "salmo trutta")?.dependence(study)
    == "20 of its 70 reads depend on excluding Salmo salar"
}

fn as_row(study: Study, finding: Finding) -> SpeciesRow {
  SpeciesRow {
    name: study.taxonomy.latin(finding.taxon),
    level: finding.status(),
    reads: finding.reads,
    in_blanks: finding.blank_reads,
    possible_trace: finding.possible_trace,
    newcomer_reads: finding.newcomer_reads,
    candidates: latins(study, finding.candidates).sorted(),
    rivals: latins(study, finding.excluded_candidates).sorted(),
    set_aside: latins(study, finding.set_aside_candidates).sorted(),
    caveat: finding.dependence(study),
  }
}

test "the findings for each choice of samples agree with the model" (seed: Int) {
  model = Model(draw_case(seed, has_checklist: each(false, true)))
  study = study_of(model)
  for (chosen, scope) in views_of(model, study) {
    report = Report(study, scope)
    rows = report.ranked().map(finding => as_row(study, finding))
    expect rows.sorted_by(line => line.name) == model.species_list(chosen)

    expect report.count_newcomers()
      == model.species_list(chosen).count(line => line.newcomer_reads > 0)
    for name in model.taxa() {
      inside = model.taxa().filter(other => model.lineage(other).has(name))
      expect report.within[taxon_of(study, name)]
        == inside.sum(other => model.reads(:at(other), chosen))
    }
  }
}

fn levels_of(classification: Str, names: [Text]) -> List<Text> {
  matches = names.map(name => "a,{name},100").join("\n")
  study =
    Study(read_survey(Source { classification, matches, counts: "id,Weir\na,50" }), Choices {})
  report_of(study)
    .ranked()
    .map(finding => "{study.taxonomy.latin(finding.taxon)}: {finding.status()}")
}

test "a tie is ambiguous, though a group above it has a name like a species'" {
  expect levels_of("Bony fishes;Salmo;Salmo trutta\nBony fishes;Salmo;Salmo salar", [
    "Salmo trutta", "Salmo salar",
  ]) == ["Salmo: Ambiguous"]
}

test "a name that says its species is unknown isn't reported as a species" {
  expect levels_of("genus,species\nSalmo,sp", ["Salmo sp"]) == ["Salmo sp: Ambiguous"]
  expect levels_of("Salmo;Salmo_unclassified", ["Salmo_unclassified"])
    == ["Salmo unclassified: Ambiguous"]
}
