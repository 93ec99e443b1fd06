import ../input/survey { Source, read_survey }
import ./cases { draw_case }
import ./choices { Choices, Exclusion }
import ./model { Model, samples }
import ./study { study_of }

fn lines_of(study: Study, sample: Size? = none) -> List<Text> {
  shown: List<Size> = if sample is some(one) { [one] } else { study.field_samples() }
  short_list(study, Report(study, study.scope(shown)), sample).lines().map(line => Text(line))
}

// Each name has a sequence of its own, with 50 reads.
fn study_of_each(names: [Str], sample: Str = "Weir") -> Study {
  var source = Source { counts: "id,{sample}" }
  for i, name in names {
    source.classification += "Life,{name}\n"
    source.matches += "a{i},{name},100\n"
    source.counts += "\na{i},50"
  }

  Study(read_survey(source) catch _ { panic("it's valid") }, Choices {})
}

test "the list for each choice of samples agrees with the model" (seed: Int) {
  model = Model(draw_case(seed, has_checklist: each(false, true)))
  study = study_of(model)
  expect lines_of(study) == model.copied_lines(model.field(), "all samples but blanks")
  for i, sample in samples {
    expect lines_of(study, sample: i) == model.copied_lines([sample], sample)
  }
}

// Few drawn species hold other names, and most have a trace that outranks a possible one. So here
// the names at one depth are all species, and the blank has just one sequence, with a wide tie.
test "so does the list of species whose reads are mostly in their subspecies" (seed: Int) {
  var case = draw_case(seed, has_checklist: each(false, true))
  (drawn, depth) = (Model(case), each(2, 3))
  case.species = case.pasted.keys().filter(name => drawn.lineage(name).size == depth)
  case.blanks = ["Blank"]
  for edit sequence in case.sequences { sequence.reads = [9, 0, 0, 0] }
  case.sequences[0].reads = [0, 0, 0, 1]
  for edit hit in case.sequences[0].hits { hit.score = 4 }

  model = Model(case)
  expect lines_of(study_of(model)) == model.copied_lines(model.field(), "all samples but blanks")
}

test "the order is that of the Latin names, whatever their case and accents" {
  study = study_of_each([
    "s__Isolepis setacea (club-rush)",
    "s__Isoëtes lacustris (quillwort)",
    "s__ISOPERLA grammatica",
    "s__abramis brama (zope)",
  ])
  expect lines_of(study)[1..] == [
    "abramis brama (zope): 50 reads",
    "Isoëtes lacustris (quillwort): 50 reads",
    "Isolepis setacea (club-rush): 50 reads",
    "ISOPERLA grammatica: 50 reads",
  ]
}

test "a line break in a name doesn't make another line" {
  study = study_of_each(["\"Salmo trutta (brown\ntrout)\""], sample: "\"Upper\nweir\"")
  expect lines_of(study, sample: 0)
    == ["1 species in Upper weir", "Salmo trutta (brown trout): 50 reads"]
}

fn wolves(matches: Str, counts: Str, choices: Choices = Choices {}) -> Study {
  classification = """
    Canis;Canis lupus (wolf);Canis lupus familiaris (dog)
    Canis;Canis lupus (wolf);Canis lupus dingo (dingo)
    Canis;Canis aureus
    """
  source = Source { classification, matches, counts: "id,River,Blank\n{counts}" }
  Study(read_survey(source) catch _ { panic("it's valid") }, choices)
}

test "a species with no row of its own has its subspecies' reads, under its own names" {
  study = wolves("a,Canis lupus familiaris,100\nb,Canis lupus dingo,100", "a,900,0\nb,100,0")
  expect lines_of(study)
    == ["1 species in all samples but blanks", "Canis lupus (wolf): 1,000 reads"]
}

test "a row that's only in blanks gives its species a trace, which outranks a possible one" {
  study = wolves("a,Canis lupus,100\nb,Canis lupus dingo,100", "a,900,0\nb,0,1")
  expect lines_of(study)[1..] == ["Canis lupus (wolf): 900 reads, also in blanks"]
}

test "a subspecies' possible trace is its species'" {
  study = wolves(
    "a,Canis lupus familiaris,100\nb,Canis lupus familiaris,100\nb,Canis aureus,100",
    "a,900,0\nb,0,1",
  )
  expect lines_of(study)[1..] == ["Canis lupus (wolf): 900 reads, possibly in blanks"]
}

// Only sequence a is sure to be a wolf. The rest are tied with the jackal, which is ruled out.
fn line_without_jackal(counts: Str) -> Text {
  var choices = Choices {}
  choices.exclusions["canis aureus"] = Exclusion { name: "Canis aureus" }
  matches = """
    a,Canis lupus,100
    b,Canis lupus familiaris,100
    b,Canis aureus,100
    c,Canis lupus dingo,100
    c,Canis aureus,100
    """
  lines_of(wolves(matches, counts, choices: choices))[1]
}

test "a line says so if any of its rows depends on an exclusion, and names it once" {
  expect line_without_jackal("a,900,0\nb,0,0\nc,0,0") == "Canis lupus (wolf): 900 reads"
  expect line_without_jackal("a,0,0\nb,70,0\nc,30,0")
    == "Canis lupus (wolf): 100 reads. Depends on excluding Canis aureus"
  expect line_without_jackal("a,900,0\nb,70,0\nc,30,0")
    == "Canis lupus (wolf): 1,000 reads. 100 of its 1,000 reads depend on excluding Canis aureus"
  expect line_without_jackal("a,900,0\nb,0,0\nc,0,2")
    == "Canis lupus (wolf): 900 reads, also in blanks. Its trace in blanks depends on excluding Canis aureus"
}
