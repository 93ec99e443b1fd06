import ../example/example
import ../input/survey { read_survey }
import ./cases { draw_case }
import ./choices { Correction, Exclusion }
import ./model { Model, pasted_reads, samples }
import ./study { example_study, study_of }

test "each sample's column adds up to what was pasted" {
  study = example_study(each([], ["salmo marmoratus", "mammalia", "gallus"], ["actinopterygii"]))
  rows = csv.rows(species_csv(study), ',')
  totals = positions(7).map(column => rows[1..].sum(row => row[8 + column].to_int() else -1))
  expect totals == [113_012, 25100, 33534, 30186, 24192, 437, 279]
}

test "the methods name only the decisions that had an effect on this data" {
  var choices = Choices {}
  choices.exclusions["dodo"] = Exclusion { name: "Dodo" }
  choices.exclusions["homo"] = Exclusion { name: "Homo" }
  choices.corrections["dodo"] = Correction { name: "Dodo", parent: "aves", parent_name: "Aves" }
  choices.corrections["esox"] = Correction { name: "Esox", parent: "aves", parent_name: "Aves" }
  study = Study(read_survey(example.source()), choices)
  expect methods_text(study, choices, false).lines()[4..]
    == ["Excluded Homo: no reason given", "Moved Esox into Aves"]
}

test "the methods give a checklist's title, its groups and every name" {
  checklist = Checklist {
    title: "Upper river",
    text: "",
    names: ["salmo trutta", "Salmo salr", "Cottus gobio Linnaeus"],
    groups: Map.of(["Amphibia", "Salmonidae"], name => (name.lower_ascii(), Text(name))),
  }

  choices = Choices { checklist }
  lines = methods_text(Study(read_survey(example.source()), choices), choices, false).lines()
  expect lines[4] == "Checklist: Upper river"
    and lines[7..] == [
      "Group not in this data, so it covers nothing: Amphibia",
      "Group covered: Salmonidae",
      "Name found: Salmo trutta",
      "Name not found: Salmo salr",
      "Name found: Cottus gobio, from “Cottus gobio Linnaeus”",
    ]
}

// The model doesn't say which order close matches come in, so this puts them in its own.
fn in_order(cell: Str) -> Text {
  (rest, set_aside) = cell.replace(")", "").cut_text(" (set aside: ")
  (close, rivals) = rest.cut_text(" (ruled out: ")
  [close, rivals else "", set_aside else ""]
    .map(part => part.split_text(", ").list().sorted().join(" "))
    .join(" / ")
}

// Returns the rows of a file under its headings, with the close matches put in order.
pub fn read_back(file: Str) -> List<List<Text>> {
  var rows = csv.rows(file, ',') catch _ { panic("it's CSV") }
  column = rows.remove(0).find("Close matches") else panic("both files have it")
  for edit row in rows { row[column] = in_order(row[column]) }
  rows
}

fn if_checklist(model: Model, cell: Str) -> List<Text> {
  if model.has_checklist() { [cell] } else { [] }
}

// Returns the rows of the species file, in the order of their names.
pub fn species_in_model(model: Model) -> List<List<Text>> {
  columns = [model.field()].list() + samples.map(sample => [sample].list())
  var rows = model.species_list(model.field()).map(line => {
    cells: List<Text> = [
      line.name,
      "",
      model.lineage(line.name)[1..].join(" > "),
      line.level,
      "{line.candidates.join(" ")} / {line.rivals.join(" ")} / {line.set_aside.join(" ")}",
      line.caveat,
      "{line.in_blanks}",
      "{line.possible_trace}",
    ]
    cells
      + if_checklist(model, "{line.newcomer_reads}")
      + columns.map(chosen => "{model.reads(:at(line.name), chosen)}")
  })

  for (title, figure) in [("Unassigned", 2), ("Filtered out", 3)] {
    cells: List<Text> = [title, "", "", "", " /  / ", "", "", ""]
    rows.push(
      cells + if_checklist(model, "") + columns.map(chosen => "{model.balance(chosen)[figure]}")
    )
  }

  rows.sorted()
}

pub fn sequences_in_model(model: Model) -> List<List<Text>> {
  model.case.sequences.map(sequence => {
    (counted_as, said) = model.verdict(sequence, model.field())
    reads = pasted_reads(sequence, model.field())
    [
      sequence.name,
      counted_as,
      said,
      "{model.candidates([sequence]).join(" ")} /  / ",
      model.caveat(sequence),
      "{reads}",
      "{reads - model.kept(sequence, model.field())}",
      "{pasted_reads(sequence, model.case.blanks)}",
    ].list() + if_checklist(model, if model.is_newcomer(sequence) { "Yes" } else { "" })
  })
}

test "every cell of the species file agrees with the model" (seed: Int) {
  model = Model(draw_case(seed, has_checklist: each(false, true)))
  rows = read_back(species_csv(study_of(model)))
  expect rows.sorted() == species_in_model(model)
  for i, sample in samples {
    expect rows.sum(row => row[9 + Int(model.has_checklist()) + i].to_int() else -1)
      == model.case.sequences.sum(sequence => pasted_reads(sequence, [sample]))
  }
}

test "no listed close match of a sequence in a blank is downloaded without a warning" (seed: Int) {
  study = study_of(Model(draw_case(seed, has_checklist: each(false, true))))
  species = csv.rows(species_csv(study), ',')
  warnings = positions(species[0].size).filter(column => species[0][column].ends_with("in blanks"))
  for sequence in csv.rows(sequences_csv(study), ',')[1..] {
    (close, in_blanks) = (sequence[3].split_text(", ").list(), sequence[7])
    if in_blanks == "0" { continue }
    for row in species.filter(row => close.has(row[0])) {
      expect warnings.any(column => row[column] != "0")
    }
  }
}

test "every cell of the sequence file agrees with the model" (seed: Int) {
  model = Model(draw_case(seed, has_checklist: each(false, true)))
  expect read_back(sequences_csv(study_of(model))) == sequences_in_model(model)
}
