// Reads back each view of a drawn survey, and compares it with the model. The marks of rule 3 are
// compared exactly, so one that's missing fails, and so does one that shouldn't be there.
import test_tabs { BrowserTab, css, role }
import ./analysis/cases { few_cases, model_of }
import ./analysis/downloads { read_back, sequences_in_model, species_in_model }
import ./analysis/model { Model, Sampled, SpeciesRow, in_brief, pasted_reads, samples, top }
import ./app
import ./steps { balance, download_text, list_items, open_saved, pick, table_rows }

with test_tabs

fn open_case(model: Model) -> BrowserTab {
  open_saved(source: model.case.source(), choices: model.choices())
}

// Runs a check on all the samples but blanks, and then on each sample by itself.
fn in_each_sample(tab: BrowserTab, model: Model, check: fn([Text])) {
  check(model.field())
  for sample in samples {
    tab.type("Samples shown", sample)
    check([sample])
  }
}

fn reads(count: Int) -> Text { count.with_noun("read", "reads") }

fn joined(parts: [Text]) -> Text { parts.filter(part => not part.is_empty()).join(" ") }

fn said_if(condition: Bool, text: Str) -> Text {
  if condition { text } else { "" }
}

fn present(text: Str) -> List<Text> {
  if text.is_empty() { [] } else { [text] }
}

fn expect_station(tab: BrowserTab, model: Model, line: SpeciesRow) {
  (is_marked, has_trace) = (line.caveat != "", line.in_blanks > 0)
  station = ".station [aria-label^='{line.name},']"
  remarks = said_if(is_marked, ", {in_brief([line.caveat])}")
    + said_if(has_trace, ", found in blanks")
    + said_if(line.newcomer_reads > 0, ", not on the checklist")
  expect tab.attribute(css(station), "aria-label") == "{line.name}, {reads(line.reads)}{remarks}"
  expect tab.texts(css("{station} .count")) == present(said_if(line.reads > 0, "{line.reads}"))
  expect tab.is_visible(css("{station} svg.dependent")) == is_marked
  expect tab.is_visible(css("{station} svg.trace")) == has_trace
  expect tab.is_visible(css("{station} svg.newcomer")) == (line.newcomer_reads > 0)
}

fn expect_bead(tab: BrowserTab, model: Model, sequence: Sampled, chosen: [Text]) {
  kept = model.kept(sequence, chosen)
  bead = ".bead[aria-label^='{sequence.name},']"
  is_marked = kept > 0 and model.caveat(sequence) != ""
  label = "{sequence.name}, {reads(kept)}, {in_brief([model.caveat(sequence)])}"
  expect tab.count(css("{bead}.by-exclusion[aria-label='{label}']")) == Int(is_marked)
  expect tab.count(css("{bead}.by-exclusion")) == Int(is_marked)
  expect tab.count(css(bead)) == Int(kept > 0) + Int(pasted_reads(sequence, chosen) > kept)
}

test "the balance and the river agree with the model" {
  model = model_of(each(few_cases))
  tab = open_case(model)
  in_each_sample(tab, model, chosen => {
    figures = model.balance(chosen)
    expect balance(tab) == figures.map(figure => "{figure}")
    expect tab.texts(css(".tray")) == ["Unassigned {figures[2]}", "Filtered out {figures[3]}"]
    (found, dependent, in_blanks) = model.species_counts(chosen)
    lines = model.species_list(chosen)
    newcomers = lines.count(line => line.newcomer_reads > 0).with_noun("taxon", "taxa")
    means = "exclusion{said_if(model.has_checklist(), " or the checklist")}"
    expect tab.texts(css(".species-count dd > *"))
      == present("{found}")
        + present(said_if(dependent > 0, "{dependent} only by {means}"))
        + present(said_if(in_blanks > 0, "{in_blanks} also in blanks"))
        + present(said_if(model.has_checklist(), "{newcomers} not on the checklist"))

    for line in lines { expect_station(tab, model, line) }
    expect tab.count(css(".station.wet")) == lines.count(line => line.reads > 0)
    expect tab.count(css(".station svg.dependent")) == lines.count(line => line.caveat != "")
    for sequence in model.case.sequences { expect_bead(tab, model, sequence, chosen) }
  })
}

// Returns the warnings that go beside an identification.
fn warnings(line: SpeciesRow) -> List<Text> {
  present(line.caveat)
    + present(said_if(line.in_blanks > 0, "{reads(line.in_blanks)} in blanks"))
    + present(said_if(line.newcomer_reads > 0, "{reads(line.newcomer_reads)} not on the checklist"))
}

// The species list and a taxon's details have its possible trace too.
fn all_warnings(line: SpeciesRow) -> List<Text> {
  possible = "Possible trace: {reads(line.possible_trace)} in blanks, settled elsewhere"
  warnings(line) + present(said_if(line.possible_trace > 0, possible))
}

// Returns the warnings in the row or the item of a list that has this name.
fn warnings_in(tab: BrowserTab, rows: Str, name: Str) -> List<Text> {
  position = tab.texts(css("{rows} .latin")).find(name) else panic("{name} isn't listed")
  tab.texts(
    css("{rows}:nth-of-type({position + 1}) :is(.dependent, .trace, .newcomer, .possible-trace)")
  )
}

test "the species list and the questions agree with the model" {
  model = model_of(each(few_cases))
  tab = open_case(model)
  tab.click("Species list")
  in_each_sample(tab, model, chosen => {
    lines = model.species_list(chosen)
    rows = "tbody tr:has(.latin)"
    expect tab.texts(css("{rows} .latin")).sorted() == lines.map(line => line.name)
    for line in lines {
      expect table_rows(tab)
        .any(row => "{row} ".starts_with("{line.name} {line.level} {line.reads} "))
      expect warnings_in(tab, rows, line.name) == all_warnings(line)
    }

    expect tab.is_visible("Only taxa not on the checklist") == model.has_checklist()
    if model.has_checklist() {
      tab.click("Only taxa not on the checklist")
      expect tab.texts(css("{rows} .latin")).sorted()
        == lines.filter(line => line.newcomer_reads > 0).map(line => line.name)
      tab.click("Only taxa not on the checklist")
    }

    questions = "[aria-label='Still ambiguous'] li"
    asked = tab.texts(css("{questions} .latin"))
    expect asked.size == min(4, lines.count(line => line.level == "Ambiguous"))
    for line in lines.filter(line => asked.has(line.name)) {
      expect warnings_in(tab, questions, line.name) == warnings(line)
    }
  })
}

test "the copied species agree with the model" {
  model = model_of(each(few_cases))
  tab = open_case(model)
  tab.click("Species list")
  in_each_sample(tab, model, chosen => {
    sample = tab.value("Samples shown")
    lines = model.copied_lines(chosen, if sample == "" { "all samples but blanks" } else { sample })
    expect tab.texts(css(".species-count b")) == ["{lines.size - 1}"]
    expect tab.is_disabled("Copy the species") == (lines.size == 1)
    if lines.size > 1 {
      tab.click("Copy the species")
      expect tab.copied() == lines.join("\n")
    }
  })
}

test "the tables of sequences and samples agree with the model" {
  model = model_of(each(few_cases))
  tab = open_case(model)
  tab.click("Sequences")
  in_each_sample(tab, model, chosen => {
    expect table_rows(tab).sorted() == model.case.sequences.map(sequence => {
      (counted_as, said) = model.verdict(sequence, chosen)
      total = pasted_reads(sequence, chosen)
      too_few = total - model.kept(sequence, chosen)
      in_blanks = pasted_reads(sequence, model.case.blanks)
      joined([
        "{sequence.name} {counted_as} {said}",
        model.caveat(sequence),
        "{total}",
        said_if(too_few > 0, "{too_few}"),
        said_if(in_blanks > 0, "{in_blanks}"),
      ])
    })
  })

  tab.click(role(:tab, "Samples"))
  expect table_rows(tab)
    == samples.map(sample => "{sample} {model.balance([sample]).map(it => "{it}").join(" ")}")
}

test "the outline agrees with the model" {
  model = model_of(each(few_cases))
  tab = open_case(model)
  tab.click("Classification")
  in_each_sample(tab, model, chosen => {
    lines = model.species_list(chosen).filter(line => line.name != top)
    expect tab.texts(css(".entry:has(.dependent) .latin")).sorted()
      == lines.filter(line => line.caveat != "").map(line => line.name)
    expect tab.texts(css(".entry .dependent")).sorted()
      == lines.filter(line => line.caveat != "").map(line => in_brief([line.caveat])).sorted()
    expect tab.texts(css(".entry:has(.trace) .latin")).sorted()
      == lines.filter(line => line.in_blanks > 0).map(line => line.name)
    expect tab.texts(css(".entry:has(.newcomer) .latin")).sorted()
      == lines.filter(line => line.newcomer_reads > 0).map(line => line.name)
    expect tab.texts(css(".entry .reads")).sorted()
      == lines.filter(line => line.reads > 0).map(line => reads(line.reads)).sorted()
  })
}

fn sequence_lines(model: Model, sequences: [Sampled], chosen: [Text]) -> List<Text> {
  sequences
    .filter(it => model.kept(it, chosen) > 0)
    .map(it => joined([it.name, model.caveat(it), "{model.kept(it, chosen)}"]))
}

fn presence_in(model: Model, name: Str) -> Text {
  if model.is_expected(name) { return "Expected" }
  if model.is_unexpected(name) { return "Unexpected" }
  said_if(model.has_checklist(), "Neither expected nor unexpected")
}

test "the inspector agrees with the model about each taxon that has a sequence" {
  model = model_of(each(few_cases))
  tab = open_case(model)
  in_each_sample(
    tab,
    model,
    chosen => for name in model.taxa() {
      here = model.ending(:at(name))
      if here.is_empty() { continue }
      pick(tab, name)
      expect tab.texts(css(".presence")).map(text => Text(text.cut(':').0))
        == present(presence_in(model, name))
      uncounted = here.filter(it => model.kept(it, chosen) == 0 and pasted_reads(it, samples) > 0)
      grounds = model.grounds(uncounted)
      expect tab.texts(css(".inspector > .caveat"))
        == (model.species_row(name, chosen).map(all_warnings) else [])
          + present(said_if(grounds != "", "Some of these reads depend on {grounds}"))
      expect list_items(tab, "Sequences here").sorted() == sequence_lines(model, here, chosen)
    },
  )
}

test "the inspector agrees with the model about each sequence, and about those ruled out" {
  model = model_of(each(few_cases))
  tab = open_case(model)
  tab.click(css(".tray[aria-label^='Filtered out']"))
  expect list_items(tab, "Every good match is ruled out").sorted()
    == sequence_lines(model, model.ending(:filtered), model.field())
  tab.click("Sequences")
  for sequence in model.case.sequences {
    tab.click(css("tbody button", text: sequence.name))
    expect tab.texts(css(".inspector > .dependent")).map(text => Text(text.cut('.').0))
      == present(model.caveat(sequence))
    expect tab.is_visible(css(".inspector > .newcomer")) == model.is_newcomer(sequence)
    expect tab.texts(css("[aria-label='Matches'] li:has(.set_aside-match) .latin")).sorted()
      == model.set_aside(sequence)
  }
}

test "the downloads agree with the model, whichever sample is shown" {
  model = model_of(each(few_cases))
  tab = open_case(model)
  tab.type("Samples shown", "Pool")
  expect read_back(download_text(tab, "Species by sample (CSV)")).sorted()
    == species_in_model(model)
  expect read_back(download_text(tab, "Every sequence (CSV)")) == sequences_in_model(model)
}
