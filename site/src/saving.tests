import json
import random
import test_tabs { BrowserTab, css, open_tab, wait }
import ./analysis/choices { Choices, Exclusion }
import ./app
import ./example/example
import ./input/survey { Source }
import ./steps {
  balance, edit_table, field, open_data_dialog, open_saved, open_saved_json, open_survey,
  paste_survey, river, rule_out,
}
import ./surveys { pond }

with test_tabs

test "data and decisions outlast a reload" {
  tab = open_survey(pond)
  rule_out(tab, "Lissotriton helveticus")
  tab.reload()
  expect tab.is_visible("Lissotriton vulgaris, 60 reads, depends on an exclusion")
}

test "two tabs share their decisions, and neither can undo the other's" {
  (first, second) = (open_tab("/"), open_tab("/"))
  rule_out(first, "Homo sapiens")
  rule_out(second, "Lutra lutra")
  wait(1s)
  expect balance(first)[3] == "3,787" and balance(second)[3] == "3,787"
  expect first.is_disabled("Undo")
  second.click("Undo")
  wait(1s)
  expect balance(first)[3] == "3,493"
}

test "work goes on when it can't be saved, with a warning" {
  tab = open_tab("/")
  tab.set_storage_full(true)
  paste_survey(tab, pond)
  rule_out(tab, "Homo sapiens")
  expect balance(tab) == ["100", "60", "15", "25"]
  expect tab.has_text(css(".page > .alert"), "couldn't save your work")
}

test "saved data that's damaged leaves a page that still works" {
  tab = open_saved_json(
    source: `{"classification":"A;B","matches":"","counts":""}`,
    choices: `{"thresholds":{"margin":-1}}`,
  )
  expect balance(tab) == ["0", "0", "0", "0"] and river(tab) == []
  tab.click("Edit your data")
  tab.click("Fill in the example")
  tab.click("Settle the reads")
  expect balance(tab)[0] == "113,012"
}

test "data that's too large to save leaves the saved study as it was" {
  tab = open_survey(pond)
  rule_out(tab, "Lissotriton helveticus")

  tab.add_file("large.csv", "text/csv", "# {"x".repeat(6_000_000)}\nid,Weir\nASV09,77".bytes)
  tab.click("Edit your data")
  tab.click("Fill in the example")
  tab.drop_files(field("Read counts"), ["large.csv"])
  tab.click("Settle the reads")
  rule_out(tab, "Homo sapiens")
  expect tab.has_text(css(".page > .alert"), "couldn't save your work")
  tab.reload()
  expect river(tab) == ["Lissotriton vulgaris 60", "Homo sapiens 25"]
}

// There's room for a long table or a long reason, but not for both, and never for a longer table.
const taken_bytes = 5_100_000
const long_bytes = 90_000

// Her first decision is an exclusion, and each later one adds to its reason.
type Step = short_data | long_data | longer_data | decide | undo | redo

fn load_counts(tab: BrowserTab, reads: Int, padding: Int) {
  counts = "# {"x".repeat(padding)}\nid,Weir\nASV01,{reads}"
  tab.add_file("{reads}.csv", "text/csv", counts.bytes)
  open_data_dialog(tab)
  tab.click("Fill in the example")
  tab.drop_files(field("Read counts"), ["{reads}.csv"])
  tab.click("Settle the reads")
}

fn perform(tab: BrowserTab, step: Step, number: Int) {
  match step {
    :short_data => load_counts(tab, 100 + number, 0)
    :long_data => load_counts(tab, 100 + number, long_bytes)
    :longer_data => load_counts(tab, 100 + number, 2 * long_bytes)
    :decide if tab.count(css(".reason")) == 0 => rule_out(tab, "Salmo marmoratus")
    :decide => tab.paste(css(".reason"), "y".repeat(long_bytes))
    :undo => if not tab.is_disabled("Undo") { tab.click("Undo") }
    :redo => if not tab.is_disabled("Redo") { tab.click("Redo") }
  }
}

// Returns the data and the decisions that a tab shows.
fn work_in(tab: BrowserTab) -> List<Text> {
  reason = if tab.count(css(".reason")) == 0 { "" } else { tab.value(css(".reason")) }
  river(tab) + [Text("{reason.size}")]
}

// After each step, a second tab shows what a reload would bring back.
fn expect_whole_saves(steps: [Step]) {
  (tab, witness) = (open_tab("/"), open_tab("/"))
  tab.store(:local, "taken", "z".repeat(taken_bytes))
  var saved = work_in(tab)
  for number, step in steps {
    perform(tab, step, number)
    wait(1s)
    if tab.count(css(".page > .alert")) == 0 { saved = work_in(tab) }
    expect work_in(witness) == saved
  }
}

test "what's saved is always the last work that was shown with no warning" {
  set_time_limit(120s)
  var rng = random.new(each(0..5))
  expect_whole_saves(List.filled_by(10, _ => Step.all[rng.below(Step.all.size)]))
}

test "data isn't saved without its decisions" {
  set_time_limit(120s)
  expect_whole_saves([:long_data, :decide, :decide, :short_data, :undo, :redo])
}

test "saved tables that the page now refuses say what to mend" {
  source = Source { classification: "A;B", matches: "a,A,NA\na,B,100", counts: "id,Weir\na,50" }
  tab = open_saved(source: source)
  expect tab.has_text(css(".page"), "Matches, line 1: “NA” isn't a score.")
  edit_table(tab, "Matches", "a,B,100")
  expect river(tab) == ["B 50"] and tab.count(css(".page > .alert")) == 0
}

type Damage = cut_choices | cut_source | bad_classification | bad_matches | bad_counts

test "saved work that can't be read gets a warning, wherever it's damaged" {
  (damage, tenths) = (each(Damage.all), each(1, 5, 9))
  var source = example.source(), choices = Choices {}
  source.counts += "ASV99,50,0,0,0,0,0\n"
  choices.exclusions["homo"] = Exclusion { name: "Homo" }
  sound = open_saved(source: source, choices: choices)
  expect balance(sound) == ["113,062", "106,414", "3,155", "3,493"]
  expect sound.count(css(".page > .alert")) == 0
  sound.close()

  match damage {
    :cut_choices | :cut_source => {}
    :bad_classification => source.classification = with_open_quote(source.classification, tenths)
    :bad_matches => source.matches = with_open_quote(source.matches, tenths)
    :bad_counts => source.counts = with_open_quote(source.counts, tenths)
  }

  (source_json, choices_json) = (json.encode(source), json.encode(choices))
  tab = open_saved_json(
    source: if damage is :cut_source { cut_short(source_json, tenths) } else { source_json },
    choices: if damage is :cut_choices { cut_short(choices_json, tenths) } else { choices_json },
  )
  expect tab.count(css(".page > .alert")) == 1
}

fn cut_short(text: Str, tenths: Int) -> Text { text.first_bytes(text.size * tenths / 10) }

fn with_open_quote(text: Str, tenths: Int) -> Text { "{cut_short(text, tenths)}\n\"" }
