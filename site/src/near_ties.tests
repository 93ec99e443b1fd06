// Matches that lie on both sides of the minimum score, which is 97.
import json
import test_tabs { css }
import ./app
import ./input/survey { Source }
import ./steps {
  balance, open_saved_json, open_species_list, open_survey, pick, river, rule_out, set, table_rows,
}
import ./surveys { survey_of }

with test_tabs

fn near_tie(salmon_score: Str) -> Source {
  survey_of("a,Salmo trutta,97\na,Salmo salar,{salmon_score}")
}

test "a match within the margin is close, though it's under the minimum" {
  tab = open_species_list(near_tie(each("96.9", "96")))
  expect table_rows(tab) == ["Salmo Ambiguous 500 Close matches: Salmo trutta, Salmo salar"]
}

test "a match beyond the margin is too far behind, and only a weak best match leaves it unassigned" {
  tab = open_survey(near_tie("95.9"))
  expect river(tab) == ["Salmo trutta 500"]
  pick(tab, "Salmo trutta")
  tab.click("a")
  expect tab.texts(css("[aria-label='Matches'] small")) == ["close", "too far behind"]
  set(tab, "Minimum score", "97.1")
  expect tab.texts(css("[aria-label='Matches'] small")) == ["too weak", "too weak"]
}

test "a near tie is unassigned if its best match is under the minimum" {
  tab = open_survey(near_tie("96.9"))
  set(tab, "Minimum score", "97.1")
  expect balance(tab) == ["500", "0", "500", "0"]
}

test "ruling out the weaker of a near tie names the other, and says so" {
  tab = open_survey(near_tie("96.9"))
  rule_out(tab, "Salmo salar")
  tab.click("Species list")
  expect table_rows(tab) == ["Salmo trutta Species 500 Depends on excluding Salmo salar"]
  tab.click(css("tbody button"))
  expect tab.texts(css("[aria-label='Close matches'] .struck .latin")) == ["Salmo salar"]
}

test "ruling out the only match that reaches the minimum filters the reads out" {
  tab = open_survey(near_tie("96.9"))
  rule_out(tab, "Salmo trutta")
  expect balance(tab) == ["500", "0", "0", "500"]
}

test "a near tie that an exclusion uncovers is ambiguous, and depends on it" {
  tab = open_survey(survey_of("a,Cottus gobio,100\na,Salmo trutta,97.5\na,Salmo salar,96.6"))
  expect river(tab) == ["Cottus gobio 500"]
  pick(tab, "Cottus gobio")
  tab.click(css(".lineage button", text: "Cottus"))
  tab.click("Rule out Cottus")
  tab.click("Species list")
  expect table_rows(tab) == [
    "Salmo Ambiguous 500 Close matches: Salmo trutta, Salmo salar (ruled out: Cottus gobio) Depends on excluding Cottus",
  ]
}

test "a near tie in work that was saved earlier depends on its exclusion" {
  tab = open_saved_json(
    source: json.encode(near_tie("96.9")),
    choices: `{"exclusions":{"salmo salar":{"name":"Salmo salar"}}}`,
  )
  expect tab.is_visible("Salmo trutta, 500 reads, depends on an exclusion")
}
