import test_tabs { css, open_tab, wait }
import ./analysis/choices { Choices, Correction }
import ./app
import ./steps { balance, last_notice, move, open_saved, pick, river, rule_out }

with test_tabs

test "placing an unknown name brings reads down from the root, until it's taken back" {
  tab = open_tab("/")
  expect river(tab).has("All life 7,470")
  move(tab, "Leuciscus cephalus", "chub")
  expect last_notice(tab).starts_with(
    "Moved Leuciscus cephalus into Squalius cephalus. Reads moved: 7,470 down to Squalius cephalus."
  )
  expect river(tab).has("Squalius cephalus 7,470") and tab.texts(css(".species-count b")) == ["12"]
  expect tab.texts(css(".inspector h2")) == ["Leuciscus cephalus"] and tab.is_focused("Move")
  tab.click("Take back moving Leuciscus cephalus")
  expect river(tab).has("All life 7,470")
}

test "moving a species out of its genus lifts the reads that it shared" {
  tab = open_tab("/")
  move(tab, "Leuciscus idus", "Cypriniformes")
  expect river(tab).has("Cypriniformes 4,880") and balance(tab)[1] == "109,869"

  // Moving it home again leaves no decision behind.
  tab.press("escape")
  move(tab, "Leuciscus idus", "Leuciscus")
  expect river(tab).has("Leuciscus 4,880")
    and tab.count(css("[aria-label='Your decisions'] li")) == 0
}

test "a taxon can't be moved into its own branch" {
  tab = open_tab("/")
  pick(tab, "Salmo")
  tab.click("Move")
  tab.type("New parent", "salmo")
  expect tab.texts(css("[role=listbox] [role=option]")) == ["Salmoniformes"]
  tab.type("New parent", "trutta")
  expect tab.is_visible("No other group has that name.")
  tab.press("enter")
  expect tab.is_disabled("Undo")
}

test "a species that's moved into an excluded branch is excluded, and that's reported" {
  tab = open_tab("/")
  rule_out(tab, "Aves")
  move(tab, "Cottus sibiricus", "Aves")
  pick(tab, "Cottus gobio")
  expect tab.texts(css(".inspector > .dependent")) == ["Depends on excluding Aves"]
}

test "the outline moves a taxon by dragging, and repeats the warnings" {
  tab = open_tab("/")
  rule_out(tab, "Salmo marmoratus")
  tab.click("Classification")
  expect tab.is_visible(
    css(".entry", text: "Salmo trutta brown trout 25,560 reads depends on an exclusion")
  )
  tab.drag(css(".entry .latin", text: "Salmo salar"), css(".entry .latin", text: "Thymallus"))
  wait(1s)
  expect tab.texts(css("[aria-label='Your decisions'] li p"))
    .has("Moved Salmo salar into Thymallus")
}

fn corrected_in_outline(corrections: [(Text, Text)]) -> List<Text> {
  var choices = Choices {}
  for (name, parent) in corrections {
    choices.corrections[name] = Correction { name, parent, parent_name: parent }
  }

  tab = open_saved(choices: choices)
  tab.click("Classification")
  tab.texts(css(".entry:has(.badge:not(.warning)) .latin"))
}

test "a taxon isn't called corrected when its new group isn't in the data" {
  expect corrected_in_outline([("esox", "dodo")]) == []
}

test "the outline marks just the taxa that have moved, whatever else was asked for" {
  idle: List<(Text, Text)> =
    each([], [("dodo", "aves")], [("salmo", "salmo trutta")], [("perca", "dodo")])
  expect corrected_in_outline(idle + [("esox", "aves")]) == ["Esox"]
}
