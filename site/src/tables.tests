import test_tabs { css, open_tab }
import ./app
import ./steps { balance, rule_out, table_rows }

with test_tabs

test "each sample has its own account" {
  tab = open_tab("/")
  rule_out(tab, "Homo sapiens")
  tab.click("Samples")
  rows = table_rows(tab)
  expect rows.size == 6
  expect rows[3..]
    == ["Town bridge 24,192 20,329 905 2,958", "Field blank 437 0 21 416", "PCR blank 279 183 0 96"]
}

test "marking a blank changes the totals and the traces" {
  tab = open_tab("/")
  tab.click("Samples")
  expect tab.is_checked("PCR blank is a blank control")
    and not tab.is_checked("Mill pool is a blank control")
  tab.click("Town bridge is a blank control")
  expect balance(tab)[0] == "88,820"
  tab.click("Tree")
  expect tab.is_visible("Lutra lutra, 230 reads, found in blanks")
}

test "the species list warns when there are no blanks" {
  tab = open_tab("/")
  tab.click("Species list")
  expect tab.count(css("main .alert")) == 0
  tab.click("Samples")
  tab.click("Field blank is a blank control")
  tab.click("PCR blank is a blank control")
  tab.click("Species list")
  expect tab.has_text(css("main .alert"), "No sample is marked as a blank")
    and balance(tab)[0] == "113,728"
}

test "each sequence says how it's counted, and why" {
  tab = open_tab("/")
  rule_out(tab, "Salmo marmoratus")
  rule_out(tab, "Homo sapiens")
  tab.click("Sequences")
  for (search, row) in [
    ("ASV10", "ASV10 Assigned Salmo trutta Depends on excluding Salmo marmoratus 3,387 7"),
    (
      "ASV09",
      "ASV09 Filtered out Every good match is ruled out Depends on excluding Homo sapiens 3,455 508",
    ),
    ("ASV18", "ASV18 Unassigned No matches 1,230 21"),
    ("ASV28", "ASV28 Filtered out Sander lucioperca 9 9"),
    ("ASV23", "ASV23 No reads Gallus gallus 0 183"),
  ] {
    tab.type("Search", search)
    tab.press("enter")
    expect table_rows(tab) == [row]
  }
}

test "the species list can be narrowed to its ambiguities, but its notes can't be hidden" {
  tab = open_tab("/")
  tab.click("Sequences")
  expect tab.is_visible("Columns")
  tab.click("Species list")
  expect not tab.is_visible("Columns")
  tab.click("Filter by Level")
  tab.click(css("label", text: "Ambiguous 8"))
  expect table_rows(tab).size == 8
}
