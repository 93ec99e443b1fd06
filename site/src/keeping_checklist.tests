// Adding, editing and removing a checklist, and what becomes of it with new data.
import test_tabs { BrowserTab, css, open_tab }
import ./app
import ./steps {
  add_checklist, cover, download, edit_table, field, last_notice, open_survey, paste_survey, pick,
  river,
}
import ./surveys { matching, salmonids, survey_of, tie }

with test_tabs

fn entry(tab: BrowserTab) -> List<Text> { tab.texts(css("li.checklist p")) }

fn preview(tab: BrowserTab) -> List<Text> { tab.texts(css("dialog .checklist-notes p")) }

test "applying, editing and removing are each one step for Undo, and say what moved" {
  tab = open_survey(matching(tie))
  add_checklist(tab)
  expect entry(tab) == ["Checklist Upper river", "Covers All life", "2 taxa found"]
  expect tab.count(css("[aria-label='Your decisions'] li")) == 1
  expect last_notice(tab)
    .starts_with("Applied the checklist. Reads moved: 500 down to Salmo trutta (by the checklist).")

  tab.click("Edit the checklist")
  expect tab.value(field("Names")) == "Salmo trutta\nCottus gobio"
  tab.type(field("Names"), "Salmo salar")
  tab.type("Title", "Estuary")
  tab.click("Apply the checklist")
  expect entry(tab) == ["Checklist Estuary", "Covers All life", "1 taxon found"]
  expect last_notice(tab).starts_with(
    "Changed the checklist. Reads moved: 500 across to Salmo salar (by the checklist)."
  )

  tab.click("Remove the checklist")
  expect entry(tab) == []
  expect last_notice(tab).starts_with("Removed the checklist. Reads moved: 500 up to Salmo.")
  for place in ["Salmo salar 500", "Salmo trutta 500", "Salmo 500"] {
    tab.click("Undo")
    expect river(tab) == [place]
  }
}

const untidy = """
  # fishes
  salmo_trutta
  Salmo trutta,native
  Oncorhynchus mykiss (Walbaum, 1792)
  Cottus gobio Linnaeus, 1758
  Salmo salr
  Thymallus thymallus
  """

test "the names that weren't found are always shown, and are looked up afresh in new data" {
  tab = open_survey(matching(tie))
  tab.add_file("fishes.csv", "text/csv", untidy.bytes)
  tab.click("Add a checklist")
  tab.drop_files(field("Names"), ["fishes.csv"])
  notes: List<Text> = ["3 taxa found", "2 names not found: Salmo salr, Thymallus thymallus"]
  expect preview(tab) == notes and river(tab) == ["Salmo 500"]
  tab.click("Apply the checklist")
  expect entry(tab)[0] == "Checklist Untitled" and entry(tab)[2..] == notes
  expect download(tab, "Thresholds and decisions (text)")
      .filter(line => line.starts_with("Name not"))
    == ["Name not found: Salmo salr", "Name not found: Thymallus thymallus"]
  pick(tab, "Salmo salar")
  expect tab.has_text(css(".presence"), "Unexpected")

  edit_table(tab, "Classification", "{salmonids}\nSalmonidae;Thymallus;Thymallus thymallus")
  expect entry(tab)[2..] == ["4 taxa found", "1 name not found: Salmo salr"]
  tab.click("Classification")
  tab.click(css(".entry .latin", text: "Thymallus thymallus"))
  expect tab.texts(css(".presence"))[0].starts_with("Expected")
}

test "a checklist with no name found, or no group, or a stray quotation mark, is refused" {
  tab = open_survey(matching(tie))
  add_checklist(tab, names: "Salmo salr")
  expect tab.texts(css("dialog .alert"))
    == ["A checklist needs at least one name that's in the tree."]
  tab.type(field("Names"), "Salmo trutta")
  tab.click("Remove: All life")
  tab.click("Apply the checklist")
  expect tab.texts(css("dialog .alert")) == ["Pick at least one group for it to cover."]
  cover(tab, "All life")
  tab.type(field("Names"), "\"Salmo trutta\nSalmo salar\"")
  tab.click("Apply the checklist")
  expect tab.texts(css("dialog .alert"))[0].starts_with("Line 1: A quotation mark")
  expect entry(tab) == [] and river(tab) == ["Salmo 500"]
}

test "a group that new data lacks covers nothing, and the checklist goes with her other decisions" {
  tab = open_survey(matching(tie))
  add_checklist(tab, group: "Salmonidae")
  expect river(tab) == ["Salmo trutta 500"]
  edit_table(tab, "Classification", "Salmo;Salmo trutta\nSalmo;Salmo salar")
  expect river(tab) == ["Salmo 500"]
  expect entry(tab).has("Salmonidae isn't in this data, so it covers nothing.")
  paste_survey(tab, survey_of("a,Salmo trutta,100"))
  expect entry(tab) == []
}

test "Escape keeps a draft, but not Cancel, and not once the checklist has changed" {
  tab = open_survey(matching(tie))
  add_checklist(tab)
  tab.click("Edit the checklist")
  tab.type("Title", "Draft")
  tab.press("escape")
  tab.click("Edit the checklist")
  expect tab.value("Title") == "Draft"
  tab.click("Cancel")
  tab.click("Edit the checklist")
  expect tab.value("Title") == "Upper river"
  tab.press("escape")
  tab.click("Undo")
  tab.click("Add a checklist")
  expect tab.value("Title") == "" and tab.value(field("Names")) == ""
}

test "only the example offers a checklist to try, which breaks its ties and finds a newcomer" {
  tab = open_tab("/")
  tab.click("Try an example checklist")
  expect preview(tab) == ["11 taxa found", "2 names not found: Gobio gobio, Rutilus rutilus"]
  tab.click("Apply the checklist")
  expect entry(tab)[..2] == ["Checklist Chalk stream fishes", "Covers Actinopterygii, Petromyzonti"]
  expect river(tab).has("Cottus gobio 14,490") and river(tab).has("Lampetra 2,370")
  expect tab.texts(css(".station:has(.newcomer) .name")) == ["Thymallus thymallus"]
  expect tab.is_visible("Try it · 2 of 4")  // The first step's tie is already broken.
  expect not open_survey(matching(tie)).is_visible("Try an example checklist")
}
