// The steps that the page tests share. The tables that they paste are in surveys.tests.
import json
import test_tabs { BrowserTab, css, open_blank_tab, open_tab, role, wait }
import ./analysis/choices { Choices }
import ./input/survey { Source }

// Returns the total, and then the assigned, unassigned and filtered reads.
pub fn balance(tab: BrowserTab) -> List<Text> { tab.texts(css(".balance :is(.total, .figure) b")) }

pub fn column(tab: BrowserTab, number: Int) -> List<Text> {
  tab.texts(css("tbody tr > :nth-child({number})"))
}

// Returns the name and the count at each place in the river that has reads.
pub fn river(tab: BrowserTab) -> List<Text> {
  (names, counts) = (tab.texts(css(".station.wet .name")), tab.texts(css(".station.wet .count")))
  List.filled_by(names.size, i => "{names[i]} {counts[i]}")
}

pub fn pick(tab: BrowserTab, latin: Str) { tab.click(css(".station [aria-label^='{latin},']")) }

pub fn list_items(tab: BrowserTab, title: Str) -> List<Text> {
  tab.texts(css("ul[aria-label='{title}'] > li"))
}

pub fn rule_out(tab: BrowserTab, latin: Str) {
  pick(tab, latin)
  tab.click("Rule out {latin}")
}

pub fn move(tab: BrowserTab, latin: Str, parent: Str) {
  pick(tab, latin)
  tab.click("Move")
  tab.type("New parent", parent)
  tab.press("enter")
}

// The newest notice is drawn first.
pub fn last_notice(tab: BrowserTab) -> Text { tab.texts(css(".toast")).first() else "" }

pub fn table_rows(tab: BrowserTab) -> List<Text> {
  tab.texts(css("tbody tr")).filter(row => not row.is_empty())
}

pub fn field(label: Str) -> Text { css("textarea[aria-label='{label}']") }

// The button is "Paste your data" on the example, and "Edit your data" on her own.
pub fn open_data_dialog(tab: BrowserTab) { tab.click(css(".masthead .primary")) }

// Leaves the dialog open on these tables.
pub fn fill_in(tab: BrowserTab, source: Source) {
  open_data_dialog(tab)
  tab.click("Clear all")
  tab.paste(field("Classification"), source.classification)
  tab.paste(field("Matches"), source.matches)
  tab.paste(field("Read counts"), source.counts)
}

// Replaces the data, and keeps none of the decisions.
pub fn paste_survey(tab: BrowserTab, source: Source) {
  fill_in(tab, source)
  tab.click("Settle the reads")
}

// Replaces one table. The decisions are kept, unless they were made on the example.
pub fn edit_table(tab: BrowserTab, title: Str, text: Str) {
  open_data_dialog(tab)
  tab.type(field(title), text)
  tab.click("Settle the reads")
}

pub fn open_survey(source: Source) -> BrowserTab {
  tab = open_tab("/")
  paste_survey(tab, source)
  tab
}

pub fn open_species_list(source: Source) -> BrowserTab {
  tab = open_survey(source)
  tab.click("Species list")
  tab
}

// Opens the page on saved work. A part that's left out was never saved.
pub fn open_saved(source: Source? = none, choices: Choices? = none) -> BrowserTab {
  open_saved_json(
    source: source.map(it => json.encode(it)),
    choices: choices.map(it => json.encode(it)),
  )
}

// This is for work that today's page wouldn't write, because it's old or damaged.
pub fn open_saved_json(source: Text? = none, choices: Text? = none) -> BrowserTab {
  tab = open_blank_tab()
  if source is some(text) { tab.store(:local, "source", text) }
  if choices is some(text) { tab.store(:local, "choices", text) }
  tab.visit("/")
  tab
}

pub fn set(tab: BrowserTab, label: Str, text: Str) {
  tab.type(label, text)
  tab.press("enter")
}

pub fn download_text(tab: BrowserTab, item: Str) -> Text {
  wait(2s)  // Chromium drops the eleventh download of a burst.
  earlier = tab.downloads().size
  tab.click("Download")
  tab.click(item)
  (tab.downloads().get(earlier) else panic("nothing was downloaded")).text()
}

pub fn download(tab: BrowserTab, item: Str) -> List<Text> {
  download_text(tab, item).lines().map(line => Text(line))
}

pub fn cover(tab: BrowserTab, group: Str) {
  tab.type("Groups that it covers", group)
  tab.click(role(:option, group))
}

// With no group, it's left to cover All life.
pub fn add_checklist(
  tab: BrowserTab,
  names: Str = "Salmo trutta\nCottus gobio",
  group: Str? = none,
) {
  tab.click("Add a checklist")
  tab.type("Title", "Upper river")
  tab.paste(field("Names"), names)
  if group is some(name) {
    tab.click("Remove: All life")
    cover(tab, name)
  }

  tab.click("Apply the checklist")
}

// Presses "Copy the species", and returns the clipboard's lines.
pub fn copy_lines(tab: BrowserTab) -> List<Text> {
  tab.set_clipboard("")
  tab.click("Copy the species")
  (tab.copied() else "").split('\n').list().map(line => Text(line))
}
