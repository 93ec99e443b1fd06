// What the page tests share.
import test_tabs { BrowserTab, css, role, wait }

// Returns the total, and then the assigned, unassigned and filtered reads.
pub fn balance(tab: BrowserTab) -> List<Text> { tab.texts(css(".balance :is(.total, .figure) b")) }

pub fn column(tab: BrowserTab, number: Int) -> List<Text> {
  tab.texts(css("tbody tr > :nth-child({number})"))
}

// Returns the name and the count at each place in the river that has reads.
pub fn river(tab: BrowserTab) -> List<Text> {
  (names, counts) = (tab.texts(css(".station.wet .name")), tab.texts(css(".station.wet .count")))
  List.filled_by(names.size, i => "{names[i]} {counts[i]}")
}

pub fn pick(tab: BrowserTab, latin: Str) { tab.click(css(".station [aria-label^='{latin},']")) }

pub fn listed(tab: BrowserTab, title: Str) -> List<Text> {
  tab.texts(css("ul[aria-label='{title}'] > li"))
}

pub fn rule_out(tab: BrowserTab, latin: Str) {
  pick(tab, latin)
  tab.click("Rule out {latin}")
}

pub fn move(tab: BrowserTab, latin: Str, parent: Str) {
  pick(tab, latin)
  tab.click("Move")
  tab.type("New parent", parent)
  tab.press("enter")
}

// The newest notice is drawn first.
pub fn last_notice(tab: BrowserTab) -> Text { tab.texts(css(".toast")).first() else "" }

pub fn table_rows(tab: BrowserTab) -> List<Text> {
  tab.texts(css("tbody tr")).filter(row => not row.is_empty())
}

pub fn field(label: Str) -> Text { css("textarea[aria-label='{label}']") }

// Fills the open dialog with a pond that has 100 reads. Of those, 60 could be either newt.
pub fn paste_pond(tab: BrowserTab) {
  tab.click("Clear all")
  tab.paste(
    field("Classification"),
    "g__Lissotriton; s__vulgaris\ng__Lissotriton; s__helveticus\ng__Homo; s__sapiens",
  )
  tab.paste(
    field("Matches"),
    "n1\tLissotriton_vulgaris\t100\nn1\tLissotriton_helveticus\t99.5\nh1\tHomo_sapiens\t100\nn9\tHomo_sapiens\t99",
  )
  tab.paste(field("Read counts"), "id\tPond\tNEG\nn1\t60\t0\nh1\t25\t3\nx1\t15\t0")
}

pub const fish =
  "Salmo;Salmo trutta\nSalmo;Salmo salar\nSalmo;Salmo marmoratus\nCottus;Cottus gobio"

pub const one_sequence = "id,River,Blank\na,500,0"

// Replaces the data, and keeps none of the decisions.
pub fn paste_survey(
  tab: BrowserTab,
  matches: Str,
  counts: Str = one_sequence,
  classification: Str = fish,
) {
  tab.click(css(".masthead .primary"))
  tab.click("Clear all")
  tab.paste(field("Classification"), classification)
  tab.paste(field("Matches"), matches)
  tab.paste(field("Read counts"), counts)
  tab.click("Settle the reads")
}

pub fn set(tab: BrowserTab, label: Str, text: Str) {
  tab.type(label, text)
  tab.press("enter")
}

pub fn download(tab: BrowserTab, item: Str) -> List<Text> {
  wait(2s)  // Chromium drops the eleventh download of a burst.
  earlier = tab.downloads().size
  tab.click("Download")
  tab.click(item)
  file = tab.downloads().get(earlier) else panic("nothing was downloaded")
  file.text().lines().map(line => Text(line))
}

pub const salmonids = """
  Salmonidae;Salmo;Salmo trutta
  Salmonidae;Salmo;Salmo salar
  Salmonidae;Oncorhynchus;Oncorhynchus mykiss
  Salmonidae;Oncorhynchus;Oncorhynchus clarkii
  Cottidae;Cottus;Cottus gobio
  Cottidae;Cottus;Cottus perifretum
  """

pub fn cover(tab: BrowserTab, group: Str) {
  tab.type("Groups that it covers", group)
  tab.click(role(:option, group))
}

// With no group, it's left to cover All life.
pub fn add_checklist(
  tab: BrowserTab,
  names: Str = "Salmo trutta\nCottus gobio",
  group: Str? = none,
) {
  tab.click("Add a checklist")
  tab.type("Title", "Upper river")
  tab.paste(field("Names"), names)
  if group is some(name) {
    tab.click("Remove: All life")
    cover(tab, name)
  }

  tab.click("Apply the checklist")
}

// Presses "Copy the species", and returns the clipboard's lines.
pub fn copy_lines(tab: BrowserTab) -> List<Text> {
  tab.set_clipboard("")
  tab.click("Copy the species")
  (tab.copied() else "").split('\n').list().map(line => Text(line))
}
