// What the page tests share.
import test_tabs { BrowserTab, css }

// Returns the total, and then the assigned, unassigned and filtered reads.
pub fn balance(tab: BrowserTab) -> List<Text> { tab.texts(css(".balance :is(.total, .figure) b")) }

pub fn column(tab: BrowserTab, number: Int) -> List<Text> {
  tab.texts(css("tbody tr > :nth-child({number})"))
}

// Returns the name and the count at each place in the river that has reads.
pub fn river(tab: BrowserTab) -> List<Text> {
  (names, counts) = (tab.texts(css(".station.wet .name")), tab.texts(css(".station.wet .count")))
  List.filled_by(names.size, i => "{names[i]} {counts[i]}")
}

pub fn pick(tab: BrowserTab, latin: Str) { tab.click(css(".station [aria-label^='{latin},']")) }

pub fn listed(tab: BrowserTab, title: Str) -> List<Text> {
  tab.texts(css("ul[aria-label='{title}'] > li"))
}

pub fn rule_out(tab: BrowserTab, latin: Str) {
  pick(tab, latin)
  tab.click("Rule out {latin}")
}

pub fn last_notice(tab: BrowserTab) -> Text { tab.texts(css(".toast")).last() else "" }
