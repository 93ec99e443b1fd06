// The second half of a double click, when the first has closed what it was made in.
import test_tabs { BrowserTab, css, open_tab, role, wait }
import ./app
import ./steps { balance, field }

with test_tabs

// Leaves the data dialog open on a survey of 110 reads, which names two species.
fn paste_salmon(tab: BrowserTab) {
  tab.click("Paste your data")
  tab.click("Clear all")
  tab.paste(field("Classification"), "Salmo;Salmo trutta\nSalmo;Salmo salar")
  tab.paste(field("Matches"), "a,Salmo trutta,100\na,Salmo salar,98.5\nb,Salmo salar,97.5")
  tab.paste(field("Read counts"), "id,R,Blank\na,50,0\nb,60,0")
}

fn thresholds(tab: BrowserTab) -> List<Text> {
  ["Close if within", "Minimum score", "Minimum reads"].map(label => tab.value(label))
}

test "a double click that closes the data dialog changes no threshold, and a later click does" {
  set_time_limit(120s)
  (width, height) = each((1440, 900), (1440, 790), (1536, 730))
  tab = open_tab("/")
  tab.resize(width, height)
  paste_salmon(tab)
  tab.double_click("Settle the reads")
  expect thresholds(tab) == ["1", "97", "10"] and balance(tab) == ["110", "110", "0", "0"]
  expect tab.texts(css(".species-count b")) == ["2"]

  tab.click("Edit your data")
  tab.double_click("Cancel")
  expect thresholds(tab) == ["1", "97", "10"] and balance(tab) == ["110", "110", "0", "0"]
  expect tab.texts(css(".species-count b")) == ["2"] and tab.count(role(:dialog)) == 0

  tab.click("Minimum reads slider")
  expect thresholds(tab) == ["1", "97", "100"]
}
