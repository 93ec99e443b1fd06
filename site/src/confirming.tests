// The blanks are guessed from their names, so she's asked to confirm them.
import test_tabs { BrowserTab, css, open_tab, role }
import ./app
import ./focus { Tab }
import ./steps { download, field, paste_survey, table_rows }

with test_tabs

fn notice(tab: BrowserTab) -> List<Text> { tab.texts(css("[aria-label='Unconfirmed blanks'] p")) }

fn is_recorded_unconfirmed(tab: BrowserTab) -> Bool {
  download(tab, "Thresholds and decisions (text)").any(line => line.contains("unconfirmed"))
}

fn edit_counts(tab: BrowserTab, counts: Str) {
  tab.click(css(".masthead .primary"))
  tab.type(field("Read counts"), counts)
  tab.click("Settle the reads")
}

fn open_misnamed() -> BrowserTab {
  tab = open_tab("/")
  paste_survey(
    tab,
    "a,Salmo trutta,100\nb,Cottus gobio,100",
    counts: "id,River,Blankenese,NegCtrl,Field blank\na,500,700,0,0\nb,0,0,40,0",
  )
  tab
}

test "the guessed blanks are named on every tab, and the record says that they're unconfirmed" {
  tab = open_misnamed()
  for each_tab in Tab.all {
    tab.click(role(:tab, each_tab.title))
    expect notice(tab)
      == ["Taken for blank controls: Blankenese, Field blank. There are 2 other samples."]
  }

  expect is_recorded_unconfirmed(tab)
}

test "she mends the guess and confirms it, which lasts until there's a new sample" {
  tab = open_misnamed()
  tab.click("Check the samples")
  tab.click("Blankenese is a blank control")
  tab.click("NegCtrl is a blank control")
  expect notice(tab)
    == ["Taken for blank controls: NegCtrl, Field blank. There are 2 other samples."]
  tab.click("Confirm the blanks")
  expect notice(tab) == [] and not is_recorded_unconfirmed(tab)
  tab.click("Species list")
  expect table_rows(tab)
    == ["Salmo trutta Species 1,200", "Cottus gobio Only in blanks 0 40 reads in blanks"]
  tab.reload()
  expect notice(tab) == []
  edit_counts(tab, "id,River,Blankenese,NegCtrl,Field blank,Weir\na,500,700,0,0,9\nb,0,0,40,0,0")
  expect notice(tab)
    == ["Taken for blank controls: NegCtrl, Field blank. There are 3 other samples."]
}

test "the notice says so if no sample is taken for a blank" {
  tab = open_tab("/")
  paste_survey(tab, "a,Salmo trutta,100", counts: "id,NegCtrl\na,40")
  expect notice(tab) == ["No sample is taken for a blank control. There is 1 other sample."]
}

test "the example needs no confirming" {
  tab = open_tab("/")
  expect notice(tab) == [] and not is_recorded_unconfirmed(tab)
}
