import test_tabs { css, open_tab, wait }
import ./app
import ./steps { download, list_items, open_survey, pick, rule_out }
import ./surveys { survey_of }

with test_tabs

test "the largest ambiguities are offered first" {
  tab = open_tab("/")
  expect tab.texts(css("[aria-label='Still ambiguous'] li")) == [
    "Salmo Is it brown trout or marble trout? 24,530",
    "Cottus Is it bullhead or Siberian sculpin? 14,490",
    "Percidae Is it European perch, American perch or zander? 8,990",
    "All life Is it chub or Leuciscus cephalus? 7,470",
  ]
  tab.click("4 more in the species list")
  expect tab.count(css("tbody tr")) == 20
}

test "a taxon shows its reads, its candidates and its samples" {
  tab = open_tab("/")
  pick(tab, "Salmo")
  expect tab.is_visible("24,530 reads settled here, and 3,660 further down.")
  expect tab.texts(css("[aria-label='Close matches'] .latin"))
    == ["Salmo trutta", "Salmo marmoratus"]
  expect list_items(tab, "Sequences here") == ["ASV01 21,150", "ASV10 3,380"]
  expect list_items(tab, "Reads in each sample") == [
    "Spring head 10,750",
    "Mill pool 8,690",
    "Water meadow 3,850",
    "Town bridge 1,240 + 7 filtered",
  ]
  tab.click("Close")
  expect tab.count(css(".inspector")) == 0
}

test "a sequence shows the part that each match plays" {
  tab = open_tab("/")
  pick(tab, "Phoxinus phoxinus")
  tab.click("ASV02")
  expect list_items(tab, "Matches") == [
    "100 Phoxinus phoxinus minnow close Rule out",
    "94.1 Leuciscus leuciscus dace too far behind Rule out",
  ]
  expect tab.texts(css(".inspector .caveat")) == ["4 reads in blanks"]
}

test "the trays give a reason for each read" {
  tab = open_tab("/")
  tab.click("Unassigned, 3,105 reads")
  expect list_items(tab, "No match is good enough") == ["ASV17 1,650", "ASV26 225"]
  expect list_items(tab, "No matches") == ["ASV18 1,230"]
  tab.press_in("Filtered out, 38 reads", "enter")
  expect list_items(tab, "Fewer than 10 reads in a sample")
    == ["ASV27 9", "ASV28 9", "ASV22 8", "ASV10 7", "ASV20 5"]
}

test "the channels of a ruled-out branch are dotted" {
  tab = open_tab("/")
  rule_out(tab, "Perca")
  expect tab.count(css(".channel.dotted")) == 3 and tab.count(css(".channel.dotted.excluded")) == 3
}

test "one branch can be shown by itself" {
  tab = open_tab("/")
  pick(tab, "Aves")
  tab.click("Zoom in")
  expect tab.count(css(".station")) == 7
  tab.click("Show the whole tree")
  expect tab.count(css(".station.fork")) == 16 and tab.count(css(".station:not(.fork)")) == 26
}

test "selecting an ambiguity lights the way to its close matches" {
  tab = open_tab("/")
  pick(tab, "Percidae")
  expect tab.texts(css(".station.lit .name"))
    == ["Perca", "Perca fluviatilis", "Perca flavescens", "Sander lucioperca"]
  expect tab.count(css(".trail.dotted")) == 4
  pick(tab, "Salmo")
  tab.click("ASV10")
  expect tab.texts(css(".station.lit .name")) == ["Salmo trutta", "Salmo marmoratus"]
  tab.press("escape")
  expect tab.count(css(".trail")) == 0
}

test "the sample bars are to scale, and the blanks stand out" {
  tab = open_tab("/")
  pick(tab, "Homo sapiens")
  expect tab.texts(css(".sample-bars .trace")) == ["Field blank 412", "PCR blank 96"]
  widths = tab.bounding_boxes(css(".sample-bars .bar")).map(box => box.width)
  expect widths.map(width => (100.0 * width / widths[3]).round())
    == [4.0, 11.0, 3.0, 100.0, 14.0, 3.0]
}

test "a bead names its sequence, and opens it" {
  tab = open_tab("/")
  wait(2s)
  tab.hover("ASV03, 13,550 reads")
  wait(1s)
  expect tab.texts(css("[role=tooltip]")) == ["ASV03, 13,550 reads"]
  tab.click(css(".bead[aria-label^='ASV03']"))
  expect tab.texts(css(".inspector .summary")) == ["Settles at Cottus"]
}

test "a long list of matches says how many more there are, and the downloads have them all" {
  set_time_limit(120s)
  names = List.filled_by(230, i => "MN{i}.1")
  tab = open_survey(survey_of(names.map(name => "a,{name},100").join("\n")))
  tab.click(css("[aria-label='Still ambiguous'] button"))
  expect tab.count(css(".trail")) == 230 and tab.count(css(".trail.dotted")) == 0
  for title in ["Close matches", "Matches"] {
    shown = css("ul[aria-label='{title}'] .latin")
    expect tab.texts(shown) == names[..100]
    expect tab.texts(css(".more")) == ["and 130 more. Show the next 100"]
    tab.click("Show the next 100")
    expect tab.texts(css(".more")) == ["and 30 more. Show the next 30"]
    tab.click("Show the next 30")
    expect tab.texts(shown) == names and tab.count(css(".more")) == 0
    if title == "Close matches" { tab.click("a") }
  }

  for file in ["Species by sample (CSV)", "Every sequence (CSV)"] {
    expect download(tab, file)[1].contains(names.join(", "))
  }
}
