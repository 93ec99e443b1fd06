import test_tabs { BrowserTab, css, open_tab, role }
import ./app
import ./steps { balance, column, last_notice, list_items, pick, river, rule_out, set }

with test_tabs

test "ruling out a species moves reads down, and every view of them says why" {
  tab = open_tab("/")
  pick(tab, "Salmo")
  tab.click("Rule out Salmo marmoratus")
  expect last_notice(tab).starts_with(
    "Ruled out Salmo marmoratus. Reads moved: 24,530 down to Salmo trutta (by exclusion)."
  )
  expect river(tab).has("Salmo trutta 25,560") and not river(tab).has("Salmo 24,530")
  expect balance(tab) == ["113,012", "109,869", "3,105", "38"]
  expect tab.count(css(".station .dependent")) == 1 and tab.count(css(".bead.by-exclusion")) == 2

  caveat = "24,530 of its 25,560 reads depend on excluding Salmo marmoratus"
  tab.click("Salmo trutta, 25,560 reads, depends on an exclusion")
  expect tab.is_visible(caveat)
  expect list_items(tab, "Sequences here") == [
    "ASV01 Depends on excluding Salmo marmoratus 21,150",
    "ASV10 Depends on excluding Salmo marmoratus 3,380",
    "ASV19 1,030",
  ]
  tab.click("ASV01")
  expect tab.is_visible(
    "Depends on excluding Salmo marmoratus. If its match to Salmo marmoratus were allowed, it would settle at Salmo."
  )
  tab.click("Species list")
  expect column(tab, 4)[0] == caveat
}

test "ruling out the best match moves reads up" {
  tab = open_tab("/")
  rule_out(tab, "Anas rubripes")
  expect tab.is_visible("Anatidae, 3,130 reads, depends on an exclusion")
  expect tab.is_visible("Anas rubripes, 0 reads, ruled out")
  expect tab.texts(css(".species-count b")) == ["10"]
}

test "a genus and a species each have their scissors and their flask in plain sight" {
  tab = open_tab("/")
  rule_out(tab, "Sander lucioperca")
  rule_out(tab, "Salmo marmoratus")
  tab.click(role(:tab, "Samples"))
  tab.click("Mill pool is a blank control")
  tab.click("Tree")
  station = ".station [aria-label^='{each("Perca", "Salmo trutta")},']"
  parts = ["svg.dependent", "svg.trace", ".name", ".count"].map(
    part => tab.bounding_box(css("{station} {part}"))
  )
  for i, mark in parts[..2] {
    expect mark.width > 5.0 and mark.height > 5.0
    expect mark.overlaps(tab.bounding_box(css(".banks")))
    expect not parts[i + 1..].any(other => other.overlaps(mark))
  }
}

test "reads in a sample that isn't shown still say what they depend on" {
  tab = open_tab("/")
  rule_out(tab, "Anas rubripes")
  pick(tab, "Anatidae")
  expect tab.texts(css(".inspector > .dependent")) == ["Depends on excluding Anas rubripes"]
  tab.type("Samples shown", "Spring head")
  expect tab.is_visible("0 reads settled here.")
  expect list_items(tab, "Reads in each sample")
    == ["Mill pool 1,480", "Water meadow 760", "Town bridge 890"]
  expect tab.texts(css(".inspector > .dependent"))
    == ["Some of these reads depend on excluding Anas rubripes"]
}

test "an ambiguity that depends on an exclusion says so among the questions" {
  tab = open_tab("/")
  rule_out(tab, "Sander lucioperca")
  tab.press("escape")
  expect tab.texts(css("[aria-label='Still ambiguous'] li"))[2]
    == "Perca Is it European perch or American perch? 8,990 of its 9,580 reads depend on excluding Sander lucioperca 9,580"
}

test "a branch's reads are filtered out and not lost, and any of its species can bring it back" {
  tab = open_tab("/")
  rule_out(tab, "Mammalia")
  expect balance(tab) == ["113,012", "105,455", "3,105", "4,452"]
  pick(tab, "Lutra lutra")
  expect tab.is_visible("You have ruled out all of Mammalia.")
  tab.click("Allow Mammalia")
  expect balance(tab) == ["113,012", "109,869", "3,105", "38"]
}

test "undo and redo step through decisions, and a typed reason is one step" {
  tab = open_tab("/")
  expect tab.is_disabled("Undo")
  rule_out(tab, "Homo sapiens")
  reason = "Reason for ruling out Homo sapiens"
  tab.type(reason, "Lab")
  tab.type(reason, "Lab staff")
  tab.click("Take back ruling out Homo sapiens")
  tab.click("Undo")
  expect tab.value(reason) == "Lab staff"
  tab.click("Undo")
  expect tab.value(reason) == "" and balance(tab)[3] == "3,493"
  tab.press("control+z")
  expect balance(tab)[3] == "38" and tab.is_disabled("Undo")
  tab.click("Redo")
  expect balance(tab)[3] == "3,493"
}

test "a wider margin lifts reads, and a narrower one sinks them" {
  tab = open_tab("/")
  set(tab, "Close if within", "1.8")
  expect river(tab).has("Salmo 28,190") and river(tab).has("Anatidae 3,130")
  tab.type("Close if within slider", "0.5")
  expect river(tab).has("Cottus gobio 14,490") and tab.value("Close if within") == "0.5"
}

test "the minimums move reads between the tree and the trays" {
  tab = open_tab("/")
  set(tab, "Minimum score", "96.4")
  expect balance(tab) == ["113,012", "110,094", "2,880", "38"]
  set(tab, "Minimum reads", "8")
  expect balance(tab) == ["113,012", "110,111", "2,880", "21"]
  tab.click("Undo")
  expect tab.value("Minimum reads") == "10" and tab.value("Minimum score") == "96.4"
}

test "a threshold that isn't a number is turned down" {
  tab = open_tab("/")
  set(tab, "Minimum reads", each("", "-1", "2.5", "lots", "1000001"))
  expect tab.value("Minimum reads") == "10" and tab.is_disabled("Undo")
  expect last_notice(tab).starts_with("“Minimum reads” needs a whole number")
}

test "a double click makes one decision" {
  tab = open_tab("/")
  pick(tab, "Lutra lutra")
  tab.double_click("Rule out Lutra lutra")
  expect tab.is_visible("Lutra lutra, 0 reads, ruled out")
}

test "a candidate that's ruled out stays in sight, though no reads moved" {
  tab = open_tab("/")
  pick(tab, "Percidae")
  tab.click("Rule out Perca flavescens")
  expect tab.texts(css("[aria-label='Close matches'] .struck .latin")) == ["Perca flavescens"]
  expect tab.is_visible("Percidae, 8,990 reads") and tab.is_visible("Allow Perca flavescens")
  tab.click("Species list")
  expect column(tab, 4)[3]
    == "Close matches: Perca fluviatilis, Sander lucioperca (ruled out: Perca flavescens)"
}

// Drags the margin's slider through some places, and returns the value that it ends on.
fn pull(tab: BrowserTab, places: [F64]) -> Text {
  tab.point_at("Close if within slider", places[0], 10.0)
  tab.pointer_down()
  for x in places[1..] { tab.point_at("Close if within slider", x, 10.0) }
  tab.pointer_up()
  tab.value("Close if within")
}

test "each pull of a slider is one step for undo" {
  tab = open_tab("/")
  expect tab.bounding_box("Close if within slider").width > 180.0
  first = pull(tab, [60.0, 80.0, 100.0])
  expect pull(tab, [140.0, 160.0, 180.0]) != first and first != "1"
  tab.click("Undo")
  expect tab.value("Close if within") == first
  tab.click("Undo")
  expect tab.value("Close if within") == "1"
}
