import test_tabs { css, open_tab, role, wait }
import ./steps { balance, column, river, rule_out }

with test_tabs

test "the example's reads are all accounted for" {
  tab = open_tab("/")
  expect balance(tab) == ["113,012", "109,869", "3,105", "38"]
  expect tab.texts(css(".species-count dd")) == ["11 2 also in blanks"]
  tab.type("Samples shown", "Town bridge")
  expect balance(tab) == ["24,192", "23,269", "905", "18"]
  tab.type("Samples shown", "Field blank")
  expect balance(tab) == ["437", "412", "21", "4"]
}

test "the species list has each identification, most reads first" {
  tab = open_tab("/")
  tab.click("Species list")
  expect column(tab, 1)[..4] == ["Salmo", "Phoxinus phoxinus minnow", "Cottus", "Percidae"]
  expect column(tab, 2)[..2] == ["Ambiguous", "Species"]
  expect column(tab, 3) == [
    "24,530", "19,280", "14,490", "8,990", "7,470", "6,300", "5,100", "4,880", "3,455", "3,130",
    "2,630", "2,385", "2,370", "2,010", "1,030", "665", "590", "294", "270", "0",
  ]
  expect column(tab, 4)[..2]
    == ["Close matches: Salmo trutta, Salmo marmoratus", "4 reads in blanks"]
  expect column(tab, 2).last() == "Only in blanks"
    and column(tab, 4).last() == "183 reads in blanks"
}

test "the river shows the reads where they settled" {
  tab = open_tab("/")
  tab.type("Samples shown", "Spring head")
  expect river(tab) == [
    "Salmonidae 70",
    "Salmo 10,750",
    "Salmo trutta 720",
    "Thymallus thymallus 1,290",
    "Phoxinus phoxinus 2,400",
    "Barbatula barbatula 480",
    "Cottus 7,380",
    "Lampetra 1,340",
    "Homo sapiens 120",
  ]
  expect tab.texts(css(".tray")) == ["Unassigned 550", "Filtered out 0"]
  expect tab.is_visible("Homo sapiens, 120 reads, found in blanks")
  expect tab.count(css(".bead.ambiguous")) == 6 and tab.count(css(".bead.species")) == 6
}

test "a bead is drawn at its taxon, and a channel is as wide as its reads" {
  tab = open_tab("/")
  wait(2s)
  bead = tab.bounding_box(css(".bead[aria-label='ASV01, 21,150 reads']"))
  expect bead.overlaps(tab.bounding_box(css("[aria-label^='Salmo,'] .joint")))
  expect bead.width > 2.0 * tab.bounding_box(css(".bead[aria-label='ASV22, 294 reads']")).width

  // The first channel brings all the reads, and the next has the 92,485 of the ray-finned fishes.
  widths = [1, 2].map(
    n => tab.attribute(css(".channel:nth-of-type({n})"), "stroke-width")?.to_float() else 0.0
  )
  expect widths[0] == 31.5 and (widths[1] - 1.5 - 30.0 * (92_485.0 / 109_869.0).sqrt()).abs() < 0.01
}

test "the tour does what it says, and a double click takes one step" {
  tab = open_tab("/")
  tab.double_click("Rule out marble trout")
  wait(1s)
  expect river(tab).has("Salmo trutta 25,560") and tab.is_visible("Try it · 2 of 4")
  for button in ["Rule out the black duck", "Move it into the chub", "Rule out human"] {
    tab.click(button)
    wait(1s)
  }

  expect river(tab).has("Anatidae 3,130") and river(tab).has("Squalius cephalus 7,470")
  expect balance(tab)[3] == "3,493" and tab.is_visible("Your turn")
  tab.click("Undo")
  expect tab.is_visible("Try it · 4 of 4")
}

test "a second click that comes a moment later still takes no second step of the tour" {
  tab = open_tab("/")
  tab.click(css(".tour button"))
  wait(300ms)
  tab.click(css(".tour button"))
  wait(1s)
  expect tab.is_visible("Try it · 2 of 4")
}

test "every view fits a phone" {
  tab = open_tab("/")
  tab.resize(390, 800)
  for title in ["Tree", "Species list", "Sequences", "Samples", "Classification"] {
    tab.click(role(:tab, title))
    expect not tab.overflows_horizontally(css("html"))
  }
}

test "no run of clicks and typing breaks the page" {
  set_time_limit(120s)
  open_tab("/").run_random_steps(80)
}

test "the shares, the bar and the trays agree with the counts" {
  tab = open_tab("/")
  rule_out(tab, "Cottus sibiricus")
  rule_out(tab, "Mammalia")
  wait(2s)
  expect tab.texts(css(".figure small")) == ["93.3%", "2.7%", "3.9%"]
  expect tab.texts(css(".species-count dd")) == ["9 1 only by exclusion 1 also in blanks"]

  whole = tab.bounding_box(css(".ledger-bar")).width
  thousandths =
    tab.bounding_boxes(css(".ledger-bar span")).map(box => (1000.0 * box.width / whole).round())
  expect thousandths == [933.0, 27.0, 39.0]

  for (kind, count) in [("Unassigned", 3), ("Filtered out", 8)] {
    tray = tab.bounding_box(css(".tray[aria-label^='{kind}']"))
    expect tab.bounding_boxes(css(".bead")).count(bead => bead.overlaps(tray)) == count
  }
}
