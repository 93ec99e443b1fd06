import test_tabs { css, open_tab }
import ./steps { balance, column }

with test_tabs

test "the example's reads are all accounted for" {
  tab = open_tab("/")
  expect balance(tab) == ["113,012", "109,869", "3,105", "38"]
  expect tab.texts(css(".species-count dd")) == ["11 2 also in blanks"]
  tab.type("Samples shown", "Town bridge")
  expect balance(tab) == ["24,192", "23,269", "905", "18"]
  tab.type("Samples shown", "Field blank")
  expect balance(tab) == ["437", "412", "21", "4"]
}

test "the species list has each identification, most reads first" {
  tab = open_tab("/")
  expect column(tab, 1)[..4] == ["Salmo", "Phoxinus phoxinus minnow", "Cottus", "Percidae"]
  expect column(tab, 2)[..2] == ["Ambiguous", "Species"]
  expect column(tab, 3) == [
    "24,530", "19,280", "14,490", "8,990", "7,470", "6,300", "5,100", "4,880", "3,455", "3,130",
    "2,630", "2,385", "2,370", "2,010", "1,030", "665", "590", "294", "270", "0",
  ]
  expect column(tab, 4)[..2]
    == ["Close matches: Salmo trutta, Salmo marmoratus", "4 reads in blanks"]
  expect column(tab, 2).last() == "Only in blanks"
    and column(tab, 4).last() == "183 reads in blanks"
}
