// Reads in a blank that settled somewhere else, but may be from a taxon that's listed.
import test_tabs { css }
import ./app
import ./steps { balance, download, open_species_list, open_survey, pick, rule_out, table_rows }
import ./surveys { survey_of }

with test_tabs

const tied_blank = survey_of(
  "a,Salmo trutta,100\nb,Salmo trutta,100\nb,Salmo salar,100\nc,Salmo marmoratus,100",
  counts: "id,River,Blank\na,500,0\nb,0,400\nc,200,0",
)

test "a tie in a blank is a possible trace of the species that it matches, and of no other" {
  tab = open_species_list(tied_blank)
  expect table_rows(tab) == [
    "Salmo trutta Species 500 Possible trace: 400 reads in blanks, settled elsewhere",
    "Salmo marmoratus Species 200",
    "Salmo Only in blanks 0 Close matches: Salmo trutta, Salmo salar 400 reads in blanks",
  ]
  expect balance(tab) == ["700", "700", "0", "0"] and tab.texts(css(".species-count dd")) == ["2"]
}

test "a possible trace is in the taxon's details, and has its own column in the download" {
  tab = open_survey(tied_blank)
  pick(tab, "Salmo trutta")
  expect tab.texts(css(".inspector > .caveat"))
    == ["Possible trace: 400 reads in blanks, settled elsewhere"]
  lines = download(tab, "Species by sample (CSV)")
  expect lines[0].contains(",Trace in blanks,Possible trace in blanks,All samples but blanks,")
  expect lines[1..] == [
    "Salmo trutta,,Salmo > Salmo trutta,Species,Salmo trutta,,0,400,500,500,0",
    "Salmo marmoratus,,Salmo > Salmo marmoratus,Species,Salmo marmoratus,,0,0,200,200,0",
    `Salmo,,Salmo,Only in blanks,"Salmo trutta, Salmo salar",,400,0,0,0,400`,
    "Unassigned,,,,,,,,0,0,0",
    "Filtered out,,,,,,,,0,0,0",
  ]
}

test "a possible trace becomes a trace once its sequence settles there" {
  tab = open_survey(tied_blank)
  rule_out(tab, "Salmo salar")
  tab.click("Species list")
  expect table_rows(tab) == [
    "Salmo trutta Species 500 Its trace in blanks depends on excluding Salmo salar 400 reads in blanks",
    "Salmo marmoratus Species 200",
  ]
}

test "one read of a subspecies in a blank is a possible trace of its species" {
  tab = open_species_list(
    survey_of(
      "a,Canis lupus,100\nb,Canis lupus familiaris,100",
      counts: "id,River,Blank\na,500,0\nb,0,1",
      classification: "Canis;Canis lupus;Canis lupus familiaris",
    )
  )
  expect table_rows(tab) == [
    "Canis lupus Species 500 Possible trace: 1 read in blanks, settled elsewhere",
    "Canis lupus familiaris Only in blanks 0 1 read in blanks",
  ]
}
