// What a checklist does to the page. It names Salmo trutta and Cottus gobio, and covers All life,
// unless a test says otherwise.
import test_tabs { BrowserTab, css }
import ./app
import ./input/survey { Source }
import ./steps {
  add_checklist, balance, copy_lines, download, list_items, open_survey, pick, rule_out, set,
  table_rows,
}
import ./surveys { matching, salmonids, survey_of, tie }

with test_tabs

fn open_with_checklist(matches: [Str]) -> BrowserTab {
  tab = open_survey(matching(matches))
  add_checklist(tab)
  tab
}

// Returns the label of the one place in the river that has reads.
fn place(tab: BrowserTab) -> Text? {
  tab.attribute(css(".station.wet [role='button']"), "aria-label")
}

test "a tie that the checklist breaks says so in the tree, the lists and the details" {
  tab = open_survey(matching(tie))
  expect place(tab) == "Salmo, 500 reads"
  add_checklist(tab)
  expect place(tab) == "Salmo trutta, 500 reads, depends on the checklist"
  expect tab.texts(css(".species-count dd"))
    == ["1 1 only by exclusion or the checklist 0 taxa not on the checklist"]
  tab.click("a, 500 reads, depends on the checklist")
  expect tab.texts(css("[aria-label='Matches'] small")) == ["close", "set aside by the checklist"]
  pick(tab, "Salmo trutta")
  expect list_items(tab, "Close matches")
    == ["Salmo trutta", "Salmo salar set aside by the checklist Rule out"]
  tab.click("Species list")
  expect table_rows(tab) == ["Salmo trutta Species 500 Depends on the checklist"]
  tab.click("Sequences")
  expect table_rows(tab) == ["a Assigned Salmo trutta Depends on the checklist 500"]
}

fn spreadsheets(tab: BrowserTab) -> List<Text> {
  download(tab, "Species by sample (CSV)") + download(tab, "Every sequence (CSV)")
}

test "the downloads have the checklist until it's undone, and it outlasts Redo and a reload" {
  tab = open_survey(matching(tie))
  before = spreadsheets(tab)
  add_checklist(tab)
  lines = spreadsheets(tab)
  expect lines[0].contains(",Possible trace in blanks,Not on the checklist,All samples but blanks,")
  expect lines[1..4] == [
    "Salmo trutta,,Salmonidae > Salmo > Salmo trutta,Species,Salmo trutta (set aside: Salmo salar),Depends on the checklist,0,0,0,500,500,0",
    "Unassigned,,,,,,,,,0,0,0",
    "Filtered out,,,,,,,,,0,0,0",
  ]
  expect lines[4].ends_with(",In blanks,Not on the checklist")
  expect lines[5] == "a,Assigned,Salmo trutta,Salmo trutta,Depends on the checklist,500,0,0,"
  record = download(tab, "Thresholds and decisions (text)")
  expect record.has("Checklist: Upper river")
    and record[record.size - 3..]
      == ["Group covered: All life", "Name found: Salmo trutta", "Name found: Cottus gobio"]

  tab.click("Undo")
  expect place(tab) == "Salmo, 500 reads" and spreadsheets(tab) == before
  expect not before.any(line => line.contains("checklist"))
  tab.click("Redo")
  tab.reload()
  expect place(tab) == "Salmo trutta, 500 reads, depends on the checklist"
}

test "a newcomer stays, unless an expected match is close" {
  expect place(open_with_checklist(["Oncorhynchus mykiss,100", "Salmo trutta,98.9"]))
    == "Oncorhynchus mykiss, 500 reads, not on the checklist"
  expect place(open_with_checklist(["Oncorhynchus mykiss,100", "Salmo trutta,99"]))
    == "Salmo trutta, 500 reads, depends on the checklist"
}

test "a tie among newcomers is flagged at their genus, in the lists and both spreadsheets" {
  tab = open_with_checklist(["Oncorhynchus mykiss,100", "Oncorhynchus clarkii,100"])
  expect place(tab) == "Oncorhynchus, 500 reads, not on the checklist"
  expect tab.texts(css(".species-count dd")) == ["0 1 taxon not on the checklist"]
  lines = spreadsheets(tab)
  expect lines[1].ends_with(",,0,0,500,500,500,0") and lines[5].ends_with(",,500,0,0,Yes")
}

test "a weak match to a newcomer is unassigned, with no flag" {
  tab = open_with_checklist(["Oncorhynchus mykiss,96"])
  expect balance(tab) == ["500", "0", "500", "0"] and tab.count(css(".station .newcomer")) == 0
  expect spreadsheets(tab).last() == "a,Unassigned,No match is good enough,,,500,0,0,"
}

test "a list that's narrowed to newcomers is whole again once the checklist goes" {
  tab = open_with_checklist(["Salmo trutta,100"])
  tab.click("Species list")
  tab.click("Only taxa not on the checklist")
  expect tab.is_visible("No taxon is flagged in these samples.")
  tab.click("Remove the checklist")
  expect table_rows(tab) == ["Salmo trutta Species 500"]
}

test "a checklist can move a sequence up" {
  tab = open_survey(matching(["Salmo salar,100", "Salmo trutta,99", "Cottus gobio,98.5"]))
  expect place(tab) == "Salmo, 500 reads"
  add_checklist(tab)
  expect place(tab) == "All life, 500 reads, depends on the checklist"
}

test "the minimum score is asked only before the checklist acts" {
  tab = open_with_checklist(["Salmo salar,97", "Salmo trutta,96.5"])
  expect place(tab) == "Salmo trutta, 500 reads, depends on the checklist"
  set(tab, "Minimum score", "97.1")
  expect balance(tab) == ["500", "0", "500", "0"]
}

test "a group that isn't covered is left alone" {
  (rival, label) = each(
    ("Cottus gobio,100", "Cottus, 500 reads"),
    ("Oncorhynchus mykiss,100", "All life, 500 reads, not on the checklist"),
  )
  tab = open_survey(matching(["Cottus perifretum,100", rival]))
  add_checklist(tab, group: "Salmonidae")
  expect place(tab) == label
}

test "all that's inside a listed genus is expected" {
  tab = open_survey(matching(tie))
  add_checklist(tab, names: "Salmo", group: "Salmonidae")
  expect place(tab) == "Salmo, 500 reads"
}

test "a newcomer is flagged until she moves it into a listed genus" {
  tab = open_survey(matching(["Oncorhynchus mykiss,100"]))
  add_checklist(tab, names: "Salmo", group: "Salmonidae")
  expect place(tab) == "Oncorhynchus mykiss, 500 reads, not on the checklist"
  pick(tab, "Oncorhynchus mykiss")
  tab.click("Move")
  set(tab, "New parent", "Salmo")
  expect place(tab) == "Oncorhynchus mykiss, 500 reads"
}

// Returns the species list once she has ruled out this species.
fn list_without(latin: Str, matches: [Str]) -> List<Text> {
  tab = open_with_checklist(matches)
  rule_out(tab, latin)
  tab.click("Species list")
  table_rows(tab)
}

test "her own exclusion is named where the checklist would've done the same" {
  expect list_without("Salmo salar", tie)
    == ["Salmo trutta Species 500 Depends on excluding Salmo salar"]
}

test "her own exclusion applies to an expected species, and is named" {
  expect list_without("Salmo trutta", tie)
    == ["Salmo salar Species 500 Depends on excluding Salmo trutta 500 reads not on the checklist"]
  expect list_without("Salmo trutta", tie + ["Oncorhynchus mykiss,100"]) == [
    "Salmonidae Ambiguous 500 Close matches: Salmo salar, Oncorhynchus mykiss (ruled out: Salmo trutta) Depends on excluding Salmo trutta 500 reads not on the checklist",
  ]
}

test "a newcomer from the laboratory doesn't look clean" {
  tab = open_survey(
    survey_of(
      "a,Salmo salar,100\nb,Salmo trutta,100\nb,Salmo salar,100",
      counts: "id,River,Blank\na,500,0\nb,0,400",
      classification: salmonids,
    )
  )
  add_checklist(tab)
  tab.click("Species list")
  expect table_rows(tab) == [
    "Salmo salar Species 500 500 reads not on the checklist Possible trace: 400 reads in blanks, settled elsewhere",
    "Salmo trutta Only in blanks 0 Its trace in blanks depends on the checklist 400 reads in blanks",
  ]
}

const trouts = "Salmo;Salmo trutta\nSalmo;Salmo salar\nSalmo;Salmo marmoratus"

test "a label joins what the reads and the trace depend on, and a copied line keeps them apart" {
  tab = open_survey(Source {
    classification: trouts,
    matches: "a,Salmo trutta,100\na,Salmo marmoratus,100\nb,Salmo trutta,100\nb,Salmo salar,100",
    counts: "id,River,Blank\na,50,0\nb,0,3",
  })

  rule_out(tab, "Salmo marmoratus")
  add_checklist(tab, names: "Salmo trutta")
  expect place(tab)
    == "Salmo trutta, 50 reads, depends on the checklist and on an exclusion, found in blanks"
  tab.click("Classification")
  expect tab.texts(css(".entry .dependent")) == ["depends on the checklist and on an exclusion"]
  tab.click("Species list")
  expect copy_lines(tab)[1..] == [
    "Salmo trutta: 50 reads, also in blanks. Depends on excluding Salmo marmoratus. Its trace in blanks depends on the checklist",
  ]
}

test "a tie that stays is unmarked, but gives the matches that were ruled out and set aside" {
  tab = open_survey(Source {
    classification: "{trouts}\nSalmo;Salmo obtusirostris",
    matches: "a,Salmo trutta,100\na,Salmo salar,100\na,Salmo marmoratus,100\na,Salmo obtusirostris,100",
    counts: "id,River\na,50",
  })

  rule_out(tab, "Salmo marmoratus")
  add_checklist(tab, names: "Salmo trutta\nSalmo salar")
  expect place(tab) == "Salmo, 50 reads"
  close = "Salmo trutta, Salmo salar (ruled out: Salmo marmoratus) (set aside: Salmo obtusirostris)"
  tab.click("Species list")
  expect table_rows(tab) == ["Salmo Ambiguous 50 Close matches: {close}"]
  expect download(tab, "Species by sample (CSV)")[1]
    == "Salmo,,Salmo,Ambiguous,\"{close}\",,0,0,0,50,50"
}
