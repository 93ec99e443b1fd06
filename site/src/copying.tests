// "Copy the species". In the stream, a is a trout, b is a bullhead and c could be either Salmo.
import test_tabs { BrowserTab, css }
import ./app
import ./copier { Copier }
import ./input/survey { Source }
import ./steps {
  add_checklist, copy_lines, last_notice, move, open_species_list, open_survey, rule_out, set,
  table_rows,
}

with test_tabs

const species =
  "Salmo;Salmo trutta (brown trout)\nSalmo;Salmo salar\nCottus;Cottus gobio (bullhead)"

const hits = "a,Salmo trutta,100\nb,Cottus gobio,100\nc,Salmo trutta,100\nc,Salmo salar,100"
const reads = "a,1200,300,0\nb,40,1,0\nc,70,0,0"

const both_species: List<Text> = [
  "2 species in all samples but blanks",
  "Cottus gobio (bullhead): 40 reads",
  "Salmo trutta (brown trout): 1,500 reads",
]

// The counts are for the samples Upper, Lower and Blank.
fn stream(matches: Str = hits, counts: Str = reads, classification: Str = species) -> Source {
  Source { classification, matches, counts: "id,Upper,Lower,Blank\n{counts}" }
}

test "the species are copied, and the page says how many" {
  tab = open_species_list(stream())
  expect copy_lines(tab) == both_species
  expect last_notice(tab) == "Copied 2 species. ×"
}

test "the list covers the sample shown, and Undo passes over the copying" {
  tab = open_species_list(stream())
  tab.type("Samples shown", "Lower")
  expect copy_lines(tab) == ["1 species in Lower", "Salmo trutta (brown trout): 300 reads"]
  expect last_notice(tab) == "Copied 1 species. ×"
  set(tab, "Minimum reads", "1")
  expect copy_lines(tab) == [
    "2 species in Lower",
    "Cottus gobio (bullhead): 1 read",
    "Salmo trutta (brown trout): 300 reads",
  ]
  tab.click("Undo")
  expect tab.value("Minimum reads") == "10"
}

fn work(tab: BrowserTab) -> (List<Text?>, List<Text>, Bool) {
  (
    tab.stored_keys(:local).map(key => tab.stored(:local, key)),
    table_rows(tab),
    tab.is_enabled("Redo"),
  )
}

test "copying leaves what's saved, the table and Redo as they were" {
  tab = open_species_list(stream())
  set(tab, "Minimum reads", "1")
  tab.click("Undo")
  before = work(tab)
  expect copy_lines(tab) == both_species and work(tab) == before
  tab.click("Redo")
  expect tab.value("Minimum reads") == "1"
}

test "traces are noted, and a species that's only in a blank is copied only from that blank" {
  tab = open_species_list(
    stream(
      matches: "{hits}\nd,Salmo salar,100",
      counts: "a,1200,300,0\nb,40,1,3\nc,70,0,5\nd,0,0,20",
    )
  )
  expect copy_lines(tab) == [
    "2 species in all samples but blanks",
    "Cottus gobio (bullhead): 40 reads, also in blanks",
    "Salmo trutta (brown trout): 1,500 reads, possibly in blanks",
  ]
  tab.type("Samples shown", "Blank")
  expect tab.texts(css(".species-count b")) == ["1"]
  expect copy_lines(tab) == ["1 species in Blank", "Salmo salar: 20 reads, also in blanks"]
}

test "a synonym has a line until it's moved into its species" {
  tab = open_species_list(stream(matches: "{hits}\ne,Salmo fario,100", counts: "{reads}\ne,25,0,2"))
  expect copy_lines(tab) == [
    "3 species in all samples but blanks",
    "Cottus gobio (bullhead): 40 reads",
    "Salmo fario: 25 reads, also in blanks",
    "Salmo trutta (brown trout): 1,500 reads",
  ]
  tab.click("Tree")
  move(tab, "Salmo fario", "Salmo trutta")
  tab.click("Species list")
  expect copy_lines(tab) == [
    "2 species in all samples but blanks",
    "Cottus gobio (bullhead): 40 reads",
    "Salmo trutta (brown trout): 1,525 reads, also in blanks",
  ]
}

test "the table's pages, sorting, search and filter make no difference" {
  more = List.filled_by(30, i => "Species{i.zero_pad(2)}")
  tab = open_species_list(
    stream(
      matches: hits + more.map(name => "\n{name},{name},100").join(""),
      counts: reads + more.map(name => "\n{name},50,0,0").join(""),
      classification: species + more.map(name => "\nOthers;s__{name}").join(""),
    )
  )
  whole = [Text("32 species in all samples but blanks")].list()
    + both_species[1..]
    + more.map(name => "{name}: 50 reads")
  expect copy_lines(tab) == whole and last_notice(tab) == "Copied 32 species. ×"
  tab.click("Next page")
  expect table_rows(tab).size == 8 and copy_lines(tab) == whole
  tab.click(css("th button", text: "Reads"))
  expect table_rows(tab)[0].starts_with("Cottus gobio") and copy_lines(tab) == whole
  set(tab, "Search", "trout")
  expect table_rows(tab).size == 1 and copy_lines(tab) == whole
  set(tab, "Search", "")
  tab.click("Filter by Level")
  tab.click(css("label", text: "Ambiguous 1"))
  tab.press("escape")
  expect table_rows(tab).size == 1 and copy_lines(tab) == whole
}

test "with no species named, the button is disabled" {
  tab = open_species_list(
    stream(matches: "c,Salmo trutta,100\nc,Salmo salar,100", counts: "c,70,0,0")
  )
  expect table_rows(tab).size == 1 and tab.is_disabled("Copy the species")
}

type Refusing {}

Refusing is Copier {
  fn write(self, _text: Str) -> Copier.write { :refused }
}

test "the page says so if the browser refuses" with Copier = Refusing {} {
  tab = open_species_list(stream())
  tab.click("Copy the species")
  expect last_notice(tab) == "The list couldn't be copied, since the browser refused. ×"
  expect not tab.has_text(css("body"), "Copied")
}

test "a line that depends on an exclusion says so, and no other does" {
  tab = open_species_list(stream())
  tab.click("Tree")
  rule_out(tab, "Salmo salar")
  tab.click("Species list")
  expect copy_lines(tab)[1..] == [
    "Cottus gobio (bullhead): 40 reads",
    "Salmo trutta (brown trout): 1,570 reads. 70 of its 1,570 reads depend on excluding Salmo salar",
  ]
}

test "so does one that depends on the checklist, even with the table narrowed to newcomers" {
  tab = open_species_list(stream())
  add_checklist(tab, names: "Salmo trutta")
  tab.click("Only taxa not on the checklist")
  expect table_rows(tab).size == 1
  expect copy_lines(tab)[1..] == [
    "Cottus gobio (bullhead): 40 reads",
    "Salmo trutta (brown trout): 1,570 reads. 70 of its 1,570 reads depend on the checklist",
  ]
}

test "a species with no row of its own is possibly in blanks if a tie there matches it" {
  (matches, note) = each(("b,Canis lupus,100\n", ", possibly in blanks"), ("", ""))
  tab = open_species_list(
    stream(
      matches: "a,Canis lupus familiaris,100\n{matches}b,Canis aureus,100",
      counts: "a,900,0,0\nb,0,0,1",
      classification: "Canis;Canis lupus;Canis lupus familiaris\nCanis;Canis aureus",
    )
  )
  expect copy_lines(tab)[1..] == ["Canis lupus: 900 reads{note}"]
  expect table_rows(tab)[0] == "Canis lupus familiaris Species 900"
  expect table_rows(tab).size == 2 and not tab.texts(css("tbody .latin")).has("Canis lupus")
}

test "so is one that has only a synonym's reads, once that's moved into it" {
  tab = open_species_list(
    stream(
      matches: "a,Salmo fario,100\nb,Salmo trutta,100\nb,Salmo salar,100",
      counts: "a,25,0,0\nb,0,0,500",
      classification: "Salmo;Salmo trutta\nSalmo;Salmo salar",
    )
  )
  expect copy_lines(tab)[1..] == ["Salmo fario: 25 reads"]
  tab.click("Tree")
  move(tab, "Salmo fario", "Salmo trutta")
  tab.click("Species list")
  expect copy_lines(tab)[1..] == ["Salmo trutta: 25 reads, possibly in blanks"]
}

// Each subspecies of the wolf is tied with another dog.
const canids = Source {
  classification: """
    Canis;Canis lupus;Canis lupus familiaris
    Canis;Canis lupus;Canis lupus dingo
    Canis;Canis aureus
    Canis;Canis latrans
    """,
  matches: """
    a,Canis lupus familiaris,100
    a,Canis aureus,100
    b,Canis lupus dingo,100
    b,Canis latrans,100
    """,
  counts: "id,River\na,70\nb,30",
}

test "a species names all its subspecies' exclusions, in the order that she made them" {
  (first, second) = each(("Canis latrans", "Canis aureus"), ("Canis aureus", "Canis latrans"))
  tab = open_survey(canids)
  rule_out(tab, first)
  rule_out(tab, second)
  tab.click("Species list")
  expect copy_lines(tab)[1..] == ["Canis lupus: 100 reads. Depends on excluding {first}, {second}"]
}

test "a species depends on both if one subspecies needs an exclusion and another the checklist" {
  tab = open_survey(canids)
  rule_out(tab, "Canis aureus")
  add_checklist(tab, names: "Canis lupus")
  tab.click("Species list")
  expect table_rows(tab) == [
    "Canis lupus familiaris Species 70 Depends on excluding Canis aureus",
    "Canis lupus dingo Species 30 Depends on the checklist",
  ]
  expect copy_lines(tab)[1..]
    == ["Canis lupus: 100 reads. Depends on the checklist and on excluding Canis aureus"]
}
