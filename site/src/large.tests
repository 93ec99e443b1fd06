import test_tabs { css }
import ./app
import ./input/survey { Source }
import ./steps { balance, download, field, open_saved, pick }

with test_tabs

const species_count = 2000
const sequence_count = 3000
const sample_count = 48

// Five species make a genus, four genera a family, five families an order and five orders a class.
fn lineage(species: Int) -> Text {
  "c__Class{species / 500};o__Order{species / 100};f__Family{species / 20};g__Genus{species / 5};s__Species{species}"
}

// Each sequence has 20 matches, and 100 reads in every eighth sample.
fn large_source() -> Source {
  var source = Source { counts: "id" }
  for species in 0..species_count { source.classification += "{lineage(species)}\n" }
  for sample in 0..sample_count { source.counts += ",Site{sample}" }
  for sequence in 0..sequence_count {
    for rank in 0..20 {
      source.matches += "ASV{sequence},Species{(sequence * 7 + rank) % species_count},{100.0 - F64(rank * (sequence % 4 + 1)) * 0.5}\n"
    }

    source.counts += "\nASV{sequence}"
    for sample in 0..sample_count {
      source.counts += if (sample + sequence) % 8 == 0 { ",100" } else { ",0" }
    }
  }

  source
}

test "a survey with 60,000 matches is folded to fit, and still adds up" {
  set_time_limit(240s)
  tab = open_saved(source: large_source())
  expect balance(tab) == ["1,800,000", "1,800,000", "0", "0"]
  expect tab.count(css(".station:not(.fork)")) <= 90
  expect tab.is_visible("A crowded place shows its 12 largest.")
  pick(tab, "Class1")
  tab.click("Rule out Class1")
  expect balance(tab) == ["1,800,000", "1,332,000", "0", "468,000"]

  // A folded branch shows all of its reads, and passes on the marks of those inside it.
  expect tab.texts(css(".station .count")).sum(count => count.replace(",", "").to_int() else 0)
    == 1_332_000
  expect tab.count(css("[aria-label^='Family24,'][aria-label$='depends on an exclusion']")) == 1
  expect tab.is_visible(css("[aria-label^='Family24,'] svg.dependent"))
  pick(tab, "Family24")
  tab.click("Zoom in")
  expect tab.count(css(".station:not(.fork)")) == 20

  tab.click("Edit your data")
  expect tab.count(css("textarea")) == 1 and tab.is_visible("60,000 lines")
}

// It names every other species, and 4,000 that the survey lacks.
fn national_checklist() -> Text {
  List
    .filled_by(5000, i => if i < 1000 {
      "Species{2 * i},native"
    } else {
      "Absent species{i} Linnaeus, 1758"
    })
    .join("\n")
}

test "a checklist of 5,000 names gives the number that weren't found, and all of them on request" {
  set_time_limit(240s)
  tab = open_saved(source: large_source())
  tab.add_file("national.csv", "text/csv", national_checklist().bytes)
  tab.click("Add a checklist")
  tab.drop_files(field("Names"), ["national.csv"])
  expect tab.texts(css("dialog .checklist-notes p"))
    == ["1,000 taxa found", "4,000 names not found"]
  tab.click("Apply the checklist")
  expect balance(tab) == ["1,800,000", "1,800,000", "0", "0"]
  expect tab.texts(css(".checklist-notes"))
    == ["1,000 taxa found 4,000 names not found Show the names"]

  // A folded branch passes on the marks and the flags of those inside it.
  label = "[aria-label^='Family24,'][aria-label$='depends on the checklist, not on the checklist']"
  expect tab.is_visible(css("{label} svg.dependent"))
    and tab.is_visible(css("{label} svg.newcomer"))

  tab.click("Species list")
  tab.click("Copy the species")
  copied = (tab.copied() else "").lines().map(line => Text(line))
  expect copied.size > 500
    and tab.texts(css(".species-count b")) == [(copied.size - 1).with_commas()]

  tab.click("Show the names")
  expect tab.has_text(css(".checklist-notes"), "Absent species1000 Linnaeus")
  tab.click("Copy code")
  expect tab.copied()?.lines().size == 4000
  record = download(tab, "Thresholds and decisions (text)")
  expect record.count(line => line.starts_with("Name not found")) == 4000
}
