// Which names the page counts and copies as species.
import test_tabs { BrowserTab, css }
import ./app
import ./input/survey { Source }
import ./steps {
  balance, column, copy_lines, download, last_notice, move, open_species_list, open_survey,
  table_rows,
}

with test_tabs

// Each name is the only match of a sequence, which has 50 reads.
fn matching_each(classification: Str, names: [Text]) -> Source {
  Source {
    classification,
    matches: List.filled_by(names.size, i => "q{i},{names[i]},100").join("\n"),
    counts: "id,River\n" + List.filled_by(names.size, i => "q{i},50").join("\n"),
  }
}

fn species_named(tab: BrowserTab) -> List<Text> { tab.texts(css(".species-count b")) }

const sculpins: List<Text> = [
  "Cottus gobio", "Cottus sp. 1", "Cottus sp2", "Cottus sp. BOLD:AAB1234", "Cottus cf. gobio",
  "Cottus environmental sample", "Cottus uncultured",
]

test "a placeholder keeps its reads, and is ambiguous" {
  (header, genus, prefix) =
    each(("genus;species\n", "Cottus", ""), ("", "g__Cottus", "s__"), ("", "Cottus", ""))
  names = sculpins + [Text("No hit")]
  tab = open_species_list(
    matching_each(header + sculpins.map(name => "{genus};{prefix}{name}").join("\n"), names)
  )
  levels = [Text("Species")].list() + List.filled(7, Text("Ambiguous"))
  expect balance(tab) == ["400", "400", "0", "0"] and species_named(tab) == ["1"]
  expect column(tab, 1) == names and column(tab, 2) == levels
  expect copy_lines(tab) == ["1 species in all samples but blanks", "Cottus gobio: 50 reads"]
  expect download(tab, "Species by sample (CSV)")[1..9].map(row => Text(row.split(',').list()[3]))
    == levels
}

test "part of a word doesn't make a placeholder, and nor does a common name" {
  tab = open_species_list(
    matching_each(
      "Gambusia;Gambusia affinis\nNotropis;Notropis nubilus\nSalmo;Salmo trutta (unknown origin)",
      ["Gambusia affinis", "Notropis nubilus", "Salmo trutta"],
    )
  )
  expect species_named(tab) == ["3"]
    and copy_lines(tab)[1..] == [
      "Gambusia affinis: 50 reads",
      "Notropis nubilus: 50 reads",
      "Salmo trutta (unknown origin): 50 reads",
    ]
}

test "the species in a complex count on their own, and a tie between them is ambiguous" {
  tab = open_species_list(Source {
    classification: "Lampetra;Lampetra complex;Lampetra planeri\nLampetra;Lampetra complex;Lampetra fluviatilis",
    matches: "a,Lampetra planeri,100\nb,Lampetra fluviatilis,100\nc,Lampetra planeri,100\nc,Lampetra fluviatilis,100",
    counts: "id,River\na,100\nb,101\nc,50",
  })

  expect species_named(tab) == ["2"]
    and copy_lines(tab) == [
      "2 species in all samples but blanks",
      "Lampetra fluviatilis: 101 reads",
      "Lampetra planeri: 100 reads",
    ]
  expect table_rows(tab)[2]
    == "Lampetra complex Ambiguous 50 Close matches: Lampetra planeri, Lampetra fluviatilis"
}

test "a species still holds its synonyms, and a clade that's inside it" {
  tab = open_species_list(
    matching_each("Salmo;Salmo trutta;Salmo fario\nSalmo;Salmo trutta;Salmo trutta clade A", [
      "Salmo trutta",
      "Salmo fario",
      "Salmo trutta clade A",
    ])
  )
  expect copy_lines(tab) == ["1 species in all samples but blanks", "Salmo trutta: 150 reads"]
}

test "a move never makes a placeholder a species, but one that's moved into a species belongs to it" {
  (moved, parent, level, reads) = each(
    ("Cottus gobio", "Cottus sp. 1", "Ambiguous", 50),
    ("Cottus sp. 1", "Cottus gobio", "Species", 70),
  )
  tab = open_survey(Source {
    classification: "Cottus;Cottus gobio\nCottus;Cottus sp. 1",
    matches: "a,Cottus gobio,100\nb,Cottus sp. 1,100",
    counts: "id,River\na,50\nb,20",
  })

  move(tab, moved, parent)
  expect last_notice(tab).starts_with("Moved {moved} into {parent}.")
  tab.click("Species list")
  expect column(tab, 1) == ["Cottus gobio", "Cottus sp. 1"] and column(tab, 2) == ["Species", level]
  expect copy_lines(tab)[1..] == ["Cottus gobio: {reads} reads"]
}

test "an epithet is joined to a complex that's given as its genus, and is then no species" {
  tab = open_species_list(Source {
    classification: "g__Lampetra complex;s__planeri",
    matches: "a,Lampetra complex planeri,100\nb,Lampetra planeri,100",
    counts: "id,River\na,50\nb,20",
  })

  expect table_rows(tab) == [
    "Lampetra complex planeri Ambiguous 50 Close matches: Lampetra complex planeri",
    "Lampetra planeri Species 20",
  ]
  expect tab.texts(css("[aria-label='Loose ends'] .latin")) == ["Lampetra planeri"]
  expect copy_lines(tab)[1..] == ["Lampetra planeri: 20 reads"]
}

test "a species that's written in full is found there" {
  tab = open_species_list(Source {
    classification: "g__Lampetra complex;s__Lampetra planeri",
    matches: "b,Lampetra planeri,100",
    counts: "id,River\nb,20",
  })

  expect copy_lines(tab)[1..] == ["Lampetra planeri: 20 reads"] and not tab.is_visible("Loose ends")
}
