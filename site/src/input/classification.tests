// Returns a line for each taxon, with its rank, its common name and its parent.
fn outline(text: Str) -> List<Text> {
  read_classification(text)
    .map((_, entry) => "{entry.name.latin}|{entry.name.rank}|{entry.name.common}|{entry.parent}")
}

test "lineages share the names that they have in common" {
  expect outline("Salmo;Salmo trutta (brown trout)\r\n\r\nsalmo; Salmo_salar;\r\n")
    == ["Salmo|||", "Salmo trutta|species|brown trout|salmo", "Salmo salar|species||salmo"]
}

test "ranks come from a header, and other columns are passed over" {
  expect outline(
    "\u{feff}ID\tFamily\tGenus\tSpecies\nA1\tEsocidae\tEsox\tlucius\nA2\tEsocidae\tNA\tEsox sp."
  )
    == [
      "Esocidae|family||",
      "Esox|genus||esocidae",
      "Esox lucius|species||esox",
      "Esox sp.|||esocidae",
    ]
}

test "ranks come from prefixes, and an empty or a repeated one is skipped" {
  expect outline("# From QIIME\np__Actino; c__Actino; o__; g__Rothia; s__aeria")
    == ["Actino|phylum||", "Rothia|genus||actino", "Rothia aeria|species||rothia"]
}

test "a lineage may begin at any level" {
  expect outline("Salmo,Salmo salar\nSalmonidae,Salmo")
    == ["Salmo|||salmonidae", "Salmo salar|species||salmo", "Salmonidae|||"]
}

test "a name with two parents is refused, with both lines" {
  expect read_classification("Sulidae;Morus\n# The mulberry\n\nMoraceae;Morus") fails Problem {
    line: 4,
    message: "Morus is in Moraceae here, but in Sulidae on line 1. A name can have only one place.",
  }
}

test "other mistakes are refused at their line" {
  expect read_classification(" \n") fails Problem { line: 1, .. }
  expect read_classification("A;B\nB;A") fails Problem {
    line: 2,
    message: "This puts A inside itself.",
  }

  expect read_classification("A;B;A") fails Problem { line: 1, .. }
  expect read_classification("genus;species\nEsox;Esox lucius;more") fails Problem { line: 2, .. }
  expect read_classification("id1\tA;B") fails Problem { line: 1, .. }
  expect read_classification("A;B\nA;\"C") fails Problem { line: 2, .. }
}

test "any text is read or refused, and every lineage reaches the root" (text: Text) {
  entries = read_classification(text) catch _ { return }
  expect entries.all((key, _) => descends_from(entries, key, root_key))
}
