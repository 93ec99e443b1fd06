// Returns a line for each taxon, with its rank, its common name and its parent.
fn outline(text: Str) -> List<Text> {
  read_classification(text)
    .map((_, entry) => "{entry.name.latin}|{entry.name.rank}|{entry.name.common}|{entry.parent}")
}

test "lineages share the names that they have in common" {
  expect outline("Salmo;Salmo trutta (brown trout)\r\n\r\nsalmo; Salmo_salar;\r\n")
    == ["Salmo|||", "Salmo trutta|species|brown trout|salmo", "Salmo salar|species||salmo"]
}

test "ranks come from a header, and other columns are passed over" {
  expect outline(
    "\u{feff}ID\tFamily\tGenus\tSpecies\nA1\tEsocidae\tEsox\tlucius\nA2\tEsocidae\tNA\tEsox sp."
  )
    == [
      "Esocidae|family||",
      "Esox|genus||esocidae",
      "Esox lucius|species||esox",
      "Esox sp.|||esocidae",
    ]
}

test "ranks come from prefixes, and an empty or a repeated one is skipped" {
  expect outline("# From QIIME\np__Actino; c__Actino; o__; g__Rothia; s__aeria")
    == ["Actino|phylum||", "Rothia|genus||actino", "Rothia aeria|species||rothia"]
}

test "a lineage may begin at any level" {
  expect outline("Salmo,Salmo salar\nSalmonidae,Salmo")
    == ["Salmo|||salmonidae", "Salmo salar|species||salmo", "Salmonidae|||"]
}

test "a name with two parents is refused, with both lines" {
  expect read_classification("Sulidae;Morus\n# The mulberry\n\nMoraceae;Morus") fails Problem {
    line: 4,
    message: "Morus is in Moraceae here, but in Sulidae on line 1. A name can have only one place.",
  }
}

test "other mistakes are refused at their line" {
  expect read_classification(" \n") fails Problem { line: 1, .. }
  expect read_classification("A;B\nB;A") fails Problem {
    line: 2,
    message: "This puts A inside itself.",
  }

  expect read_classification("A;B;A") fails Problem { line: 1, .. }
  expect read_classification("genus;species\nEsox;Esox lucius;more") fails Problem { line: 2, .. }
  expect read_classification("id1\tA;B") fails Problem { line: 1, .. }
  expect read_classification("A;B\nA;\"C") fails Problem { line: 2, .. }
}

test "any text is read or refused, and every lineage reaches the root" (text: Text) {
  entries = read_classification(text) catch _ { return }
  expect entries.all((key, _) => descends_from(entries, key, root_key))
}

type Style = plain | prefixed | columns | epithets

// Writes lineages that each have a class, a genus and the second word of a species' name.
fn written(lineages: [(Text, Text, Text)], style: Style) -> Text {
  lines = lineages.map(((class, genus, epithet)) => match style {
    :plain | :columns => "{class};{genus};{genus} {epithet}"
    :prefixed => "c__{class};g__{genus};s__{genus}_{epithet}"
    :epithets => "c__{class};g__{genus};s__{epithet}"
  })

  "{if style == :columns { "class;genus;species\n" } else { "" }}{lines.join("\n")}"
}

fn species_in(text: Str) -> List<Text> {
  read_classification(text)
    .values()
    .filter(entry => entry.name.rank == "species")
    .map(entry => entry.name.latin)
}

test "however a classification is written, its species are just the real ones" {
  class = each("Teleostei", "Bony fishes", "Ray-finned fishes", "Incertae sedis")
  unknown = each("sp", "sp.", "spp", "spp.", "SP.", "indet", "unclassified", "unidentified")
  text = written(
    [
      (class, "Salmo", "trutta"),
      (class, "Salmo", unknown),
      (class, "Esox", unknown),
      (class, "Esox", "lucius"),
    ],
    each(Style.all),
  )

  // A group may be the last name on another line, before or after its own.
  before = if text.starts_with("class") { text } else { "Animalia;{class}\n{text}" }
  for whole in [text, before, "{text}\n{class}"] {
    expect species_in(whole) == ["Salmo trutta", "Esox lucius"]
  }
}

test "a species with no rank may hold its subspecies, or its synonyms if it's in its genus" {
  expect species_in("Salmo trutta;Salmo trutta fario") == ["Salmo trutta"]
  expect species_in("Squalius;Squalius cephalus;Leuciscus cephalus")
    == ["Squalius cephalus", "Leuciscus cephalus"]
  expect species_in("Bony fishes;Esox lucius\nEsox;Uncultured eukaryote") == ["Esox lucius"]
}

// The owner's words, written out again so that one which the code loses is noticed.
pub const owners_words: List<Text> = [
  "sp", "spp", "cf", "aff", "indet", "incertae", "uncultured", "unclassified", "unidentified",
  "unknown", "environmental", "no", "complex", "group", "clade", "agg",
]

// In each of these shapes, * stands for a word.
const shapes: List<Text> = [
  "Salmo *", "Salmo *.", "Salmo *2", "Salmo *. 1", "Salmo *. trutta", "Salmo trutta *", "* salmo",
  "Salmo_*_A", "Salmo trutta-*", "Salmo (*.) trutta", "Salmo\u{a0}*", "*",
]

// Returns the species in a genus that has a salmon and this name, in each way of giving ranks.
fn species_beside_salmon(name: Str) -> List<List<Text>> {
  [
    "Salmo;Salmo salar\nSalmo;{name}",
    "g__Salmo;s__Salmo salar\ng__Salmo;s__{name}",
    "genus;species\nSalmo;Salmo salar\nSalmo;{name}",
  ].map(text => species_in(text))
}

test "a name is never a species if it has one of the words, wherever and however it's written" {
  for word in owners_words {
    for spelled in [word, word.upper_ascii(), word[..1].upper_ascii() + word[1..]] {
      for shape in shapes {
        for found in species_beside_salmon(shape.replace("*", spelled)) {
          expect found == ["Salmo salar"]
        }
      }
    }
  }
}

test "it's still a species if the word is part of a longer one, or is in its common name" {
  word = each(owners_words)
  for found in species_beside_salmon("Salmo {word}ax ({word})") {
    expect found == ["Salmo salar", "Salmo {word}ax"]
  }

  for accented in ["{word}ë", "é{word}", "{word}e\u{308}"] {
    expect species_in("s__Salmo {accented}").size == 1
  }
}

test "the words rename no taxon, since matches and saved decisions find it by its name" {
  expect read_classification("g__Salmo;s__sp2\ng__Salmo;s__cf.\ng__Salmo;s__aff\ng__Salmo;s__sp.")
      .keys()
    == ["salmo", "sp2", "cf.", "salmo aff", "salmo sp."]
  expect read_classification("g__Esox cf;s__lucius\ng__uncultured;s__bacterium").keys()
    == ["esox cf", "esox cf lucius", "uncultured", "bacterium"]
  expect read_classification("g__Esox;complex;s__lucius\ng__Esox;s__agg.").keys()
    == ["esox", "complex", "esox lucius", "agg."]
}

fn rank_of(key: Str, classification: Str) -> Text {
  read_classification(classification)[key].name.rank
}

test "a name has the first rank that it's written with and may have" {
  expect rank_of("salmo", "Salmo\ng__Salmo\nf__Salmo") == "genus"
  expect rank_of("salmo trutta", "g__Salmo trutta\ns__Salmo trutta") == "genus"
  expect rank_of("salmo complex", "s__Salmo complex\ng__Salmo complex") == "genus"
}

test "a name that fills a missing rank has none, even once its genus is put in front" {
  expect rank_of("unknown family", "f__Unknown family") == ""
  expect rank_of("salmo uncultured", "genus;subgenus\nSalmo;uncultured") == ""
  expect rank_of("salmo cf.", "genus;subgenus\nSalmo;Salmo cf.") == "subgenus"
}

test "in the subspecies column, only a “Genus epithet” directly under a complex is a species" {
  for (species, subspecies, rank) in [
    ("Esox complex", "Esox lucius", "species"),
    ("Esox complex", "Esox lucius lucius", "subspecies"),
    ("Esox complex", "Esox group", ""),
    ("Esox reichertii", "Esox lucius", "subspecies"),
  ] {
    expect rank_of(subspecies.lower_ascii(), "species;subspecies\n{species};{subspecies}") == rank
  }
}
