// Reads a classification that has one lineage on each line, from the largest group to the smallest.
import ./names {
  Key, Name, TaxonName, is_binomial, is_epithet, is_filler, is_rank, is_vague, read_name, root_key,
}
import ./sheet { Line, Problem, read_sheet }

// `line` is where the taxon got its parent. It's none for a name that only the matches mention.
pub data Entry { name: TaxonName, parent: Key = root_key, line: Size? = none }

pub type Classification = Map<Key, Entry>

pub fn read_classification(text: Str) -> Classification fails Problem {
  lines = read_sheet(text).lines
  header = lines.first()?.cells.map(cell => cell.lower_ascii()) else []
  has_header = header.count(cell => is_rank(cell)) >= 2

  var entries = Classification()
  for line in lines[if has_header { 1 } else { 0 }..] {
    names = if has_header {
      names_by_rank(line, header)
    } else {
      line.cells.filter_map(cell => read_name(cell))
    }

    add_lineage(edit entries, names, line)
  }

  if entries.is_empty() {
    fail Problem { line: 1, message: "Paste a lineage for each species." }
  }

  guess_ranks(edit entries)
  entries
}

// "Bony fishes" looks like a species, and only what it holds shows that it isn't one. A species
// holds just its subspecies, or its synonyms too if it's listed in its genus.
fn guess_ranks(edit entries: Classification) {
  var groups = Set<Key>()
  for key, entry in entries {
    if not key.starts_with("{entry.parent} ") { _ = groups.add(entry.parent) }
  }

  for key in entries.keys() {
    if groups.has(key) and not is_in_its_genus(entries, key) { continue }
    edit entry = entries[key]

    // Where a complex has taken the column for species, those that it holds are in the next.
    is_displaced =
      entry.name.rank == "subspecies" and is_binomial(entry.name.latin) and is_vague(entry.parent)
    rank = if is_displaced { "species" } else { entry.name.with_guessed_rank().rank }
    entry.name = Name { ..entry.name, rank }.as_taxon()
  }
}

// A complex, or any other vague name, may come between the two.
fn is_in_its_genus(entries: Classification, key: Key) -> Bool {
  var above = entries[key].parent
  while is_vague(above) { above = entries[above].parent }
  key.starts_with("{above} ")
}

// Columns that aren't ranks, such as an accession number, are passed over.
fn names_by_rank(line: Line, header: [Text]) -> List<Name> fails Problem {
  var names = List<Name>()
  for column, cell in line.cells {
    if cell.is_empty() { continue }
    rank = header.get(column)
      else fail line.problem("“{cell}” is past the last column of the first line.")
    if is_rank(rank) and read_name(cell, rank) is some(name) { names.push(name) }
  }

  names
}

fn add_lineage(edit entries: Classification, names: [Name], line: Line) fails Problem {
  var parent = Name { latin: root_key }, genus: Text? = none
  for written in names {
    if written.latin.has(';') {
      fail line.problem("This mixes semicolons with tabs or commas. Use just one kind.")
    }

    name = if genus is some(above) { with_genus(written, above) } else { written }
    if name.rank == "genus" { genus = name.latin }

    // Some databases fill a missing rank by repeating the name above it.
    if name.key() == parent.key() { continue }
    add_taxon(edit entries, name, parent.key(), line)
    parent = name
  }
}

// Some databases give a species as just "trutta" or "sp.", after its genus.
fn with_genus(name: Name, genus: Str) -> Name {
  is_half = if is_filler(name.latin) {
    not name.latin.has(' ')
  } else {
    name.rank == "species" and is_epithet(name.latin)
  }

  if is_half { Name { ..name, latin: "{genus} {name.latin}" } } else { name }
}

fn add_taxon(edit entries: Classification, name: Name, parent: Key, line: Line) fails Problem {
  key = name.key()
  var entry = entries.get(key) else Entry { name: name.as_taxon(), line: line.number }
  if entry.name.common.is_empty() { entry.name.common = name.common }
  if entry.name.rank.is_empty() {
    entry.name = Name { ..entry.name, rank: name.rank }.as_taxon()
  }

  // The first name on a line says nothing about its parent, so a lineage may begin at any level.
  if parent != root_key and parent != entry.parent {
    if entries.get(entry.parent) is some(earlier) {
      fail line.problem(
        "{name.latin} is in {entries[parent].name.latin} here, but in {earlier.name.latin} on line {entry.line else 1}. A name can have only one place."
      )
    }

    if descends_from(entries, parent, key) {
      fail line.problem("This puts {name.latin} inside itself.")
    }

    entry = Entry { ..entry, parent, line: line.number }
  }

  entries[key] = entry
}

// Whether `key` is `ancestor` or below it. This ends even if the parents form a loop.
pub fn descends_from(entries: Classification, key: Str, ancestor: Str) -> Bool {
  var step = key
  for _ in 0..=entries.size {
    if step == ancestor { return true }
    step = (entries.get(step) else return false).parent
  }

  false
}
