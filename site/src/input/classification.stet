// Reads a classification that has one lineage on each line, from the largest group to the smallest.
import ./names { Key, Name, is_epithet, is_rank, read_name, root_key }
import ./ranks { TaxonName, fills_missing_rank, give_ranks }
import ./sheet { Line, Problem, read_sheet }

// `line` is where the taxon got its parent. It's none for a name that only the matches mention.
pub data Entry { name: TaxonName, parent: Key = root_key, line: Size? = none }

pub type Classification = Map<Key, Entry>

// The entries have no ranks until every line has been read. Meanwhile, `written` gathers each name
// as every line wrote it.
data Draft { entries: Classification = Map(), written: Map<Key, List<Name>> = Map() }

pub fn read_classification(text: Str) -> Classification fails Problem {
  lines = read_sheet(text).lines
  header = lines.first()?.cells.map(cell => cell.lower_ascii()) else []
  has_header = header.count(cell => is_rank(cell)) >= 2

  var draft = Draft {}
  for line in lines[if has_header { 1 } else { 0 }..] {
    names = if has_header {
      names_by_rank(line, header)
    } else {
      line.cells.filter_map(cell => read_name(cell))
    }

    draft.add_lineage(names, line)
  }

  if draft.entries.is_empty() {
    fail Problem { line: 1, message: "Paste a lineage for each species." }
  }

  give_ranks(edit draft.entries, draft.written)
  draft.entries
}

// Columns that aren't ranks, such as an accession number, are passed over.
fn names_by_rank(line: Line, header: [Text]) -> List<Name> fails Problem {
  var names = List<Name>()
  for column, cell in line.cells {
    if cell.is_empty() { continue }
    rank = header.get(column)
      else fail line.problem("“{cell}” is past the last column of the first line.")
    if is_rank(rank) and read_name(cell, rank) is some(name) { names.push(name) }
  }

  names
}

fn Draft.add_lineage(edit self, names: [Name], line: Line) fails Problem {
  var parent: Key = root_key, genus: Text? = none
  for written in names {
    if written.latin.has(';') {
      fail line.problem("This mixes semicolons with tabs or commas. Use just one kind.")
    }

    name = if genus is some(above) { with_genus(written, above) } else { written }
    if written.rank == "genus" and not fills_missing_rank(written.latin) { genus = name.latin }

    // Some databases fill a missing rank by repeating the name above it.
    key = name.key()
    if key == parent { continue }
    add_taxon(edit @entries, key, name, parent, line)
    @written.get_or_insert(key, []).push(written)
    parent = key
  }
}

// Some databases give a species as just "trutta" or "sp.", after its genus.
fn with_genus(name: Name, genus: Str) -> Name {
  is_half = if fills_missing_rank(name.latin) {
    not name.latin.has(' ')
  } else {
    name.rank == "species" and is_epithet(name.latin)
  }

  if is_half { Name { ..name, latin: "{genus} {name.latin}" } } else { name }
}

fn add_taxon(edit entries: Classification, key: Key, name: Name, parent: Key, line: Line)
    fails Problem {
  var entry = entries.get(key) else Entry { name: Name { latin: name.latin }, line: line.number }
  if entry.name.common.is_empty() { entry.name.common = name.common }

  // The first name on a line says nothing about its parent, so a lineage may begin at any level.
  if parent != root_key and parent != entry.parent {
    if entries.get(entry.parent) is some(earlier) {
      fail line.problem(
        "{name.latin} is in {entries[parent].name.latin} here, but in {earlier.name.latin} on line {entry.line else 1}. A name can have only one place."
      )
    }

    if descends_from(entries, parent, key) {
      fail line.problem("This puts {name.latin} inside itself.")
    }

    entry = Entry { ..entry, parent, line: line.number }
  }

  entries[key] = entry
}

// Whether `key` is `ancestor` or below it. This ends even if the parents form a loop.
pub fn descends_from(entries: Classification, key: Str, ancestor: Str) -> Bool {
  var step = key
  for _ in 0..=entries.size {
    if step == ancestor { return true }
    step = (entries.get(step) else return false).parent
  }

  false
}
