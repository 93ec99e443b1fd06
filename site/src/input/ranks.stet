// Decides each name's rank, and so whether it's a species. The rule is `with_rank`, and nothing
// else gives a rank or takes one away.
import unicode
import ./classification { Classification }
import ./names { Key, Name, is_epithet, root_key }

// A name as the tree holds it.
pub type TaxonName = Name where it.rank != "species" or not disclaims_species(it.latin)

// `written` has the name as each line wrote it, with any rank that the line gave it.
fn with_rank(name: Name, written: [Name], parent: Key, is_group: Bool) -> TaxonName {
  // It has the first rank that it was written with and may have.
  stated = written.first_where(
    it => it.rank != "" and not fills_missing_rank(it.latin) and may_have(name, it.rank)
  )?.rank else ""

  // With none, "Genus epithet" is taken for a species, unless what it holds shows that it's a
  // group. Where a complex has taken the column for species, those that it holds are in the next,
  // so that column's rank gives way too.
  is_guessed = is_binomial(name.latin)
    and not is_group
    and (stated == "" or (stated == "subspecies" and disclaims_species(parent)))

  if not is_guessed { return Name { ..name, rank: stated } }
  Name { ..name, rank: if may_have(name, "species") { "species" } else { "" } }
}

fn may_have(name: Name, rank: Str) -> Bool {
  rank != "species" or not disclaims_species(name.latin)
}

// This waits until every line has been read, since a later one may show that a name is a group.
pub fn give_ranks(edit entries: Classification, written: Map<Key, List<Name>>) {
  groups = find_groups(entries)
  for key, edit entry in entries {
    entry.name = with_rank(entry.name, written[key], entry.parent, groups.has(key))
  }
}

// A name that only the matches give hangs from the root, and holds nothing.
pub fn rank_unclassified(name: Name) -> TaxonName { with_rank(name, [name], root_key, false) }

fn is_binomial(latin: Str) -> Bool {
  (genus, some(epithet)) = latin.cut(' ') else return false
  genus[0] is 'A'..='Z' and is_epithet(epithet)
}

// "Bony fishes" looks like a species, and only what it holds shows that it's a group. A species
// holds just its subspecies, or its synonyms too if it's listed in its genus.
fn find_groups(entries: Classification) -> Set<Key> {
  var holders = Set<Key>()
  for key, entry in entries {
    if entry.parent != root_key and not key.starts_with("{entry.parent} ") {
      _ = holders.add(entry.parent)
    }
  }

  Set.of(holders.keys().filter(key => not is_in_its_genus(entries, key)))
}

// A complex, or any other name that disclaims being a species, may come between the two.
fn is_in_its_genus(entries: Classification, key: Key) -> Bool {
  var above = entries[key].parent
  while disclaims_species(above) { above = entries[above].parent }
  key.starts_with("{above} ")
}

// The words by which a name says that it isn't one known species. Databases also use some of them,
// as a name's first word or its last, to fill a rank that they don't know. Such a name may get its
// genus in front, so a change to either column would rename taxa in work that's been saved.
table Disclaimer | fills_if_first: Bool | fills_if_last: Bool {
  sp             | false                | true
  spp            | false                | true
  cf             | false                | false
  aff            | false                | false
  indet          | false                | true
  incertae       | true                 | false
  uncultured     | true                 | false
  unclassified   | true                 | true
  unidentified   | true                 | true
  unknown        | true                 | false
  environmental  | false                | false
  no             | false                | false
  complex        | false                | false
  group          | false                | false
  clade          | false                | false
  agg            | false                | false
}

// Whether any run of letters in a name is one of those words. It's then a taxon, but no species.
pub fn disclaims_species(latin: Str) -> Bool {
  key = unicode.name_key(latin)
  unicode
    .split_where(key, letter => not unicode.is_letter(letter))
    .any(word => Disclaimer.from_name(word) is not none)
}

// Whether a name only fills a rank that isn't known. "uncultured" is no genus, whichever column
// it's in.
pub fn fills_missing_rank(latin: Str) -> Bool {
  name = latin.lower_ascii()
  (first, last) = (name.cut(' ').0, name.cut_last(' ').1 else name)
  Disclaimer.from_name(first)?.fills_if_first == true
    or Disclaimer.from_name(last.strip_suffix(".") else last)?.fills_if_last == true
}
