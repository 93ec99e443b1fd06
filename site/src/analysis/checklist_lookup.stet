// A checklist whose names and groups have been looked up in the tree.
import unicode
import ../rules/tree { Taxon }
import ./choices { Checklist }
import ./taxonomy { Taxonomy }

pub data ChecklistLookup {
  // The taxa that were found, each once, and the names that weren't.
  named: List<Taxon>,
  missing: List<Text>,
  covered: List<Taxon>,
}

pub fn ChecklistLookup.new(taxonomy: Taxonomy, checklist: Checklist) -> ChecklistLookup {
  claim is_lookup_of(result, taxonomy, checklist)

  ChecklistLookup {
    named: Set.of(checklist.names.filter_map(name => find_checklist_name(taxonomy, name))).keys(),
    missing: checklist.names.filter(name => find_checklist_name(taxonomy, name) is none),
    covered: checklist.groups.keys().filter_map(key => taxonomy.find(key)),
  }
}

pub spec fn is_lookup_of(
  lookup: ChecklistLookup,
  taxonomy: Taxonomy,
  checklist: Checklist,
) -> Bool {
  (every taxon: Taxon {
    lookup.named.has(taxon)
      == any name in checklist.names { find_checklist_name(taxonomy, name) == taxon }
  })
    and lookup.missing
      == checklist.names.filter(name => find_checklist_name(taxonomy, name) is none)
    and every taxon: Taxon {
      lookup.covered.has(taxon) == any key, _ in checklist.groups { taxonomy.find(key) == taxon }
    }
}

// A name that the tree lacks is tried by its first two words, since checklists add authors.
pub fn find_checklist_name(taxonomy: Taxonomy, name: Str) -> Taxon? {
  key = unicode.name_key(name)
  if taxonomy.find(key) is some(taxon) { return taxon }
  [genus, epithet, _, ..] = key.split(' ').list() else return none
  taxonomy.find("{genus} {epithet}")
}
