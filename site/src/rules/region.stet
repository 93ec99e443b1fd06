// Which taxa a regional checklist expects.
import ./tree { Taxon, Tree, is_within }

pub type Presence = expected | unexpected

// It leaves out the taxa that are neither, so it's empty if there's no checklist.
pub type Region = Map<Taxon, Presence>

// `named` has the taxa on the checklist, and `covered` has the groups that it speaks for.
pub fn region_of(tree: Tree, named: [Taxon], covered: [Taxon]) -> Region {
  claim every taxon in 0..tree.size() {
    result.get(taxon) == presence_of(tree, named, covered, taxon)
  }

  on_checklist = Set.of(named)
  above_named = Set.of(named.flat_map(taxon => tree.lineage(taxon)))
  var region = Region()
  for taxon in 0..tree.size() {
    invariant every done in 0..taxon { region.get(done) == presence_of(tree, named, covered, done) }
    invariant every done, _ in region { done < taxon }

    lineage = tree.lineage(taxon)
    if above_named.has(taxon) or lineage.any(step => on_checklist.has(step)) {
      region[taxon] = :expected
    } else if lineage.any(step => covered.has(step)) {
      region[taxon] = :unexpected
    }
  }

  region
}

pub spec fn presence_of(tree: Tree, named: [Taxon], covered: [Taxon], taxon: Taxon) -> Presence? {
  if any name in named { is_within(tree, taxon, name) or is_within(tree, name, taxon) } {
    return :expected
  }

  if any group in covered { is_within(tree, taxon, group) } { :unexpected } else { none }
}
