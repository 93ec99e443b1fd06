// The classification as a tree with names, after the analyst's corrections.
import ../input/classification { Classification, descends_from }
import ../input/names { Key, Name, root_key }
import ../input/ranks { TaxonName, disclaims_species }
import ../rules/tree { Taxon, Tree, is_within, root, within_is_transitive }

pub data Node {
  key: Key,
  name: TaxonName,
  children: List<Taxon> = [],
  // Whether only the matches mention it, and it hasn't been given a place since.
  is_unplaced: Bool = false,
}

pub type Taxonomy { pub readonly tree: Tree, nodes: List<Node>, positions: Map<Key, Taxon> }
  claim @nodes.size == @tree.size()
  claim every key, taxon in @positions { taxon < @nodes.size and @nodes[taxon].key == key }

// `moves` gives some taxa a new parent. A move is left out if it names a taxon that isn't there, or
// if it would put a branch inside itself.
pub fn Taxonomy.new(classification: Classification, moves: Map<Key, Key>) -> Taxonomy {
  claim is_drawn_from(result, classification, moves)

  corrected = with_moves(classification, moves)
  var children = Map<Key, List<Key>>()
  for key, entry in corrected { children.get_or_insert(entry.parent, []).push(key) }

  top = Node { key: root_key, name: Name { latin: "All life" } }
  var taxonomy = Taxonomy { tree: Tree(), nodes: [top], positions: Map() }
  taxonomy.positions[root_key] = root
  var waiting: List<Key> = (children.get(root_key) else []).reversed()
  while waiting.pop() is some(key) {
    entry = corrected[key]
    is_unplaced = entry.line is none and entry.parent == root_key
    taxonomy.add(Node { key, name: entry.name, is_unplaced }, taxonomy.positions[entry.parent])
    waiting.extend((children.get(key) else []).reversed())
  }

  taxonomy
}

// Whether each taxon is in the group that the classification gives it, or that it was moved to.
pub spec fn is_drawn_from(
  taxonomy: Taxonomy,
  classification: Classification,
  moves: Map<Key, Key>,
) -> Bool {
  every taxon in 1..taxonomy.size() {
    key = taxonomy.node(taxon).key
    parent = taxonomy.node(taxonomy.tree.parent(taxon)).key
    classification.get(key)?.parent == parent or moves.get(key) == parent
  }
}

// The moves are made together, since one may only make sense after another that came later.
fn with_moves(classification: Classification, moves: Map<Key, Key>) -> Classification {
  claim every key, entry in result {
    classification.get(key)?.parent == entry.parent or moves.get(key) == entry.parent
  }

  var corrected = classification
  var moved = moves.keys().filter(
    key => classification.has(key) and (moves[key] == root_key or classification.has(moves[key]))
  )
  for key in moved { corrected[key].parent = moves[key] }
  while moved.find_last_where(key => descends_from(corrected, corrected[key].parent, key))
      is some(position) {
    looping = moved.remove(position)
    corrected[looping].parent = classification[looping].parent
  }

  corrected
}

fn Taxonomy.add(edit self, take node: Node, parent: Taxon) {
  taxon = @tree.add(parent)
  @positions[node.key] = taxon
  @nodes[parent].children.push(taxon)
  @nodes.push(node)
}

pub fn Taxonomy.size(self) -> Size { @nodes.size }

pub fn Taxonomy.find(self, key: Str) -> Taxon? {
  claim if result is some(taxon) { taxon < @size() and @node(taxon).key == key }

  @positions.get(key)
}

pub fn Taxonomy.node(self, taxon: Taxon) -> read Node { @nodes[taxon] }

pub fn Taxonomy.latin(self, taxon: Taxon) -> Str { @nodes[taxon].name.latin }

// Joins the taxa's Latin names. Any after the first `most` are only counted.
pub fn Taxonomy.list_names(self, taxa: [Taxon], most: Size? = none) -> Text {
  shown = min(taxa.size, most else taxa.size)
  names = taxa[..shown].map(taxon => Text(@latin(taxon))).join(", ")
  if shown == taxa.size { names } else { "{names} and {taxa.size - shown} more" }
}

// Returns the species that a taxon is, or that it's a subspecies or a synonym of.
pub fn Taxonomy.species_of(self, taxon: Taxon) -> Taxon? {
  claim if result is some(species) { not disclaims_species(@latin(species)) }

  // It's the outermost species that holds the taxon, so nothing but a species can hide another.
  claim if result is some(species) {
    @node(species).name.rank == "species" and is_within(@tree, taxon, species)
  }

  claim every branch in 0..@size() {
    if @node(branch).name.rank == "species" and is_within(@tree, taxon, branch) {
      result is some(species) and species <= branch
    }
  }

  @tree.lineage(taxon).first_where(step => @nodes[step].name.rank == "species")
}

pub proof fn species_is_its_own(taxonomy: Taxonomy, taxon: Taxon, species: Taxon) {
  require taxon < taxonomy.size() and taxonomy.species_of(taxon) == species
  require taxonomy.species_of(species) returns _
  claim taxonomy.species_of(species) == species

  outer = taxonomy.species_of(species) else return
  within_is_transitive(taxonomy.tree, taxon, species, outer)
}

// Given a count at each taxon, returns the count in each whole branch.
pub fn Taxonomy.add_up(self, counts: [Int]) -> List<Int> {
  var totals: List<Int> = counts
  for taxon in reverse 1..@size() { totals[@tree.parent(taxon)] += totals[taxon] }
  totals
}
