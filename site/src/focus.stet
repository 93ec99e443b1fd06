// What the analyst is looking at. It goes by name, so that it follows a taxon that's moved.
import ./input/names { Key, root_key }
import ./river/beads { Tray }
import ./rules/tree { Taxon, root }
import ./state

pub table Tab    | title: Str {
  tree           | "Tree"
  species        | "Species list"
  sequences      | "Sequences"
  samples        | "Samples"
  classification | "Classification"
}

// What's selected, by its position in the study as it is now.
pub type Selection = taxon(Taxon) | sequence(Size) | tray(Tray)

// The same by its name, which stays when a correction renumbers the taxa.
pub type SelectionKey = taxon(Key) | sequence(Text) | tray(Tray)

pub var tab = Tab.tree
pub var selection_key: SelectionKey? = none
var zoomed: Key = root_key

pub live selection = find(@selection_key)

// The branch that the river shows.
pub live top = state.study.taxonomy.find(@zoomed) else root

fn find(by_name: SelectionKey?) -> Selection? {
  match try by_name {
    :taxon(key) => :taxon(try state.study.taxonomy.find(key))
    :sequence(name) =>
      :sequence(try state.study.sequences.find_where(sequence => sequence.name == name))
    :tray(tray) => :tray(tray)
  }
}

pub fn select(next: Selection) {
  @selection_key = match next {
    :taxon(taxon) => :taxon(state.study.taxonomy.node(taxon).key)
    :sequence(sequence) => :sequence(state.study.sequences[sequence].name)
    :tray(tray) => :tray(tray)
  }
}

pub fn clear() { @selection_key = none }

pub fn show_tab(next: Tab) { @tab = next }

pub fn zoom(taxon: Taxon) {
  @zoomed = state.study.taxonomy.node(taxon).key
  @tab = :tree
}

pub fn start_over() {
  clear()
  zoom(root)
}
