// Finds a new parent for a taxon by its name.
import text_search
import widgets/combobox
import ../../analysis/corrections { can_move }
import ../../decide
import ../../positions { positions }
import ../../rules/tree { Taxon }
import ../../state
import ../labels { FullName }

const most_options = 30

pub view MovePicker(taxon: Taxon, on.done) {
  var typed = ""
  live options = parents_for(taxon, @typed)

  <combobox.Combobox
    aria-label="New parent"
    placeholder="Type the group that it belongs in"
    autofocus
    mode={:auto_highlight}
    no_options="No other group has that name."
    text={@typed}
    options={@options}
    on.input={@typed = value}
    on.pick={
      decide.move(taxon, value)
      on.done()
    }
  >
    view row(parent) { <FullName taxon={parent}/> }
  </combobox.Combobox>
  <small class="muted">"For a synonym, move it into the species that it stands for."</small>
}

// Shorter names come first, so that "Salmo" finds the genus before its family.
fn parents_for(taxon: Taxon, typed: Str) -> List<Taxon> {
  taxonomy = state.study.taxonomy
  var found = positions(taxonomy.size()).filter(parent => {
    name = taxonomy.node(parent).name
    can_move(taxonomy, taxon, parent)
      and text_search.contains("{name.latin} {name.common}", typed.trim())
  })

  if not typed.is_blank() { found.sort_by(parent => taxonomy.latin(parent).size) }
  found.truncate(most_options)
  found
}
