// The whole classification as an outline, where a taxon is corrected by dragging it.
import extra/tree_view
import extra/tree_view/movable { Movable, Move }
import extra/viewers/trees
import ../analysis/corrections { is_corrected }
import ../analysis/grounds { merged }
import ../decide
import ../focus
import ../input/names { root_key }
import ../positions { positions }
import ../rules/tree { Taxon, root }
import ../state
import ./labels { FullName }
import ../words { reads_text }

pub view Outline() {
  live content = trees.from_records(positions(state.study.taxonomy.size())[1..], item_of, parent_of)
  live selected: Text? = if focus.selection is some(:taxon(taxon)) {
    state.study.taxonomy.node(taxon).key
  } else {
    none
  }

  live outline =
    tree_view.tree(@content, selected: @selected, selects_branches: true, on.select: select(value))

  <p class="muted intro">
    "Drag a name into the group where it belongs, or select it and press Move."
  </p>
  <Movable tree={@outline} label="Classification" into_leaves class="outline" on.move={move(value)}>
    view text(row) {
      if state.study.taxonomy.find(row.id) is some(taxon) { <Entry taxon={taxon}/> }
    }
  </Movable>
}

view Entry(taxon: Taxon) {
  node = state.study.taxonomy.node(taxon)

  <span class="entry">
    <span class.struck={state.study.is_ruled_out(taxon)}>
      <FullName taxon={taxon}/>
    </span>
    if node.is_unplaced { <span class="badge warning">" not classified"</span> }
    if is_corrected(state.study.taxonomy, state.choices, node.key) {
      <span class="badge">" corrected"</span>
    }
    if state.report.findings.get(taxon) is some(finding) {
      if finding.reads > 0 { <small class="reads">" {reads_text(finding.reads)}"</small> }
      if finding.depends_on_exclusion() {
        grounds = merged(state.study, [finding.grounds, finding.trace_grounds])
        <small class="dependent">" depends on {grounds.in_brief()}"</small>
      }
      if finding.blank_reads > 0 { <small class="trace">" found in blanks"</small> }
      if finding.is_newcomer() { <small class="newcomer">" not on the checklist"</small> }
    }
  </span>
}

fn item_of(taxon: Taxon) -> trees.Item {
  node = state.study.taxonomy.node(taxon)
  trees.Item { id: node.key, label: node.name.latin, starts_open: true }
}

fn parent_of(taxon: Taxon) -> Text? {
  parent = state.study.taxonomy.tree.parent(taxon)
  if parent == root { none } else { state.study.taxonomy.node(parent).key }
}

fn select(key: Str) {
  focus.select(:taxon(state.study.taxonomy.find(key) else return))
}

fn move(dropped: Move) {
  taxon = state.study.taxonomy.find(dropped.id) else return
  parent = state.study.taxonomy.find(dropped.parent else root_key) else return
  decide.move(taxon, parent)
}
