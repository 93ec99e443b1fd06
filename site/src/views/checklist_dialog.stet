// Where the analyst pastes or opens a regional checklist, and sees what it finds before she
// applies it.
import text_search
import widgets/combobox { MultiSelect, Option }
import widgets/dialog
import ../analysis/checklist_lookup { ChecklistLookup }
import ../analysis/choices { Checklist }
import ../decide
import ../example/example
import ../input/checklist { read_checklist }
import ../input/names { Key }
import ../input/sheet { Problem }
import ../positions { positions }
import ../rules/tree { Taxon, root }
import ../state
import ./checklist_notes { ChecklistNotes }
import ./table_field { TableField }

const most_options = 30

var is_open = false
var title = ""
var text = ""
var groups = Map<Key, Text>()

// Escape closes the dialog but keeps her draft, until the checklist that it began from changes.
var has_unused_draft = false
var began_from: Checklist? = none

pub fn open_checklist_dialog() {
  if not @has_unused_draft or @began_from != state.choices.checklist {
    @began_from = state.choices.checklist
    @title = @began_from?.title else ""
    @text = @began_from?.text else ""
    @groups = @began_from?.groups else groups_of([root])
  }

  @is_open = true
}

pub fn open_example_checklist() {
  open_checklist_dialog()
  @title = example.checklist_title
  @text = example.checklist
  @groups = groups_of(example.checklist_groups.filter_map(key => state.study.taxonomy.find(key)))
}

fn groups_of(taxa: [Taxon]) -> Map<Key, Text> {
  taxonomy = state.study.taxonomy
  Map.of(taxa, taxon => (taxonomy.node(taxon).key, Text(taxonomy.latin(taxon))))
}

fn close(keeps_draft: Bool = false) {
  @has_unused_draft = keeps_draft
  @is_open = false
}

fn read_draft(pasted: Str) -> (List<Text>, Problem?) {
  names = read_checklist(pasted) catch problem { return ([], problem) }
  (names, none)
}

pub view ChecklistDialog() {
  if not @is_open { return }
  <dialog.Dialog
    class="checklist"
    aria-label="Regional checklist"
    on.close={close(keeps_draft: true)}
  >
    <ChecklistForm/>
  </dialog.Dialog>
}

view ChecklistForm() {
  var was_refused = false
  live (names, mistake) = read_draft(@text)

  // The title is left out, so that typing it doesn't look up every name again.
  live draft = Checklist { title: "", text: @text, names: @names, groups: @groups }
  live lookup = ChecklistLookup(state.study.taxonomy, @draft)
  live refusal = refusal_of(@draft, @lookup)

  fn submit() {
    if @refusal is not none {
      @was_refused = true
      return
    }

    decide.apply_checklist(Checklist { ..@draft, title: @title.trim() })
    close()
  }

  <form on.submit={submit()}>
    <hgroup>
      <h2>"Regional checklist"</h2>
      <p class="muted">
        "It breaks ties in favor of your region's species. A sequence that matches none of them closely stays where it is."
      </p>
    </hgroup>
    <label>"Title" <input value={edit @title}/></label>
    <div class="names">
      <TableField id="checklist-names" title="Names" text={edit @text} mistake={@mistake}>
        "A name in the first cell of each line. Authors and later columns are ignored."
      </TableField>
    </div>
    <GroupPicker/>
    <ChecklistNotes checklist={@draft} lookup={@lookup}/>
    if @was_refused and @mistake is none and @refusal is some(reason) {
      <p class="alert danger" role="alert">{reason}</p>
    }
    <footer>
      <button type="button" on.click={close()}>"Cancel"</button>
      <button class="primary">"Apply the checklist"</button>
    </footer>
  </form>
}

fn refusal_of(draft: Checklist, lookup: ChecklistLookup) -> Text? {
  if lookup.named.is_empty() {
    return "A checklist needs at least one name that's in the tree."
  }

  if draft.groups.is_empty() { "Pick at least one group for it to cover." } else { none }
}

view GroupPicker() {
  var typed = ""
  live chosen = @groups.map((key, name) => Option { value: key, label: name })
  live options = groups_like(@typed)

  <div class="groups">
    <label for="checklist-groups">"Groups that it covers"</label>
    <MultiSelect
      id="checklist-groups"
      placeholder="Type a group"
      no_options="No other group has that name."
      chosen={@chosen}
      options={@options}
      on.search={@typed = value}
      on.change={@groups = Map.of(value, option => (option.value, option.label))}
    />
    <small class="muted">
      "Only what's in these can be unexpected. If it lists just fishes, put them in place of All life."
    </small>
  </div>
}

// The name that she has typed in full comes first, and then the largest groups.
fn groups_like(typed: Str) -> List<Option> {
  taxonomy = state.study.taxonomy
  var found = positions(taxonomy.size()).filter(taxon => {
    node = taxonomy.node(taxon)
    not @groups.has(node.key)
      and text_search.contains("{node.name.latin} {node.name.common}", typed.trim())
  })

  found.sort_by(
    taxon => (
      not text_search.contains(typed, taxonomy.latin(taxon)),
      taxonomy.tree.lineage(taxon).size,
    )
  )
  found.truncate(most_options)
  found.map(taxon => Option { value: taxonomy.node(taxon).key, label: taxonomy.latin(taxon) })
}
