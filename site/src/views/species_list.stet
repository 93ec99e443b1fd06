// The result: every identification, with its ambiguities and its traces in blanks.
import fields
import extra/data_table { column }
import ../analysis/findings { Finding }
import ../state
import ./copy_button { CopyButton }
import ./labels { Caveats, PossibleTrace, TaxonLink }

// The table sorts and searches by these fields.
data Entry { taxon: Size, name: Text, common: Text, status: Text, reads: Int, notes: Text }
Entry is fields.Fields

fn entry_of(finding: Finding) -> Entry {
  name = state.study.taxonomy.node(finding.taxon).name
  notes = if finding.is_species { "" } else { finding.describe_candidates(state.study, most: 8) }
  Entry {
    taxon: finding.taxon,
    name: name.latin,
    common: name.common,
    status: finding.status(),
    reads: finding.reads,
    notes,
  }
}

pub view SpeciesList() {
  var wants_newcomers = false
  live is_narrowed = @wants_newcomers and state.has_checklist
  live columns = [
    column("name", "Identification", cell_class: "wrap", also_shows: ["common"]),
    column("status", "Level", filter: true),
    column("reads", "Reads", searchable: false),
    column("notes", "Notes", sortable: false, cell_class: "wrap"),
  ]
  live entries =
    state.report.ranked().filter(finding => not @is_narrowed or finding.is_newcomer()).map(entry_of)
  live table =
    data_table.table(@entries, entry => "{entry.taxon}", @columns, default_sort: "-reads")

  if state.study.blanks.is_empty() {
    <p class="alert warning intro">
      "No sample is marked as a blank control, so contamination can't be flagged. Mark yours under Samples."
    </p>
  }

  // There's no column chooser, since hiding the notes would hide what depends on an exclusion.
  <div class="row intro">
    <data_table.Search table={@table}/>
    <data_table.Filter table={@table} field="status"/>
    if state.has_checklist {
      <label>
        <input type="checkbox" checked={edit @wants_newcomers}/>"Only taxa not on the checklist"
      </label>
    }
    <CopyButton/>
  </div>
  <data_table.Table
    table={@table}
    label="Species list"
    empty={
      if @is_narrowed {
        "No taxon is flagged in these samples."
      } else {
        "No reads are assigned in these samples."
      }
    }
  >
    view cell(entry, field) {
      finding = state.report.findings.get(entry.taxon) else return
      match field {
        "name" => <TaxonLink taxon={entry.taxon}/>
        "status" => <span
          class="badge"
          class.success={finding.is_species and finding.reads > 0}
          class.warning={finding.is_ambiguous()}
        >
          {entry.status}
        </span>
        "reads" => "{entry.reads.with_commas()}"
        else => {
          if not entry.notes.is_empty() { <p class="caveat">"Close matches: {entry.notes}"</p> }
          <Caveats finding={finding}/>
          <PossibleTrace finding={finding}/>
        }
      }
    }
  </data_table.Table>
  <data_table.Footer table={@table}/>
}
