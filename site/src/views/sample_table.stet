// The account of each sample, and which of them are blank controls.
import fields
import extra/data_table { column }
import ../decide
import ../positions { positions }
import ../state

data Entry { name: Text, is_blank: Bool, total: Int, assigned: Int, unassigned: Int, filtered: Int }
Entry is fields.Fields

fn entry_of(sample: Size) -> Entry {
  ledger = state.study.ledger(state.study.scope([sample]))
  Entry {
    name: state.study.samples[sample],
    is_blank: state.study.blanks.has(sample),
    total: ledger.total,
    assigned: ledger.assigned(),
    unassigned: ledger.unassigned(),
    filtered: ledger.filtered(),
  }
}

pub view SampleTable() {
  live columns = [
    column("name", "Sample"),
    column("is_blank", "Blank control"),
    column("total", "Reads"),
    column("assigned", "Assigned"),
    column("unassigned", "Unassigned"),
    column("filtered", "Filtered out"),
  ]
  live entries = positions(state.study.samples.size).map(entry_of)
  live table = data_table.table(@entries, entry => entry.name, @columns, is_paged: false)

  <p class="muted intro">
    "A blank is left out of the totals, and anything found in it is flagged, even a single read. Its reads are never subtracted."
  </p>
  <data_table.Table table={@table} label="Samples" style.max-height="75dvh">
    view cell(entry, field) {
      match field {
        "name" => "{entry.name}"
        "total" => "{entry.total.with_commas()}"
        "assigned" => "{entry.assigned.with_commas()}"
        "unassigned" => "{entry.unassigned.with_commas()}"
        "filtered" => "{entry.filtered.with_commas()}"
        else => <input
          type="checkbox"
          aria-label="{entry.name} is a blank control"
          checked={entry.is_blank}
          on.change={decide.mark_blank(entry.name, checked)}
        />
      }
    }
  </data_table.Table>
}
