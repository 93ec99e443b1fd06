// Every sequence, with how its reads were counted.
import fields
import extra/data_table { DataTable, column }
import ../analysis/explain { counted_as, dependence_of, describe_outcome }
import ../focus
import ../positions { positions }
import ../state
import ./labels { Dependence }

data Entry {
  sequence: Size,
  name: Text,
  counted_as: Text,
  outcome: Text,
  reads: Int,
  too_few: Int,
  in_blanks: Int,
}

Entry is fields.Fields

fn entry_of(sequence: Size) -> Entry {
  row = state.study.rows[sequence]
  share = row.share(state.report.scope)
  Entry {
    sequence,
    name: state.study.sequences[sequence].name,
    counted_as: counted_as(row.placement.outcome, share),
    outcome: describe_outcome(state.study, row.placement.outcome),
    reads: share.total(),
    too_few: share.too_few,
    in_blanks: state.study.blank_reads(sequence),
  }
}

pub view SequenceTable() {
  live columns = [
    column("name", "Sequence"),
    column("counted_as", "Counted as", filter: true),
    column("outcome", "Its matches say", cell_class: "wrap"),
    column("reads", "Reads", searchable: false),
    column("too_few", "Under the minimum", searchable: false),
    column("in_blanks", "In blanks", searchable: false),
  ]
  live entries = positions(state.study.rows.size).map(entry_of)
  live table = data_table.table(@entries, entry => entry.name, @columns, default_sort: "-reads")

  <DataTable table={@table} label="Sequences">
    view cell(entry, field) {
      match field {
        "name" => <button class="link quiet" on.click={focus.select(:sequence(entry.sequence))}>
          {entry.name}
        </button>
        "outcome" => {
          dependence = dependence_of(state.study, entry.sequence)
          {entry.outcome}
          if not dependence.is_empty() { <Dependence text={dependence}/> }
        }
        "too_few" => if entry.too_few > 0 { "{entry.too_few.with_commas()}" }
        "in_blanks" => if entry.in_blanks > 0 {
          <span class="trace">{entry.in_blanks.with_commas()}</span>
        }
        "reads" => "{entry.reads.with_commas()}"
        else => "{@table.cell_text(entry, field)}"
      }
    }
  </DataTable>
}
