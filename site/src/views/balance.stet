// The account of every read in the samples that are shown.
import ../rules/ledger { Ledger }
import ../state
import ../words { percent_text }

pub view Balance() {
  ledger = state.report.ledger
  species = state.species_count

  <section class="balance" aria-label="Where the reads went">
    <dl>
      <div class="total">
        <dt><SamplePicker/></dt>
        <dd><b>{ledger.total.with_commas()}</b> <small>" reads"</small></dd>
      </div>
      <Figure label="Assigned" kind="assigned" reads={ledger.assigned()}/>
      <Figure label="Unassigned" kind="unassigned" reads={ledger.unassigned()}/>
      <Figure label="Filtered out" kind="filtered" reads={ledger.filtered()}/>
      <div class="species-count">
        <dt>"Species named"</dt>
        <dd>
          <b>{species.found.with_commas()}</b>
          if species.dependent > 0 {
            means = if state.has_checklist { "exclusion or the checklist" } else { "exclusion" }
            <small class="dependent">" {species.dependent} only by {means}"</small>
          }
          if species.in_blanks > 0 {
            <small class="trace">" {species.in_blanks} also in blanks"</small>
          }
          if state.has_checklist {
            newcomers = state.report.count_newcomers().with_noun("taxon", "taxa")
            <small class="newcomer">" {newcomers} not on the checklist"</small>
          }
        </dd>
      </div>
    </dl>
    <LedgerBar ledger={ledger}/>
  </section>
}

view Figure(label: Str, kind: Literal, reads: Int) {
  <div class="figure">
    <dt><span class="swatch {kind}"></span>{label}</dt>
    <dd>
      <b>{reads.with_commas()}</b> <small>
        " {percent_text(reads, state.report.ledger.total)}"
      </small>
    </dd>
  </div>
}

view SamplePicker() {
  shown = if state.shown_sample is some(sample) { state.study.samples[sample] } else { "" }

  <select
    aria-label="Samples shown"
    value={shown}
    on.change={state.show_sample(if value.is_empty() { none } else { value })}
  >
    <option value="">"All samples but blanks"</option>
    for name in state.study.samples { <option value={name}>{name}</option> }
  </select>
}

// The figures beside it say the same, so a screen reader passes over it.
view LedgerBar(ledger: Ledger) {
  <div class="ledger-bar" aria-hidden="true">
    <span class="assigned" style.flex-grow="{ledger.assigned()}"></span>
    <span class="unassigned" style.flex-grow="{ledger.unassigned()}"></span>
    <span class="filtered" style.flex-grow="{ledger.filtered()}"></span>
  </div>
}
