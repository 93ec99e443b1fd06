// Says which samples are taken for blanks, until the analyst confirms them.
import ../decide
import ../focus
import ../state

pub view BlanksNotice() {
  if not state.needs_confirming { return }

  blanks = state.study.blank_names().join(", ")
  others = state.study.field_samples().size

  <section aria-label="Unconfirmed blanks">
    <div class="alert warning">
      <p role="status">
        if blanks.is_empty() {
          "No sample is taken for a blank control."
        } else {
          "Taken for blank controls: " <b>{blanks}</b> "."
        }
        " There {if others == 1 { "is" } else { "are" }} {others.with_noun("other sample", "other samples")}."
      </p>
      <div class="row">
        <button class="small" on.click={focus.show_tab(:samples)}>"Check the samples"</button>
        <button class="small" on.click={decide.confirm_blanks()}>"Confirm the blanks"</button>
      </div>
    </div>
  </section>
}
