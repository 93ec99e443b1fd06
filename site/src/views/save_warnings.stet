// Says when the work that's shown isn't the work that's saved.
import ../state

pub view SaveWarnings() {
  if state.is_unsaved {
    <Warning>
      "This browser couldn't save your work, so a reload will lose it. Download your results before you leave."
    </Warning>
  }
  if state.has_lost_source {
    <Warning>"The data saved in this browser couldn't be read. Paste it again."</Warning>
  }
  if state.has_lost_choices {
    <Warning>
      "The decisions, thresholds and blanks saved in this browser couldn't be read. Set them again."
    </Warning>
  }
  if state.refusal is some(found) {
    <Warning>
      "Your saved data needs mending, under “Edit your data”. {found.part.title}, line {found.problem.line}: {found.problem.message}"
    </Warning>
  }
}

view Warning(children: view()) {
  <p class="alert warning" role="status">children()</p>
}
