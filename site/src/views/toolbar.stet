// The buttons that act on the whole study.
import icons { Icon }
import ../state

pub view Toolbar() {
  <div class="row">
    <button class="ghost" disabled={not state.history.can_undo()} on.click={state.step_back()}>
      <Icon name={icons.undo_2}/>"Undo"
    </button>
    <button class="ghost" disabled={not state.history.can_redo()} on.click={state.step_forward()}>
      <Icon name={icons.redo_2}/>"Redo"
    </button>
  </div>
}
