// The buttons that act on the whole study.
import icons { Icon }
import ../state
import ./data_dialog { open_data_dialog }

pub view Toolbar() {
  <div class="row">
    <button class="ghost" disabled={not state.history.can_undo()} on.click={state.step_back()}>
      <Icon name={icons.undo_2}/>"Undo"
    </button>
    <button class="ghost" disabled={not state.history.can_redo()} on.click={state.step_forward()}>
      <Icon name={icons.redo_2}/>"Redo"
    </button>
    <button class="primary" on.click={open_data_dialog()}>
      <Icon name={icons.clipboard_paste}/>
      if state.is_example { "Paste your data" } else { "Edit your data" }
    </button>
  </div>
}
