// The buttons that act on the whole study.
import icons { Icon }
import widgets/menus
import ../analysis/downloads { methods_text, sequences_csv, species_csv }
import ../state
import ./data_dialog { open_data_dialog }

pub view Toolbar() {
  <div class="row">
    <button
      class="ghost"
      aria-label="Undo"
      disabled={not state.history.can_undo()}
      on.click={state.step_back()}
    >
      <Icon name={icons.undo_2}/><span class="wide-only">"Undo"</span>
    </button>
    <button
      class="ghost"
      aria-label="Redo"
      disabled={not state.history.can_redo()}
      on.click={state.step_forward()}
    >
      <Icon name={icons.redo_2}/><span class="wide-only">"Redo"</span>
    </button>
    <DownloadMenu/>
    <button class="primary" on.click={open_data_dialog()}>
      <Icon name={icons.clipboard_paste}/>
      if state.is_example { "Paste your data" } else { "Edit your data" }
    </button>
  </div>
}

view DownloadMenu() {
  <menus.Menu aria-label="Download">
    view label() {
      <Icon name={icons.download}/><span class="wide-only">"Download"</span>
    }
    <menus.MenuItem on.click={download("species.csv", species_csv(state.study))}>
      "Species by sample (CSV)"
    </menus.MenuItem>
    <menus.MenuItem on.click={download("sequences.csv", sequences_csv(state.study))}>
      "Every sequence (CSV)"
    </menus.MenuItem>
    <menus.MenuItem
      on.click={download(
        "methods.txt",
        methods_text(state.study, state.choices, state.needs_confirming),
      )}
    >
      "Thresholds and decisions (text)"
    </menus.MenuItem>
  </menus.Menu>
}

fn download(name: Str, content: Str) {
  Files.download(
    Files.from_bytes(name, if name.ends_with(".csv") { "text/csv" } else { "text/plain" }, content)
  )
}
