import widgets/shortcuts { Command }
import widgets/tabs
import widgets/toasts
import widgets/tooltips
import ./copier { BrowserCopier, Copier }
import ./double_clicks { guard_overlays }
import ./focus { Tab }
import ./state
import ./views/balance { Balance }
import ./views/blanks_notice { BlanksNotice }
import ./views/checklist_dialog { ChecklistDialog }
import ./views/data_dialog { DataDialog }
import ./views/data_notes { DataNotes }
import ./views/decisions { Decisions }
import ./views/inspector/inspector { Inspector }
import ./views/outline { Outline }
import ./views/questions { Questions }
import ./views/river { River }
import ./views/sample_table { SampleTable }
import ./views/save_warnings { SaveWarnings }
import ./views/sequence_table { SequenceTable }
import ./views/species_list { SpeciesList }
import ./views/thresholds { ThresholdPanel }
import ./views/toolbar { Toolbar }
import ./views/tour { Tour }

with Copier = BrowserCopier {}

type Shortcut = undo | redo | deselect

const commands: List<Command<Shortcut>> = [
  Command { id: :undo, label: "Undo", keys: "mod+z" },
  Command { id: :redo, label: "Redo", keys: "mod+shift+z" },
  Command { id: :deselect, label: "Clear the selection", keys: "escape" },
]

fn run(shortcut: Shortcut) {
  match shortcut {
    :undo => state.step_back()
    :redo => state.step_forward()
    :deselect => focus.clear()
  }
}

view Page() {
  var listener = shortcuts.Listener()

  <div
    class="page"
    on.mount={guard_overlays()}
    on.keydown={if @listener.press(event, commands) is some(shortcut) { run(shortcut) }}
  >
    <header class="masthead">
      <hgroup>
        <h1>"Where the DNA reads settle"</h1>
        <p>
          "Each sequence drifts as far down the tree as its matches allow. Rule out what can't live here, and watch it move."
        </p>
      </hgroup>
      <Toolbar/>
    </header>
    <SaveWarnings/>
    <BlanksNotice/>
    <Balance/>
    <div class="bench">
      <Workspace/>
      <Sidebar/>
    </div>
    <DataDialog/>
    <ChecklistDialog/>
    <toasts.ToastList/>
    <tooltips.Tooltips/>
  </div>
}

view Workspace() {
  <main>
    <tabs.Tabs
      id="views"
      aria-label="Views"
      items={Tab.all}
      selected={focus.tab}
      on.select={focus.show_tab(value)}
    >
      view label(tab) { {tab.title} }
    </tabs.Tabs>
    <tabs.Panel id="views">
      match focus.tab {
        :tree => <River/>
        :species => <SpeciesList/>
        :sequences => <SequenceTable/>
        :samples => <SampleTable/>
        :classification => <Outline/>
      }
    </tabs.Panel>
  </main>
}

view Sidebar() {
  task show_new_selection {
    restart on focus.selection_key

    Window.scroll("sidebar", 0, 0)
  }

  <aside id="sidebar" tabindex="-1">
    if focus.selection is some(selection) {
      <Inspector key={focus.selection_key} selection={selection}/>
    } else {
      if state.is_example { <Tour/> }
      <Questions/>
    }
    <Decisions/>
    <ThresholdPanel/>
    <DataNotes/>
  </aside>
}
