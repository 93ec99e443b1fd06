// Where the analyst pastes or opens her three tables.
import widgets/dialog
import widgets/toasts
import ../analysis/choices { Choices }
import ../example/example
import ../focus
import ../input/survey { Part, Source, SourceProblem, read_survey }
import ../state
import ./table_field { TableField }

var is_open = false
var draft = Source {}
var keeps_choices = true
var problem: SourceProblem? = none

// Escape closes the dialog but keeps what's been pasted, since it's easily pressed by mistake.
var has_unused_draft = false

pub fn open_data_dialog() {
  if not @has_unused_draft {
    @draft = state.source
    @keeps_choices = not state.is_example
    @problem = none
  }

  @is_open = true
}

fn close(keeps_draft: Bool = false) {
  @has_unused_draft = keeps_draft and @draft != state.source
  @is_open = false
}

fn fill(source: Source) {
  @draft = source
  @keeps_choices = false
  @problem = none
}

fn submit() {
  survey = read_survey(@draft) catch found {
    point_at(found)
    @problem = found
    return
  }

  state.load(
    @draft,
    if @keeps_choices { state.choices.kept_for(survey.samples) } else { Choices {} },
  )
  focus.start_over()
  close()
  toasts.show(
    "Read {survey.sequences.size.with_noun("sequence", "sequences")} in {survey.samples.size.with_noun("sample", "samples")}.",
    kind: :success,
  )
}

fn point_at(found: SourceProblem) {
  lines = @draft.text_of(found.part).lines()
  earlier = lines[..min(lines.size, found.problem.line - 1)]
  Window.focus("pasted-{found.part.name}")
  Window.place_caret("pasted-{found.part.name}", earlier.map(line => "{line}\n").join(""))
}

pub view DataDialog() {
  if not @is_open { return }
  <dialog.Dialog class="data" aria-label="Your data" on.close={close(keeps_draft: true)}>
    <form on.submit={submit()}>
      <header>
        <hgroup>
          <h2>"Your data"</h2>
          <p class="muted">
            "Paste from a spreadsheet, or drop a file on each box. Nothing leaves this browser."
          </p>
        </hgroup>
        <div class="row">
          <button type="button" class="ghost" on.click={fill(Source {})}>"Clear all"</button>
          <button type="button" class="ghost" on.click={fill(example.source())}>
            "Fill in the example"
          </button>
        </div>
      </header>
      <div class="parts">
        <PartField part={:classification} text={edit @draft.classification}>
          "One lineage on each line, largest group first. Ranks may be a first line or prefixes such as g__, and a common name goes in parentheses."
        </PartField>
        <PartField part={:matches} text={edit @draft.matches}>
          "A sequence, a taxon and a score on each line. A higher score is better, as with percent identity. Later columns are ignored."
        </PartField>
        <PartField part={:counts} text={edit @draft.counts}>
          "A line for each sequence and a column for each sample. A sample named “blank”, “neg” or “NTC” is taken for a blank control."
        </PartField>
      </div>
      <footer>
        if state.choices != Choices {} {
          <label class="keep">
            <input type="checkbox" checked={edit @keeps_choices}/>
            "Keep my decisions, thresholds and blanks"
          </label>
        }
        <button type="button" on.click={close()}>"Cancel"</button>
        <button class="primary">"Settle the reads"</button>
      </footer>
    </form>
  </dialog.Dialog>
}

view PartField(part: Part, edit text: Text, children: view()) {
  live mistake = if @problem is some(found) and found.part == part {
    some(found.problem)
  } else {
    none
  }

  <TableField
    id="pasted-{part.name}"
    title={part.title}
    text={edit @text}
    mistake={@mistake}
    on.change={if @mistake is not none { @problem = none }}
  >
    children()
  </TableField>
}
