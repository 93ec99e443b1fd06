// The analyst's decisions, and the button that makes one.
import icons { Icon }
import ../analysis/choices { Checklist, Correction, Exclusion }
import ../analysis/corrections { effect_of }
import ../decide
import ../double_clicks { is_repeat }
import ../rules/tree { Taxon, root }
import ../state
import ./checklist_dialog { open_checklist_dialog, open_example_checklist }
import ./checklist_notes { ChecklistNotes }

// Rules out a taxon, or takes back the exclusion that covers it.
pub view RuleOut(taxon: Taxon) {
  if taxon == root { return }

  branch = state.study.exclusion_over(taxon)
  node = state.study.taxonomy.node(branch else taxon)
  label = if branch is none { "Rule out" } else { "Allow" }

  <button
    class="small"
    aria-label="{label} {node.name.latin}"
    on.click={
      if is_repeat(event) { return }
      if branch is none { decide.exclude(taxon) } else { decide.allow(node.key) }
    }
  >
    <Icon name={if branch is none { icons.scissors } else { icons.rotate_ccw }}/>
    if branch is none or branch == taxon { {label} } else { "Allow {node.name.latin}" }
  </button>
}

pub view Decisions() {
  <section class="panel" aria-label="Your decisions" tabindex="-1">
    <h2>"Your decisions"</h2>
    if state.choices.decision_count() == 0 {
      <p class="muted">"None yet. Choose anything in the tree to rule it out or to move it."</p>
    }
    <ul class="lines">
      if state.choices.checklist is some(checklist) { <ChecklistLine checklist={checklist}/> }
      for key, exclusion in state.choices.exclusions key key {
        <ExclusionLine taxon_key={key} exclusion={exclusion}/>
      }
      for key, correction in state.choices.corrections key key {
        <CorrectionLine taxon_key={key} correction={correction}/>
      }
    </ul>
    if not state.has_checklist {
      <div class="row">
        <button class="small" on.click={open_checklist_dialog()}>
          <Icon name={icons.list_checks}/>"Add a checklist"
        </button>
        if state.is_example {
          <button class="small" on.click={open_example_checklist()}>
            "Try an example checklist"
          </button>
        }
      </div>
    }
  </section>
}

view ChecklistLine(checklist: Checklist) {
  lookup = state.study.checklist else return

  <li class="checklist">
    <div>
      <p>"Checklist " <b>{checklist.shown_title()}</b></p>
      <p class="caveat">"Covers {checklist.groups.values().join(", ")}"</p>
      <ChecklistNotes checklist={checklist} lookup={lookup}/>
    </div>
    <button
      class="ghost icon small"
      aria-label="Edit the checklist"
      on.click={open_checklist_dialog()}
    >
      <Icon name={icons.pencil}/>
    </button>
    <TakeBack label="Remove the checklist" on.press={decide.remove_checklist()}/>
  </li>
}

view ExclusionLine(taxon_key: Str, exclusion: Exclusion) {
  <li>
    <div>
      <p>"Ruled out " <b>{exclusion.name}</b></p>
      if state.study.taxonomy.find(taxon_key) is none {
        <p class="caveat warning">"It isn't in this data, so this does nothing."</p>
      }
      <input
        class="reason"
        aria-label="Reason for ruling out {exclusion.name}"
        placeholder="Add a reason"
        value={exclusion.reason}
        on.input={decide.give_reason(taxon_key, value)}
        on.blur={state.finish_adjusting()}
      />
    </div>
    <TakeBack label="Take back ruling out {exclusion.name}" on.press={decide.allow(taxon_key)}/>
  </li>
}

view CorrectionLine(taxon_key: Str, correction: Correction) {
  <li>
    <div>
      <p>"Moved " <b>{correction.name}</b> " into {correction.parent_name}"</p>
      match effect_of(state.study.taxonomy, taxon_key, correction) {
        :applied => {}
        :names_missing => <p class="caveat warning">
          "One of them isn't in this data, so this does nothing."
        </p>
        :makes_loop => <p class="caveat warning">
          "That would now put it inside itself, so this does nothing."
        </p>
      }
    </div>
    <TakeBack label="Take back moving {correction.name}" on.press={decide.move_back(taxon_key)}/>
  </li>
}

view TakeBack(label: Str, on.press) {
  <button
    class="ghost icon small"
    aria-label={label}
    on.click={if not is_repeat(event) { on.press() }}
  >
    <Icon name={icons.x}/>
  </button>
}
