// The decisions that the analyst can make. Each is one step for Undo, and says what it moved.
import widgets/toasts
import ./analysis/choices { Checklist, Choices, Exclusion }
import ./analysis/corrections { can_move, correct }
import ./analysis/movement { describe_movement }
import ./rules/tree { Taxon }
import ./state

pub fn exclude(taxon: Taxon) {
  node = copy state.study.taxonomy.node(taxon)
  announce(
    "Ruled out {node.name.latin}.",
    choices => _ = choices.exclusions.get_or_insert(node.key, Exclusion { name: node.name.latin }),
  )
}

pub fn allow(key: Str) {
  name = copy (state.choices.exclusions.get(key) else return).name
  announce(
    "Allowed {name} again.",
    choices => choices.exclusions.retain((other, _) => other != key),
  )
}

pub fn give_reason(key: Str, reason: Str) {
  state.adjust(choices => if edit choices.exclusions.get(key) is some(exclusion) {
    exclusion.reason = reason
  })
}

pub fn move(taxon: Taxon, parent: Taxon) {
  taxonomy = copy state.study.taxonomy
  if not can_move(taxonomy, taxon, parent) { return }
  classification = copy state.survey.classification
  announce(
    "Moved {taxonomy.latin(taxon)} into {taxonomy.latin(parent)}.",
    choices => correct(edit choices, classification, taxonomy, taxon, parent),
  )
}

pub fn move_back(key: Str) {
  name = copy (state.choices.corrections.get(key) else return).name
  announce(
    "Took back the move of {name}.",
    choices => choices.corrections.retain((other, _) => other != key),
  )
}

pub fn apply_checklist(checklist: Checklist) {
  announce(
    "{if state.has_checklist { "Changed" } else { "Applied" }} the checklist.",
    choices => choices.checklist = checklist,
  )
}

pub fn remove_checklist() {
  announce("Removed the checklist.", choices => choices.checklist = none)
}

pub fn mark_blank(sample: Str, is_blank: Bool) {
  _ = state.change(choices => choices.blanks[sample] = is_blank)
}

pub fn confirm_blanks() {
  samples = Set.of(state.survey.samples)
  _ = state.change(choices => choices.confirmed_samples = samples)
}

fn announce(decision: Str, make_change: fn(edit Choices)) {
  before = copy state.study
  if state.change(make_change) {
    toasts.show(
      "{decision} {describe_movement(before, state.study, state.report.scope)}",
      duration: 6s,
    )
  }
}
