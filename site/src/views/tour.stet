// Walks a newcomer through the example, one decision at a time.
import ../analysis/corrections { is_corrected }
import ../decide
import ../focus
import ../state
import ./river { scroll_to_taxon }

// A step moves `taxon` into `parent`, or rules it out if there's no parent.
table Step | taxon: Str           | parent: Str?              | button: Str               | story: Str {
  trout    | "salmo marmoratus"   | none                      | "Rule out marble trout"   | "This is an invented survey of an English stream. Its commonest sequence matches two trout equally well, so it stops at their genus. But marble trout live only around the Adriatic."
  duck     | "anas rubripes"      | none                      | "Rule out the black duck" | "Scissors now mark each name that rests on your decision. Reads can move up too. One sequence is closest to an American duck, with two local ducks just behind it."
  chub     | "leuciscus cephalus" | some("squalius cephalus") | "Move it into the chub"   | "One sequence hasn't left the root. It matches the chub, and also Leuciscus cephalus, which the classification doesn't have. That's only the chub's old name."
  human    | "homo sapiens"       | none                      | "Rule out human"          | "Human DNA turned up in the river, but also in both blank controls. Rule it out, and its reads are still counted, under “Filtered out”."
}

// It's worked out from the decisions, so it follows Undo and those that are made by hand.
live next_step = Step.all.first_where(step => not is_done(step))

fn is_done(step: Step) -> Bool {
  taxon = state.study.taxonomy.find(step.taxon) else return true
  is_corrected(state.study.taxonomy, state.choices, step.taxon)
    or state.study.is_ruled_out(taxon)
    or state.study.region.get(taxon) == :unexpected
}

action perform(step: Step) {
  skip if running

  focus.start_over()
  await next_draw()
  scroll_to_taxon(state.study.taxonomy.find(step.parent else step.taxon) else return)

  // The pause lets the eye arrive before the beads move. A double click's second half comes during
  // it too, and is skipped, or it would take the next step. double_clicks.stet has the other
  // guards.
  await sleep(400ms)
  taxon = state.study.taxonomy.find(step.taxon) else return
  if step.parent is some(parent) {
    decide.move(taxon, state.study.taxonomy.find(parent) else return)
  } else {
    decide.exclude(taxon)
  }
}

pub view Tour() {
  <section class="panel tour" aria-label="Tour">
    if @next_step is some(step) {
      <h3>"Try it · {Int(step) + 1} of {Step.all.size}"</h3>
      <p>{step.story}</p>
      <button on.click={perform(step)}>{step.button}</button>
    } else {
      <h3>"Your turn"</h3>
      <p>
        "The perch and the bullhead have foreign look-alikes too. Some doubts should stay, though: both lampreys live here, and these reads can't tell them apart."
      </p>
      <button on.click={focus.show_tab(:species)}>"See the species list"</button>
    }
  </section>
}
