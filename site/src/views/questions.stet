// The ambiguities that hold the most reads, as places to begin.
import ../focus
import ../state
import ./labels { Caveats, Latin }

const most_questions = 4
const most_candidates = 3

pub view Questions() {
  open = state.report.ranked().filter(finding => finding.is_ambiguous())

  <section class="panel" aria-label="Still ambiguous">
    <h2>"Still ambiguous"</h2>
    if open.is_empty() { <p class="muted">"No reads are waiting above a species."</p> }
    <ul class="lines">
      for finding in open[..min(open.size, most_questions)] {
        <li>
          <div>
            <button class="link quiet" on.click={focus.select(:taxon(finding.taxon))}>
              <Latin taxon={finding.taxon}/>
            </button>
            <p class="caveat muted">{as_question(finding.candidates)}</p>
            <Caveats finding={finding}/>
          </div>
          <span class="number">{finding.reads.with_commas()}</span>
        </li>
      }
    </ul>
    if open.size > most_questions {
      <button class="link" on.click={focus.show_tab(:species)}>
        "{open.size - most_questions} more in the species list"
      </button>
    }
  </section>
}

fn as_question(candidates: [Size]) -> Text {
  var names = candidates.map(taxon => Text(state.study.taxonomy.node(taxon).name.familiar()))
  if names.size > most_candidates {
    others = names.size - most_candidates + 1
    names.truncate(most_candidates - 1)
    names.push("{others} others")
  }

  last = names.pop() else return ""
  if names.is_empty() {
    "Matches only {last} itself."
  } else {
    "Is it {names.join(", ")} or {last}?"
  }
}
