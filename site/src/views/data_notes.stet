// The places where the three tables don't fit each other.
import ../rules/tree { root }
import ../state
import ./labels { TaxonLink }

const most_named = 5

pub view DataNotes() {
  unplaced = state.study.taxonomy.node(root).children
    .filter(taxon => state.study.taxonomy.node(taxon).is_unplaced)
  uncounted = state.survey.uncounted.keys()

  if unplaced.is_empty() and uncounted.size == 0 { return }
  <section class="panel" aria-label="Loose ends">
    <h2>"Loose ends"</h2>
    if not unplaced.is_empty() {
      <p class="muted">
        "The classification lacks {unplaced.size.with_noun("matched name", "matched names")}. Move each into place, or rule it out."
      </p>
      <ul class="lines">
        for taxon in unplaced[..min(unplaced.size, most_named)] {
          <li><div><TaxonLink taxon={taxon}/></div></li>
        }
      </ul>
    }
    if uncounted.first() is some(name) {
      <p class="muted">
        "The read counts lack {uncounted.size.with_noun("matched sequence", "matched sequences")}, such as {name}. Check that both tables spell the names alike."
      </p>
    }
  </section>
}
