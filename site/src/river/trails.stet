// The channels between a place and the close matches that hold its reads there.
import ../analysis/taxonomy { Taxonomy }
import ../rules/tree { Taxon }
import ./layout { Layout }

// Returns the stops whose channels lead from `place` down to the candidates.
pub fn trail(layout: Layout, taxonomy: Taxonomy, place: Taxon, candidates: [Taxon]) -> Set<Taxon> {
  var stops = Set<Taxon>()
  for candidate in candidates {
    for step in taxonomy.tree.lineage(candidate) {
      if step != place and taxonomy.tree.contains(place, step) and layout.stops.has(step) {
        _ = stops.add(step)
      }
    }
  }

  stops
}

// A browser works out every dot of a line each time that it paints, even those that are off the
// screen. This many pixels is enough for a tree that's folded to fit, but not for thousands of
// rows.
const most_dotted = 150_000.0

pub fn can_be_dotted(layout: Layout, stops: [Taxon]) -> Bool {
  stops.sum(taxon => layout.channel_length(layout.stops[taxon])) <= most_dotted
}
