// Lays out the tree as a river that forks from left to right. Only the classification and the
// matches decide its shape, so it holds still while exclusions and thresholds move the reads.
import ../analysis/study { Study }
import ../analysis/taxonomy { Taxonomy }
import ../rules/tree { Taxon, root }

pub const row_height = 24.0
pub const label_width = 335.0
const first_row = 112.0
const first_column = 84.0
const least_span = 550.0
const least_column_width = 110.0

// A taxon that's drawn. Those are the ones where reads could settle: a match, or a fork above two.
pub data Stop {
  parent: Taxon?,
  // The next stops downstream. A tip has none, and nor does a branch that's folded to save room.
  children: List<Taxon> = [],
  is_folded: Bool = false,
  x: F64 = 0.0,
  y: F64 = 0.0,
}

pub data Column { x: F64, rank: Text }

pub data Layout {
  stops: Map<Taxon, Stop>,
  columns: List<Column> = [],
  width: F64 = 0.0,
  height: F64 = 0.0,
}

// Draws the branch `top`, and folds its deepest parts if it would take more than `most_rows`.
pub fn Layout.new(study: Study, top: Taxon, most_rows: Int = 90) -> Layout {
  var layout = Layout { stops: find_stops(study, top, most_rows) }
  layout.place_rows()
  layout.place_columns(study.taxonomy)
  layout
}

fn find_stops(study: Study, top: Taxon, most_rows: Int) -> Map<Taxon, Stop> {
  var matched = List.filled(study.taxonomy.size(), 0)
  for sequence in study.sequences {
    for hit in sequence.matches { matched[hit.taxon] = 1 }
  }

  matched_within = study.taxonomy.add_up(matched)
  var stops = Map<Taxon, Stop>(), waiting = Deque<Taxon>(), rows = 1
  stops[top] = Stop { parent: none }
  waiting.push_back(top)
  while waiting.pop_front() is some(taxon) {
    next = next_stops(study.taxonomy, taxon, matched_within)
    if next.is_empty() { continue }
    if taxon != top and rows + next.size - 1 > most_rows {
      stops[taxon].is_folded = true
      continue
    }

    rows += next.size - 1
    for child in next {
      stops[child] = Stop { parent: taxon }
      waiting.push_back(child)
    }

    stops[taxon].children = next
  }

  stops
}

// Follows each matched branch down for as long as one child holds all of its matches.
fn next_stops(taxonomy: Taxonomy, taxon: Taxon, matched_within: [Int]) -> List<Taxon> {
  var stops = List<Taxon>()
  for child in taxonomy.node(taxon).children {
    if matched_within[child] == 0 { continue }
    var stop = child
    while taxonomy.node(stop).children
          .first_where(next => matched_within[next] == matched_within[stop])
        is some(only) {
      stop = only
    }

    stops.push(stop)
  }

  stops
}

// Taxa are numbered in reading order, so sorting them puts each fork just before its branches.
fn Layout.place_rows(edit self) {
  order = @stops.keys().sorted()
  var y = first_row
  for taxon in order {
    edit stop = @stops[taxon]
    stop.y = y
    y += match stop.children.size {
      0 => row_height
      1 => row_height  // Its label needs a row, since it has no height of its own.
      else => 4.0
    }
  }

  for taxon in reverse order {
    children = @stops[taxon].children
    if children.first() is some(first) and children.last() is some(last) {
      middle = (@stops[first].y + @stops[last].y) / 2.0
      @stops[taxon].y = middle
    }
  }

  @height = y + 12.0
}

// Forks of the same depth share a column, and the tips all line up after the last.
fn Layout.place_columns(edit self, taxonomy: Taxonomy) {
  forks = @stops.keys().filter(taxon => @stops[taxon].is_fork())
  var by_depth = Map<Int, List<Taxon>>()
  for fork in forks {
    by_depth.get_or_insert(taxonomy.tree.lineage(fork).size, []).push(fork)
  }

  span = max(least_span, least_column_width * F64(by_depth.size))
  for _, edit stop in @stops { stop.x = first_column + span }
  for number, depth in by_depth.keys().sorted() {
    x = first_column + span * F64(number) / F64(by_depth.size)
    for fork in by_depth[depth] { @stops[fork].x = x }
    ranks = by_depth[depth].map(fork => taxonomy.node(fork).name.rank)
    @columns.push(Column {
      x,
      rank: if ranks.all(rank => rank == ranks[0]) { ranks[0] } else { "" },
    })
  }

  @width = first_column + span + label_width
}

pub fn Stop.is_fork(self) -> Bool { not @children.is_empty() }

// Returns the stop that shows a taxon's reads: its own, or the folded branch that it's in.
pub fn Layout.stop_for(self, taxonomy: Taxonomy, taxon: Taxon) -> Taxon? {
  if @stops.has(taxon) { return taxon }
  taxonomy.tree.lineage(taxon).first_where(step => @stops.get(step)?.is_folded else false)
}

// Returns the SVG path of the channel that leads to a stop. All bend alike, so that none cross.
pub fn Layout.channel(self, stop: Stop) -> Text {
  (x, y) = @source_of(stop)
  bend = 72.0
  "M{x} {y} C{x + bend * 0.6} {y} {x + bend * 0.3} {stop.y} {x + bend} {stop.y} L{stop.x} {stop.y}"
}

// This is a little over, since it ignores the bends.
pub fn Layout.channel_length(self, stop: Stop) -> F64 {
  (x, y) = @source_of(stop)
  stop.x - x + (stop.y - y).abs()
}

fn Layout.source_of(self, stop: Stop) -> (F64, F64) {
  if stop.parent is some(parent) { (@stops[parent].x, @stops[parent].y) } else { (-60.0, stop.y) }
}
