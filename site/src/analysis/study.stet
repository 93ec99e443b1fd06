// A survey with the analyst's choices applied: where every sequence has settled.
import ../input/survey { Sequence, Survey }
import ../rules/ledger { Ledger, Row, Sample, Scope, tally, traces }
import ../rules/placement { place, remaining }
import ../rules/settling { Closeness, Match, close_matches, keeps_up }
import ../rules/tree { Taxon, Tree }
import ./choices { Choices, Thresholds }
import ./taxonomy { Taxonomy }

// A sequence whose matches have been looked up in the tree, best first.
pub data Evidence { name: Text, matches: List<Match>, reads: List<u32> }

pub data Study {
  taxonomy: Taxonomy,
  thresholds: Thresholds,
  excluded: List<Taxon>,
  samples: List<Text>,
  blanks: List<Sample>,
  // These two lists are in step, and a sequence is known by its position in them.
  sequences: List<Evidence>,
  rows: List<Row>,
  // The reads at each taxon in the blank controls.
  traces: List<Int>,
}

pub fn Study.new(survey: Survey, choices: Choices) -> Study {
  taxonomy = Taxonomy(survey.classification, choices.moves())
  excluded = choices.exclusions.keys().filter_map(key => taxonomy.find(key))
  sequences = survey.sequences.map(sequence => look_up(sequence, taxonomy))
  rows = place_all(taxonomy.tree, excluded, sequences, choices.thresholds.closeness())
  blanks = positions(survey.samples.size).filter(sample => choices.is_blank(survey.samples[sample]))
  Study {
    traces: traces(rows, blanks, taxonomy.size()),
    thresholds: choices.thresholds,
    samples: survey.samples,
    taxonomy,
    excluded,
    blanks,
    sequences,
    rows,
  }
}

fn look_up(sequence: Sequence, taxonomy: Taxonomy) -> Evidence {
  var matches = sequence.scores.map((key, score) => Match {
    taxon: taxonomy.find(key) else panic("a survey classifies every match"),
    score,
  })

  matches.sort_by(hit => -hit.score.units)
  Evidence { name: sequence.name, matches, reads: sequence.reads }
}

fn place_all(
  tree: Tree,
  excluded: [Taxon],
  sequences: [Evidence],
  closeness: Closeness,
) -> List<Row> {
  // No choice can drop a sequence, repeat one or change its reads.
  claim result.size == sequences.size
  claim every i in 0..result.size { result[i].reads == sequences[i].reads }
  claim every i in 0..result.size {
    result[i].placement == place(tree, excluded, sequences[i].matches, closeness)
  }

  sequences.map(sequence => Row {
    placement: place(tree, excluded, sequence.matches, closeness),
    reads: sequence.reads,
  })
}

pub fn positions(count: Size) -> List<Size> { List.filled_by(count, i => i) }

pub fn Study.field_samples(self) -> List<Sample> {
  positions(@samples.size).filter(sample => not @blanks.has(sample))
}

pub fn Study.scope(self, samples: [Sample]) -> Scope {
  Scope { samples, min_reads: @thresholds.min_reads }
}

pub fn Study.ledger(self, scope: Scope) -> Ledger { tally(@rows, scope, @taxonomy.size()) }

pub fn Study.blank_reads(self, sequence: Size) -> Int {
  @rows[sequence].share(Scope { samples: @blanks }).total()
}

// Returns the taxa of these sequences' remaining close matches, each once.
pub fn Study.candidates(self, sequences: [Size]) -> List<Taxon> {
  var candidates = Set<Taxon>()
  for sequence in sequences {
    kept = remaining(@taxonomy.tree, @excluded, @sequences[sequence].matches)
    for hit in close_matches(kept, @thresholds.closeness()) { _ = candidates.add(hit.taxon) }
  }

  candidates.keys()
}

// Returns the taxa of the excluded matches that would be close if each were allowed.
pub fn Study.excluded_candidates(self, sequences: [Size]) -> List<Taxon> {
  var candidates = Set<Taxon>()
  for sequence in sequences {
    matches = @sequences[sequence].matches
    kept = remaining(@taxonomy.tree, @excluded, matches)
    if kept.size == matches.size { continue }
    for hit in matches {
      if not kept.has(hit) and keeps_up(hit, kept, @thresholds.closeness()) {
        _ = candidates.add(hit.taxon)
      }
    }
  }

  candidates.keys()
}

// Returns the excluded branches that hold this taxon.
pub fn Study.exclusions_over(self, taxon: Taxon) -> List<Taxon> {
  @excluded.filter(branch => @taxonomy.tree.contains(branch, taxon))
}

// Returns the excluded branches that the outcome of any of these sequences depends on.
pub fn Study.exclusions_behind(self, sequences: [Size]) -> List<Taxon> {
  @excluded.filter(
    branch => sequences.any(
      sequence => @rows[sequence].placement.decisive.any(
        hit => @taxonomy.tree.contains(branch, hit.taxon)
      )
    )
  )
}

pub fn Study.names(self, taxa: [Taxon], most: Size? = none) -> Text {
  shown = min(taxa.size, most else taxa.size)
  names = taxa[..shown].map(taxon => Text(@taxonomy.latin(taxon))).join(", ")
  if shown == taxa.size { names } else { "{names} and {taxa.size - shown} more" }
}
