// The reads in the blanks that may be from a taxon, though they settled somewhere else.
import ../rules/ledger { Sample, reads_in }
import ../rules/settling { Match }
import ../rules/tree { Taxon, Tree, is_within }
import ./close_matches { ever_close_matches_of, is_close_match }
import ./study { Study }

// Returns each taxon's possible trace. As with a trace, no minimum applies.
pub fn possible_traces(study: Study) -> List<Int> {
  claim result.size == study.taxonomy.size()
  claim every taxon in 0..result.size { result[taxon] == possible_trace_of(study, taxon) }

  var found = List.filled(study.taxonomy.size(), 0)
  for sequence in 0..study.rows.size {
    invariant every taxon in 0..found.size {
      found[taxon] == range_list(0, sequence).sum(done => possible_reads(study, done, taxon))
    }

    reads = study.blank_reads(sequence)
    if reads == 0 { continue }
    sources = other_sources(study, sequence)
    spec before = found
    for source in sources {
      invariant found.size == before.size and every taxon in 0..found.size {
        found[taxon]
          == before[taxon] + if sources.has(taxon) and not _rest.has(taxon) { reads } else { 0 }
      }

      found[source] += reads
    }
  }

  found
}

// Returns the taxa that hold a close match of a sequence, apart from the one where it settled.
fn other_sources(study: Study, sequence: Size) -> Set<Taxon> {
  require sequence < study.rows.size
  claim every taxon: Taxon { result.has(taxon) == may_be_from(study, sequence, taxon) }

  settled = study.rows[sequence].placement.outcome.taxon() else return Set()
  var sources = branches_holding(study.taxonomy.tree, ever_close_matches_of(study, sequence))
  _ = sources.swap_remove(settled)
  sources
}

fn branches_holding(tree: Tree, matches: [Match]) -> Set<Taxon> {
  claim every branch: Taxon {
    result.has(branch) == any hit in matches { is_within(tree, hit.taxon, branch) }
  }

  Set.of(matches.flat_map(hit => tree.lineage(hit.taxon)))
}

pub spec fn possible_trace_of(study: Study, taxon: Taxon) -> Int {
  range_list(0, study.rows.size).sum(sequence => possible_reads(study, sequence, taxon))
}

pub spec fn possible_reads(study: Study, sequence: Size, taxon: Taxon) -> Int {
  if not may_be_from(study, sequence, taxon) { return 0 }
  study.blanks.sum(blank => reads_in(study.rows[sequence], blank))
}

// Whether a sequence settled somewhere else, and has a close match at this taxon or inside it. One
// that the checklist has set aside counts, or a newcomer from the laboratory would look clean.
pub spec fn may_be_from(study: Study, sequence: Size, taxon: Taxon) -> Bool {
  study.rows[sequence].placement.outcome is :settled(settled)
    and settled != taxon
    and any hit in study.sequences[sequence].matches {
      is_close_match(study, sequence, hit) and is_within(study.taxonomy.tree, hit.taxon, taxon)
    }
}

// A sequence with reads in a blank shows at every taxon that holds one of its close matches.
pub proof fn close_match_leaves_a_trace(
  study: Study,
  sequence: Size,
  hit: Match,
  blank: Sample,
  taxon: Taxon,
) {
  require sequence < study.rows.size and is_close_match(study, sequence, hit)
  require is_within(study.taxonomy.tree, hit.taxon, taxon)
  require study.blanks.has(blank) and reads_in(study.rows[sequence], blank) > 0

  claim taxon < study.traces.size
  claim study.traces[taxon] > 0 or possible_trace_of(study, taxon) > 0

  prove study.rows[sequence].placement.outcome is :settled(_)
  prove study.blanks.sum(it => reads_in(study.rows[sequence], it)) > 0

  if study.rows[sequence].placement.outcome == :settled(taxon) {
    prove study.traces[taxon] > 0
  } else {
    prove may_be_from(study, sequence, taxon)
    prove possible_reads(study, sequence, taxon) > 0
    prove range_list(0, study.rows.size).has(sequence)
    prove every other in range_list(0, study.rows.size) { possible_reads(study, other, taxon) >= 0 }
    prove possible_trace_of(study, taxon) > 0
  }
}
