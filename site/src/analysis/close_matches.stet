// Which of a sequence's matches are close, and which would be if they were put back.
import ../rules/placement { remaining }
import ../rules/settling { Match, close_matches, is_close, keeps_up }
import ../rules/tiebreak { Contest }
import ../rules/tree { Taxon }
import ./study { Study }

// Returns the matches that the analyst's own exclusions leave to a sequence.
pub fn kept_matches(study: Study, sequence: Size) -> List<Match> {
  remaining(study.taxonomy.tree, study.excluded, study.sequences[sequence].matches)
}

// Returns those that are left once the checklist has had its say too.
pub fn contest_of(study: Study, sequence: Size) -> Contest {
  Contest(study.region, kept_matches(study, sequence), study.thresholds.closeness())
}

// Whether this is one of a sequence's close matches, either before or after the checklist acts.
pub spec fn is_close_match(study: Study, sequence: Size, hit: Match) -> Bool {
  (kept, contest) = (kept_matches(study, sequence), contest_of(study, sequence))
  study.sequences[sequence].matches.has(hit)
    and ((kept.has(hit) and is_close(hit, kept, study.thresholds.closeness()))
      or (contest.matches.has(hit) and is_close(hit, contest.matches, contest.closeness)))
}

// Returns the matches that a sequence has settled by.
pub fn close_matches_of(study: Study, sequence: Size) -> List<Match> {
  spec left = contest_of(study, sequence)
  claim every hit: Match {
    result.has(hit) == (left.matches.has(hit) and is_close(hit, left.matches, left.closeness))
  }

  contest = contest_of(study, sequence)
  close_matches(contest.matches, contest.closeness)
}

// Returns those, and the ones that were close before the checklist acted. A match may come twice.
pub fn ever_close_matches_of(study: Study, sequence: Size) -> List<Match> {
  claim every hit: Match { result.has(hit) == is_close_match(study, sequence, hit) }

  before = close_matches(kept_matches(study, sequence), study.thresholds.closeness())
  if study.region.is_empty() { before } else { before + close_matches_of(study, sequence) }
}

// Returns the taxa of these sequences' remaining close matches, each once.
pub fn candidates_of(study: Study, sequences: [Size]) -> List<Taxon> {
  Set.of(sequences.flat_map(sequence => close_matches_of(study, sequence)).map(hit => hit.taxon))
    .keys()
}

// The matches that would be close if each were put back, by who took them out.
pub data Rivals { excluded: List<Taxon>, set_aside: List<Taxon> }

pub fn rivals_of(study: Study, sequences: [Size]) -> Rivals {
  var excluded = Set<Taxon>(), set_aside = Set<Taxon>()
  for sequence in sequences {
    (matches, contest) = (study.sequences[sequence].matches, contest_of(study, sequence))
    if contest.matches.size == matches.size { continue }
    for hit in matches {
      if contest.matches.has(hit) or not keeps_up(hit, contest.matches, contest.closeness) {
        continue
      }

      edit taken_out = if study.is_ruled_out(hit.taxon) { excluded } else { set_aside }
      _ = taken_out.add(hit.taxon)
    }
  }

  Rivals { excluded: excluded.keys(), set_aside: set_aside.keys() }
}
