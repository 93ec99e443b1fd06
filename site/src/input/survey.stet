// Joins the three pasted tables into one survey.
import json { Json }
import ../rules/settling { Score }
import ./classification { Classification, Entry, read_classification }
import ./counts { Counts, read_counts }
import ./matches { Matches, NamedMatch, bad_score, read_matches }
import ./names { Key }
import ./ranks { rank_unclassified }
import ./sheet { Problem }

pub data Source is Json { classification: Text = "", matches: Text = "", counts: Text = "" }

pub table Part   | title: Str {
  classification | "Classification"
  matches        | "Matches"
  counts         | "Read counts"
}

pub fn Source.text_of(self, part: Part) -> Str {
  match part {
    :classification => @classification
    :matches => @matches
    :counts => @counts
  }
}

pub data SourceProblem { part: Part, problem: Problem }

// `scores` has the best score for each taxon that the sequence matches.
pub data Sequence { name: Text, scores: Map<Key, Score>, reads: List<u32> }

pub data Survey {
  classification: Classification = Map(),
  samples: List<Text> = [],
  sequences: List<Sequence> = [],
  // The sequences that have matches but no read counts, and so play no part.
  uncounted: Set<Text> = Set(),
}

pub fn read_survey(source: Source) -> Survey fails SourceProblem {
  classification = read_classification(source.classification) catch problem {
    fail SourceProblem { part: :classification, problem }
  }

  matches = read_matches(source.matches) catch problem {
    fail SourceProblem { part: :matches, problem }
  }

  counts = read_counts(source.counts) catch problem {
    fail SourceProblem { part: :counts, problem }
  }

  check_headers(matches, counts)
  join_tables(classification, matches.hits, counts)
}

// A line that's wrongly taken for a header would lose its match or its reads.
fn check_headers(matches: Matches, counts: Counts) fails SourceProblem {
  if matches.header is some(header) and counts.reads.has(header.cells[0]) {
    fail SourceProblem { part: :matches, problem: bad_score(header) }
  }

  if matches.hits.any(hit => hit.sequence == counts.header.cells[0]) {
    problem = counts.header.problem("This is a sequence. The first line has to name the samples.")
    fail SourceProblem { part: :counts, problem }
  }

  if counts.may_lack_header() {
    problem = counts.header.problem(
      "This looks like a sequence. The first line has to name the samples. If it does, make its first cell “sequence”."
    )
    fail SourceProblem { part: :counts, problem }
  }
}

fn join_tables(classification: Classification, matches: [NamedMatch], counts: Counts) -> Survey {
  // Each line of counts is one sequence, with just those reads.
  claim result.samples == counts.samples
  claim has_every_line(result.sequences, counts)

  // A sequence has each taxon that it matched, at its best score, whether or not that's classified.
  claim every sequence in result.sequences { has_its_matches(sequence, matches) }

  var survey = Survey { classification, samples: counts.samples }
  var positions = Map<Text, Size>()
  for name, reads in counts.reads {
    positions[name] = survey.sequences.size
    survey.sequences.push(Sequence { name, scores: Map(), reads })
  }

  for done, hit in matches {
    invariant has_every_line(survey.sequences, counts) and survey.samples == counts.samples
    invariant every i, sequence in survey.sequences { positions.get(sequence.name) == i }
    invariant every name, i in positions { survey.sequences.get(i)?.name == name }
    invariant every sequence in survey.sequences { has_its_matches(sequence, matches[..done]) }

    if positions.get(hit.sequence) is some(position) {
      survey.add_match(position, hit)
    } else {
      _ = survey.uncounted.add(hit.sequence)
    }
  }

  survey
}

spec fn has_every_line(sequences: [Sequence], counts: Counts) -> Bool {
  lines = counts.reads.entry_list()
  sequences.size == lines.size and every i, sequence in sequences {
    sequence.name == lines[i].key and sequence.reads == lines[i].value
  }
}

spec fn has_its_matches(sequence: Sequence, matches: [NamedMatch]) -> Bool {
  (every hit in matches {
    if hit.sequence == sequence.name {
      sequence.scores.get(hit.name.key()) is some(best) and best >= hit.score
    }
  })
    and every key, best in sequence.scores {
      any hit in matches {
        hit.sequence == sequence.name and hit.name.key() == key and hit.score == best
      }
    }
}

// A name that the classification lacks is hung from the root. Dropping its match would let the
// sequence settle deeper than the evidence allows.
fn Survey.add_match(edit self, position: Size, hit: NamedMatch) {
  key = hit.name.key()
  if not @classification.has(key) {
    @classification[key] = Entry { name: rank_unclassified(hit.name) }
  }

  edit best = @sequences[position].scores.get_or_insert(key, hit.score)
  if hit.score > best { best = hit.score }
}
