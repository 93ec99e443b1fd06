// What an identification depends on, and the words for it.
import ../rules/tree { Taxon, is_within }
import ./study { Study }
import ../rules/ledger { Row }

// The checklist is one ground, however many matches it has set aside.
pub data Grounds { exclusions: List<Taxon> = [], has_checklist: Bool = false }

// Returns all that the outcome of any of these sequences depends on.
pub fn grounds_of(study: Study, sequences: [Size]) -> Grounds {
  require sequences.all(sequence => sequence < study.rows.size)
  claim every branch: Taxon {
    result.exclusions.has(branch)
      == any sequence in sequences { rests_on(study, study.rows[sequence], branch) }
  }

  claim result.has_checklist
    == any sequence in sequences { study.rows[sequence].placement.depends_on_checklist }

  // So there's something to name just when one of them has the mark that `place` gives.
  claim result.is_empty()
    == not any sequence in sequences { study.rows[sequence].placement.depends_on_exclusion() }

  Grounds {
    exclusions: exclusions_behind(study, sequences),
    has_checklist: sequences.any(sequence => study.rows[sequence].placement.depends_on_checklist),
  }
}

// Whether `branch` is excluded, and holds a match that would move this row if it were put back.
pub spec fn rests_on(study: Study, row: Row, branch: Taxon) -> Bool {
  study.excluded.has(branch)
    and any hit in row.placement.decisive { is_within(study.taxonomy.tree, hit.taxon, branch) }
}

// Returns the excluded branches that the outcome of any of these sequences depends on.
pub fn exclusions_behind(study: Study, sequences: [Size]) -> List<Taxon> {
  require sequences.all(sequence => sequence < study.rows.size)
  claim every branch: Taxon {
    result.has(branch)
      == any sequence in sequences { rests_on(study, study.rows[sequence], branch) }
  }

  // So there's an exclusion to name just when one of them has a decisive match.
  claim (result.size > 0)
    == any sequence in sequences { study.rows[sequence].placement.decisive.size > 0 }

  exclusions = study.excluded.filter(
    branch => sequences.any(
      sequence => study.rows[sequence].placement.decisive.any(
        hit => study.taxonomy.tree.contains(branch, hit.taxon)
      )
    )
  )

  prove every sequence in sequences {
    if study.rows[sequence].placement.decisive.first() is some(hit) {
      any branch in exclusions { is_within(study.taxonomy.tree, hit.taxon, branch) }
    }
  }

  exclusions
}

// Returns each of these grounds once, with the exclusions in the order that she made them.
pub fn merged(study: Study, parts: [Grounds]) -> Grounds {
  claim if parts.all(part => are_hers(part, study)) {
    result.is_empty() == parts.all(part => part.is_empty())
  }

  blamed = Set.of(parts.flat_map(part => part.exclusions))
  Grounds {
    exclusions: study.excluded.filter(branch => blamed.has(branch)),
    has_checklist: parts.any(part => part.has_checklist),
  }
}

// Whether these name only exclusions that she has made.
pub spec fn are_hers(grounds: Grounds, study: Study) -> Bool {
  every branch in grounds.exclusions { study.excluded.has(branch) }
}

pub fn Grounds.is_empty(self) -> Bool { @exclusions.is_empty() and not @has_checklist }

pub fn Grounds.includes(self, other: Grounds) -> Bool {
  other.exclusions.all(branch => @exclusions.has(branch))
    and (@has_checklist or not other.has_checklist)
}

// Returns what follows "depends on".
pub fn Grounds.in_full(self, study: Study) -> Text {
  @worded("excluding {study.taxonomy.list_names(@exclusions)}", "on")
}

pub fn Grounds.in_brief(self) -> Text { @worded("an exclusion", "on") }

// Returns what follows "by".
pub fn Grounds.as_means(self) -> Text { @worded("exclusion", "by") }

fn Grounds.worded(self, exclusions: Str, preposition: Str) -> Text {
  if not @has_checklist { return exclusions }
  if @exclusions.is_empty() { return "the checklist" }
  "the checklist and {preposition} {exclusions}"
}

// Says what an identification's reads and its trace depend on, or is empty if there's nothing.
pub fn describe_dependence(
  study: Study,
  reads: Int,
  dependent_reads: Int,
  grounds: Grounds,
  trace_grounds: Grounds,
) -> Text {
  claim result.is_empty() == (grounds.is_empty() and trace_grounds.is_empty())

  var sentences = List<Text>()
  if not grounds.is_empty() {
    part = "{dependent_reads.with_commas()} of its {reads.with_commas()} reads depend"
    sentences.push(
      "{if dependent_reads == reads { "Depends" } else { part }} on {grounds.in_full(study)}"
    )
  }

  if not grounds.includes(trace_grounds) {
    sentences.push("Its trace in blanks depends on {trace_grounds.in_full(study)}")
  }

  sentences.join(". ")
}
