// What an identification depends on, and the words for it.
import ../rules/tree { Taxon }
import ./study { Study }

// The checklist is one ground, however many matches it has set aside.
pub data Grounds { exclusions: List<Taxon> = [], has_checklist: Bool = false }

// Returns all that the outcome of any of these sequences depends on.
pub fn grounds_of(study: Study, sequences: [Size]) -> Grounds {
  require sequences.all(sequence => sequence < study.rows.size)
  claim every branch: Taxon {
    result.exclusions.has(branch)
      == any sequence in sequences { study.rests_on(study.rows[sequence], branch) }
  }

  claim result.has_checklist
    == any sequence in sequences { study.rows[sequence].placement.depends_on_checklist }

  // So there's something to name just when one of them has the mark that `place` gives.
  claim result.is_empty()
    == not any sequence in sequences { study.rows[sequence].placement.depends_on_exclusion() }

  Grounds {
    exclusions: study.exclusions_behind(sequences),
    has_checklist: sequences.any(sequence => study.rows[sequence].placement.depends_on_checklist),
  }
}

pub fn Grounds.is_empty(self) -> Bool { @exclusions.is_empty() and not @has_checklist }

pub fn Grounds.includes(self, other: Grounds) -> Bool {
  other.exclusions.all(branch => @exclusions.has(branch))
    and (@has_checklist or not other.has_checklist)
}

// Returns what follows "depends on".
pub fn Grounds.in_full(self, study: Study) -> Text {
  @worded("excluding {study.names(@exclusions)}", "on")
}

pub fn Grounds.in_brief(self) -> Text { @worded("an exclusion", "on") }

// Returns what follows "by".
pub fn Grounds.as_means(self) -> Text { @worded("exclusion", "by") }

fn Grounds.worded(self, exclusions: Str, preposition: Str) -> Text {
  if not @has_checklist { return exclusions }
  if @exclusions.is_empty() { return "the checklist" }
  "the checklist and {preposition} {exclusions}"
}
