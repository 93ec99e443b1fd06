// A survey with the analyst's choices applied: where every sequence has settled.
import ../input/survey { Sequence, Survey }
import ../positions { positions }
import ../rules/ledger {
  Ledger, Row, Sample, Scope, are_traces_of, is_account_of, reads_in, tally, traces,
}
import ../rules/placement { is_excluded, place }
import ../rules/region { Region, presence_of, region_of }
import ../rules/settling { Closeness, Match, are_in_tree }
import ../rules/tree { Taxon, Tree, is_within }
import ./checklist_lookup { ChecklistLookup, is_lookup_of }
import ./choices { Choices, Thresholds }
import ./taxonomy { Taxonomy, is_drawn_from }

// A sequence whose matches have been looked up in the tree, best first.
pub data Evidence { name: Text, matches: List<Match>, reads: List<u32> }

pub type Study {
  pub readonly taxonomy: Taxonomy,
  pub readonly thresholds: Thresholds,
  pub readonly excluded: List<Taxon>,
  // The checklist, if there is one, and what it makes of each taxon.
  pub readonly checklist: ChecklistLookup?,
  pub readonly region: Region,
  pub readonly samples: List<Text>,
  pub readonly blanks: List<Sample>,
  // These two lists are in step, and a sequence is known by its position in them.
  pub readonly sequences: List<Evidence>,
  pub readonly rows: List<Row>,
  // The reads at each taxon in the blank controls.
  pub readonly traces: List<Int>,
}
  // Each sequence has one row, with its own reads and the place that all of its matches give it.
  claim @rows.size == @sequences.size
  claim every i in 0..@rows.size { @rows[i].reads == @sequences[i].reads }
  claim every sequence in @sequences { are_in_tree(@taxonomy.tree, sequence.matches) }
  claim every i in 0..@rows.size {
    place(
      @taxonomy.tree,
      @excluded,
      @region,
      @sequences[i].matches,
      @thresholds.closeness(),
    ) returns _
      and @rows[i].placement
        == place(@taxonomy.tree, @excluded, @region, @sequences[i].matches, @thresholds.closeness())
  }

  // Each mark has an exclusion to blame.
  claim every row in @rows {
    every hit in row.placement.decisive {
      any branch in @excluded { is_within(@taxonomy.tree, hit.taxon, branch) }
    }
  }

  claim @traces.size == @taxonomy.size() and are_traces_of(@traces, @rows, @blanks)

pub fn Study.new(survey: Survey, choices: Choices) -> Study {
  claim has_whole_survey(result, survey) and follows_choices(result, choices)
  claim follows_checklist(result, choices)
  claim is_drawn_from(result.taxonomy, survey.classification, choices.moves())

  taxonomy = Taxonomy(survey.classification, choices.moves())
  excluded = choices.exclusions.keys().filter_map(key => taxonomy.find(key))
  checklist = choices.checklist.map(it => ChecklistLookup(taxonomy, it))
  region = checklist.map(it => region_of(taxonomy.tree, it.named, it.covered)) else Region()
  sequences = survey.sequences.map(sequence => look_up(sequence, taxonomy))
  rows = place_all(taxonomy.tree, excluded, region, sequences, choices.thresholds.closeness())
  blanks = positions(survey.samples.size).filter(sample => choices.is_blank(survey.samples[sample]))
  Study {
    traces: traces(rows, blanks, taxonomy.size()),
    thresholds: choices.thresholds,
    samples: survey.samples,
    taxonomy,
    excluded,
    checklist,
    region,
    blanks,
    sequences,
    rows,
  }
}

pub spec fn has_whole_survey(study: Study, survey: Survey) -> Bool {
  study.samples == survey.samples
    and study.sequences.size == survey.sequences.size
    and every i in 0..survey.sequences.size {
      is_evidence_of(study.sequences[i], survey.sequences[i], study.taxonomy)
    }
}

// Whether a study has the analyst's thresholds, exclusions and blanks, and no others.
pub spec fn follows_choices(study: Study, choices: Choices) -> Bool {
  study.thresholds == choices.thresholds
    and (every taxon: Taxon {
      study.excluded.has(taxon)
        == any key, _ in choices.exclusions { study.taxonomy.find(key) == taxon }
    })
    and is_ascending(study.blanks)
    and every sample: Sample {
      study.blanks.has(sample)
        == (sample < study.samples.size and choices.is_blank(study.samples[sample]))
    }
}

// Whether a study expects just what the analyst's checklist does, in the tree as she corrected it.
pub spec fn follows_checklist(study: Study, choices: Choices) -> Bool {
  checklist = choices.checklist else return study.checklist is none and study.region.is_empty()
  study.checklist is some(lookup)
    and is_lookup_of(lookup, study.taxonomy, checklist)
    and every taxon in 0..study.taxonomy.size() {
      study.region.get(taxon)
        == presence_of(study.taxonomy.tree, lookup.named, lookup.covered, taxon)
    }
}

// Whether the evidence is the sequence as it was pasted, with every match and no other.
pub spec fn is_evidence_of(evidence: Evidence, sequence: Sequence, taxonomy: Taxonomy) -> Bool {
  evidence.name == sequence.name
    and evidence.reads == sequence.reads
    and are_in_tree(taxonomy.tree, evidence.matches)
    and (every key, score in sequence.scores {
      taxonomy.find(key) is some(taxon) and evidence.matches.has(Match { taxon, score })
    })
    and every hit in evidence.matches {
      key = taxonomy.node(hit.taxon).key
      sequence.scores.get(key) == hit.score and taxonomy.find(key) == hit.taxon
    }
}

fn look_up(sequence: Sequence, taxonomy: Taxonomy) -> Evidence {
  claim is_evidence_of(result, sequence, taxonomy)

  var matches = sequence.scores.map((key, score) => Match {
    taxon: taxonomy.find(key) else panic("a survey classifies every match"),
    score,
  })

  matches.sort_by(hit => -hit.score.units)
  Evidence { name: sequence.name, matches, reads: sequence.reads }
}

fn place_all(
  tree: Tree,
  excluded: [Taxon],
  region: Region,
  sequences: [Evidence],
  closeness: Closeness,
) -> List<Row> {
  // No choice can drop a sequence, repeat one or change its reads.
  claim result.size == sequences.size
  claim every i in 0..result.size { result[i].reads == sequences[i].reads }
  claim every i in 0..result.size {
    place(tree, excluded, region, sequences[i].matches, closeness) returns _
      and result[i].placement == place(tree, excluded, region, sequences[i].matches, closeness)
  }

  sequences.map(sequence => Row {
    placement: place(tree, excluded, region, sequence.matches, closeness),
    reads: sequence.reads,
  })
}

// A sample that was listed twice would be counted twice.
pub spec fn is_ascending(samples: [Sample]) -> Bool {
  every later in 0..samples.size {
    every earlier in 0..later { samples[earlier] < samples[later] }
  }
}

pub fn Study.field_samples(self) -> List<Sample> {
  claim every sample: Sample {
    result.has(sample) == (sample < @samples.size and not @blanks.has(sample))
  }

  claim is_ascending(result)

  positions(@samples.size).filter(sample => not @blanks.has(sample))
}

pub fn Study.blank_names(self) -> List<Text> { @blanks.map(sample => @samples[sample]) }

pub fn Study.scope(self, samples: [Sample]) -> Scope {
  claim result.samples == samples and result.min_reads == @thresholds.min_reads

  Scope { samples, min_reads: @thresholds.min_reads }
}

pub fn Study.blank_scope(self) -> Scope {
  claim result.samples == @blanks and result.min_reads == 0

  Scope.of_blanks(@blanks)
}

pub fn Study.ledger(self, scope: Scope) -> Ledger {
  claim result.settled.size == @taxonomy.size() and is_account_of(result, @rows, scope)

  tally(@rows, scope, @taxonomy.size())
}

pub fn Study.blank_reads(self, sequence: Size) -> Int {
  require sequence < @rows.size
  claim result == @blanks.sum(blank => reads_in(@rows[sequence], blank))

  @rows[sequence].share(@blank_scope()).total()
}

// Whether the analyst has ruled out this taxon, or a group that holds it.
pub fn Study.is_ruled_out(self, taxon: Taxon) -> Bool {
  is_excluded(@taxonomy.tree, @excluded, taxon)
}

// Returns the innermost excluded branch that holds this taxon.
pub fn Study.exclusion_over(self, taxon: Taxon) -> Taxon? {
  @excluded.filter(branch => @taxonomy.tree.contains(branch, taxon)).max()
}
