// Draws surveys and decisions for the model. They're drawn from a seed, since few generated records
// would have a deep tree, tied matches and an exclusion that bears on them, all at once.
import random { Rng }
import ./model { Case, Hit, Model, Sampled, names, samples, top }

pub fn draw_case(seed: Int, has_checklist: Bool = false) -> Case {
  var rng = random.new(seed)
  var case = Case { min_score: rng.below(3), margin: rng.below(3), min_reads: rng.below(4) }
  draw_classification(edit case, edit rng)
  for number in 0..rng.between(1, 8) { case.sequences.push(draw_sequence(edit rng, number)) }
  for _ in 0..rng.below(4) {
    case.moves.push((one_of(edit rng, names), any_taxon(edit rng, names)))
  }

  case.excluded = rng.sample(names, rng.below(4))
  case.blanks = if rng.chance(0.5) { ["Blank"] } else { rng.sample(samples, rng.below(5)) }
  if has_checklist {
    case.checklist = rng.sample(names, rng.between(1, 3))
    case.covered = if rng.chance(0.5) { [top] } else { rng.sample(names, rng.between(1, 4)) }
  }

  case
}

// It leaves some names out, and may list a taxon before its parent.
fn draw_classification(edit case: Case, edit rng: Rng) {
  var classified = rng.sample(names, rng.between(5, 8))
  var parents = List<(Text, Text)>()
  for i, name in classified { parents.push((name, any_taxon(edit rng, classified[..i]))) }
  rng.shuffle(edit parents)
  case.pasted = Map.of(parents, pair => pair)
  case.species = rng.sample(classified[2..], rng.below(4))
}

fn draw_sequence(edit rng: Rng, number: Int) -> Sampled {
  var sequence = Sampled { name: "s{number}", hits: [], reads: [] }
  for _ in 0..rng.below(6) {
    sequence.hits.push(Hit { name: one_of(edit rng, names), score: rng.below(5) })
  }

  for _ in samples {
    sequence.reads.push(if rng.chance(0.4) { 0 } else { rng.between(1, 9) })
  }

  sequence
}

fn one_of(edit rng: Rng, choices: [Text]) -> Text { rng.choice(choices) else top }

fn any_taxon(edit rng: Rng, choices: [Text]) -> Text {
  if rng.chance(0.15) { top } else { one_of(edit rng, choices) }
}

// The situations that a test of drawn cases would pass without trying, were they never drawn.
type Twist =
  | marked_species
  | marked_group
  | marked_in_part
  | marked_trace
  | marked_by_two
  | marked_after_its_first
  | ruled_out
  | unassigned
  | unclassified_match
  | moved_by_correction
  | possible_trace_from_above
  | possible_trace_from_inside
  | possible_trace_matched_twice
  | possible_trace_beside_trace
  | marked_by_checklist
  | marked_by_checklist_and_exclusion
  | trace_marked_by_checklist
  | possible_trace_set_aside
  | newcomer
  | newcomer_in_part

fn has_twist(model: Model, twist: Twist) -> Bool {
  lines = model.species_list(model.field())
  sequences = model.case.sequences
  match twist {
    :marked_species => lines.any(line => line.level == "Species" and line.caveat != "")
    :marked_group => lines.any(line => line.level == "Ambiguous" and line.caveat != "")
    :marked_in_part => lines.any(line => line.caveat.contains(" of its "))
    :marked_trace => lines.any(line => line.caveat.starts_with("Its trace"))
    :marked_by_two => lines.any(line => line.caveat.contains(", "))
    :marked_after_its_first => lines.any(line => {
      counted = model.ending(:at(line.name)).filter(it => model.kept(it, model.field()) > 0)
      counted.size > 1 and model.caveat(counted[0]) == "" and model.caveat(counted[1]) != ""
    })
    :ruled_out => model.reads(:filtered, model.field()) > 0
    :unassigned => model.reads(:unassigned, model.field()) > 0
    :unclassified_match => model.parents.size > model.case.pasted.size
    :moved_by_correction => {
      uncorrected = Model(Case { ..model.case, moves: [] })
      sequences.any(sequence => uncorrected.fate(sequence) != model.fate(sequence))
    }
    :possible_trace_from_above => lines.any(
      line => model.suspects(line.name)
        .any(it => model.fate(it) is :at(name) and model.lineage(line.name).has(name))
    )
    :possible_trace_from_inside => lines.any(
      line => model.suspects(line.name)
        .any(it => model.fate(it) is :at(name) and model.lineage(name).has(line.name))
    )
    :possible_trace_matched_twice => lines.any(
      line => model.suspects(line.name)
        .any(it => model.candidates([it]).count(name => model.lineage(name).has(line.name)) > 1)
    )
    :possible_trace_beside_trace =>
      lines.any(line => line.possible_trace > 0 and line.in_blanks > 0)
    :marked_by_checklist => lines.any(line => line.caveat == "Depends on the checklist")
    :marked_by_checklist_and_exclusion => lines.any(line => line.caveat.contains(" and on "))
    :trace_marked_by_checklist =>
      lines.any(line => line.caveat.contains("blanks depends on the checklist"))
    :possible_trace_set_aside =>
      lines.any(line => model.suspects(line.name).any(it => model.set_aside(it).has(line.name)))
    :newcomer => lines.any(line => line.newcomer_reads > 0 and line.name != top)
    :newcomer_in_part => lines.any(line => 0 < line.newcomer_reads < line.reads)
  }
}

fn needs_checklist(twist: Twist) -> Bool { Int(twist) >= Int(Twist.marked_by_checklist) }

// A page test has time for only a few cases, and these have every twist among them.
const few_seeds: List<Int> = [0, 1, 3, 4, 15, 16, 21]
const few_seeds_with_checklist: List<Int> = [4, 5, 34]

pub const few_cases: List<(Int, Bool)> =
  few_seeds.map(seed => (seed, false)) + few_seeds_with_checklist.map(seed => (seed, true))

pub fn model_of(drawn: (Int, Bool)) -> Model { Model(draw_case(drawn.0, has_checklist: drawn.1)) }

test "the page tests' cases have every twist" {
  for twist in Twist.all {
    expect few_cases.any(
      drawn => drawn.1 == needs_checklist(twist) and has_twist(model_of(drawn), twist)
    )
  }
}

test "each twist is in at least one drawn case in a hundred" {
  set_time_limit(120s)
  has_checklist = each(false, true)
  models = List.filled_by(1000, seed => model_of((seed, has_checklist)))
  for twist in Twist.all.filter(twist => needs_checklist(twist) == has_checklist) {
    expect models.count(model => has_twist(model, twist)) >= 10
  }
}
