// A slow model of the page, written from README.md. It knows a taxon only by its name, and works
// out its answers with none of the real code.
import ../input/survey { Source }
import ../rules/settling { Score }
import ./choices { Checklist, Choices, Correction, Exclusion, Thresholds }

pub const top = "All life"

// This one is never a species, even if it's pasted as one.
const vague_name = "H sp 1"

// With so few names and numbers, matches often tie and decisions often overlap.
pub const names: List<Text> = ["A", "B", "C", "D", "E", "F", "G", vague_name]
pub const samples: List<Text> = ["Weir", "Pool", "Ford", "Blank"]

pub data Hit { name: Text, score: Int }
pub data Sampled { name: Text, hits: List<Hit>, reads: List<Int> }

// What the analyst pastes, and what she decides.
pub data Case {
  // The parent of each name that the classification has.
  pasted: Map<Text, Text> = Map(),
  species: List<Text> = [],
  sequences: List<Sampled> = [],
  // Her corrections in order, each as a name and its new parent.
  moves: List<(Text, Text)> = [],
  excluded: List<Text> = [],
  blanks: List<Text> = [],
  // The names on her checklist, and the groups that it covers. With no names there's no checklist.
  checklist: List<Text> = [],
  covered: List<Text> = [],
  min_score: Int,
  margin: Int,
  min_reads: Int,
}

pub type Fate = at(Text) | unassigned | filtered

pub data Model { case: Case, parents: Map<Text, Text>, moved: List<Text> = [] }

pub fn Model.new(case: Case) -> Model {
  var model = Model { case, parents: case.pasted }
  for sequence in case.sequences {
    for hit in sequence.hits { _ = model.parents.get_or_insert(hit.name, top) }
  }

  // The page offers no move that would make a loop, and one that names a stranger does nothing.
  for (name, parent) in case.moves {
    is_known = model.taxa().has(name) and model.taxa().has(parent)
    if is_known and not model.lineage(parent).has(name) {
      model.parents[name] = parent
      model.moved.push(name)
    }
  }

  model
}

pub fn Model.taxa(self) -> List<Text> { [Text(top)].list() + @parents.keys() }

pub fn Model.lineage(self, name: Str) -> List<Text> {
  if name == top { [top] } else { @lineage(@parents[name]) + [Text(name)] }
}

pub fn Model.species_of(self, name: Str) -> Text? {
  @lineage(name).first_where(step => @case.species.has(step) and step != vague_name)
}

pub fn Model.is_out(self, name: Str, excluded: [Text]) -> Bool {
  @lineage(name).any(step => excluded.has(step))
}

pub fn Model.has_checklist(self) -> Bool { not @case.checklist.is_empty() }

pub fn Model.is_expected(self, name: Str) -> Bool {
  @case.checklist.any(
    named => @parents.has(named) and (@lineage(name).has(named) or @lineage(named).has(name))
  )
}

pub fn Model.is_unexpected(self, name: Str) -> Bool {
  not @is_expected(name) and @lineage(name).any(step => @case.covered.has(step))
}

// Returns the names of the close matches, were these all that remained.
fn Model.close_among(self, hits: [Hit], asks_minimum: Bool = true) -> List<Text> {
  if asks_minimum and hits.all(hit => hit.score < @case.min_score) { return [] }
  names.filter(
    name => hits.any(
      hit => hit.name == name and hits.all(rival => rival.score <= hit.score + @case.margin)
    )
  )
}

fn Model.acts_on(self, hits: [Hit]) -> Bool { @close_among(hits).any(name => @is_expected(name)) }

// Returns the close matches once the checklist has had its say, and `put_back` have then joined.
fn Model.close_at_last(self, hits: [Hit], put_back: [Hit] = []) -> List<Text> {
  if not @acts_on(hits) { return @close_among(hits + put_back) }
  @close_among(hits.filter(hit => not @is_unexpected(hit.name)) + put_back, asks_minimum: false)
}

fn Model.ancestor_of(self, hits: [Hit], put_back: [Hit] = []) -> Text? {
  close = @close_at_last(hits, put_back: put_back)
  @lineage(try close.first()).last_where(step => close.all(name => @lineage(name).has(step)))
}

// Returns the matches that her own exclusions leave.
fn Model.left(self, sequence: Sampled, excluded: [Text]) -> List<Hit> {
  sequence.hits.filter(hit => not @is_out(hit.name, excluded))
}

fn hits_on(sequence: Sampled, chosen: [Text]) -> List<Hit> {
  sequence.hits.filter(hit => chosen.has(hit.name))
}

pub fn Model.fate_excluding(self, sequence: Sampled, excluded: [Text]) -> Fate {
  if @ancestor_of(@left(sequence, excluded)) is some(name) { return :at(name) }
  if sequence.hits.any(hit => hit.score >= @case.min_score) { :filtered } else { :unassigned }
}

pub fn Model.fate(self, sequence: Sampled) -> Fate { @fate_excluding(sequence, @case.excluded) }

pub fn Model.candidates(self, sequences: [Sampled]) -> List<Text> {
  names.filter(
    name => sequences.any(sequence => @close_at_last(@left(sequence, @case.excluded)).has(name))
  )
}

pub fn Model.set_aside(self, sequence: Sampled) -> List<Text> {
  left = @left(sequence, @case.excluded)
  names.filter(
    name => @acts_on(left) and left.any(hit => hit.name == name) and @is_unexpected(name)
  )
}

pub fn Model.is_newcomer(self, sequence: Sampled) -> Bool {
  left = @left(sequence, @case.excluded)
  not @acts_on(left) and @close_among(left).any(name => @is_unexpected(name))
}

// Whether a sequence would move if this name joined the matches that the checklist has left it.
fn Model.moves_if_put_back(self, sequence: Sampled, name: Text) -> Bool {
  left = @left(sequence, @case.excluded)
  @ancestor_of(left, put_back: hits_on(sequence, [name])) != @ancestor_of(left)
}

// Whether it would move if she hadn't ruled out these names.
fn Model.moves_if_allowed(self, sequence: Sampled, allowed: [Text]) -> Bool {
  left = @left(sequence, @case.excluded)
  @ancestor_of(left + hits_on(sequence, allowed)) != @ancestor_of(left)
}

pub fn Model.needs_checklist(self, sequences: [Sampled]) -> Bool {
  sequences.any(it => @set_aside(it).any(name => @moves_if_put_back(it, name)))
}

// Returns the matches that she has ruled out which would move a sequence, alone or in twos.
fn Model.decisive(self, sequence: Sampled) -> List<Text> {
  out = sequence.hits.map(hit => hit.name).filter(name => @is_out(name, @case.excluded))
  alone =
    out.filter(name => @moves_if_put_back(sequence, name) or @moves_if_allowed(sequence, [name]))
  rest = out.filter(name => not alone.has(name))
  alone + rest.filter(name => rest.any(other => @moves_if_allowed(sequence, [name, other])))
}

// Returns the exclusions that hold a decisive match of one of these.
pub fn Model.blamed(self, sequences: [Sampled]) -> List<Text> {
  decisive = sequences.flat_map(sequence => @decisive(sequence))
  @case.excluded.filter(branch => decisive.any(name => @lineage(name).has(branch)))
}

pub fn Model.field(self) -> List<Text> { samples.filter(sample => not @case.blanks.has(sample)) }

pub fn pasted_reads(sequence: Sampled, chosen: [Text], at_least: Int = 0) -> Int {
  chosen
    .map(sample => sequence.reads[samples.find(sample) else panic("it's a sample")])
    .filter(count => count >= at_least)
    .sum()
}

pub fn Model.kept(self, sequence: Sampled, chosen: [Text]) -> Int {
  pasted_reads(sequence, chosen, at_least: @case.min_reads)
}

pub fn Model.ending(self, fate: Fate) -> List<Sampled> {
  @case.sequences.filter(sequence => @fate(sequence) == fate)
}

pub fn Model.reads(self, fate: Fate, chosen: [Text]) -> Int {
  @ending(fate).sum(sequence => @kept(sequence, chosen))
}

// Returns the total, and then the assigned, unassigned and filtered reads.
pub fn Model.balance(self, chosen: [Text]) -> List<Int> {
  total = @case.sequences.sum(sequence => pasted_reads(sequence, chosen))
  too_few = total - @case.sequences.sum(sequence => @kept(sequence, chosen))
  [
    total,
    @taxa().sum(name => @reads(:at(name), chosen)),
    @reads(:unassigned, chosen),
    @reads(:filtered, chosen) + too_few,
  ]
}

fn Model.would_be_close(self, sequence: Sampled, name: Text) -> Bool {
  @close_at_last(@left(sequence, @case.excluded), put_back: hits_on(sequence, [name])).has(name)
}

// Returns the excluded matches that would be close if each were put back.
fn Model.rivals(self, sequences: [Sampled]) -> List<Text> {
  names.filter(
    name => @parents.has(name)
      and @is_out(name, @case.excluded)
      and sequences.any(sequence => @would_be_close(sequence, name))
  )
}

// Returns the same for those that the checklist has set aside, unless they're candidates too.
fn Model.set_aside_rivals(self, sequences: [Sampled]) -> List<Text> {
  names.filter(
    name => sequences.any(it => @set_aside(it).has(name) and @would_be_close(it, name))
      and not @candidates(sequences).has(name)
  )
}

// Returns what these are said to depend on, which is nothing if they don't.
pub fn Model.grounds(self, sequences: [Sampled]) -> Text {
  var parts = List<Text>()
  if @needs_checklist(sequences) { parts.push("the checklist") }
  blamed = @blamed(sequences)
  if not blamed.is_empty() { parts.push("excluding {blamed.join(", ")}") }
  parts.join(" and on ")
}

// Returns what a label says in place of these whole warnings.
pub fn in_brief(caveats: [Text]) -> Text {
  var parts = List<Text>()
  if caveats.any(it => it.contains("the checklist")) { parts.push("the checklist") }
  if caveats.any(it => it.contains("excluding")) { parts.push("an exclusion") }
  "depends on {parts.join(" and on ")}"
}

// Returns what's said beside a sequence, which is nothing unless it depends on an exclusion.
pub fn Model.caveat(self, sequence: Sampled) -> Text {
  grounds = @grounds([sequence])
  if grounds.is_empty() { "" } else { "Depends on {grounds}" }
}

// Returns how a sequence's reads are counted, and what its matches say.
pub fn Model.verdict(self, sequence: Sampled, chosen: [Text]) -> (Text, Text) {
  (counted_as, said): (Text, Text) = match @fate(sequence) {
    :at(name) => ("Assigned", name)
    :filtered => ("Filtered out", "Every good match is ruled out")
    :unassigned if sequence.hits.is_empty() => ("Unassigned", "No matches")
    :unassigned => ("Unassigned", "No match is good enough")
  }

  if pasted_reads(sequence, chosen) == 0 { return ("No reads", said) }
  if @kept(sequence, chosen) == 0 { ("Filtered out", said) } else { (counted_as, said) }
}

// Returns the sequences in the blanks that settled elsewhere, with a close match in this taxon.
pub fn Model.suspects(self, name: Str) -> List<Sampled> {
  @case.sequences.filter(
    sequence => pasted_reads(sequence, @case.blanks) > 0
      and @fate(sequence) != :at(name)
      and (@close_among(@left(sequence, @case.excluded)) + @candidates([sequence])).any(
        close => @lineage(close).has(name)
      )
  )
}

// One row of the species list.
pub data SpeciesRow {
  name: Text,
  level: Text,
  reads: Int,
  in_blanks: Int,
  possible_trace: Int,
  newcomer_reads: Int,
  candidates: List<Text>,
  rivals: List<Text>,
  set_aside: List<Text>,
  caveat: Text,
}

// Returns the species list in the order of its names.
pub fn Model.species_list(self, chosen: [Text]) -> List<SpeciesRow> {
  @taxa().sorted().filter_map(name => @species_row(name, chosen))
}

pub fn Model.species_row(self, name: Str, chosen: [Text]) -> SpeciesRow? {
  counted = @ending(:at(name)).filter(sequence => @kept(sequence, chosen) > 0)
  traced = @ending(:at(name)).filter(sequence => pasted_reads(sequence, @case.blanks) > 0)
  if counted.is_empty() and traced.is_empty() { return none }

  level = if counted.is_empty() {
    "Only in blanks"
  } else if @species_of(name) is none {
    "Ambiguous"
  } else {
    "Species"
  }

  witnesses = if counted.is_empty() { traced } else { counted }
  SpeciesRow {
    name,
    level,
    reads: @reads(:at(name), chosen),
    in_blanks: traced.sum(sequence => pasted_reads(sequence, @case.blanks)),
    possible_trace: @suspects(name).sum(sequence => pasted_reads(sequence, @case.blanks)),
    newcomer_reads: counted.filter(it => @is_newcomer(it)).sum(it => @kept(it, chosen)),
    candidates: @candidates(witnesses),
    rivals: @rivals(witnesses),
    set_aside: @set_aside_rivals(witnesses),
    caveat: @joint_caveat(counted, traced, chosen),
  }
}

fn Model.joint_caveat(self, counted: [Sampled], traced: [Sampled], chosen: [Text]) -> Text {
  reads = counted.sum(sequence => @kept(sequence, chosen))
  dependent = counted.filter(it => @caveat(it) != "").sum(it => @kept(it, chosen))
  (blamed, for_trace) = (@blamed(counted), @blamed(traced))
  var sentences = List<Text>()
  if dependent > 0 {
    subject = if dependent == reads { "Depends" } else { "{dependent} of its {reads} reads depend" }
    sentences.push("{subject} on {@grounds(counted)}")
  }

  if not for_trace.all(name => blamed.has(name))
      or (@needs_checklist(traced) and not @needs_checklist(counted)) {
    sentences.push("Its trace in blanks depends on {@grounds(traced)}")
  }

  sentences.join(". ")
}

// Returns how many species have reads, how many have only dependent ones, and how many a trace.
pub fn Model.species_counts(self, chosen: [Text]) -> (Int, Int, Int) {
  var found = 0, dependent = 0, in_blanks = 0
  for species in @case.species {
    inside = @case.sequences.filter(it => @fate(it) is :at(name) and @species_of(name) == species)
    counted = inside.filter(it => @kept(it, chosen) > 0)
    if counted.is_empty() { continue }
    found += 1
    if counted.all(it => @caveat(it) != "") { dependent += 1 }
    if inside.any(it => pasted_reads(it, @case.blanks) > 0) { in_blanks += 1 }
  }

  (found, dependent, in_blanks)
}

// Returns the lines that "Copy the species" gives. No drawn species has a common name.
pub fn Model.copied_lines(self, chosen: [Text], place: Str) -> List<Text> {
  var lines = List<Text>()
  for species in names {
    rows = @species_list(chosen).filter(row => @species_of(row.name) == species)
    reads = rows.sum(row => row.reads)
    if reads == 0 { continue }
    var line = "{species}: {reads} read{if reads == 1 { "" } else { "s" }}"
    if rows.any(row => row.in_blanks > 0) {
      line += ", also in blanks"
    } else if not @suspects(species).is_empty() {
      line += ", possibly in blanks"
    }

    inside = @case.sequences.filter(it => @fate(it) is :at(name) and @species_of(name) == species)
    counted = inside.filter(it => @kept(it, chosen) > 0)
    traced = inside.filter(it => pasted_reads(it, @case.blanks) > 0)
    caveat = @joint_caveat(counted, traced, chosen)
    lines.push(if caveat.is_empty() { line } else { "{line}. {caveat}" })
  }

  ["{lines.size} species in {place}"].list() + lines
}

// Returns the three tables that she'd paste.
pub fn Case.source(self) -> Source {
  var source = Source { matches: "id,taxon,score", counts: "id,{samples.join(",")}" }
  for name, parent in @pasted {
    above = if parent == top { "" } else { "{parent};" }
    source.classification += "{above}{if @species.has(name) { "s__" } else { "" }}{name}\n"
  }

  for sequence in @sequences {
    source.counts += "\n{sequence.name},{sequence.reads.map(count => "{count}").join(",")}"
    for hit in sequence.hits { source.matches += "\n{sequence.name},{hit.name},{hit.score}" }
  }

  source
}

// Returns her choices as the page would have saved them.
pub fn Model.choices(self) -> Choices {
  var choices = Choices {
    thresholds: Thresholds {
      min_score: Score.units(@case.min_score * 1000),
      margin: Score.units(@case.margin * 1000),
      min_reads: @case.min_reads,
    },
  }

  for name in @case.excluded { choices.exclusions[key_of(name)] = Exclusion { name } }

  // The last of these were made for other data.
  moves = @moved.map(name => (name, @parents[name]))
    + @case.moves.filter(((name, _)) => not @parents.has(name))
  for (name, parent) in moves {
    choices.corrections[key_of(name)] = Correction {
      name,
      parent: key_of(parent),
      parent_name: parent,
    }
  }

  for sample in samples {
    is_blank = @case.blanks.has(sample)
    if is_blank != (sample == "Blank") { choices.blanks[sample] = is_blank }
  }

  if @has_checklist() {
    choices.checklist = Checklist {
      title: "Drawn",
      text: @case.checklist.join("\n"),
      names: @case.checklist,
      groups: Map.of(@case.covered, name => (key_of(name), name)),
    }
  }

  choices
}

pub fn key_of(name: Str) -> Text {
  if name == top { "" } else { name.lower_ascii() }
}
