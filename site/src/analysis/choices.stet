// What the analyst has decided. Taxa and samples go by name, so a choice outlasts a new paste.
import json { Json }
import ../input/names { Key }
import ../rules/settling { Closeness, Score }

pub type MinReads = Int where 0 <= it <= 1_000_000, "Use a whole number from 0 to 1,000,000."

pub data Thresholds is Json { min_score: Score = 97, margin: Score = 1, min_reads: MinReads = 10 }

pub fn Thresholds.closeness(self) -> Closeness {
  claim result.min_score == @min_score and result.margin == @margin

  Closeness { min_score: @min_score, margin: @margin }
}

// A decision keeps the names as they were shown, in case its taxa leave the data.
pub data Exclusion is Json { name: Text, reason: Text = "" }
pub data Correction is Json { name: Text, parent: Key, parent_name: Text }

pub data Checklist is Json {
  title: Text,
  // What she pasted, which is kept for editing, and the names that were read from it.
  text: Text,
  names: List<Text>,
  // The groups that it covers, with their names as they were shown.
  groups: Map<Key, Text>,
}

pub fn Checklist.shown_title(self) -> Str {
  if @title.is_blank() { "Untitled" } else { @title }
}

pub data Choices is Json {
  thresholds: Thresholds = Thresholds {},
  exclusions: Map<Key, Exclusion> = Map(),
  corrections: Map<Key, Correction> = Map(),
  // Whether a sample is a blank control, where the analyst has said. The rest go by their names.
  blanks: Map<Text, Bool> = Map(),
  // The samples that were in the data when she confirmed the blanks, and have been ever since.
  confirmed_samples: Set<Text> = Set(),
  checklist: Checklist? = none,
}

pub fn Choices.decision_count(self) -> Int {
  @exclusions.size + @corrections.size + Int(@checklist is not none)
}

pub fn Choices.moves(self) -> Map<Key, Key> {
  claim every key: Key { result.get(key) == @corrections.get(key)?.parent }

  Map.of(@corrections.keys(), key => (key, @corrections[key].parent))
}

pub fn Choices.is_blank(self, sample: Str) -> Bool {
  claim if @blanks.get(sample) is some(said) { result == said }

  @blanks.get(sample) else sounds_blank(sample)
}

pub fn Choices.has_confirmed(self, samples: [Text]) -> Bool {
  samples.all(sample => @confirmed_samples.has(sample))
}

// Returns the choices to keep for new data that has these samples.
pub fn Choices.kept_for(self, samples: [Text]) -> Choices {
  confirmed = samples.filter(sample => @confirmed_samples.has(sample))
  Choices { ..self, confirmed_samples: Set.of(confirmed) }
}

// "Control" alone isn't enough, since a positive control or a control site is no blank.
fn sounds_blank(sample: Str) -> Bool {
  name = sample.lower_ascii()
  letters = name.bytes.map(byte => if byte is 'a'..='z' { byte } else { ' ' })
  name.contains("blank")
    or letters.words().list().any(word => word is "neg" | "negative" | "ntc" | "blk")
}

expect ["Field blank", "ExtBlank2", "NEG_1", "ntc3", "Negative control"].all(
  name => sounds_blank(name)
)

expect not ["Rio Negro", "Positive control", "Control site", ""].any(name => sounds_blank(name))
