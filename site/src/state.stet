// The analyst's data and choices, and all that follows from them.
import storage
import extra/undo
import ./analysis/choices { Choices }
import ./analysis/findings { Report }
import ./analysis/species { count_species }
import ./analysis/study { Study }
import ./example/example
import ./input/survey { Source, SourceProblem, Survey, read_survey }

// Undo goes back through new data as well as decisions.
pub data Version { source: Source, choices: Choices }

// They're saved apart, so that a slider doesn't write out all the data at each step.
live saved_source =
  storage.slot("source", example.source(), shows_notice: false, on.outside_change: forget_history())

live saved_choices =
  storage.slot("choices", Choices {}, shows_notice: false, on.outside_change: forget_history())

// Work that the browser had no room for. The slots still hold the last version that it took.
var unsaved: Version? = none

pub live source = @unsaved?.source else @saved_source.value
pub live choices = @unsaved?.choices else @saved_choices.value
pub live is_unsaved = @unsaved is not none
pub live has_lost_source = @saved_source.is_unreadable
pub live has_lost_choices = @saved_choices.is_unreadable

pub var history = undo.History<Version>.new()
var is_adjusting = false

// None stands for all the samples that aren't blanks.
var sample_name: Text? = none

pub live is_example = @source == example.source()
pub live (survey, refusal) = read_saved(@source)
pub live study = Study(@survey, @choices)
pub live has_checklist = @choices.checklist is not none
pub live needs_confirming = not @is_example and not @choices.has_confirmed(@survey.samples)

// The sample that's shown, unless it has left the data.
pub live shown_sample = @study.samples.find_where(name => name == @sample_name)

live shown_samples: List<Size> = if @shown_sample is some(sample) {
  [sample]
} else {
  @study.field_samples()
}

pub live report = Report(@study, @study.scope(@shown_samples))
pub live species_count = count_species(@study, @report)

pub fn show_sample(name: Text?) { @sample_name = name }

// Makes a change as one step for Undo. Returns false if it changed nothing.
pub fn change(make_change: fn(edit Choices)) -> Bool {
  @is_adjusting = false
  apply(make_change)
}

// Makes a change that's one of a run, as from a slider or from typing. Undo takes back the run.
pub fn adjust(make_change: fn(edit Choices)) {
  if apply(make_change) { @is_adjusting = true }
}

pub fn finish_adjusting() { @is_adjusting = false }

pub fn load(next_source: Source, next_choices: Choices) {
  next = Version { source: next_source, choices: next_choices }
  if next != current() { @history.record(current()) }
  go_to(next)
}

pub fn step_back() {
  var version = current()
  if @history.undo(edit version) { go_to(version) }
}

pub fn step_forward() {
  var version = current()
  if @history.redo(edit version) { go_to(version) }
}

// An earlier version of the page may have saved tables that this one refuses.
fn read_saved(tables: Source) -> (Survey, SourceProblem?) {
  found = read_survey(tables) catch problem { return (Survey {}, problem) }
  (found, none)
}

fn apply(make_change: fn(edit Choices)) -> Bool {
  var next = copy @choices
  make_change(edit next)
  if next == @choices { return false }
  if not @is_adjusting { @history.record(current()) }
  keep(Version { source: @source, choices: next })
  true
}

fn current() -> Version { Version { source: @source, choices: @choices } }

fn go_to(version: Version) {
  @is_adjusting = false
  keep(version)
}

// Saves both parts or neither, since a reload mustn't join one study's data to another's decisions.
fn keep(version: Version) {
  earlier = Version { source: @saved_source.value, choices: @saved_choices.value }
  if save(version) {
    @unsaved = none
  } else {
    @unsaved = version
    _ = save(earlier)
  }
}

fn save(version: Version) -> Bool {
  if version.source != @saved_source.value {
    @saved_source.set(version.source)
    if @saved_source.has_failed { return false }
  }

  @saved_choices.set(version.choices)
  not @saved_choices.has_failed
}

// Another tab has made a change, which Undo here would erase.
fn forget_history() {
  @is_adjusting = false
  @history.clear()
}
