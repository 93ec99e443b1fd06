// The analyst's data and choices, and all that follows from them.
import ./analysis/choices { Choices }
import ./analysis/findings { Report }
import ./analysis/study { Study }
import ./example/example
import ./input/survey { Survey, read_survey }

var source = example.source()
pub var choices = Choices {}

// None stands for all the samples that aren't blanks.
var sample_name: Text? = none

pub live survey = read_survey(@source) catch _ { Survey {} }
pub live study = Study(@survey, @choices)

// The sample that's shown, unless it has left the data.
pub live shown_sample = @study.samples.find_where(name => name == @sample_name)

live shown_samples: List<Size> = if @shown_sample is some(sample) {
  [sample]
} else {
  @study.field_samples()
}

pub live report = Report(@study, @study.scope(@shown_samples))

pub fn show_sample(name: Text?) { @sample_name = name }
