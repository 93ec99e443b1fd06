// The three thresholds, each with a slider to explore and a field for an exact value.
import widgets/toasts
import ../analysis/choices { MinReads, Thresholds }
import ../input/matches { could_mark_thousands, read_score }
import ../state
import ../words { score_text }

table Dial  | label: Str        | hint: Str                               | needs: Str {
  margin    | "Close if within" | "of a sequence's best remaining score"  | "a number"
  min_score | "Minimum score"   | "for a sequence's best remaining match" | "a number"
  min_reads | "Minimum reads"   | "of a sequence, in each sample"         | "a whole number"
}

data Travel { low: Int, high: Int, step: F64 }

// The scores may be percentages or bit scores, so the sliders take their ends from the data.
live score_travel = travel_over(
  state.survey.sequences.flat_map(sequence => sequence.scores.values().map(score => score.units))
)

fn travel_over(thousandths: [Int]) -> Travel {
  low = (thousandths.min() else 0).floor_div(1000)
  high = max(low + 1, (thousandths.max() else 0).ceil_div(1000))
  Travel { low, high, step: if high <= 1 { 0.001 } else if high <= 100 { 0.1 } else { 1.0 } }
}

fn travel_of(dial: Dial) -> Travel {
  match dial {
    :margin => Travel { ..@score_travel, low: 0, high: @score_travel.high.ceil_div(10) }
    :min_score => @score_travel
    :min_reads => Travel { low: 0, high: 200, step: 1.0 }
  }
}

fn text_of(dial: Dial, thresholds: Thresholds) -> Text {
  match dial {
    :margin => score_text(thresholds.margin)
    :min_score => score_text(thresholds.min_score)
    :min_reads => "{thresholds.min_reads}"
  }
}

fn with_text(dial: Dial, thresholds: Thresholds, text: Str) -> Thresholds? {
  match dial {
    :margin => Thresholds { ..thresholds, margin: try read_score(text) }
    :min_score => Thresholds { ..thresholds, min_score: try read_score(text) }
    :min_reads => Thresholds { ..thresholds, min_reads: try MinReads.of(try text.trim().to_int()) }
  }
}

fn turn(dial: Dial, text: Str) {
  if @score_travel.high > 100 and could_mark_thousands(text.trim(), ",") {
    toasts.show("“{text}” could be {text.replace(",", "")}. Leave out the comma.", kind: :warning)
  } else if with_text(dial, state.choices.thresholds, text) is some(thresholds) {
    state.adjust(choices => choices.thresholds = thresholds)
  } else {
    toasts.show("“{dial.label}” needs {dial.needs} from 0 to 1,000,000.", kind: :warning)
  }
}

pub view ThresholdPanel() {
  <section class="panel" aria-label="Thresholds">
    <h2>"Thresholds"</h2>
    for dial in Dial.all { <DialRow dial={dial}/> }
  </section>
}

view DialRow(dial: Dial) {
  text = text_of(dial, state.choices.thresholds)
  travel = travel_of(dial)

  <div class="dial">
    <p>{dial.label} <small class="muted">" {dial.hint}"</small></p>
    <input
      type="range"
      aria-label="{dial.label} slider"
      min={travel.low}
      max={travel.high}
      step={travel.step}
      value={text}
      on.input={turn(dial, value)}
      on.change={state.finish_adjusting()}
    />
    <input
      aria-label={dial.label}
      inputmode="decimal"
      value={text}
      on.change={
        turn(dial, value)
        state.finish_adjusting()
      }
    />
  </div>
}
