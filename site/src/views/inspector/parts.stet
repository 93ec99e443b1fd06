// The lists that several of the inspector's panels have.
import ../../analysis/explain { dependence_of }
import ../../focus
import ../../positions { positions }
import ../../rules/ledger { Share }
import ../../state
import ../labels { Dependence }

const most_listed = 8

// A list of matches grows by this many rows at a time, since thousands take seconds to draw.
pub const matches_at_once = 100

// Goes under a list of which only the first `shown` rows are drawn.
pub view More(total: Size, edit shown: Int) {
  left = total - @shown

  if left <= 0 { return }
  <p class="more muted">
    "and {left.with_commas()} more. "
    <button class="link" on.click={@shown += matches_at_once}>
      "Show the next {min(left, matches_at_once)}"
    </button>
  </p>
}

// Lists sequences with the most reads first, and leaves out those that have none.
pub view SequenceList(title: Str, sequences: [Size], counts_too_few: Bool = false) {
  var shows_all = false
  live ranked = sequences
    .map(sequence => (sequence, reads_of(sequence, counts_too_few)))
    .filter(((_, reads)) => reads > 0)
    .sorted_by(((_, reads)) => -reads)

  if @ranked.is_empty() { return }
  <h3>{title}</h3>
  <ul class="lines" aria-label={title}>
    for (sequence, reads) in @ranked[
      ..if @shows_all { @ranked.size } else { min(@ranked.size, most_listed) }
    ]
        key sequence {
      dependence = if counts_too_few { "" } else { dependence_of(state.study, sequence) }
      <li>
        <div>
          <button class="link quiet" on.click={focus.select(:sequence(sequence))}>
            {state.study.sequences[sequence].name}
          </button>
          if not dependence.is_empty() { <Dependence text={dependence}/> }
        </div>
        <span class="number">{reads.with_commas()}</span>
      </li>
    }
  </ul>
  if @ranked.size > most_listed and not @shows_all {
    <button class="link" on.click={@shows_all = true}>"Show all {@ranked.size}"</button>
  }
}

fn reads_of(sequence: Size, counts_too_few: Bool) -> Int {
  share = state.study.rows[sequence].share(state.report.scope)
  if counts_too_few { share.too_few } else { share.kept }
}

// The reads that some sequences have in each sample, blanks included.
pub view SampleBars(sequences: [Size]) {
  shares = positions(state.study.samples.size).map(sample => share_in(sequences, sample))
  most = max(1, shares.map(share => share.total()).max() else 0)

  <h3>"Reads in each sample"</h3>
  <ul class="sample-bars" aria-label="Reads in each sample">
    for sample, share in shares key sample {
      if share.total() == 0 { continue }
      <li class.trace={state.study.blanks.has(Size(sample))}>
        <span>{state.study.samples[sample]}</span>
        <span class="bar" style.width="{100.0 * F64(share.total()) / F64(most)}%"></span>
        <span class="number">
          " {share.kept.with_commas()}"
          if share.too_few > 0 { <small>" + {share.too_few.with_commas()} filtered"</small> }
        </span>
      </li>
    }
  </ul>
}

fn share_in(sequences: [Size], sample: Size) -> Share {
  scope = state.study.scope([sample])
  shares = sequences.map(sequence => state.study.rows[sequence].share(scope))
  Share { kept: shares.sum(share => share.kept), too_few: shares.sum(share => share.too_few) }
}
