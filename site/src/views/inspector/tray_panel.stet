// The reads that aren't in the tree, by their reasons.
import ../../analysis/explain { describe_outcome }
import ../../positions { positions }
import ../../river/beads { Tray }
import ../../rules/placement { Outcome }
import ../../state
import ../../words { reads_text }
import ./parts { SequenceList }

pub view TrayPanel(tray: Tray) {
  ledger = state.report.ledger

  <h2>{tray.title}</h2>
  match tray {
    :unassigned => {
      <p class="summary">"The matches can't place {reads_text(ledger.unassigned())}."</p>
      <Ending outcome={:weak_matches}/>
      <Ending outcome={:no_matches}/>
    }
    :filtered => {
      <p class="summary">
        "Your exclusions and your minimum set aside {reads_text(ledger.filtered())}."
      </p>
      <Ending outcome={:ruled_out}/>
      <SequenceList
        title="Fewer than {reads_text(state.study.thresholds.min_reads)} in a sample"
        sequences={positions(state.study.rows.size)}
        counts_too_few
      />
    }
  }
}

view Ending(outcome: Outcome) {
  sequences = positions(state.study.rows.size)
    .filter(sequence => state.study.rows[sequence].placement.outcome == outcome)

  <SequenceList title={describe_outcome(state.study, outcome)} sequences={sequences}/>
}
