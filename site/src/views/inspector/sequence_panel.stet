// One sequence, with its matches and the reason for its place.
import ../../analysis/explain {
  Judged, alternative_of, dependence_of, describe_outcome, judge_matches,
}
import ../../state
import ../decisions { RuleOut }
import ../labels { Dependence, Newcomer, TaxonLink, Trace }
import ../../words { score_text }
import ./parts { More, SampleBars, matches_at_once }

pub view SequencePanel(sequence: Size) {
  placement = state.study.rows[sequence].placement
  blank_reads = state.study.blank_reads(sequence)

  <p class="lineage">"sequence"</p>
  <h2>{state.study.sequences[sequence].name}</h2>
  <p class="summary">
    match placement.outcome {
      :settled(taxon) => { "Settles at " <TaxonLink taxon={taxon}/> }
      :ruled_out => "Filtered out. {describe_outcome(state.study, placement.outcome)}."
      else => "Unassigned. {describe_outcome(state.study, placement.outcome)}."
    }
  </p>
  if placement.depends_on_exclusion() {
    <Dependence text="{dependence_of(state.study, sequence)}. {alternative_of(state.study, sequence) else ""}"/>
  }
  if blank_reads > 0 { <Trace reads={blank_reads}/> }
  if placement.is_newcomer {
    <Newcomer text="Not on the checklist. None of its close matches is expected."/>
  }
  <Matches matches={judge_matches(state.study, sequence)}/>
  <SampleBars sequences={[sequence]}/>
}

view Matches(matches: [Judged]) {
  var shown = matches_at_once

  if matches.is_empty() { return }
  <h3>"Matches"</h3>
  <ul class="lines" aria-label="Matches">
    for judged in matches[..min(matches.size, @shown)] {
      <li>
        <b class="score number {judged.standing.name}-match">{score_text(judged.hit.score)}</b>
        <div><TaxonLink taxon={judged.taxon}/><small>{judged.standing.label}</small></div>
        <RuleOut taxon={judged.taxon}/>
      </li>
    }
  </ul>
  <More total={matches.size} shown={edit @shown}/>
}
