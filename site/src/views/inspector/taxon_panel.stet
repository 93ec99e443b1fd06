// What has settled at one taxon, and what it could be.
import icons { Icon }
import ../../analysis/explain { dependence_elsewhere }
import ../../analysis/findings { Finding }
import ../../focus
import ../../positions { positions }
import ../../rules/region { Presence }
import ../../rules/tree { Taxon, root }
import ../../state
import ../decisions { RuleOut }
import ../labels { Caveats, Dependence, FullName, Latin, PossibleTrace, TaxonLink }
import ../../words { reads_text }
import ./move_picker { MovePicker }
import ./parts { More, SampleBars, SequenceList, matches_at_once }

pub view TaxonPanel(taxon: Taxon) {
  node = state.study.taxonomy.node(taxon)

  <Lineage taxon={taxon}/>
  <h2><FullName taxon={taxon}/></h2>
  <p class="summary">{summary(taxon)}</p>
  if state.has_checklist {
    <p class="presence muted">{describe_presence(state.study.region.get(taxon))}</p>
  }
  if state.study.exclusion_over(taxon) is some(branch) {
    <p class="dependent">
      "You have ruled out {if branch == taxon { "this" } else { "all of {state.study.taxonomy.latin(branch)}" }}."
    </p>
  }
  if node.is_unplaced {
    <p class="alert warning">
      "The classification doesn't have this name, so it hangs from the root."
    </p>
  }
  if state.report.findings.get(taxon) is some(finding) {
    <Caveats finding={finding}/>
    <PossibleTrace finding={finding}/>
  }
  <Actions taxon={taxon}/>
  if state.report.findings.get(taxon) is some(finding)
      and finding.candidates + finding.excluded_candidates + finding.set_aside_candidates
        != [taxon] {
    <Candidates finding={finding}/>
  }
  <Sequences taxon={taxon}/>
}

fn summary(taxon: Taxon) -> Text {
  here = state.report.ledger.settled[taxon]
  below = state.report.within[taxon] - here
  settled = "{reads_text(here)} settled here"
  if below == 0 { "{settled}." } else { "{settled}, and {below.with_commas()} further down." }
}

table describe_presence(presence: Presence?) -> Str {
  some(:expected)   => "Expected: the checklist names it, or something above or inside it."
  some(:unexpected) => "Unexpected: the checklist covers it, but leaves it out."
  none              => "Neither expected nor unexpected: the checklist doesn't cover it."
}

view Actions(taxon: Taxon) {
  var is_moving = false

  if taxon == root { return }
  <div class="row">
    <RuleOut taxon={taxon}/>
    <button
      class="small"
      id="move"
      aria-expanded={@is_moving}
      on.click={@is_moving = not @is_moving}
    >
      <Icon name={icons.git_branch}/>"Move"
    </button>
    if not state.study.taxonomy.node(taxon).children.is_empty() and taxon != focus.top {
      <button class="small" on.click={focus.zoom(taxon)}>
        <Icon name={icons.zoom_in}/>"Zoom in"
      </button>
    }
  </div>
  if @is_moving {
    <MovePicker
      taxon={taxon}
      on.done={
        @is_moving = false
        Window.focus("move")
      }
    />
  }
}

view Lineage(taxon: Taxon) {
  <nav class="lineage" aria-label="Lineage">
    for step in state.study.taxonomy.tree.lineage(taxon) {
      if step == taxon { continue }
      <button class="link quiet" on.click={focus.select(:taxon(step))}>
        <Latin taxon={step}/>
      </button>
      " › "
    }
    {state.study.taxonomy.node(taxon).name.rank}
  </nav>
}

view Candidates(finding: Finding) {
  var shown = matches_at_once
  all = (finding.candidates + finding.excluded_candidates + finding.set_aside_candidates).sorted()

  <h3>"Close matches"</h3>
  <ul class="lines" aria-label="Close matches">
    for candidate in all[..min(all.size, @shown)] {
      <li>
        <div class.struck={finding.excluded_candidates.has(candidate)}>
          <TaxonLink taxon={candidate}/>
          if finding.set_aside_candidates.has(candidate) {
            <p class="caveat dependent">"set aside by the checklist"</p>
          }
        </div>
        if candidate != finding.taxon { <RuleOut taxon={candidate}/> }
      </li>
    }
  </ul>
  <More total={all.size} shown={edit @shown}/>
}

view Sequences(taxon: Taxon) {
  all = positions(state.study.rows.size)
  here = all.filter(sequence => state.study.rows[sequence].placement.outcome == :settled(taxon))
  elsewhere = all.filter(
    sequence => not here.has(sequence)
      and state.study.sequences[sequence].matches.any(hit => hit.taxon == taxon)
  )
  dependence = dependence_elsewhere(state.study, state.report.scope, taxon)

  <SequenceList title="Sequences here" sequences={here}/>
  <SequenceList title="Sequences that match it but aren't here" sequences={elsewhere}/>
  if not here.is_empty() { <SampleBars sequences={here}/> }
  if not dependence.is_empty() { <Dependence text={dependence}/> }
}
