// A taxon's name, and the warnings that go wherever an identification is shown.
import icons { Icon }
import ../analysis/findings { Finding }
import ../focus
import ../rules/tree { Taxon }
import ../state
import ../words { reads_text }

pub view Latin(taxon: Taxon) {
  name = state.study.taxonomy.node(taxon).name

  <span class="latin" class.italic={name.is_italic()}>{name.latin}</span>
}

pub view FullName(taxon: Taxon) {
  common = state.study.taxonomy.node(taxon).name.common

  <Latin taxon={taxon}/>
  if not common.is_empty() { " " <span class="common muted">{common}</span> }
}

pub view TaxonLink(taxon: Taxon) {
  <button class="link quiet" on.click={focus.select(:taxon(taxon))}>
    <FullName taxon={taxon}/>
  </button>
}

pub view Dependence(text: Str) {
  <p class="caveat dependent"><Icon name={icons.scissors}/><span>{text}</span></p>
}

pub view Trace(reads: Int) {
  <p class="caveat trace">
    <Icon name={icons.flask_conical}/><span>"{reads_text(reads)} in blanks"</span>
  </p>
}

pub view Newcomer(text: Str) {
  <p class="caveat newcomer"><Icon name={icons.flag}/><span>{text}</span></p>
}

pub view Caveats(finding: Finding) {
  if finding.depends_on_exclusion() { <Dependence text={finding.dependence(state.study)}/> }
  if finding.blank_reads > 0 { <Trace reads={finding.blank_reads}/> }
  if finding.is_newcomer() {
    <Newcomer text="{reads_text(finding.newcomer_reads)} not on the checklist"/>
  }
}

pub view PossibleTrace(finding: Finding) {
  if finding.possible_trace == 0 { return }
  <p class="caveat possible-trace">
    <Icon name={icons.circle_help}/>
    <span>"Possible trace: {reads_text(finding.possible_trace)} in blanks, settled elsewhere"</span>
  </p>
}
