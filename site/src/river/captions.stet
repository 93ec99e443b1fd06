// What the river says beside each stop.
import ../analysis/findings { Finding, Report, is_report_of, needs_mark }
import ../analysis/grounds { Grounds, merged }
import ../analysis/study { Study }
import ../rules/tree { Taxon, is_within }
import ./layout { Stop }

// The latin name and its note have to share this many characters.
const room = 36

// A newcomer's flag may be its third mark, so it takes some of that room.
const newcomer_room = 29

pub data Caption {
  latin: Text,
  note: Text,
  reads: Int,
  is_ambiguous: Bool,
  is_excluded: Bool,
  is_dependent: Bool,
  grounds: Grounds,
  has_trace: Bool,
  is_newcomer: Bool,
}

// A folded branch answers for all that it hides, including the warnings.
pub fn Caption.new(study: Study, report: Report, taxon: Taxon, stop: Stop) -> Caption {
  claim if is_report_of(report, study) {
    result.is_dependent == any shown in 0..study.taxonomy.size() {
      (shown == taxon or (stop.is_folded and is_within(study.taxonomy.tree, shown, taxon)))
        and needs_mark(study, report.scope, shown)
    }
  }

  node = study.taxonomy.node(taxon)
  findings = if stop.is_folded {
    findings_within(study, report, taxon)
  } else {
    [taxon].filter_map(it => report.findings.get(it))
  }

  note = if stop.is_folded {
    "whole branch"
  } else if node.is_unplaced {
    "not classified"
  } else {
    node.name.common
  }

  is_newcomer = findings.any(finding => finding.is_newcomer())
  most = if is_newcomer { newcomer_room } else { room }
  latin = shortened(node.name.latin, if stop.is_fork() { 18 } else { most })
  Caption {
    latin,
    note: shortened(note, most - latin.char_count()),
    reads: findings.sum(finding => finding.reads),
    is_ambiguous: not stop.is_folded and findings.any(finding => finding.is_ambiguous()),
    is_excluded: study.is_ruled_out(taxon),
    is_dependent: findings.any(finding => finding.depends_on_exclusion()),
    grounds: merged(study, findings.flat_map(it => [it.grounds, it.trace_grounds])),
    has_trace: findings.any(finding => finding.blank_reads > 0),
    is_newcomer,
  }
}

// The taxa are picked first, since `values` would copy every finding for each folded branch.
fn findings_within(study: Study, report: Report, branch: Taxon) -> List<Finding> {
  claim every finding in result {
    report.findings.get(finding.taxon) == finding
      and is_within(study.taxonomy.tree, finding.taxon, branch)
  }

  claim every taxon, finding in report.findings {
    if is_within(study.taxonomy.tree, taxon, branch) { result.has(finding) }
  }

  report.findings.keys()
    .filter(taxon => study.taxonomy.tree.contains(branch, taxon))
    .map(taxon => report.findings[taxon])
}

// Says in words what the colors and the marks say.
pub fn Caption.remarks(self) -> Text {
  var remarks = ""
  if @is_excluded { remarks += ", ruled out" }
  if @is_dependent { remarks += ", depends on {@grounds.in_brief()}" }
  if @has_trace { remarks += ", found in blanks" }
  if @is_newcomer { remarks += ", not on the checklist" }
  remarks
}

fn shortened(text: Str, most: Int) -> Text {
  if text.char_count() <= most { return text }
  if most < 4 { "" } else { "{text.first_bytes(most - 1)}…" }
}

expect shortened("Salmo", 5) == "Salmo"
  and shortened("Salmonidae", 6) == "Salmo…"
  and shortened("Salmo", 2) == ""
