// The species as plain text, for the analyst to paste into a report. What's proved of a whole line
// is in short_list_promises.stet.
import unicode
import ../words { reads_text }
import ./findings { Report }
import ./species { Species, are_species_named, species_named }
import ./study { Study }

// `sample` is the one that the report covers, or none if it covers all but the blanks.
pub fn short_list(study: Study, report: Report, sample: Size?) -> Text {
  named = in_alphabetical_order(study, report)
  place = if sample is some(shown) { study.samples[shown][..] } else { "all samples but blanks" }
  heading = "{named.size.with_commas()} species in {place}"
  lines = [heading].list() + named.map(species => line_of(study, species))

  // A spreadsheet's cell can have a line break in it, and so can a name.
  lines.map(line => line.replace("\n", " ")).join("\n")
}

fn line_of(study: Study, species: Species) -> Text {
  claim result.starts_with(study.taxonomy.latin(species.taxon))
  claim result.contains(trace_note(species)) and result.ends_with(species.dependence(study))

  name = study.taxonomy.node(species.taxon).name
  common = if name.common.is_empty() { "" } else { " ({name.common})" }
  found = "{name.latin}{common}: {reads_text(species.reads())}{trace_note(species)}"

  // Rule 3 follows an identification out of the page, where the client can't look it up.
  dependence = species.dependence(study)
  if dependence.is_empty() { found } else { "{found}. {dependence}" }
}

pub fn trace_note(species: Species) -> Str {
  if species.has_trace() { return ", also in blanks" }
  if species.possible_trace > 0 { ", possibly in blanks" } else { "" }
}

fn in_alphabetical_order(study: Study, report: Report) -> List<Species> {
  claim result.size == species_named(study, report).size
  claim are_species_named(result, study, report)

  // Splitting off its accents puts "Isoëtes" before "Isolepis".
  species_named(study, report)
    .sorted_by(species => unicode.nfd(unicode.name_key(study.taxonomy.latin(species.taxon))))
}
