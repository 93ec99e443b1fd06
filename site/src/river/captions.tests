import ../analysis/cases { draw_case }
import ../analysis/model { Model, in_brief }
import ../analysis/study { study_of, taxon_of }
import ./beads { string_beads }
import ./layout { Layout }

test "however the river is zoomed and folded, each read and mark is shown once" (seed: Int) {
  model = Model(draw_case(seed, has_checklist: each(false, true)))
  study = study_of(model)
  report = Report(study, study.scope(study.field_samples()))
  for zoomed in model.taxa() {
    lines = model.species_list(model.field()).filter(line => model.lineage(line.name).has(zoomed))
    for most_rows in [1, 3, 90] {
      layout = Layout(study, taxon_of(study, zoomed), most_rows: most_rows)
      var shown = List<Text>()
      for taxon, stop in layout.stops {
        name = study.taxonomy.latin(taxon)
        here = lines.filter(
          line => line.name == name or (stop.is_folded and model.lineage(line.name).has(name))
        )
        caption = Caption(study, report, taxon, stop)
        expect caption.reads == here.sum(line => line.reads)
        expect caption.is_dependent == here.any(line => line.caveat != "")
        expect not caption.is_dependent
          or "depends on {caption.grounds.in_brief()}" == in_brief(here.map(line => line.caveat))
        expect caption.has_trace == here.any(line => line.in_blanks > 0)
        expect caption.is_newcomer == here.any(line => line.newcomer_reads > 0)
        expect caption.is_excluded == model.is_out(name, model.case.excluded)
        shown.extend(here.map(line => line.name))
      }

      expect shown.sorted() == lines.map(line => line.name)
      figures = model.balance(model.field())
      expect string_beads(study, report, layout).sum(bead => bead.reads)
        == lines.sum(line => line.reads) + figures[2] + figures[3]
    }
  }
}
