import ../analysis/study { example_study }

test "the beads hold every read once, however the tree is folded" {
  study = example_study(["homo", "salmo marmoratus"])
  report = Report(study, study.scope(study.field_samples()))
  beads = string_beads(study, report, Layout(study, 0, most_rows: each(15, 90)))
  expect beads.sum(bead => bead.reads) == 113_012
  expect beads.filter(bead => bead.kind == :filtered).sum(bead => bead.reads) == 3455 + 38
  expect beads.filter(bead => bead.is_dependent).map(bead => study.sequences[bead.sequence].name)
    == ["ASV01", "ASV09", "ASV10"]
}

test "a crowd of beads stays in its lane" {
  var beads = List.filled(12, Bead { id: "", sequence: 0, reads: 1, kind: :species, radius: 11.0 })
  line_up(edit beads, 500.0, 40.0, 60.0)
  expect beads[0].x == 500.0 and (beads[11].x - 440.0).abs() < 0.001
}
