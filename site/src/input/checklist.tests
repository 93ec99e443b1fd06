test "a name is read as in the other tables, and comments, empty lines and repeats are skipped" {
  text = "# fishes\nsalmo_trutta\n\nSalmo trutta,native\ns__Cottus_gobio (bullhead)\n,rare\nNA\n"
  expect read_checklist(text) == ["salmo trutta", "Cottus gobio"]
  expect read_checklist("") == []
}

test "only the first cell counts, whatever separates the cells and ends the lines" {
  (separator, ending) = (each("\t", ",", ";"), each("\n", "\r\n", "\r"))
  text = ["Salmo trutta", "Cottus gobio{separator}Salmo salar", `"Esox"`].join(ending)
  expect read_checklist(text) == ["Salmo trutta", "Cottus gobio", "Esox"]
}

test "a stray quotation mark can't hide a name" {
  expect read_checklist("Esox\n\"Salmo trutta\nCottus gobio\"") fails Problem { line: 2, .. }
  expect read_checklist("Esox\n\"Salmo trutta\nCottus gobio") fails Problem { .. }
}
