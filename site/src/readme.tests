// The example in README.md, step by step. Change the two together.
import test_tabs
import ./app
import ./input/survey { Source }
import ./steps { copy_lines, open_survey, river, rule_out }

const tables = Source {
  classification: """
    Salmonidae;Salmo;Salmo trutta (brown trout)
    Salmonidae;Salmo;Salmo marmoratus (marble trout)
    Cottidae;Cottus;Cottus gobio (bullhead)
    """,
  matches: """
    sequence,taxon,score
    ASV1,Salmo trutta,100
    ASV1,Salmo marmoratus,99.4
    ASV2,Cottus gobio,100
    """,
  counts: """
    sequence,Upper,Lower,Blank
    ASV1,1200,300,0
    ASV2,40,0,3
    """,
}

test "the README's example runs as it's shown" with test_tabs {
  tab = open_survey(tables)
  expect river(tab) == ["Salmo 1,500", "Cottus gobio 40"]
  tab.click("Confirm the blanks")
  rule_out(tab, "Salmo marmoratus")
  expect river(tab) == ["Salmo trutta 1,500", "Cottus gobio 40"]
  tab.click("Species list")
  expect copy_lines(tab) == [
    "2 species in all samples but blanks",
    "Cottus gobio (bullhead): 40 reads, also in blanks",
    "Salmo trutta (brown trout): 1,500 reads. Depends on excluding Salmo marmoratus",
  ]
}
