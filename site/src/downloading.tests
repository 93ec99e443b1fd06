import test_tabs { open_tab }
import ./app
import ./steps { download, rule_out }

with test_tabs

test "the species file has every sample, and keeps the warnings" {
  tab = open_tab("/")
  rule_out(tab, "Cottus sibiricus")
  tab.type("Samples shown", "Mill pool")
  lines = download(tab, "Species by sample (CSV)")
  expect lines[0].ends_with(
    "Trace in blanks,Possible trace in blanks,All samples but blanks,Spring head,Mill pool,Water meadow,Town bridge,Field blank (blank),PCR blank (blank)"
  )
  expect lines[1..4] == [
    `Salmo,,Actinopterygii > Salmoniformes > Salmonidae > Salmo,Ambiguous,"Salmo trutta, Salmo marmoratus",,0,0,24530,10750,8690,3850,1240,0,0`,
    "Phoxinus phoxinus,minnow,Actinopterygii > Cypriniformes > Leuciscidae > Phoxinus > Phoxinus phoxinus,Species,Phoxinus phoxinus,,4,0,19280,2400,6510,7140,3230,0,0",
    "Cottus gobio,bullhead,Actinopterygii > Perciformes > Cottidae > Cottus > Cottus gobio,Species,Cottus gobio (ruled out: Cottus sibiricus),Depends on excluding Cottus sibiricus,0,0,14490,7380,4210,2290,610,0,0",
  ]
  expect lines[21..]
    == ["Unassigned,,,,,,,,3105,550,630,1020,905,21,0", "Filtered out,,,,,,,,38,0,9,11,18,4,0"]
}

test "the sequence file says what each one depends on" {
  tab = open_tab("/")
  rule_out(tab, "Salmo marmoratus")
  lines = download(tab, "Every sequence (CSV)")
  expect lines.size == 29
  expect lines[10]
    == "ASV10,Assigned,Salmo trutta,Salmo trutta,Depends on excluding Salmo marmoratus,3387,7,0"
  expect lines[18] == "ASV18,Unassigned,No matches,,,1230,0,21"
}

test "the methods file has the thresholds and the reasons" {
  tab = open_tab("/")
  rule_out(tab, "Salmo marmoratus")
  tab.type("Reason for ruling out Salmo marmoratus", "Adriatic only")
  expect download(tab, "Thresholds and decisions (text)")[1..] == [
    "A sequence's best match that wasn't excluded had to score at least 97. If it did, every remaining match within 1 of it was close, even one under that minimum.",
    "A sequence's reads in a sample were filtered out if there were fewer than 10.",
    "Reads in these blank controls were flagged, and not subtracted: Field blank, PCR blank.",
    "Excluded Salmo marmoratus: Adriatic only",
  ]
}
