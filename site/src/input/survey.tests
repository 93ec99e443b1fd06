const fish = "Salmo;Salmo trutta\nSalmo;Salmo salar"
const one_match = "a,Salmo trutta,100"
const one_count = "id,River\na,5"

fn survey_of(matches: Str, counts: Str) -> Survey {
  read_survey(Source { classification: fish, matches, counts })
}

fn complaint(matches: Str, counts: Str) -> Text {
  _ = survey_of(matches, counts) catch e {
    return "{e.part.name} {e.problem.line}: {e.problem.message}"
  }

  ""
}

fn scores_of(matches: Str) -> List<Text> {
  survey_of(matches, one_count).sequences[0].scores.map((key, score) => "{key} {score}")
}

test "a sequence keeps its best score for each taxon" {
  expect scores_of(
    "id,hit,score\na,Salmo trutta,98\na,salmo_trutta,99.4%\na,Salmo trutta,97\na,Salmo salar,98.12345"
  ) == ["salmo trutta 99.400", "salmo salar 98.123"]
}

test "BLAST's extra columns and a decimal comma are accepted" {
  expect scores_of("a\tSalmo_salar\t99.401\t167\t1e-80") == ["salmo salar 99.401"]
  expect scores_of("a;Salmo salar;99,4") == ["salmo salar 99.400"]
}

test "a match that isn't in the classification is kept" {
  survey = survey_of("a,Esox lucius,100\nb,Lota lota,100", one_count)
  expect survey.classification.filter((_, entry) => entry.line is none).keys() == ["esox lucius"]
    and survey.uncounted == Set.of(["b"])
  expect survey.sequences[0].scores.has("esox lucius")
}

test "a BIOM table is read, and a sequence needs no matches" {
  survey = survey_of(
    one_match,
    "# Constructed from biom file\n#OTU ID\tWeir\tBlank\na\t12.0\t\nb\t0\t4294967295",
  )
  expect survey.samples == ["Weir", "Blank"]
  expect survey.sequences.map(sequence => sequence.reads) == [[12, 0], [0, 4294967295]]
}

test "a table that would count a read twice or not at all is refused" {
  expect complaint(one_match, "id,A\na,1\na,2") == "counts 3: The sequence a is listed twice."
  expect complaint(one_match, "id,A,A\na,1,2") == "counts 1: The sample A is listed twice."
  expect complaint(one_match, "id,A,Total\na,1,1").starts_with("counts 1: “Total” looks like a sum")
  expect complaint(one_match, "id,A\na,1\nSum,1").starts_with("counts 3: “Sum” looks like a sum")
  expect complaint(one_match, "id,A\na,1,200")
    == "counts 2: This line has 3 cells, but the first has 2."
  expect complaint(one_match, "a,7\nb,8").starts_with("counts 1: This is a sequence.")
}

test "a count has to be a whole number" {
  count = each("-1", "1.5", "12.000", "1 200", "many", "4294967296")
  expect complaint(one_match, "id,A\na,{count}")
    .starts_with("counts 2: “{count}” isn't a read count")
}

test "a bad score is refused, even on the first line" {
  score = each("9o.5", "1e-50", "-3", "", "1000001", "1.2.3", "NA", "N/A", "-")
  expect complaint("a,Salmo salar,{score}", one_count)
    .starts_with("matches 1: “{score}” isn't a score")
}

test "a name of nothing but spaces is refused, and isn't taken for the root" {
  space = each("\u{a0}", "\u{2003}", "\u{3000}", "\u{feff}")
  expect complaint("a,_{space}_,100", one_count) == "matches 1: This match names no taxon."
}

test "a comment ends with its line, however that's written" {
  ending = each("\n", "\r\n", "\r")
  survey = survey_of(one_match, "id,A\n# Run 2{ending}a,5\nb,6")
  expect survey.sequences.map(sequence => sequence.reads) == [[5], [6]]
}

test "a missing table or cell is refused" {
  expect complaint("", one_count).starts_with("matches 1:")
  expect complaint("a,Salmo salar", one_count).starts_with("matches 1:")
  expect complaint("a,,99", one_count) == "matches 1: This match names no taxon."
  expect complaint(one_match, "").starts_with("counts 1:")
  expect complaint(one_match, "id,A").starts_with("counts 1:")
  expect complaint(one_match, "id\na").starts_with("counts 1:")
}

test "any text is read or refused" (matches: Text, counts: Text) {
  _ = complaint(matches, one_count)
  _ = complaint(one_match, counts)
}

test "tables from R and USEARCH are read" {
  survey = survey_of(
    "id,hit,score\nu;size=9,Salmo salar,99\nv,NA,NA",
    "\"\",\"Weir, left\"\n\"u;size=9\",9\n\"v\",2",
  )
  expect survey.samples == ["Weir, left"] and survey.sequences.map(it => it.scores.size) == [1, 0]
}

test "cells copied from a spreadsheet keep their columns, though some are empty" {
  survey = survey_of(one_match, "\tA\tB\tC\r\na\t\t7\t\r\n")
  expect survey.samples == ["A", "B", "C"] and survey.sequences[0].reads == [0, 7, 0]
}

test "a line of counts isn't taken for the samples' names, though it has no matches" {
  start = each("", "# OTU,A,B\n")
  expect complaint(one_match, "{start}z,900,30\na,50,60").contains("has to name the samples")
}

test "a match isn't taken for a header, whatever its score" {
  score = each("NaN", "n/a", "null", "#VALUE!")
  expect complaint("a,Salmo salar,{score}\n{one_match}", one_count)
    .starts_with("matches 1: “{score}” isn't a score")
}

test "two stray quotes don't swallow the lines between them" {
  expect complaint("a\tSalmo trutta\t100\t\"\na\tSalmo salar\t100\t\"", one_count)
    .starts_with("matches 1: A quotation mark")
  expect complaint(one_match, "id,A\n\"z,70\ny\",80").starts_with("counts 2: A quotation mark")
}

test "a thousands mark in a score isn't taken for a decimal mark" {
  mark = each(",", ".")
  expect complaint("a\tSalmo trutta\t987\na\tSalmo salar\t1{mark}204", one_count)
    .starts_with("matches 2: “1{mark}204” could be 1204")
}

fn strangers_in(classification: Str, name: Str) -> List<Text> {
  survey = read_survey(Source { classification, matches: "a\t{name}\t100", counts: one_count })
  survey.classification.filter((_, entry) => entry.line is none).keys()
}

test "a name with a no-break space is the same name" {
  expect strangers_in(fish, "Salmo\u{a0}trutta") == []
}

test "an epithet gets its genus from above a subgenus" {
  expect strangers_in("genus,subgenus,species\nDaphnia,Ctenodaphnia,magna", "Daphnia magna") == []
}

test "every spelling of a species finds it, in every way of classifying it" {
  gap = each(" ", "  ", "_", "\u{a0}", "\u{202f}", "\u{2009}", "\u{3000}", " \u{a0}")
  for classification in [
    "Daphnia;Daphnia magna",
    "Daphnia;Daphnia{gap}magna{gap}(water flea)",
    "g__Daphnia;s__magna",
    "genus;subgenus;species\nDaphnia;Ctenodaphnia;magna",
    "genus;subgenus;species\nDaphnia;Daphnia;magna",
    "genus;subgenus;group;species\nDaphnia;;Magna group;magna",
  ] {
    for name in [
      "Daphnia magna",
      "daphnia{gap}magna",
      "s__Daphnia{gap}magna{gap}",
      "DAPHNIA MAGNA",
    ] {
      expect strangers_in(classification, name) == []
    }
  }
}

test "a column of sums is refused, though its name has an underscore" {
  expect complaint(one_match, "id,A,B,total_reads\na,50,60,110").contains("looks like a sum")
}

test "a sum is refused as a row or a column, however it's spelled" {
  words = each(
    "Total",
    "Totals",
    "Sum",
    "Grand Total",
    "Total Reads",
    "Total Count",
    "Row Sums",
    "Col Sums",
    "Sum of Reads",
    "Read Total",
  )
  for gap in [" ", "", "_", ".", "-"] {
    joined = words.replace(" ", gap)
    for name in [joined, joined.lower_ascii(), joined.upper_ascii(), "{joined}:", "#{joined}"] {
      expect complaint(one_match, "id,A,{name}\na,5,5").contains("looks like a sum")
      expect complaint(one_match, "id,A\na,5\n{name},5").contains("looks like a sum")
    }
  }
}

test "a sample that's only named somewhat like a sum is read" {
  name = each("Sum1", "SUM_2026", "Sumé", "Summer", "Total Beck", "Sumida", "Reads", "Row")
  expect complaint(one_match, "id,{name}\na,5") == ""
}

test "a comment that would be a line of data is refused, at its line" {
  advice = "This comment looks like a line of data. Remove its “# ” to use it, or remove the line."
  expect complaint(one_match, "id,River,Blank\n# a,500,0\nb,300,0") == "counts 2: {advice}"
  expect complaint("{one_match}\n# a,Salmo salar,99.5", one_count) == "matches 2: {advice}"

  // It may be all the data that there is.
  expect complaint(one_match, "id,River\n# a,500") == "counts 2: {advice}"
  expect complaint("# Run 2\n# a\tSalmo salar\t99.5", one_count) == "matches 2: {advice}"
}

test "any other comment is skipped" {
  for comment in [
    "Constructed from biom file",
    "spring run,,",
    "b,0,0",
    "b,500",
    "b,500,many",
    ",500,0",
    "Total,800,0",
    "\"b,500,0",
  ] {
    expect survey_of(one_match, "id,River,Blank\n# {comment}\na,300,0").sequences.size == 1
  }

  for comment in [
    "Fields: query id, subject id, % identity",
    "b,NA,NA",
    "a,,99",
    "a,Salmo salar,99,more",
    "a\tSalmo salar\t99",
  ] {
    expect scores_of("# {comment}\n{one_match}") == ["salmo trutta 100.000"]
  }
}

test "a name that's more than “Unassigned”, or another placeholder, is a taxon" {
  name = each("Unassigned Salmonidae", "Salmo unassigned", "Unclassified", "No hit")
  expect strangers_in(fish, name) == [name.lower_ascii()]
}

test "a name that only the matches give gets its rank by the same rule as any other" {
  (written, rank) = each(
    ("Esox lucius", "species"),
    ("s__MN1.1", "species"),
    ("g__Esox lucius", "genus"),
    ("s__Esox cf. lucius", ""),
    ("g__uncultured", ""),
  )
  source = Source { classification: "Salmo", matches: "a,{written},100", counts: "id,Weir\na,50" }
  expect read_survey(source).classification.values()[1].name.rank == rank
}
