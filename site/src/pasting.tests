import test_tabs { css, open_tab, role }
import ./app
import ./steps {
  balance, download, edit_table, field, fill_in, open_survey, paste_survey, pick, river, rule_out,
}
import ./surveys { pond, survey_of }

with test_tabs

test "pasted tables replace the example, and undo brings it back" {
  tab = open_tab("/")
  rule_out(tab, "Homo sapiens")
  tab.type("Samples shown", "Mill pool")
  paste_survey(tab, pond)
  expect balance(tab) == ["100", "85", "15", "0"]
  expect river(tab) == ["Lissotriton 60", "Homo sapiens 25"]
  expect tab.is_visible("Homo sapiens, 25 reads, found in blanks")
  expect tab.has_text(css("[aria-label='Loose ends']"), "lack 1 matched sequence, such as n9.")
  tab.click("Undo")
  expect tab.is_visible("Homo sapiens, 0 reads, ruled out")
}

test "decisions can be kept, and one that no longer applies says so" {
  tab = open_tab("/")
  rule_out(tab, "Homo sapiens")
  rule_out(tab, "Aves")
  fill_in(tab, pond)
  tab.click("Keep my decisions, thresholds and blanks")
  tab.click("Settle the reads")
  expect balance(tab) == ["100", "60", "15", "25"]
  expect tab.texts(css("[aria-label='Your decisions'] li p"))
    == ["Ruled out Homo sapiens", "Ruled out Aves", "It isn't in this data, so this does nothing."]

  // Mending her own data keeps her decisions unless she says otherwise.
  edit_table(tab, "Read counts", "id,Pond\nh1,40")
  expect balance(tab) == ["40", "0", "0", "40"]
}

test "a mistake is shown at its line, and changes nothing" {
  tab = open_tab("/")
  tab.click("Paste your data")
  tab.type(field("Read counts"), "id,Pond\nASV01,5\nASV01,6")
  tab.click("Settle the reads")
  expect tab.texts(css("dialog .alert")) == ["Line 3: The sequence ASV01 is listed twice."]
  expect tab.is_focused(field("Read counts"))
  tab.click("Clear all")
  expect tab.count(css("dialog .alert")) == 0
  tab.click("Settle the reads")
  expect tab.texts(css("dialog .alert")) == ["Line 1: Paste a lineage for each species."]
  tab.click("Cancel")
  expect balance(tab)[0] == "113,012" and tab.is_disabled("Undo")
}

test "escape keeps a half-filled form, and Cancel drops it" {
  tab = open_tab("/")
  tab.click("Paste your data")
  tab.type(field("Matches"), "half done")
  tab.press_in("Clear all", "escape")
  expect tab.count(role(:dialog)) == 0
  tab.click("Paste your data")
  expect tab.value(field("Matches")) == "half done"
  tab.click("Cancel")
  tab.click("Paste your data")
  expect tab.value(field("Matches")).starts_with("sequence,taxon,identity")
}

test "a file can be dropped on a box, if it's text" {
  tab = open_tab("/")
  tab.add_file("counts.csv", "text/csv", "id;Weir\r\nASV15;77\r\n".bytes)
  tab.add_file("counts.xlsx", "application/zip", [0x50, 0x4b, 0xff, 0xfe])
  tab.click("Paste your data")
  tab.drop_files(field("Read counts"), ["counts.csv"])
  tab.drop_files(field("Read counts"), ["counts.xlsx"])
  expect tab.has_text(css(".toast"), "counts.xlsx isn't UTF-8 text.")
  tab.click("Settle the reads")
  expect river(tab) == ["Esox lucius 77"]
}

test "undo and redo swap the data under any view, with something selected" {
  set_time_limit(120s)
  tab = open_survey(pond)
  pick(tab, "Homo sapiens")
  for title in ["Tree", "Species list", "Sequences", "Samples", "Classification"] {
    tab.click(role(:tab, title))
    tab.click("Undo")
    expect tab.is_visible("3,455 reads settled here.")
    tab.click("Redo")
    expect tab.is_visible("25 reads settled here.") and not tab.has_text(css("main"), "Salmo")
  }
}

test "with bit scores, a threshold's comma isn't taken for a decimal mark if it may not be one" {
  tab = open_tab("/")
  edit_table(tab, "Matches", "ASV01,Salmo trutta,1204\nASV02,Salmo salar,987")
  for (typed, shown) in [("1,000", "97"), ("990,5", "990.5"), ("1000", "1000")] {
    tab.type("Minimum score", typed)
    tab.press("enter")
    expect tab.value("Minimum score") == shown
  }

  expect tab.texts(css(".toast")).any(notice => notice.contains("“1,000” could be 1000."))
}

test "a match to “Unassigned” is no match" {
  tab = open_survey(
    survey_of("a,Unassigned,100\nb,Cottus gobio,100", counts: "id,River,Blank\na,500,0\nb,300,0")
  )
  expect balance(tab) == ["800", "300", "500", "0"]
  expect download(tab, "Species by sample (CSV)").filter(line => line.starts_with("Unassigned,"))
    == ["Unassigned,,,,,,,,500,500,0"]
  expect not tab.is_visible("Loose ends")
}
