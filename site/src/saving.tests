import test_tabs { css, open_tab, wait }
import ./app
import ./steps { balance, field, paste_pond, river, rule_out }

with test_tabs

test "data and decisions outlast a reload" {
  tab = open_tab("/")
  tab.click("Paste your data")
  paste_pond(tab)
  tab.click("Settle the reads")
  rule_out(tab, "Lissotriton helveticus")
  tab.reload()
  expect tab.is_visible("Lissotriton vulgaris, 60 reads, depends on an exclusion")
}

test "two tabs share their decisions, and neither can undo the other's" {
  (first, second) = (open_tab("/"), open_tab("/"))
  rule_out(first, "Homo sapiens")
  rule_out(second, "Lutra lutra")
  wait(1s)
  expect balance(first)[3] == "3,787" and balance(second)[3] == "3,787"
  expect first.is_disabled("Undo")
  second.click("Undo")
  wait(1s)
  expect balance(first)[3] == "3,493"
}

test "work goes on when it can't be saved, with a warning" {
  tab = open_tab("/")
  tab.set_storage_full(true)
  tab.click("Paste your data")
  paste_pond(tab)
  tab.click("Settle the reads")
  rule_out(tab, "Homo sapiens")
  expect balance(tab) == ["100", "60", "15", "25"]
  expect tab.has_text(css(".page > .alert"), "couldn't save your work")
}

test "saved data that's damaged leaves a page that still works" {
  tab = open_tab("/")
  tab.store(:local, "source", `{"classification":"A;B","matches":"","counts":""}`)
  tab.store(:local, "choices", `{"thresholds":{"margin":-1}}`)
  tab.reload()
  expect balance(tab) == ["0", "0", "0", "0"] and river(tab) == []
  tab.click("Edit your data")
  tab.click("Fill in the example")
  tab.click("Settle the reads")
  expect balance(tab)[0] == "113,012"
}

test "data that's too large to save leaves the saved study as it was" {
  tab = open_tab("/")
  tab.click("Paste your data")
  paste_pond(tab)
  tab.click("Settle the reads")
  rule_out(tab, "Lissotriton helveticus")

  tab.add_file("large.csv", "text/csv", "# {"x".repeat(6_000_000)}\nid,Weir\nASV09,77".bytes)
  tab.click("Edit your data")
  tab.click("Fill in the example")
  tab.drop_files(field("Read counts"), ["large.csv"])
  tab.click("Settle the reads")
  rule_out(tab, "Homo sapiens")
  expect tab.has_text(css(".page > .alert"), "couldn't save your work")
  tab.reload()
  expect river(tab) == ["Lissotriton vulgaris 60", "Homo sapiens 25"]
}
