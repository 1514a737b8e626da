import test_tabs
import ./helpers/driving { add, download, open_imported, open_mine }
import ./helpers/reading { recorded, rows }
import ./helpers/tables { loaves }

with test_tabs

test "clearing the records can be undone and redone" {
  tab = open_mine()
  add(tab, "Al", "Easy", "1", "2")
  tab.click("Clear all")
  expect recorded(tab).is_empty()
  tab.click("Undo")
  expect recorded(tab) == ["1 Al 50.0%"]
  tab.click("Redo")
  expect recorded(tab).is_empty()
}

test "a download guards a name or a label that a spreadsheet would take for a formula" {
  tab = open_imported(loaves(["=Al,-Buns,1,2"]))
  expect rows(tab) == ["=Al -Buns 1 2"]
  expect download(tab)[1..] == [`"'=Al","'-Buns","1","2"`]
}
