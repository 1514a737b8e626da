import test_tabs { BrowserTab, css, open_tab }
import ./import_dialog { import_text }
import ./records { open_mine }

with test_tabs

test "the table has each baker's counts by loaf, and their sums" {
  tab = open_tab("/")
  expect tab.texts(css(".ledger th")) == ["Loaf", "Ada", "Bruno", "Cleo", "Dev", "Elsa"]
  expect tab.texts(css(".ledger td:nth-child(2)"))
    == ["84 of 110", "12 of 20", "4 of 10", "2 of 10", "102 of 150"]
  expect tab.texts(css(".ledger .total"))
    == ["Overall", "102 of 150", "125 of 190", "80 of 140", "59 of 110", "87 of 170"]
}

fn is_cut_short(tab: BrowserTab) -> Bool {
  tab.overflows_horizontally(css(".ledger td:not(:first-child)"))
}

test "on a phone, Hana's orchids are unknown in full" {
  tab = open_tab("/?records=gardeners")
  tab.resize(390, 800)
  expect tab.texts(css(".ledger td:nth-child(2)"))[3] == "unknown (0 tried)"
  expect not is_cut_short(tab)
}

test "and so is each empty cell on a laptop, with twelve competitors" {
  tab = open_mine()
  tab.resize(1366, 768)
  import_text(
    tab,
    "Who,Task,Hits,Tries\n" + List.filled_by(12, at => "p{at},t{at % 2},1,2").join("\n"),
  )
  expect tab.count(css(".ledger td", text: "unknown (0 tried)")) == 12
  expect not is_cut_short(tab)
}
