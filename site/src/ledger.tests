import test_tabs { css, open_tab }

test "the table has each baker's counts by loaf, and their sums" with test_tabs {
  tab = open_tab("/")
  expect tab.texts(css(".ledger th")) == ["Loaf", "Ada", "Bruno", "Cleo", "Dev", "Elsa"]
  expect tab.texts(css(".ledger td:nth-child(2)"))
    == ["84 of 110", "12 of 20", "4 of 10", "2 of 10", "102 of 150"]
  expect tab.texts(css(".ledger .total"))
    == ["Overall", "102 of 150", "125 of 190", "80 of 140", "59 of 110", "87 of 170"]
}
