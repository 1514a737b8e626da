import test_tabs { css, open_tab }
import ./helpers/driving { import_text, open_example, open_mine }
import ./helpers/reading { is_a_count_cut_short, ledger_column, totals }

with test_tabs

test "the table has each baker's counts by loaf, and their sums" {
  tab = open_tab("/")
  expect tab.texts(css(".ledger th")) == ["Loaf", "Ada", "Bruno", "Cleo", "Dev", "Elsa"]
  expect ledger_column(tab, 2) == ["84 of 110", "12 of 20", "4 of 10", "2 of 10", "102 of 150"]
  expect totals(tab)
    == ["Overall", "102 of 150", "125 of 190", "80 of 140", "59 of 110", "87 of 170"]
}

test "on a phone, Hana's orchids are unknown in full" {
  tab = open_example("gardeners")
  tab.resize(390, 800)
  expect ledger_column(tab, 2)[3] == "unknown (0 tried)"
  expect not is_a_count_cut_short(tab)
}

test "on a laptop, with twelve competitors, each empty cell is unknown in full" {
  tab = open_mine()
  tab.resize(1366, 768)
  import_text(
    tab,
    "Who,Task,Hits,Tries\n" + List.filled_by(12, at => "p{at},t{at % 2},1,2").join("\n"),
  )
  expect tab.count(css(".ledger td", text: "unknown (0 tried)")) == 12
  expect not is_a_count_cut_short(tab)
}

test "no count is cut short, whatever its size, the number of competitors or the screen" {
  set_time_limit(120s)
  tab = open_mine()
  competitors = each(1, 4, 12)
  for attempts in [8, 8888, 1_000_000_000] {
    // Each has two subgroups of their own, and shares one whose name is too long to show.
    records = List.filled_by(max(competitors * 3, 40), at => {
      subgroup = if at < competitors * 2 { "own {at}" } else { "shared ".repeat(20) }
      "p{at % competitors},{subgroup},{attempts},{attempts}"
    })

    import_text(tab, "Who,Task,Hits,Attempts\n" + records.join("\n"))
    for width in [320, 800, 1366] {
      tab.resize(width, 800)
      for down in [-2000.0, 2000.0] {
        tab.scroll_by(css(".ledger .pin-first"), 0.0, down)
        expect not is_a_count_cut_short(tab)
      }

      // The names stay in view, and have to leave room for the counts.
      expect totals(tab).size == competitors + 1
      expect tab.bounding_box(css(".ledger th:first-child")).width < F64(width) * 0.7
      expect not tab.overflows_horizontally(css("html"))
    }
  }
}
