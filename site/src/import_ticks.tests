import test_tabs { BrowserTab, css }
import ./helpers/driving {
  add, download, drop_file, import_box, open_mine, open_with, record_count, set_roles, toggle,
}
import ./helpers/reading { ledger_column, preview, verdict, warnings }
import ./helpers/tables { subtotals }

with test_tabs

test "totals are warned of, and unticking them uncovers a reversal" {
  tab = open_with(subtotals)
  expect preview(tab)
    == ["Row 8, under “Good”: “50%” isn’t a count. Use a whole number, 0 or more."]
  expect warnings(tab).size == 2

  toggle(tab, "Grand total")
  expect preview(tab)[1] == "Al 162 of 220 (73.6%)"
  expect warnings(tab)
    == ["“Total”, under “Loaf”, looks like a total. Untick it if it repeats other rows."]

  toggle(tab, "Total")
  expect warnings(tab).is_empty()
  expect preview(tab) == [
    "4 rows counted, 0 with no attempts, and 3 left out.",
    "Al 81 of 110 (73.6%)",
    "Bo 29 of 110 (26.4%)",
  ]

  tab.click("Look for a reversal")
  expect verdict(tab) == "Full reversal"
  expect ledger_column(tab, 1) == ["Buns", "Rye", "Overall"]
}

test "a whole column is unticked or ticked at once, and a blank label can be left out" {
  tab = open_with(subtotals)
  tab.click("Untick all of Loaf")
  expect preview(tab) == ["Every row is left out. Tick the competitors and labels to keep."]
  toggle(tab, "Rye")
  expect preview(tab)[1..] == ["Al 1 of 10 (10.0%)", "Bo 20 of 100 (20.0%)"]

  tab.click("Tick all of Loaf")
  toggle(tab, "(blank)")
  expect preview(tab)[0] == "6 rows counted, 0 with no attempts, and 1 left out."
}

test "ticks outlast an edit, and count only while their column has a list" {
  text = "Who,Day,Shot,In\nAl,Mon,Near,yes\nAl, MON,Near,no\nAl,Tue,Near,no"
  tab = open_with(text)
  expect tab.texts(css(".ticks label")) == ["Al", "Mon", "Tue", "Near"]
  toggle(tab, "Mon")
  tab.type(import_box, text + "\nAl,mon,Far,yes\nAl,Wed,Far,yes")
  expect preview(tab)
    == ["2 rows counted, 0 with no attempts, and 3 left out.", "Al 1 of 2 (50.0%)"]

  set_roles(tab, ["Day: Ignore"])
  expect preview(tab)
    == ["5 rows counted, 0 with no attempts, and 0 left out.", "Al 3 of 5 (60.0%)"]
}

test "an outcome that's only in left-out rows needs no mark, and a short row does no harm" {
  tab = open_with("Who,Shot,In\nAl,Near,yes\nAll,Near,100%\nFrom my notes")
  expect tab.texts(css(".marks b")) == ["yes", "100%", "(blank)"]
  toggle(tab, "All")
  toggle(tab, "From my notes")
  expect tab.texts(css(".marks b")) == ["yes"]
  expect preview(tab)
    == ["1 row counted, 0 with no attempts, and 2 left out.", "Al 1 of 1 (100.0%)"]
}

test "a download comes back as the same records, though one of them is called Total" {
  tab = open_mine()
  add(tab, "Al", "Easy", "1", "2")
  add(tab, "Al", "Easy", "1", "3")
  add(tab, "Total", "Easy", "0", "0")
  tab.click("Download")
  tab.click("Clear all")

  tab.click("Import")
  tab.add_file("mine.csv", "text/csv", tab.downloads()[0].body)
  tab.type(css("dialog input[type=file]"), "mine.csv")
  expect warnings(tab)
    == ["“Total”, under “Competitor”, looks like a total. Untick it if it repeats other rows."]
  expect preview(tab) == [
    "2 rows counted, 1 with no attempts, and 0 left out.",
    "Al 2 of 5 (40.0%)",
    "Total unknown (0 tried)",
  ]

  tab.click("Look for a reversal")
  expect download(tab)[1..] == ["Al,Easy,1,2", "Al,Easy,1,3", "Total,Easy,0,0"]
  tab.click("Undo")
  expect tab.is_disabled("Download")
}

fn open_large() -> BrowserTab {
  var text = "Id,Pupil,Topic,Right,Asked\n"
  for i in 1..=30_000 { text.add("{i},P{i % 28},T{i % 3},{i % 5},{4 + i % 2}\n") }
  tab = open_mine()
  tab.click("Import")
  drop_file(tab, text.bytes)
  set_roles(tab, ["Id: Ignore", "Pupil: Competitor"])
  tab
}

test "two pupils are picked from 30,000 rows, and the dialog answers with their ids as a Group" {
  set_time_limit(120s)
  tab = open_large()
  expect preview(tab)[0].starts_with("A rainbow has room for 12 competitors. This would have 28,")
  tab.click("Untick all of Pupil")
  toggle(tab, "P0")
  toggle(tab, "P1")
  two_pupils: List<Text> = [
    "2,143 rows counted, 0 with no attempts, and 27,857 left out.",
    "P1 2,145 of 5,360 (40.0%)",
    "P0 2,143 of 4,284 (50.0%)",
  ]
  expect preview(tab) == two_pupils

  set_roles(tab, ["Id: Group"])
  expect preview(tab)[0].starts_with("There’s room for 1,000 records. This would make 2,143,")
  expect tab.count(css("[aria-label='Values of Id'] label")) == 40
  tab.type("Search Id", "29989")
  toggle(tab, "29989")
  expect preview(tab)[0].starts_with("There’s room for 1,000 records. This would make 2,142,")

  set_roles(tab, ["Id: Ignore"])
  expect preview(tab) == two_pupils
  tab.click("Look for a reversal")
  expect record_count(tab) == 6
}

test "a long list is in pages, and Untick all covers those that aren't shown" {
  head = "Who,Day,In\n"
  days = List.filled_by(90, at => "Al,day {at},yes\n")
  tab = open_with(head + days.join("") + "Al,,no")
  shown = css("[aria-label='Values of Day'] label")
  tab.click(css("[aria-label='Pages of Day'] button", text: "3"))
  expect tab.texts(shown) == List.filled_by(10, at => "day {80 + at}") + ["(blank)"]

  tab.type("Search Day", "BLANK")
  tab.click("Untick all of Day")
  toggle(tab, "(blank)")
  expect tab.texts(shown) == ["(blank)"]
  expect preview(tab)[0] == "1 row counted, 0 with no attempts, and 90 left out."

  // A search mustn't hide values once its field has gone.
  drop_file(tab, (head + days[..2].join("")).bytes)
  expect tab.texts(shown) == ["day 0", "day 1"]
}
