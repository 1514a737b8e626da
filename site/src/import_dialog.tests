import test_tabs { BrowserTab, css }
import ./helpers/driving {
  add, drop_file, import_box, import_text, open_example, open_imported, open_mine, split_by,
}
import ./helpers/reading { headline, preview, recorded }
import ./helpers/tables { loaves }

with test_tabs

const batting = "Batter\tYear\tHits\tAt bats\nJeter\t1995\t12\t48\nJeter\t1996\t183\t582\nJustice\t1995\t104\t411\nJustice\t1996\t45\t140\n"

test "pasted cells replace the records, and Undo brings them back" {
  tab = open_mine()
  add(tab, "Al", "Easy", "1", "2")
  import_text(tab, batting)
  expect headline(tab) == "Jeter did better overall, yet Justice did better for every year."
  expect recorded(tab) == ["1 Jeter 31.0%", "2 Justice 27.0%"]
  expect tab.bounding_box(css(".verdict")).y >= 0.0

  tab.click("Undo")
  expect recorded(tab) == ["1 Al 50.0%"]
}

test "a bad row is pointed out, and nothing is imported" {
  tab = open_imported(batting.replace("183", "783"))
  expect tab.is_visible("Row 3, under “Hits”: There can’t be more successes than attempts.")
  tab.click("Cancel")
  expect recorded(tab).is_empty() and tab.is_disabled("Undo")
}

test "a downloaded file can be dropped back in" {
  tab = open_example("airlines")
  tab.click("Download")
  file = tab.downloads()[0]
  expect file.name == "Airlines.csv"

  tab.click("My records")
  tab.click("Import")
  drop_file(tab, file.body)
  tab.click("Look for a reversal")
  expect recorded(tab) == ["1 America West 89.1%", "2 Alaska 86.7%"]
}

test "a file that isn't text is turned down" {
  tab = open_mine()
  tab.click("Import")
  tab.add_file("marks.xlsx", "application/zip", [0x50, 0x4b, 0xff, 0xfe])
  tab.drop_files(import_box, ["marks.xlsx"])
  expect tab.has_text(css("dialog"), "That file isn’t UTF-8 text.")
}

// Opens the dialog, and drops on it one record that's padded with spaces to this many bytes.
fn open_padded(size: Int) -> BrowserTab {
  tab = open_mine()
  tab.click("Import")
  drop_file(tab, loaves(["Al,Buns,1,2"]).pad_end(size).bytes)
  tab
}

test "a file of exactly 5,000,000 bytes is read" {
  set_time_limit(120s)
  expect preview(open_padded(5_000_000))[1..] == ["Al 1 of 2 (50.0%)"]
}

test "a file of 5,000,001 bytes is turned down" {
  set_time_limit(120s)
  tab = open_padded(5_000_001)
  expect tab.is_visible("That file is over 5 MB, which is too large.")
  expect tab.value(import_box) == ""
}

// It reverses by year, and not by park.
const by_park = "Batter,Park,Year,Hits,At bats\nJeter,Home,1995,12,48\nJeter,Home,1996,183,582\nJustice,Home,1995,104,411\nJustice,Home,1996,45,140\n"
const by_year = "Jeter did better overall, yet Justice did better for every year."

test "an import is searched afresh, though a column was chosen for the records before it" {
  tab = open_imported("Batter,Park,Year,Hits,At bats\nAl,Home,2001,1,2\nBo,Home,2001,1,3")
  split_by(tab, "Park")
  import_text(tab, by_park)
  expect headline(tab) == by_year
}

test "whatever was chosen, an import shows what a fresh page would" {
  set_time_limit(120s)
  tab = open_mine()
  three = by_park + "Ruth,Home,1995,1,10\nRuth,Home,1996,1,10"
  import_text(tab, three)
  match each("column", "pair", "only") {
    "column" => split_by(tab, "Park")
    "pair" => tab.type("With", "Ruth")
    else => tab.click("Only these two")
  }

  import_text(tab, three)
  expect headline(tab) == by_year and recorded(tab).size == 3 and tab.is_disabled("Choose for me")
}

test "a spreadsheet's cells are read, though they have more commas than tabs" {
  tab = open_imported(
    "Pupil (surname, first name)\tTopic (algebra, shape, number, data)\tSuccesses\tAttempts\nLee, Al\talgebra\t4\t8\nNg, Bo\talgebra\t5\t20"
  )
  expect recorded(tab) == ["1 Lee, Al 50.0%", "2 Ng, Bo 25.0%"]
}

test "Undo brings back what an import replaced, after a look at an example" {
  tab = open_mine()
  add(tab, "Al", "Easy", "1", "2")
  import_text(tab, batting)
  tab.click("Airlines")
  tab.click("My records")
  expect tab.is_enabled("Undo")
  tab.click("Undo")
  expect recorded(tab) == ["1 Al 50.0%"]
}
