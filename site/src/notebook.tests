// Saving, Undo and Redo, and several tabs on the same records.
import test_tabs { BrowserTab, css }
import ./helpers/driving {
  add, import_text, open_mine, open_mine_elsewhere, open_stored, rename_unheard,
}
import ./helpers/reading { headline, out_of_date, recorded }

with test_tabs

test "each set of records keeps its own edits and its own Undo" {
  tab = open_mine()
  add(tab, "Al", "Easy", "1", "2")
  tab.click("Airlines")
  expect recorded(tab) == ["1 America West 89.1%", "2 Alaska 86.7%"] and tab.is_disabled("Undo")
  tab.click("My records")
  expect recorded(tab) == ["1 Al 50.0%"]
}

test "two tabs share the records, and one can't undo the other's work" {
  (first, second) = (open_mine(), open_mine())
  add(first, "Al", "Easy", "1", "2")
  add(second, "Bo", "Easy", "1", "4")
  expect recorded(first) == ["1 Al 50.0%", "2 Bo 25.0%"]
  expect first.is_disabled("Undo") and not second.is_disabled("Undo")
}

test "a tab that slept through another's change can't undo it" {
  tab = open_mine()
  add(tab, "Al", "Easy", "1", "2")
  _ = rename_unheard(tab, "Al", "Zed")
  tab.click("Undo")
  expect recorded(tab) == ["1 Zed 50.0%"]
}

type Control = undo | redo | clear | remove | add | rename | import_text

fn use_control(tab: BrowserTab, control: Control) {
  match control {
    :undo => tab.click("Undo")
    :redo => tab.click("Redo")
    :clear => tab.click("Clear all")
    :remove => tab.click("Remove record 1")
    :add => add(tab, "Cy", "Easy", "1", "2")
    :rename => {
      tab.click("Columns")
      tab.type("Name of column 1", "Sum")
      tab.press("enter")
    }
    :import_text => import_text(tab, "Who,Day,Hits,Tries\nCy,Monday,80,100")
  }
}

test "no control changes records that its tab hasn't shown" {
  set_time_limit(120s)
  tab = open_mine()
  add(tab, "Al", "Easy", "1", "2")
  add(tab, "Bo", "Easy", "1", "2")
  tab.click("Undo")
  newer = rename_unheard(tab, "Al", "Zed")

  use_control(tab, Control.all[each(0..Control.all.size)])
  expect tab.stored(:local, "records-mine") == newer
  expect recorded(tab) == ["1 Zed 50.0%"] and tab.has_text(css("body"), out_of_date)
}

test "visiting another set of records changes nothing about this one, or its Undo and Redo" {
  set_time_limit(120s)
  (stays, leaves) = (open_mine_elsewhere(), open_mine())
  control = Control.all[each(0..Control.all.size)]
  for tab in [stays, leaves] {
    add(tab, "Al", "Easy", "1", "2")
    add(tab, "Bo", "Easy", "1", "4")
    tab.click("Undo")
    use_control(tab, control)
    tab.press("escape")
  }

  leaves.click("Airlines")
  leaves.back()
  for button in ["Redo", "Undo", "Undo"] {
    expect leaves.is_enabled(button) == stays.is_enabled(button)
    if stays.is_enabled(button) {
      for tab in [stays, leaves] { tab.click(button) }
    }

    expect recorded(leaves) == recorded(stays)
  }
}

test "another tab's change ends a set's Undo, even while a different set is open" {
  (first, second) = (open_mine(), open_mine())
  add(first, "Al", "Easy", "1", "2")
  first.click("Airlines")
  add(second, "Bo", "Easy", "1", "4")
  first.click("My records")
  expect recorded(first) == ["1 Al 50.0%", "2 Bo 25.0%"] and first.is_disabled("Undo")
}

test "a save that fails isn't mistaken for another tab's change" {
  tab = open_mine()
  add(tab, "Al", "Easy", "1", "2")
  tab.set_storage_full(true)
  add(tab, "Bo", "Easy", "1", "4")
  add(tab, "Cy", "Easy", "1", "5")
  expect recorded(tab) == ["1 Al 50.0%", "2 Bo 25.0%", "3 Cy 20.0%"]
  tab.click("Undo")
  expect recorded(tab) == ["1 Al 50.0%", "2 Bo 25.0%"]
}

test "saved text that isn't a valid sheet is set aside" {
  tab = open_stored(
    `{"role":"Who","columns":["Task"],"records":[{"id":1,"competitor":"Al","groups":[],"tally":{"successes":1,"attempts":2}}],"next_id":2}`
  )
  expect headline(tab) == "A rainbow needs at least two competitors."
}

test "the page says that saved text was set aside, and keeps it through the next save" {
  text = each("", "\{\"role\":", "[1]", `{"columns":[]}`)
  tab = open_stored(text)
  expect tab.texts(css(".unreadable"))
    == ["What was saved here couldn’t be read, so it has been set aside."]

  add(tab, "Al", "Easy", "1", "2")
  expect recorded(tab) == ["1 Al 50.0%"] and tab.count(css(".unreadable")) == 0
  expect tab.stored(:local, "records-mine.unread") == text
}

fn open_saved(columns: Str, second_id: Int, attempts: Int) -> BrowserTab {
  al = `{"id":1,"competitor":"Al","groups":["a","b"],"tally":{"successes":1,"attempts":2}}`
  bo = `{"id":ID,"competitor":"Bo","groups":["a","b"],"tally":{"successes":1,"attempts":TRIES}}`
    .replace("ID", "{second_id}")
    .replace("TRIES", "{attempts}")
  open_stored("\{\"role\":\"Who\",\"columns\":{columns},\"records\":[{al},{bo}],\"next_id\":4}")
}

test "a saved sheet is read back" {
  expect recorded(open_saved(`["Task","Day"]`, 3, 4)) == ["1 Al 50.0%", "2 Bo 25.0%"]
}

test "a saved sheet is set aside if its names or ids clash, or it's over a limit" {
  (columns, second_id, attempts) = each(
    (`["Task","Task"]`, 3, 4),
    (`["","Day"]`, 3, 4),
    (`["Task","Day"]`, 1, 4),
    (`["Task","Day"]`, 4, 4),
    (`["Task","Day"]`, 3, 1_000_000_001),
  )
  expect headline(open_saved(columns, second_id, attempts))
    == "A rainbow needs at least two competitors."
}
