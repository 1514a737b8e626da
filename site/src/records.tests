import test_tabs { BrowserTab, css, open_tab, role }
import ./helpers/driving {
  add, download, import_text, open_imported, open_mine, open_mine_elsewhere, open_stored,
  rename_unheard, slider,
}
import ./helpers/reading { adjusted, headline, out_of_date, recorded, rows, stripe_count, totals }
import ./helpers/tables { loaves }

with test_tabs

test "a teacher starts from nothing, and the page finds the reversal in what they enter" {
  tab = open_mine()
  expect headline(tab) == "A rainbow needs at least two competitors."
  add(tab, "Al", "Easy", "8", "10")
  expect recorded(tab) == ["1 Al 80.0%"]
  add(tab, "Bo", "Hard", "3", "10")
  expect tab.is_disabled(slider) and tab.is_disabled("Even out the mix")

  add(tab, "al ", "hard", "0", "2")
  add(tab, "Bo", "Easy", "2", "2")
  expect headline(tab) == "Al did better overall, yet Bo did better for every task."
  tab.type(slider, "100")
  expect adjusted(tab) == ["1 Bo 65.0%", "2 Al 40.0%"]

  tab.reload()
  expect recorded(tab) == ["1 Al 66.7%", "2 Bo 41.7%"]
}

test "a mistake is explained, and what was typed is kept" {
  tab = open_mine()
  add(tab, "Al", "Easy", "11", "10")
  expect tab.is_visible("There can’t be more successes than attempts.")
  expect tab.value(role(:field, "Successes")) == "11"
  add(tab, " ", "Easy", "1", "10")
  expect tab.is_visible("Each record needs a competitor’s name.")
  expect recorded(tab).is_empty() and tab.is_disabled("Undo")
}

test "pressing Add twice adds the record once" {
  tab = open_mine()
  add(tab, "Al", "Easy", "1", "2")
  tab.click("Add record")
  expect tab.is_visible("Each record needs its successes and its attempts.")
  expect totals(tab) == ["Overall", "1 of 2"]
}

test "someone with no attempts is unknown, and has no stripe" {
  tab = open_mine()
  add(tab, "Al", "Easy", "0", "0")
  add(tab, "Bo", "Easy", "0", "4")
  tab.type(slider, "100")
  expect adjusted(tab) == ["1 Bo 0.0%", "? Al unknown"]
  expect stripe_count(tab) == 1
}

test "the slider goes back to the start if the same mix becomes impossible" {
  tab = open_mine()
  add(tab, "Al", "Easy", "1", "2")
  tab.type(slider, "100")
  add(tab, "Bo", "Hard", "1", "4")
  expect tab.value(slider) == "0" and adjusted(tab) == ["1 Al 50.0%", "2 Bo 25.0%"]
}

test "clearing the records can be undone and redone" {
  tab = open_mine()
  add(tab, "Al", "Easy", "1", "2")
  tab.click("Clear all")
  expect recorded(tab).is_empty()
  tab.click("Undo")
  expect recorded(tab) == ["1 Al 50.0%"]
  tab.click("Redo")
  expect recorded(tab).is_empty()
}

test "each set of records keeps its own edits and its own Undo" {
  tab = open_mine()
  add(tab, "Al", "Easy", "1", "2")
  tab.click("Airlines")
  expect recorded(tab) == ["1 America West 89.1%", "2 Alaska 86.7%"] and tab.is_disabled("Undo")
  tab.click("My records")
  expect recorded(tab) == ["1 Al 50.0%"]
}

test "two tabs share the records, and one can't undo the other's work" {
  (first, second) = (open_mine(), open_mine())
  add(first, "Al", "Easy", "1", "2")
  add(second, "Bo", "Easy", "1", "4")
  expect recorded(first) == ["1 Al 50.0%", "2 Bo 25.0%"]
  expect first.is_disabled("Undo") and not second.is_disabled("Undo")
}

test "a tab that slept through another's change can't undo it either" {
  tab = open_mine()
  add(tab, "Al", "Easy", "1", "2")
  _ = rename_unheard(tab, "Al", "Zed")
  tab.click("Undo")
  expect recorded(tab) == ["1 Zed 50.0%"]
}

type Control = undo | redo | clear | remove | add | rename | import_text

fn use_control(tab: BrowserTab, control: Control) {
  match control {
    :undo => tab.click("Undo")
    :redo => tab.click("Redo")
    :clear => tab.click("Clear all")
    :remove => tab.click("Remove record 1")
    :add => add(tab, "Cy", "Easy", "1", "2")
    :rename => {
      tab.click("Columns")
      tab.type("Name of column 1", "Sum")
      tab.press("enter")
    }
    :import_text => import_text(tab, "Who,Day,Hits,Tries\nCy,Monday,80,100")
  }
}

test "no control changes records that its tab hasn't shown" {
  set_time_limit(120s)
  tab = open_mine()
  add(tab, "Al", "Easy", "1", "2")
  add(tab, "Bo", "Easy", "1", "2")
  tab.click("Undo")
  newer = rename_unheard(tab, "Al", "Zed")

  use_control(tab, Control.all[each(0..Control.all.size)])
  expect tab.stored(:local, "records-mine") == newer
  expect recorded(tab) == ["1 Zed 50.0%"] and tab.has_text(css("body"), out_of_date)
}

test "visiting another set of records changes nothing about this one, or its Undo and Redo" {
  set_time_limit(120s)
  (stays, leaves) = (open_mine_elsewhere(), open_mine())
  control = Control.all[each(0..Control.all.size)]
  for tab in [stays, leaves] {
    add(tab, "Al", "Easy", "1", "2")
    add(tab, "Bo", "Easy", "1", "4")
    tab.click("Undo")
    use_control(tab, control)
    tab.press("escape")
  }

  leaves.click("Airlines")
  leaves.back()
  for button in ["Redo", "Undo", "Undo"] {
    expect leaves.is_enabled(button) == stays.is_enabled(button)
    if stays.is_enabled(button) {
      for tab in [stays, leaves] { tab.click(button) }
    }

    expect recorded(leaves) == recorded(stays)
  }
}

test "but another tab's change in the meantime still ends its Undo" {
  (first, second) = (open_mine(), open_mine())
  add(first, "Al", "Easy", "1", "2")
  first.click("Airlines")
  add(second, "Bo", "Easy", "1", "4")
  first.click("My records")
  expect recorded(first) == ["1 Al 50.0%", "2 Bo 25.0%"] and first.is_disabled("Undo")
}

test "a save that fails isn't mistaken for another tab's change" {
  tab = open_mine()
  add(tab, "Al", "Easy", "1", "2")
  tab.set_storage_full(true)
  add(tab, "Bo", "Easy", "1", "4")
  add(tab, "Cy", "Easy", "1", "5")
  expect recorded(tab) == ["1 Al 50.0%", "2 Bo 25.0%", "3 Cy 20.0%"]
  tab.click("Undo")
  expect recorded(tab) == ["1 Al 50.0%", "2 Bo 25.0%"]
}

test "saved text that isn't a valid sheet is set aside" {
  tab = open_stored(
    `{"role":"Who","columns":["Task"],"records":[{"id":1,"competitor":"Al","groups":[],"tally":{"successes":1,"attempts":2}}],"next_id":2}`
  )
  expect headline(tab) == "A rainbow needs at least two competitors."
}

test "the page says that saved text was set aside, and keeps it through the next save" {
  text = each("", "\{\"role\":", "[1]", `{"columns":[]}`)
  tab = open_stored(text)
  expect tab.texts(css(".unreadable"))
    == ["What was saved here couldn’t be read, so it has been set aside."]

  add(tab, "Al", "Easy", "1", "2")
  expect recorded(tab) == ["1 Al 50.0%"] and tab.count(css(".unreadable")) == 0
  expect tab.stored(:local, "records-mine.unread") == text
}

fn open_saved(columns: Str, second_id: Int, attempts: Int) -> BrowserTab {
  al = `{"id":1,"competitor":"Al","groups":["a","b"],"tally":{"successes":1,"attempts":2}}`
  bo = `{"id":ID,"competitor":"Bo","groups":["a","b"],"tally":{"successes":1,"attempts":TRIES}}`
    .replace("ID", "{second_id}")
    .replace("TRIES", "{attempts}")
  open_stored("\{\"role\":\"Who\",\"columns\":{columns},\"records\":[{al},{bo}],\"next_id\":4}")
}

test "a saved sheet is read back" {
  expect recorded(open_saved(`["Task","Day"]`, 3, 4)) == ["1 Al 50.0%", "2 Bo 25.0%"]
}

test "but not if its names or ids clash, or it's over a limit" {
  (columns, second_id, attempts) = each(
    (`["Task","Task"]`, 3, 4),
    (`["","Day"]`, 3, 4),
    (`["Task","Day"]`, 1, 4),
    (`["Task","Day"]`, 4, 4),
    (`["Task","Day"]`, 3, 1_000_000_001),
  )
  expect headline(open_saved(columns, second_id, attempts))
    == "A rainbow needs at least two competitors."
}

test "a name that's already in the records is suggested" {
  tab = open_tab("/")
  tab.type(role(:field, "Loaf"), "dou")
  expect tab.texts(css("[role=option]")) == ["Sourdough"]
  tab.click(css("[role=option]"))
  expect tab.value(role(:field, "Loaf")) == "Sourdough"
}

test "a download guards a name or a label that a spreadsheet would take for a formula" {
  tab = open_imported(loaves(["=Al,-Buns,1,2"]))
  expect rows(tab) == ["=Al -Buns 1 2"]
  expect download(tab)[1..] == [`"'=Al","'-Buns","1","2"`]
}
