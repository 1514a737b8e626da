import test_tabs { css, open_tab, role }
import ./helpers/driving {
  cell_at, download, open_example, rename_column, retype, sort_grid_by, split_by,
}
import ./helpers/reading { chosen_column, column_buttons, grid_headings, headline, ledger_column }

with test_tabs

test "a new column starts blank, and can be filled in" {
  tab = open_example("kidney")
  tab.click("Columns")
  tab.type("New column", "Hospital")
  tab.click("Done")
  expect column_buttons(tab) == ["Stone size Full reversal", "Hospital No reversal"]

  retype(tab, cell_at(1, 3), "North")
  split_by(tab, "Hospital")
  expect ledger_column(tab, 1) == ["North", "(blank)", "Overall"]
  expect ledger_column(tab, 2) == ["81 of 87", "192 of 263", "273 of 350"]
}

test "a column can be renamed, but not to a name that's taken" {
  tab = open_tab("/")
  tab.click("Columns")
  tab.type("Name of column 2", "oven")
  tab.press("enter")
  expect tab.is_visible("There’s already a column called “oven”.")
  expect tab.value("Name of column 2") == "Loaf"

  tab.type("Name of column 2", "Bread")
  tab.click("Done")
  expect headline(tab) == "Ada did better overall, yet Elsa did better for every bread."
}

test "what the competitors are called heads the grid, the form and a download, until Undo" {
  tab = open_example("kidney")
  tab.click("Columns")
  tab.type("What the competitors are called", "Method")
  tab.click("Done")
  expect grid_headings(tab)[0] == "Method"
  expect tab.texts(css("[aria-label='Add a record'] label"))[0] == "Method"
  expect download(tab)[0] == "Method,Stone size,Successes,Attempts"
  tab.click("Undo")
  expect grid_headings(tab)[0] == "Treatment"
}

test "removing the chosen column falls back to another, and the form keeps its labels" {
  tab = open_tab("/")
  split_by(tab, "Loaf")
  sort_grid_by(tab, "Day")
  tab.type(role(:field, "Day"), "Monday")
  tab.click("Columns")
  tab.click("Remove the column Loaf")
  tab.click("Done")
  expect tab.texts(css(".column[aria-pressed=true]")) == ["Day Partly reversed"]
  expect tab.value(role(:field, "Day")) == "Monday"

  tab.click("Undo")
  expect headline(tab) == "Ada did better overall, yet Elsa did better for every loaf."
}

test "the chosen column stays chosen when it's renamed, and through Undo and Redo" {
  tab = open_tab("/")
  split_by(tab, "Oven")
  rename_column(tab, 1, "Stove")
  expect chosen_column(tab) == "Stove"
  expect headline(tab) == "Ada did better overall, and splitting by stove never puts Elsa ahead."
  tab.click("Undo")
  expect chosen_column(tab) == "Oven"
  tab.click("Redo")
  expect chosen_column(tab) == "Stove"
}

test "whatever happens to the names, the same column is chosen at each step back and forth" {
  set_time_limit(120s)
  tab = open_tab("/")
  split_by(tab, "Day")

  // The first and third columns swap names along the way, and then the third becomes the second.
  renamings = [(3, " Shift "), (1, "Day"), (3, "Oven"), (3, "OVEN"), (2, "Bread")]
  names = ["Day", "Shift", "Shift", "Oven", "OVEN", "OVEN", "OVEN"]
  for done, (number, name) in renamings {
    rename_column(tab, number, name)
    expect chosen_column(tab) == names[done + 1]
  }

  rename_column(tab, 3, "bread")
  expect tab.is_visible("There’s already a column called “bread”.") and chosen_column(tab) == "OVEN"
  tab.click("Columns")
  tab.click("Remove the column Day")
  tab.click("Done")

  for name in reverse names[..names.size - 1] {
    tab.click("Undo")
    expect chosen_column(tab) == name
  }

  for name in names[1..] {
    tab.click("Redo")
    expect chosen_column(tab) == name
  }
}

test "a renaming keeps the chosen pair, and chooses nothing if nothing was chosen" {
  tab = open_tab("/")
  rename_column(tab, 2, "Bread")
  expect tab.is_disabled("Choose for me")
  tab.type("With", "Dev")
  split_by(tab, "Oven")
  rename_column(tab, 1, "Stove")
  expect headline(tab).contains("stove") and tab.value("With") == "Dev"
}

test "a choice doesn't pass to another column that takes its place" {
  tab = open_tab("/")
  tab.click("Columns")
  tab.click("Remove the column Day")
  tab.type("New column", "Flour")
  tab.click("Done")
  split_by(tab, "Flour")
  tab.click("Restore the example")
  expect chosen_column(tab) == "Loaf"
}

test "a choice doesn't outlast a visit to another set of records" {
  tab = open_tab("/")
  split_by(tab, "Oven")
  tab.click("Airlines")
  tab.back()
  expect chosen_column(tab) == "Loaf" and tab.is_disabled("Choose for me")
}

test "each tab follows its own renaming, and chooses again after another's" {
  (own, other) = (open_tab("/"), open_tab("/"))
  for tab in [own, other] { split_by(tab, "Oven") }
  rename_column(own, 1, "Stove")
  expect (chosen_column(own), chosen_column(other)) == ("Stove", "Loaf")
}
