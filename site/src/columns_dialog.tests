import test_tabs { BrowserTab, css, open_tab, role }
import ./app { headline }

with test_tabs

test "a new column starts blank, and can be filled in" {
  tab = open_tab("/?records=kidney")
  tab.click("Columns")
  tab.type("New column", "Hospital")
  tab.click("Done")
  expect tab.texts(css(".column")) == ["Stone size Full reversal", "Hospital No reversal"]

  tab.double_click(css(".record-grid tr:has([aria-label='Remove record 1']) td:nth-child(3)"))
  tab.type(css(".record-grid input"), "North")
  tab.press("enter")
  tab.click(css(".column:last-of-type"))
  expect tab.texts(css(".ledger td:nth-child(1)")) == ["North", "(blank)", "Overall"]
  expect tab.texts(css(".ledger td:nth-child(2)")) == ["81 of 87", "192 of 263", "273 of 350"]
}

test "a column can be renamed, but not to a name that's taken" {
  tab = open_tab("/")
  tab.click("Columns")
  tab.type("Name of column 2", "oven")
  tab.press("enter")
  expect tab.is_visible("There’s already a column called “oven”.")
  expect tab.value("Name of column 2") == "Loaf"

  tab.type("Name of column 2", "Bread")
  tab.click("Done")
  expect headline(tab) == "Ada did better overall, yet Elsa did better for every bread."
}

test "removing the chosen column falls back to another, and the form keeps its labels" {
  tab = open_tab("/")
  tab.click(css(".column:nth-of-type(2)"))
  tab.click(css(".record-grid th button", text: "Day"))
  tab.type(role(:field, "Day"), "Monday")
  tab.click("Columns")
  tab.click("Remove the column Loaf")
  tab.click("Done")
  expect tab.texts(css(".column[aria-pressed=true]")) == ["Day Partly reversed"]
  expect tab.value(role(:field, "Day")) == "Monday"

  tab.click("Undo")
  expect headline(tab) == "Ada did better overall, yet Elsa did better for every loaf."
}

test "a double click on Remove removes just that column" {
  tab = open_tab("/")
  tab.click("Columns")

  // The dialog shrinks, which brings the next column's button to the foot of this one.
  tab.point_at("Remove the column Oven", 15.0, 28.0)
  tab.double_click("Remove the column Oven")
  expect tab.texts(css(".column span")) == ["Loaf", "Day"]
}

fn chosen(tab: BrowserTab) -> Text { tab.texts(css(".column[aria-pressed=true] span")).join("") }

fn rename(tab: BrowserTab, number: Int, name: Str) {
  tab.click("Columns")
  tab.type("Name of column {number}", name)
  tab.click("Done")
}

test "the chosen column stays chosen when it's renamed, and through Undo and Redo" {
  tab = open_tab("/")
  tab.click(css(".column:first-of-type"))
  rename(tab, 1, "Stove")
  expect chosen(tab) == "Stove"
  expect headline(tab) == "Ada did better overall, and splitting by stove never puts Elsa ahead."
  tab.click("Undo")
  expect chosen(tab) == "Oven"
  tab.click("Redo")
  expect chosen(tab) == "Stove"
}
