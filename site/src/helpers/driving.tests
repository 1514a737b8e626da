// The ways to drive the page, in the order that it has its parts. To read it, see reading.tests.
import test_tabs { BrowserTab, css, open_tab, role }
import ./tables { admissions, grades }

pub fn open_mine() -> BrowserTab { open_tab("/?records=mine") }

pub fn open_kidney() -> BrowserTab { open_tab("/?records=kidney") }

pub const slider = "How far to even out the mix"

pub const fewest_attempts = "Fewest attempts"

// Adds a record to "My records", whose only grouping column is Task.
pub fn add(tab: BrowserTab, competitor: Str, task: Str, successes: Str, attempts: Str) {
  tab.type(role(:field, "Competitor"), competitor)
  tab.type(role(:field, "Task"), task)
  tab.type(role(:field, "Successes"), successes)
  tab.type(role(:field, "Attempts"), attempts)
  tab.click("Add record")
}

pub const whole_grid = ".record-grid [role=grid]"

pub const first_cell = ".record-grid tr:has([aria-label='Remove record 1']) td:first-child"

pub fn retype(tab: BrowserTab, before: Str, after: Str) {
  tab.double_click(css(".record-grid td", text: before))
  tab.type(css(".record-grid input"), after)
  tab.press("enter")
}

pub fn rename_column(tab: BrowserTab, number: Int, name: Str) {
  tab.click("Columns")
  tab.type("Name of column {number}", name)
  tab.click("Done")
}

pub const import_box = "Cells from a spreadsheet, or CSV"

pub fn open_with(text: Str) -> BrowserTab {
  tab = open_mine()
  tab.click("Import")
  tab.paste(import_box, text)
  tab
}

pub fn import_text(tab: BrowserTab, text: Str) {
  tab.click("Import")
  tab.paste(import_box, text)
  tab.click("Look for a reversal")
}

pub fn open_imported(text: Str) -> BrowserTab {
  tab = open_mine()
  import_text(tab, text)
  tab
}

// Each of these is a heading, a colon and a role.
pub fn set_roles(tab: BrowserTab, roles: [Text]) {
  for it in roles {
    (heading, some(role)) = it.cut(':') else panic("there's a colon")
    tab.type("Role of {heading}", role.trim())
  }
}

pub fn toggle(tab: BrowserTab, value: Str) { tab.click(role(:checkbox, value)) }

pub fn open_admissions() -> BrowserTab {
  tab = open_with(admissions)
  set_roles(tab, ["Admit: Outcome", "Gender: Competitor", "Dept: Group", "Freq: How many"])
  tab
}

pub fn open_grades() -> BrowserTab {
  tab = open_with(grades)
  set_roles(tab, ["Pupil: Ignore", "Class: Competitor"])
  for grade in ["A", "B"] { tab.type("Mark for {grade}", "Success") }
  tab.type("Mark for U", "Failure")
  tab.type("Mark for absent", "Not tried")
  tab
}

pub fn record_count(tab: BrowserTab) -> Int {
  tab.click("Download")
  tab.downloads()[0].text().lines().size - 1
}

pub fn dismiss(tab: BrowserTab, message: Str) {
  expect tab.texts(css(".toast")) == ["{message} ×"]
  tab.click(css(".toast button"))
}

pub fn tab_to(tab: BrowserTab, target: Str) {
  for _ in 0..30 {
    if not tab.is_focused(target) { tab.press("tab") }
  }

  expect tab.is_focused(target)
}
