// The ways to drive the page, in the order that it has its parts. To read it, see reading.tests.
import test_tabs { BrowserTab, css, open_tab, role }
import ./tables { admissions, grades }

pub fn open_example(name: Str) -> BrowserTab { open_tab("/?records={name}") }

pub fn open_mine() -> BrowserTab { open_example("mine") }

// This tab shares no records with the others.
pub fn open_mine_elsewhere() -> BrowserTab { open_tab("/?records=mine", browser: "other") }

pub const slider = "How far to even out the mix"
pub const fewest_attempts = "Fewest attempts"

pub fn split_by(tab: BrowserTab, column: Str) { tab.click(css(".column span", text: column)) }

// Adds a record to "My records", whose only grouping column is Task.
pub fn add(tab: BrowserTab, competitor: Str, task: Str, successes: Str, attempts: Str) {
  tab.type(role(:field, "Competitor"), competitor)
  tab.type(role(:field, "Task"), task)
  tab.type(role(:field, "Successes"), successes)
  tab.type(role(:field, "Attempts"), attempts)
  tab.click("Add record")
}

// A cell of the grid, by its record's id and its column, both of which count from 1.
pub fn cell_at(record: Int, column: Int) -> Text {
  css(".record-grid tr:has([aria-label='Remove record {record}']) td:nth-child({column})")
}

pub fn cell_with(text: Str) -> Text { css(".record-grid td", text: text) }

pub fn cell_editor() -> Text { css(".record-grid input") }

// Types in a cell, and leaves the edit under way.
pub fn begin_edit(tab: BrowserTab, cell: Str, text: Str) {
  tab.double_click(cell)
  tab.type(cell_editor(), text)
}

pub fn retype(tab: BrowserTab, cell: Str, text: Str) {
  begin_edit(tab, cell, text)
  tab.press("enter")
}

// The text lands on the cell that was last clicked.
pub fn paste_in_grid(tab: BrowserTab, text: Str) {
  tab.paste(css(".record-grid [role=grid]"), text)
}

pub fn sort_grid_by(tab: BrowserTab, heading: Str) {
  tab.click(css(".record-grid th button", text: heading))
}

pub fn rename_column(tab: BrowserTab, number: Int, name: Str) {
  tab.click("Columns")
  tab.type("Name of column {number}", name)
  tab.click("Done")
}

pub const import_box = "Cells from a spreadsheet, or CSV"

// Opens the import dialog, and leaves it open with this text in its box.
pub fn open_with(text: Str) -> BrowserTab {
  tab = open_mine()
  tab.click("Import")
  tab.paste(import_box, text)
  tab
}

pub fn import_text(tab: BrowserTab, text: Str) {
  tab.click("Import")
  tab.paste(import_box, text)
  tab.click("Look for a reversal")
}

pub fn open_imported(text: Str) -> BrowserTab {
  tab = open_mine()
  import_text(tab, text)
  tab
}

pub fn drop_file(tab: BrowserTab, content: [u8]) {
  tab.add_file("records.csv", "text/csv", content)
  tab.drop_files(import_box, ["records.csv"])
}

// Each of these is a heading, a colon and a role.
pub fn set_roles(tab: BrowserTab, roles: [Text]) {
  for it in roles {
    (heading, some(role)) = it.cut(':') else panic("there's a colon")
    tab.type("Role of {heading}", role.trim())
  }
}

// Ticks or unticks a competitor or a label.
pub fn toggle(tab: BrowserTab, value: Str) { tab.click(role(:checkbox, value)) }

pub fn open_admissions() -> BrowserTab {
  tab = open_with(admissions)
  set_roles(tab, ["Admit: Outcome", "Gender: Competitor", "Dept: Group", "Freq: How many"])
  tab
}

pub fn open_grades() -> BrowserTab {
  tab = open_with(grades)
  set_roles(tab, ["Pupil: Ignore", "Class: Competitor"])
  for grade in ["A", "B"] { tab.type("Mark for {grade}", "Success") }
  tab.type("Mark for U", "Failure")
  tab.type("Mark for absent", "Not tried")
  tab
}

// Presses Download, and returns the file's lines.
pub fn download(tab: BrowserTab) -> List<Text> {
  tab.click("Download")
  file = tab.downloads().last() else panic("nothing was downloaded")
  file.text().lines().map(line => Text(line))
}

pub fn record_count(tab: BrowserTab) -> Int { download(tab).size - 1 }

// Changes what's saved, as another tab would while this one was frozen. Returns the new text.
pub fn rename_unheard(tab: BrowserTab, before: Str, after: Str) -> Text {
  newer = (tab.stored(:local, "records-mine") else "").replace(before, after)
  tab.store(:local, "records-mine", newer, is_heard: false)
  newer
}

// Opens "My records" with this text in its storage.
pub fn open_stored(text: Str) -> BrowserTab {
  tab = open_mine()
  tab.store(:local, "records-mine", text)
  tab.reload()
  tab
}

// Expects this to be the only toast, and closes it.
pub fn dismiss(tab: BrowserTab, message: Str) {
  expect tab.texts(css(".toast")) == ["{message} ×"]
  tab.click(css(".toast button"))
}

// Presses Tab until the target has the focus.
pub fn tab_to(tab: BrowserTab, target: Str) {
  for _ in 0..30 {
    if not tab.is_focused(target) { tab.press("tab") }
  }

  expect tab.is_focused(target)
}
