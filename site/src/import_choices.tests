import test_tabs { BrowserTab, css }
import ./helpers/driving {
  import_box, open_admissions, open_grades, open_with, record_count, set_roles,
}
import ./helpers/reading { headline, ledger_rows, preview, recorded, roles, totals, verdict }
import ./helpers/tables { batters }

with test_tabs

const rejections = """
  Sex,Dept,Admitted,Rejected
  M,C,120,205
  F,C,202,391
  M,D,138,279
  F,D,131,244
  """

test "a column that was taken for attempts can be made the failures" {
  tab = open_with(rejections)
  expect roles(tab) == "competitor,group,successes,attempts"
  expect preview(tab)[1] == "M 258 of 484 (53.3%)"

  set_roles(tab, ["Rejected: Failures"])
  expect preview(tab)[1..] == ["M 258 of 742 (34.8%)", "F 333 of 968 (34.4%)"]
  expect recorded(tab).is_empty()
  tab.click("Look for a reversal")
  expect recorded(tab) == ["1 M 34.8%", "2 F 34.4%"] and verdict(tab) == "Partly reversed"
  expect totals(tab) == ["Overall", "258 of 742", "333 of 968"]
}

test "Won and Lost start unset, and nothing is imported until both are set" {
  tab = open_with(rejections.replace("Admitted,Rejected", "Won,Lost"))
  expect roles(tab) == "competitor,group,,"
  tab.click("Look for a reversal")
  expect preview(tab) == ["Choose a role for “Won”."] and tab.is_focused(css(".preview"))

  set_roles(tab, ["Won: Successes"])
  tab.click("Look for a reversal")
  expect preview(tab) == ["Choose a role for “Lost”."] and recorded(tab).is_empty()

  set_roles(tab, ["Lost: Failures"])
  tab.click("Look for a reversal")
  expect recorded(tab) == ["1 M 34.8%", "2 F 34.4%"]
}

fn open_batters() -> BrowserTab {
  tab = open_with(batters)
  set_roles(tab, [
    "Id: Ignore", "At bats: Attempts", "Hits: Successes", "Average: Ignore", "Batter: Competitor",
  ])
  tab
}

const batters_preview: List<Text> = [
  "4 rows counted, 1 with no attempts, and 0 left out.",
  "Jeter 195 of 630 (31.0%)",
  "Justice 149 of 551 (27.0%)",
]

test "six columns are shown, and a year with blank counts is unknown" {
  tab = open_batters()
  expect tab.texts(css(".roles b")) == ["Id", "Year", "At bats", "Hits", "Average", "Batter"]
  expect tab.texts(css(".roles small"))[4..] == [".250 · n/a · .253", "Jeter · Justice"]
  expect preview(tab) == batters_preview

  tab.click("Look for a reversal")
  expect headline(tab)
    == "Jeter did better overall, yet Justice did better for every year that both tried."
  expect ledger_rows(tab).has("1997 unknown (0 tried) unknown (0 tried)")
}

test "the roles outlast an edit, a broken quote and a stray cell, but not a new heading" {
  tab = open_batters()
  chosen = "ignore,group,attempts,successes,ignore,competitor"
  tab.type(import_box, batters.replace("183", ""))
  expect preview(tab) == ["Row 3, under “Hits”: Fill in this count, or leave both blank."]
  tab.type(import_box, batters.replace("183", "\"183"))
  expect preview(tab) == ["Line 3: a quote isn't closed."]
  tab.type(import_box, batters + "x")
  expect roles(tab) == "{chosen},"
  tab.type(import_box, batters)
  expect roles(tab) == chosen and preview(tab) == batters_preview

  tab.type(import_box, batters.replace("Year", "Season"))
  expect roles(tab) == "competitor,group,group,group,group,outcome"
}

test "until something is chosen, the guess follows the text" {
  tab = open_with("Who,Shot,Far,Scored\nAl,Near,1,1")
  expect roles(tab) == "competitor,group,,"
  tab.type(import_box, "Who,Shot,Far,Scored\nAl,Near,1,yes")
  expect roles(tab) == "competitor,group,group,outcome"
}

test "roles that clash are refused, and change neither the records nor Undo" {
  tab = open_batters()
  (role, refusal) = each(
    ("Average: Failures", "The counts have to come from exactly one of these"),
    ("Id: Competitor", "Exactly one column has to be the Competitor."),
  )
  set_roles(tab, [role])
  tab.click("Look for a reversal")
  expect preview(tab).size == 1 and preview(tab)[0].starts_with(refusal)
  tab.click("Cancel")
  expect recorded(tab).is_empty() and tab.is_disabled("Undo")
}

test "an empty box has no columns or preview, and can't be imported" {
  tab = open_with("")
  expect tab.count(css(".roles, .preview")) == 0
  tab.click("Look for a reversal")
  expect tab.is_visible("There has to be a row of headings, and at least one record.")
}

test "outcomes with How many are refused until each is marked" {
  tab = open_admissions()
  expect preview(tab)
    == ["Row 2, under “Admit”: Mark “Admitted” as a success, a failure or not tried."]
  tab.type("Mark for Admitted", "Success")
  expect preview(tab)
    == ["Row 3, under “Admit”: Mark “Rejected” as a success, a failure or not tried."]
  tab.type("Mark for Rejected", "Failure")
  expect preview(tab) == [
    "8 rows counted, 0 with no attempts, and 0 left out.",
    "Male 534 of 1,198 (44.6%)",
    "Female 113 of 449 (25.2%)",
  ]

  tab.click("Look for a reversal")
  expect headline(tab) == "Male did better overall, yet Female did better for every dept."
  expect verdict(tab) == "Full reversal" and record_count(tab) == 4
}

test "a pupil who was absent, or has no grade, didn't fail" {
  tab = open_grades()
  expect tab.texts(css(".marks b")) == ["A", "B", "U", "absent", "(blank)"]
  expect tab.value("Mark for (blank)") == "not_tried"
  expect preview(tab) == [
    "5 rows counted, 2 with no attempts, and 0 left out.",
    "7A 2 of 3 (66.7%)",
    "7B 1 of 2 (50.0%)",
  ]

  tab.click("Look for a reversal")
  expect verdict(tab) == "Full reversal" and record_count(tab) == 4
  expect ledger_rows(tab).has("Hard unknown (0 tried) 0 of 1")
}

test "an absence counts as a failure if the teacher marks it as one" {
  tab = open_grades()
  tab.type("Mark for absent", "Failure")
  expect preview(tab)[1] == "7A 2 of 4 (50.0%)"
  tab.click("Look for a reversal")
  expect verdict(tab) == "Level overall"
}
