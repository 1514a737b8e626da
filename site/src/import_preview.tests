import test_tabs { css, role }
import ./helpers/driving {
  import_box, open_admissions, open_grades, open_mine, open_with, tab_to, toggle,
}
import ./helpers/reading { preview, recorded }
import ./helpers/tables { subtotals }

with test_tabs

// Has long headings and names, the largest counts, and a list in pages.
fn crowded() -> Text {
  long = "Llanfairpwllgwyngyllgogerychwyrndrobwllllantysiliogogogoch"
  "Pupil_{long},The topic that was taught in {long},Successes,Attempts\n"
    + List.filled_by(1000, at => "{long}{at % 12},{long}{at},999999999,1000000000").join("\n")
}

test "no heading, role or count is cut short, on a phone or a laptop" {
  set_time_limit(120s)
  name = each("admissions", "subtotals", "crowded")
  tab = match name {
    "admissions" => open_admissions()
    "subtotals" => open_with(subtotals)
    else => open_with(crowded())
  }

  if name == "subtotals" { toggle(tab, "Grand total") }
  if name == "admissions" {
    tab.type("Mark for Admitted", "Success")
    tab.type("Mark for Rejected", "Failure")
  }

  expect preview(tab).size >= 3
  for width in [320, 390, 1366] {
    tab.resize(width, 1500)
    edges = tab.bounding_box(css("dialog"))
    expect edges.x >= 0.0 and edges.x + edges.width <= F64(width)
    expect not tab.overflows_horizontally(css("dialog, .panes :is(div, li, h3, label, th, td)"))

    // A select hides what doesn't fit without overflowing. This is room for "Competitor".
    expect tab.bounding_boxes(css("dialog select")).all(it => it.width >= 125.0)
  }
}

test "the ticks stay where they are when the preview and the outcomes change" {
  tab = open_grades()
  tab.resize(each(390, 1366), 1500)
  before = tab.bounding_box(role(:checkbox, "Hard"))
  tab.click("Untick all of Paper")
  expect tab.bounding_box(role(:checkbox, "Hard")) == before
}

test "an import can be made by keyboard, and Enter on a choice doesn't start it" {
  tab = open_mine()
  tab.press_in("Import", "enter")
  expect tab.is_focused(import_box)
  tab.paste(import_box, "Who,Shot,Grade\nAl,Near,A\nAl,Near,no\nBo,Near,yes\nTotal,Near,2")

  tab_to(tab, role(:checkbox, "Total"))
  tab.press("space")
  tab_to(tab, "Mark for A")
  tab.press("down")
  tab.press_in(role(:checkbox, "Near"), "enter")
  expect preview(tab)[1..] == ["Al 1 of 2 (50.0%)", "Bo 1 of 1 (100.0%)"]
    and recorded(tab).is_empty()

  tab_to(tab, "Look for a reversal")
  tab.press("enter")
  expect recorded(tab) == ["1 Bo 100.0%", "2 Al 50.0%"]
}
