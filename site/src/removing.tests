// However a Remove button is pressed, one press removes the one thing that it's beside.
import test_tabs { BrowserTab, css, open_tab }
import ./helpers/driving { cell_at, cell_with, open_example }
import ./helpers/reading { column_names, rows }

with test_tabs

type Press = click | double_click(down: F64) | key(Text) | held_key(Text)

// `down` is how far down the button the pointer is, since things move once one has gone.
fn any_press(keys: [Text]) -> Press {
  var presses: List<Press> = [:click, :double_click(0.1), :double_click(0.5), :double_click(0.9)]
  for key in keys { presses.extend([:key(key), :held_key(key)]) }
  presses[each(0..presses.size)]
}

// The keys go wherever the focus already is.
fn press(tab: BrowserTab, button: Str, how: Press) {
  match how {
    :click => tab.click(button)
    :double_click(down) => {
      box = tab.bounding_box(button)
      tab.point_at(button, box.width / 2.0, box.height * down)
      tab.double_click(button)
    }
    :key(name) => tab.press(name)
    :held_key(name) => {
      tab.key_down(name)
      for _ in 0..3 { tab.key_repeat(name) }
      tab.key_up(name)
    }
  }
}

// The kidney stones' grid shrinks when a record goes, and the airlines' is long enough to scroll.
test "one press removes one record" {
  set_time_limit(120s)
  (example, id, removed) =
    each(("kidney", 1, "Open surgery Small 81 87"), ("airlines", 2, "Alaska Phoenix 221 233"))
  how = any_press(["f2"])
  tab = open_example(example)
  before = rows(tab)

  // A first press in the grid can scroll it a little, which only the button's middle outlasts.
  if how != :double_click(0.5) or each(true, false) {
    tab.click(cell_at(id, 4))
    tab.press("right")
  }

  press(tab, "Remove record {id}", how)
  kept = before.filter(row => row != removed)
  expect rows(tab) == kept
  tab.press("left")
  expect rows(tab) == kept
}

// The dialog shrinks, which brings the next column's button to the foot of this one.
test "one press removes one column" {
  set_time_limit(120s)
  how = any_press(["enter", "space"])
  tab = open_tab("/")
  tab.click("Columns")
  if how is not :double_click(_) or each(true, false) { tab.focus("Remove the column Oven") }
  press(tab, "Remove the column Oven", how)
  expect column_names(tab) == ["Loaf", "Day"]
}

test "F2 removes a record as it's let go, unless something else came first" {
  set_time_limit(120s)
  tab = open_example("kidney")
  before = rows(tab)
  tab.click(cell_at(1, 4))
  tab.press("right")
  tab.key_down("f2")
  expect rows(tab) == before

  meanwhile = each("nothing", "another key", "lost focus", "double click")
  match meanwhile {
    "another key" => tab.press("shift")
    "lost focus" => {
      tab.focus("Columns")
      tab.click(cell_at(1, 4))
    }
    "double click" => {
      // This is beside the button, so the grid opens the cell.
      tab.point_at(cell_at(2, 5), 2.0, 10.0)
      tab.double_click(cell_at(2, 5))
    }
    else => {}
  }

  tab.key_up("f2")
  expect rows(tab) == if meanwhile == "nothing" { before[1..] } else { before }
}

test "Tab and then Enter keeps the record that was just edited" {
  tab = open_example("kidney")
  before = rows(tab)
  tab.click(cell_with("87"))
  for key in ["9", "0", "tab", "enter"] { tab.press(key) }
  expect rows(tab) == ["Open surgery Small 81 90"] + before[1..]
}

const typing_keys: List<Text> = ["tab", "enter", "shift+tab", "shift+enter"]

// Each run starts with Enter, since outside an edit Tab leaves the cells, and that ends the run.
test "from any cell, no run of Tab and Enter changes the records" {
  set_time_limit(120s)
  column = each(1..=5)
  tab = open_example("kidney")
  before = rows(tab)
  for run in 0..16 {
    tab.click(cell_at(2, min(column, 4)))
    if column == 5 { tab.press("right") }
    for key in ["enter", typing_keys[run / 4], typing_keys[run % 4]] {
      if tab.count(css(".record-grid :is([role=grid], input):focus")) == 1 { tab.press(key) }
    }

    tab.press("escape")
    expect rows(tab) == before
  }
}
