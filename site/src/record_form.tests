import test_tabs { css, open_tab, role }
import ./helpers/driving { add, open_mine, slider }
import ./helpers/reading { adjusted, headline, recorded, totals }

with test_tabs

test "a teacher starts from nothing, and the page finds the reversal in what they enter" {
  tab = open_mine()
  expect headline(tab) == "A rainbow needs at least two competitors."
  add(tab, "Al", "Easy", "8", "10")
  expect recorded(tab) == ["1 Al 80.0%"]
  add(tab, "Bo", "Hard", "3", "10")
  expect tab.is_disabled(slider) and tab.is_disabled("Even out the mix")

  add(tab, "al ", "hard", "0", "2")
  add(tab, "Bo", "Easy", "2", "2")
  expect headline(tab) == "Al did better overall, yet Bo did better for every task."
  tab.type(slider, "100")
  expect adjusted(tab) == ["1 Bo 65.0%", "2 Al 40.0%"]

  tab.reload()
  expect recorded(tab) == ["1 Al 66.7%", "2 Bo 41.7%"]
}

test "a mistake is explained, and what was typed is kept" {
  tab = open_mine()
  add(tab, "Al", "Easy", "11", "10")
  expect tab.is_visible("There can’t be more successes than attempts.")
  expect tab.value(role(:field, "Successes")) == "11"
  add(tab, " ", "Easy", "1", "10")
  expect tab.is_visible("Each record needs a competitor’s name.")
  expect recorded(tab).is_empty() and tab.is_disabled("Undo")
}

test "pressing Add twice adds the record once" {
  tab = open_mine()
  add(tab, "Al", "Easy", "1", "2")
  tab.click("Add record")
  expect tab.is_visible("Each record needs its successes and its attempts.")
  expect totals(tab) == ["Overall", "1 of 2"]
}

test "a name that's already in the records is suggested" {
  tab = open_tab("/")
  tab.type(role(:field, "Loaf"), "dou")
  expect tab.texts(css("[role=option]")) == ["Sourdough"]
  tab.click(css("[role=option]"))
  expect tab.value(role(:field, "Loaf")) == "Sourdough"
}
