import test_tabs { css, open_tab }
import ./helpers/driving { fewest_attempts, open_imported, slider }
import ./helpers/reading { adjusted, headline, recorded }
import ./helpers/tables { classic }

with test_tabs

test "each column says what was found in it, and choosing one splits by it" {
  tab = open_tab("/")
  expect tab.texts(css(".column"))
    == ["Oven No reversal", "Loaf 10 pairs reverse", "Day Partly reversed"]
  expect tab.texts(css(".column[aria-pressed=true] span")) == ["Loaf"]

  tab.click(css(".column:first-of-type"))
  expect headline(tab) == "Ada did better overall, and splitting by oven never puts Elsa ahead."
  expect tab.texts(css(".small-rainbow h3")) == ["Overall", "Wood", "Gas"]
  tab.type(slider, "100")
  expect adjusted(tab) == recorded(tab) and tab.count(css(".sparkle")) == 0
}

test "any pair can be compared, in either order" {
  tab = open_tab("/")
  tab.type("Compare", "Dev")
  tab.type("With", "Bruno")
  expect headline(tab) == "Bruno did better overall, yet Dev did better for every loaf."
  expect (tab.value("Compare"), tab.value("With")) == ("Dev", "Bruno")

  tab.click("Choose for me")
  expect (tab.value("Compare"), tab.value("With")) == ("Ada", "Elsa")
}

test "a pair on their own are given the mix of just their own loaves" {
  tab = open_tab("/")
  tab.click("Only these two")
  tab.type(slider, "100")

  // That's 130 buns, 40 baguettes, 40 rye and 110 sourdough.
  expect adjusted(tab) == ["1 Elsa 67.5%", "2 Ada 50.4%"]
  expect tab.count(css(".stripe")) == 2

  tab.click("Only these two")
  expect tab.count(css(".stripe")) == 5
}

test "with only two competitors, the choice can still be handed back" {
  tab = open_tab("/?records=kidney")
  expect tab.is_disabled("Choose for me")
  tab.click(css(".column"))
  tab.click("Choose for me")
  expect tab.is_disabled("Choose for me")
}

const every_loaf = "Al did better overall, yet Bo did better for every loaf."

test "a reversal in one subgroup doesn't take the headline, but can be chosen" {
  tab = open_imported(classic + "Cy,Rye,1,4")
  expect headline(tab) == every_loaf and tab.texts(css(".column")) == ["Loaf 2 pairs reverse"]
  tab.type("With", "Cy")
  expect headline(tab)
    == "Al did better overall, yet Cy did better for the only loaf that both tried."
  expect tab.texts(css(".verdict-label")) == ["Full reversal"]
}

test "nor does a column whose reversal is in one subgroup" {
  tab = open_imported(
    "Baker,Day,Loaf,Successes,Attempts\nAl,Mon,Buns,80,100\nAl,Tue,Rye,2,10\nBo,Tue,Buns,9,10\nBo,Tue,Rye,30,100"
  )
  expect headline(tab) == every_loaf
  expect tab.texts(css(".column")) == ["Day Full reversal", "Loaf Full reversal"]
  tab.click(css(".column:first-of-type"))
  expect headline(tab)
    == "Al did better overall, yet Bo did better for the only day that both tried."
}

test "only subgroups with enough attempts count towards the headline" {
  tab = open_imported(classic + "Al,Bagels,5,10\nCy,Buns,1,1\nCy,Rye,25,100\nCy,Bagels,1,1")
  expect headline(tab) == "Al did better overall, yet Cy did better for every loaf."
  tab.type(fewest_attempts, "2")
  expect headline(tab) == "Al did better overall, yet Bo did better for every loaf that both tried."
}
