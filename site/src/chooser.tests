import test_tabs { css, open_tab }
import ./app { adjusted, headline, recorded, slider }

with test_tabs

test "each column says what was found in it, and choosing one splits by it" {
  tab = open_tab("/")
  expect tab.texts(css(".column"))
    == ["Oven No reversal", "Loaf 10 pairs reverse", "Day Partly reversed"]
  expect tab.texts(css(".column[aria-pressed=true] span")) == ["Loaf"]

  tab.click(css(".column:first-of-type"))
  expect headline(tab) == "Ada did better overall, and splitting by oven never puts Elsa ahead."
  expect tab.texts(css(".small-rainbow h3")) == ["Overall", "Wood", "Gas"]
  tab.type(slider, "100")
  expect adjusted(tab) == recorded(tab) and tab.count(css(".sparkle")) == 0
}

test "any pair can be compared, in either order" {
  tab = open_tab("/")
  tab.type("Compare", "Dev")
  tab.type("With", "Bruno")
  expect headline(tab) == "Bruno did better overall, yet Dev did better for every loaf."
  expect (tab.value("Compare"), tab.value("With")) == ("Dev", "Bruno")

  tab.click("Choose for me")
  expect (tab.value("Compare"), tab.value("With")) == ("Ada", "Elsa")
}

test "a pair on their own are given the mix of just their own loaves" {
  tab = open_tab("/")
  tab.click("Only these two")
  tab.type(slider, "100")

  // That's 130 buns, 40 baguettes, 40 rye and 110 sourdough.
  expect adjusted(tab) == ["1 Elsa 67.5%", "2 Ada 50.4%"]
  expect tab.count(css(".stripe")) == 2

  tab.click("Only these two")
  expect tab.count(css(".stripe")) == 5
}

test "with only two competitors, the choice can still be handed back" {
  tab = open_tab("/?records=kidney")
  expect tab.is_disabled("Choose for me")
  tab.click(css(".column"))
  tab.click("Choose for me")
  expect tab.is_disabled("Choose for me")
}
