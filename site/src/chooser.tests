import test_tabs { open_tab }
import ./helpers/driving { fewest_attempts, open_example, open_imported, slider, split_by }
import ./helpers/reading {
  adjusted, chosen_column, column_buttons, headline, recorded, sparkle_count, stripe_count, titles,
  totals, verdict,
}
import ./helpers/tables { classic, loaves }

with test_tabs

test "each column says what was found in it, and choosing one splits by it" {
  tab = open_tab("/")
  expect column_buttons(tab) == ["Oven No reversal", "Loaf 10 pairs reverse", "Day Partly reversed"]
  expect chosen_column(tab) == "Loaf"

  split_by(tab, "Oven")
  expect headline(tab) == "Ada did better overall, and splitting by oven never puts Elsa ahead."
  expect titles(tab) == ["Overall", "Wood", "Gas"]
  tab.type(slider, "100")
  expect adjusted(tab) == recorded(tab) and sparkle_count(tab) == 0
}

test "any pair can be compared, in either order" {
  tab = open_tab("/")
  tab.type("Compare", "Dev")
  tab.type("With", "Bruno")
  expect headline(tab) == "Bruno did better overall, yet Dev did better for every loaf."
  expect (tab.value("Compare"), tab.value("With")) == ("Dev", "Bruno")

  tab.click("Choose for me")
  expect (tab.value("Compare"), tab.value("With")) == ("Ada", "Elsa")
}

test "a pair on their own are given the mix of just their own loaves" {
  tab = open_tab("/")
  tab.click("Only these two")
  tab.type(slider, "100")

  // That's 130 buns, 40 baguettes, 40 rye and 110 sourdough.
  expect adjusted(tab) == ["1 Elsa 67.5%", "2 Ada 50.4%"]
  expect stripe_count(tab) == 2

  tab.click("Only these two")
  expect stripe_count(tab) == 5
}

test "with only two competitors, the choice can still be handed back" {
  tab = open_example("kidney")
  expect tab.is_disabled("Choose for me")
  split_by(tab, "Stone size")
  tab.click("Choose for me")
  expect tab.is_disabled("Choose for me")
}

const every_loaf = "Al did better overall, yet Bo did better for every loaf."

test "a reversal in one subgroup doesn't take the headline, but can be chosen" {
  tab = open_imported(classic + "Cy,Rye,1,4")
  expect headline(tab) == every_loaf and column_buttons(tab) == ["Loaf 2 pairs reverse"]
  tab.type("With", "Cy")
  expect headline(tab)
    == "Al did better overall, yet Cy did better for the only loaf that both tried."
  expect verdict(tab) == "Full reversal"
}

test "a column whose reversal is in one subgroup doesn't take the headline" {
  tab = open_imported(
    "Baker,Day,Loaf,Successes,Attempts\nAl,Mon,Buns,80,100\nAl,Tue,Rye,2,10\nBo,Tue,Buns,9,10\nBo,Tue,Rye,30,100"
  )
  expect headline(tab) == every_loaf
  expect column_buttons(tab) == ["Day Full reversal", "Loaf Full reversal"]
  split_by(tab, "Day")
  expect headline(tab)
    == "Al did better overall, yet Bo did better for the only day that both tried."
}

test "only subgroups with enough attempts count towards the headline" {
  tab = open_imported(classic + "Al,Bagels,5,10\nCy,Buns,1,1\nCy,Rye,25,100\nCy,Bagels,1,1")
  expect headline(tab) == "Al did better overall, yet Cy did better for every loaf."
  tab.type(fewest_attempts, "2")
  expect headline(tab) == "Al did better overall, yet Bo did better for every loaf that both tried."
}

test "of two partial reversals, the headline has the one in more subgroups, not the wider lead" {
  tab = open_imported(loaves([
    "Al,Buns,80,100", "Al,Rye,2,10", "Al,Pita,3,10",
    "Bo,Buns,9,10", "Bo,Rye,30,100", "Bo,Pita,2,10",
    "Cy,Buns,9,10", "Cy,Rye,1,100", "Cy,Pita,1,10",
  ]))
  expect totals(tab) == ["Overall", "85 of 120", "41 of 120", "11 of 120"]
  expect headline(tab)
    == "Al did better overall, but Bo did better in 2 of the 3 subgroups that they share."
  tab.type("With", "Cy")
  expect headline(tab)
    == "Al did better overall, but Cy did better in 1 of the 3 subgroups that they share."
}
