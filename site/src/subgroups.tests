import test_tabs { css, open_tab }
import ./helpers/driving { open_example, open_imported }
import ./helpers/reading { card, mix_key, recorded, titles, verdict }

with test_tabs

test "each loaf has a ranking of its own, from the easiest loaf to the hardest" {
  tab = open_tab("/")
  expect titles(tab) == ["Overall", "Buns", "Baguette", "Rye", "Sourdough"]
  expect card(tab, "Overall")[0] == "1 Ada 102 of 150 68.0%"
  expect card(tab, "Rye") == [
    "1 Elsa 18 of 30 60.0%",
    "2 Dev 23 of 40 57.5%",
    "3 Cleo 26 of 50 52.0%",
    "4 Bruno 14 of 30 46.7%",
    "5 Ada 4 of 10 40.0%",
    "Reversed: Elsa above Ada",
  ]
}

test "the best stripe is outermost, and each is filled as far as its rate" {
  tab = open_tab("/")
  (elsa, ada) = (css("[aria-label=Rye] .tone-11 .filled"), css("[aria-label=Rye] .tone-0 .filled"))
  expect tab.attribute(elsa, "stroke-dasharray") == "60.0 200"
  expect tab.attribute(ada, "stroke-dasharray") == "40.0 200"
  expect tab.attribute(elsa, "d") == "M6,100 A94,94 0 0 1 194,100"
  expect tab.attribute(ada, "d") == "M54,100 A46,46 0 0 1 146,100"
}

test "seeds that were never sown are unknown, and those that all failed are 0%" {
  tab = open_example("gardeners")
  expect card(tab, "Orchid") == [
    "1 Ivo 2 of 20 10.0%",
    "2 Jo 0 of 10 0.0%",
    "? Hana no attempts unknown",
    "Can’t compare Hana with Ivo",
  ]
  expect tab.count(css("[aria-label=Orchid] .tone-0 .dotted")) == 1
  expect tab.count(css("[aria-label=Orchid] .filled")) == 2
}

const two_bakers = "Al,Rye,80,100\nAl,Buns,9,10\nBo,Rye,2,10\nBo,Buns,30,100\n"

test "buns are the easiest if both bakers did better with them" {
  tab = open_imported("Baker,Loaf,Good,Attempts\n{two_bakers}")
  expect titles(tab) == ["Overall", "Buns", "Rye"]
  expect mix_key(tab) == ["Buns", "Rye"]
  expect tab.attribute(css(".recorded .tone-0 .mix-bar span:first-child"), "aria-label")
    == "Buns: 9% of the mix"
  expect verdict(tab) == "No reversal"
  expect recorded(tab) == ["1 Al 80.9%", "2 Bo 29.1%"]
}

test "a loaf's ease leaves out those who didn't try it, and one that nobody tried comes last" {
  tab = open_imported("Baker,Loaf,Good,Attempts\nAl,Soda,0,0\n{two_bakers}Al,Pitta,11,20")
  expect titles(tab) == ["Overall", "Buns", "Pitta", "Rye", "Soda"]
  expect mix_key(tab) == ["Buns", "Pitta", "Rye"]
}

test "each example opens with its easiest subgroup first" {
  (example, order) = each(
    ("kidney", "Small, Large"),
    ("airlines", "Phoenix, San Diego, Los Angeles, Seattle, San Francisco"),
    ("berkeley", "A, B, C, D, E, F"),
    ("gardeners", "Radish, Carrot, Parsnip, Orchid"),
  )
  expect titles(open_example(example)).join(", ") == "Overall, {order}"
}
