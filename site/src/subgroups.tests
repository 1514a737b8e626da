import test_tabs { BrowserTab, css, open_tab }

with test_tabs

pub fn card(tab: BrowserTab, title: Str) -> List<Text> {
  tab.texts(css(".small-rainbow[aria-label='{title}'] :is(li, .remark)"))
}

test "each loaf has a ranking of its own, from the easiest loaf to the hardest" {
  tab = open_tab("/")
  expect tab.texts(css(".small-rainbow h3")) == ["Overall", "Buns", "Baguette", "Rye", "Sourdough"]
  expect card(tab, "Overall")[0] == "1 Ada 102 of 150 68.0%"
  expect card(tab, "Rye") == [
    "1 Elsa 18 of 30 60.0%",
    "2 Dev 23 of 40 57.5%",
    "3 Cleo 26 of 50 52.0%",
    "4 Bruno 14 of 30 46.7%",
    "5 Ada 4 of 10 40.0%",
    "Reversed: Elsa above Ada",
  ]
}

test "the best stripe is outermost, and each is filled as far as its rate" {
  tab = open_tab("/")
  (elsa, ada) = (css("[aria-label=Rye] .tone-11 .filled"), css("[aria-label=Rye] .tone-0 .filled"))
  expect tab.attribute(elsa, "stroke-dasharray") == "60.0 200"
  expect tab.attribute(ada, "stroke-dasharray") == "40.0 200"
  expect tab.attribute(elsa, "d") == "M6,100 A94,94 0 0 1 194,100"
  expect tab.attribute(ada, "d") == "M54,100 A46,46 0 0 1 146,100"
}

test "seeds that were never sown are unknown, and those that all failed are 0%" {
  tab = open_tab("/?records=gardeners")
  expect card(tab, "Orchid") == [
    "1 Ivo 2 of 20 10.0%",
    "2 Jo 0 of 10 0.0%",
    "? Hana no attempts unknown",
    "Can’t compare Hana with Ivo",
  ]
  expect tab.count(css("[aria-label=Orchid] .tone-0 .dotted")) == 1
  expect tab.count(css("[aria-label=Orchid] .filled")) == 2
}
