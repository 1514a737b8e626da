import test_tabs { BrowserTab, css }
import ./helpers/driving {
  fewest_attempts, import_text, open_example, open_imported, slider, split_by,
}
import ./helpers/reading {
  adjusted, card, chosen_column, column_buttons, detail, headline, recorded, reversed_count,
  verdict,
}

with test_tabs

const lucky_bagel = """
  Baker,Loaf,Successes,Attempts
  Al,Buns,45,50
  Al,Rye,20,40
  Al,Bagels,6,10
  Bo,Buns,30,40
  Bo,Rye,20,50
  Bo,Bagels,1,1
  """

const two_days = """
  Baker,Loaf,Day,Successes,Attempts
  Al,Buns,Mon,5,5
  Al,Buns,Tue,3,4
  Al,Rye,Mon,0,1
  Al,Rye,Tue,0,1
  Bo,Buns,Mon,1,1
  Bo,Buns,Tue,1,1
  Bo,Rye,Mon,1,2
  Bo,Rye,Tue,0,2
  """

test "the field takes a whole number from 1 to 1,000" {
  expect ["1", " 25 ", "1000", "1,000"].filter_map(typed => parse_fewest(typed))
    == [1, 25, 1000, 1000]
  expect ["1,001", "2,5", "1e2", "two", "99999999999999999999"].all(
    typed => parse_fewest(typed) is none
  )
}

test "once it's thin, one lucky bagel neither takes first place nor decides the verdict" {
  tab = open_imported(lucky_bagel)
  overall = recorded(tab)
  expect overall == ["1 Al 71.0%", "2 Bo 56.0%"]
  expect verdict(tab) == "Partly reversed" and headline(tab).contains("in 1 of the 3 subgroups")

  for fewest in ["2", "10"] {
    tab.type(fewest_attempts, fewest)
    expect verdict(tab) == "No reversal" and recorded(tab) == overall
    expect headline(tab) == "Al did better overall, and no loaf with enough attempts puts Bo ahead."
    expect detail(tab)
      == "Al: 71 of 100. Bo: 51 of 91. 1 subgroup was set aside for too few attempts."
    expect card(tab, "Bagels")
      == ["1 Al 6 of 10 60.0%", "? Bo 1 of 1 too few", "Too few attempts to compare Al with Bo"]
    expect tab.count(css("[aria-label=Bagels] .tone-11 .dotted")) == 1
    expect tab.count(css("[aria-label=Bagels] .filled")) == 1
  }

  tab.type(fewest_attempts, "11")
  expect card(tab, "Bagels")[..2] == ["? Al 6 of 10 too few", "? Bo 1 of 1 too few"]
  expect recorded(tab) == overall
}

test "the search and the buttons follow the field, and Choose for me leaves it alone" {
  tab = open_imported(two_days)
  expect (verdict(tab), chosen_column(tab)) == ("Full reversal", "Loaf")
  tab.type(fewest_attempts, "2")
  expect (verdict(tab), chosen_column(tab)) == ("Full reversal", "Loaf")

  tab.type(fewest_attempts, "3")
  expect column_buttons(tab) == ["Loaf Too few to tell", "Day No reversal"]
  expect (verdict(tab), chosen_column(tab)) == ("No reversal", "Day")
  expect detail(tab) == "Al: 8 of 11. Bo: 3 of 6." and tab.is_disabled("Choose for me")

  split_by(tab, "Loaf")
  expect verdict(tab) == "Too few to tell"
  expect detail(tab) == "Al: 8 of 11. Bo: 3 of 6. 2 subgroups were set aside for too few attempts."

  tab.click("Choose for me")
  expect chosen_column(tab) == "Day" and tab.value(fewest_attempts) == "3"
  tab.type(fewest_attempts, "12")
  expect card(tab, "Overall") == ["1 Al 8 of 11 72.7%", "2 Bo 3 of 6 50.0%"]
}

// All that the field has to leave alone.
fn unaffected(tab: BrowserTab) -> List<Text> {
  stripe = tab.attribute(css(".stripe.tone-0 .band"), "d") else panic("there's a stripe")
  recorded(tab)
    + adjusted(tab)
    + tab.texts(css(".ledger td, .notes p, .small-rainbow h3"))
    + [stripe]
}

test "setting a department aside changes neither the counts nor the same mix" {
  tab = open_example("berkeley")
  tab.type(slider, "100")
  at_one = unaffected(tab)
  tab.type(fewest_attempts, "25")
  expect headline(tab).ends_with("Women did better in 4 of the 6 subgroups that they share.")

  tab.type(fewest_attempts, "26")
  expect headline(tab).ends_with("Women did better in 3 of the 5 subgroups with enough attempts.")
  expect card(tab, "B")[2] == "Too few attempts to compare Men with Women"
  expect unaffected(tab) == at_one
}

test "setting aside the departments where men did better makes no full reversal" {
  tab = open_example("berkeley")
  tab.type(fewest_attempts, "342")
  expect verdict(tab) == "Partly reversed"
  expect headline(tab).ends_with("Women did better in the only subgroup with enough attempts.")
  expect detail(tab).ends_with("would need Women ahead in every subgroup that both tried.")
}

test "the kidney stones reverse until both sizes are set aside" {
  tab = open_example("kidney")
  counts = "Keyhole surgery: 289 of 350. Open surgery: 273 of 350."
  tab.type(fewest_attempts, "80")
  expect verdict(tab) == "Full reversal" and detail(tab) == counts

  tab.type(fewest_attempts, "81")
  expect verdict(tab) == "Full reversal"
  expect headline(tab).ends_with("did better for the only stone size with enough attempts.")
  expect detail(tab) == "{counts} 1 subgroup was set aside for too few attempts."
  expect card(tab, "Large")[2].starts_with("Too few attempts")
  expect reversed_count(tab) == 1

  tab.type(fewest_attempts, "88")
  expect verdict(tab) == "Too few to tell"
}

fn open_hana_and_ivo() -> BrowserTab {
  tab = open_example("gardeners")
  tab.type(fewest_attempts, "11")
  tab.type("Compare", "Hana")
  tab.type("With", "Ivo")
  tab
}

test "a subgroup that one of the pair never tried is unknown, and not set aside" {
  tab = open_hana_and_ivo()
  expect card(tab, "Orchid") == [
    "1 Ivo 2 of 20 10.0%",
    "? Jo 0 of 10 too few",
    "? Hana no attempts unknown",
    "Can’t compare Hana with Ivo",
  ]
  expect card(tab, "Parsnip")[3] == "Too few attempts to compare Hana with Ivo"
  expect detail(tab)
    == "Hana: 84 of 120. Ivo: 56 of 120. 1 subgroup was set aside for too few attempts. 1 subgroup is unknown for at least one of them, and counted neither way."
}

test "a refused entry keeps the last good number, and no entry is a step of Undo" {
  tab = open_imported(lucky_bagel)
  tab.type(fewest_attempts, "2")
  for typed in ["0", "-1", "2.5", "1001", ""] {
    tab.press_in(fewest_attempts, "ctrl+a")
    if typed.is_empty() { tab.press("backspace") } else { tab.paste(fewest_attempts, typed) }
    expect tab.value(fewest_attempts) == typed and verdict(tab) == "No reversal"
    expect tab.texts(css(".fewest p"))
      == ["Enter a whole number from 1 to 1,000. The page is still using 2."]
  }

  tab.type(fewest_attempts, "1,000")
  expect verdict(tab) == "Too few to tell" and tab.count(css(".fewest p")) == 0
  tab.click("Undo")
  expect verdict(tab) == "Nothing to compare yet" and tab.is_disabled("Undo")
}

test "the field goes back to 1 with other records, a reload or an import" {
  tab = open_imported(lucky_bagel)
  tab.type(fewest_attempts, each("2", "2.5"))
  expect verdict(tab) == "No reversal"
  match each("other records", "reload", "import") {
    "reload" => tab.reload()
    "import" => import_text(tab, lucky_bagel)
    else => {
      tab.click("Airlines")
      expect tab.value(fewest_attempts) == "1"
      tab.click("My records")
    }
  }

  expect tab.value(fewest_attempts) == "1" and verdict(tab) == "Partly reversed"
}

test "the field, its label and “too few” show in full on a phone and a laptop" {
  tab = open_hana_and_ivo()
  tab.resize(each(390, 1366), 800)
  expect tab.count(css(".percent", text: "too few")) == 2
  expect not tab.overflows_horizontally(css("html, .fewest label, .small-rainbow li"))
  tab.type(fewest_attempts, "1,001")
  expect not tab.overflows_horizontally(css("html, .fewest, .fewest input"))
}

test "the field comes after the Split by buttons, and keeps the focus as the column changes" {
  tab = open_imported(two_days)
  tab.focus(css(".column:last-of-type"))
  for key in ["tab", "ctrl+a", "3"] { tab.press(key) }
  expect tab.is_focused(fewest_attempts) and chosen_column(tab) == "Day"
}
