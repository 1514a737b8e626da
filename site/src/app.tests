import test_tabs { css, open_tab, wait }
import ./helpers/driving { import_box, open_example, slider }
import ./helpers/reading {
  adjusted, bar, headline, note, preview, recorded, reversed_count, verdict,
}
import ./helpers/tables { classic }

with test_tabs

test "the page opens on the bakers' reversal" {
  tab = open_tab("/")
  expect headline(tab) == "Ada did better overall, yet Elsa did better for every loaf."
  expect tab.is_visible("Full reversal") and tab.is_visible("Ada: 102 of 150. Elsa: 87 of 170.")
  expect recorded(tab)
    == ["1 Ada 68.0%", "2 Bruno 65.8%", "3 Cleo 57.1%", "4 Dev 53.6%", "5 Elsa 51.2%"]
  expect adjusted(tab) == recorded(tab)
}

test "each example has an address, and starts with the slider at rest" {
  tab = open_tab("/")
  tab.type(slider, "100")
  tab.click("Kidney stones")
  expect headline(tab)
    == "Keyhole surgery did better overall, yet Open surgery did better for every stone size."
  expect tab.value(slider) == "0" and tab.address().ends_with("?records=kidney")

  tab.back()
  expect recorded(tab)[0] == "1 Ada 68.0%"
}

test "four departments out of six aren't announced as a full reversal" {
  tab = open_example("berkeley")
  expect verdict(tab) == "Partly reversed"
  expect headline(tab)
    == "Men did better overall, but Women did better in 4 of the 6 subgroups that they share."
  expect reversed_count(tab) == 4
}

test "an address that names no example opens the first" {
  expect recorded(open_example("nonsense"))[0] == "1 Ada 68.0%"
}

test "every set of records fits a phone" {
  tab = open_example(each("bakers", "airlines", "mine"))
  tab.resize(360, 740)
  expect not tab.overflows_horizontally(css("html"))
}

test "README.md's example goes as it says" {
  tab = open_tab("/")
  tab.set_frame_rate(4)
  tab.click("My records")
  tab.click("Import")
  tab.paste(import_box, classic)
  expect preview(tab)[1..] == ["Al 82 of 110 (74.5%)", "Bo 39 of 110 (35.5%)"]
  tab.click("Look for a reversal")
  expect verdict(tab) == "Full reversal"
  expect recorded(tab) == ["1 Al 74.5%", "2 Bo 35.5%"] and adjusted(tab) == recorded(tab)
  expect note(tab).ends_with("By 80% of the way to the same mix, Bo will have passed Al.")

  tab.click("Even out the mix")
  wait(5s)
  expect tab.is_visible("On the same mix") and adjusted(tab) == ["1 Bo 60.0%", "2 Al 50.0%"]
  expect bar(tab, "adjusted", 0) == ["Buns: 50% of the mix", "Rye: 50% of the mix"]
  expect headline(tab) == "Al did better overall, yet Bo did better for every loaf."
  expect tab.is_visible("As recorded") and recorded(tab) == ["1 Al 74.5%", "2 Bo 35.5%"]
}
