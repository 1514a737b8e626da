// Tries the page at its limits, and under random use.
import test_tabs { css }
import ./helpers/driving { fewest_attempts, open_example, open_imported, slider, split_by }
import ./helpers/reading { adjusted, recorded }

with test_tabs

// Has 12 competitors, 6 columns and 1,000 records. The first column has a label for each record,
// and the second has 83 that everyone tried.
pub fn fullest_sheet() -> Text {
  var text = "Pupil,Test,Topic,Term,Room,Day,Desk,Successes,Attempts\n"
  for at in 0..1000 {
    attempts = 999_999_999 - at * 7919
    successes = attempts / 100 * (20 + at * 37 % 61)
    groups = "test {at},topic {at / 12},term {at / 334},room {at % 5},day {at % 7},desk {at % 11}"
    text.add("Pupil with a long name {at % 12},{groups},{successes},{attempts}\n")
  }

  text
}

test "the fullest sheet can be split by its widest columns" {
  set_time_limit(120s)
  tab = open_imported(fullest_sheet())
  expect recorded(tab).size == 12

  split_by(tab, "Topic")
  tab.type(slider, "100")
  expect adjusted(tab).size == 12 and tab.count(css(".small-rainbow")) == 15
  tab.click("Show all 84 subgroups")
  expect tab.count(css(".small-rainbow")) == 85
  tab.type(fewest_attempts, "1000")
  expect adjusted(tab).size == 12 and tab.count(css(".small-rainbow")) == 85

  split_by(tab, "Test")
  expect tab.is_disabled(slider) and tab.count(css(".small-rainbow")) == 15
  expect not tab.overflows_horizontally(css("html"))
}

test "random use doesn't break the page" {
  set_time_limit(120s)
  tab = open_example(each("gardeners", "mine"))
  tab.set_frame_rate(4)
  tab.run_random_steps(60)
}
