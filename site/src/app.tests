import test_tabs { BrowserTab, css, open_tab, wait }

with test_tabs

pub const slider = "How far to even out the mix"

// The lines of a ranking, such as "1 Ada 68.0%".
pub fn recorded(tab: BrowserTab) -> List<Text> { tab.texts(css(".recorded li")) }
pub fn adjusted(tab: BrowserTab) -> List<Text> { tab.texts(css(".adjusted li")) }

pub fn headline(tab: BrowserTab) -> Text { tab.texts(css(".verdict h2")).join("") }

test "the page opens on the bakers' reversal" {
  tab = open_tab("/")
  expect headline(tab) == "Ada did better overall, yet Elsa did better for every loaf."
  expect tab.is_visible("Full reversal") and tab.is_visible("Ada: 102 of 150. Elsa: 87 of 170.")
  expect recorded(tab)
    == ["1 Ada 68.0%", "2 Bruno 65.8%", "3 Cleo 57.1%", "4 Dev 53.6%", "5 Elsa 51.2%"]
  expect adjusted(tab) == recorded(tab)
}
