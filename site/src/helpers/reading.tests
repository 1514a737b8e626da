// The ways to read the page, in the order that it has its parts. To drive it, see driving.tests.
import test_tabs { BrowserTab, css }

pub fn verdict(tab: BrowserTab) -> Text { tab.texts(css(".verdict-label")).join("") }

pub fn headline(tab: BrowserTab) -> Text { tab.texts(css(".verdict h2")).join("") }

pub fn detail(tab: BrowserTab) -> Text {
  tab.texts(css(".verdict-detail span:not(.about)")).join("")
}

// The lines of a ranking, such as "1 Ada 68.0%".
pub fn recorded(tab: BrowserTab) -> List<Text> { tab.texts(css(".recorded li")) }

pub fn adjusted(tab: BrowserTab) -> List<Text> { tab.texts(css(".adjusted li")) }

pub fn bar(tab: BrowserTab, board: Str, tone: Int) -> List<Text> {
  spans = ".{board} .tone-{tone} .mix-bar span"
  List.filled_by(
    tab.count(css(spans)),
    at => tab.attribute(css("{spans}:nth-child({at + 1})"), "aria-label") else "",
  )
}

// Reads the drawing: the stripes' colors from the outside in, at its left foot and at its right.
pub fn feet(tab: BrowserTab, tones: [Int]) -> (List<Int>, List<Int>) {
  (tones.sorted_by(tone => ends(tab, tone).0), tones.sorted_by(tone => -ends(tab, tone).1))
}

pub fn ends(tab: BrowserTab, tone: Int) -> (F64, F64) {
  points = (tab.attribute(css(".stripe.tone-{tone} .band"), "d") else "").words()
    .list()
    .map(word => Text(word))

  // The outline goes out along the stripe's outer edge, and comes back along its inner one.
  (x_of(points[0]), x_of(points[points.size / 2 - 1]))
}

fn x_of(point: Str) -> F64 {
  point[1..].cut(',').0.to_float() else panic("that's a point")
}

pub fn note(tab: BrowserTab) -> Text { tab.texts(css(".mix-note")).join("") }

pub fn chosen_column(tab: BrowserTab) -> Text {
  tab.texts(css(".column[aria-pressed=true] span")).join("")
}

pub fn titles(tab: BrowserTab) -> List<Text> { tab.texts(css(".small-rainbow h3")) }

pub fn card(tab: BrowserTab, title: Str) -> List<Text> {
  tab.texts(css(".small-rainbow[aria-label='{title}'] :is(li, .remark)"))
}

pub fn totals(tab: BrowserTab) -> List<Text> { tab.texts(css(".ledger .total")) }

pub fn is_cut_short(tab: BrowserTab) -> Bool {
  tab.overflows_horizontally(css(".ledger td:not(:first-child)"))
}

pub fn rows(tab: BrowserTab) -> List<Text> { tab.texts(css(".record-grid tbody tr")) }

pub fn news(tab: BrowserTab) -> Text { tab.texts(css(".grid-news")).join("") }

pub const out_of_date = "The records were changed in another tab, so this change wasn’t made."

pub fn roles(tab: BrowserTab) -> Text {
  tab.texts(css(".roles b")).map(heading => tab.value("Role of {heading}")).join(",")
}

// The refusal, or else the numbers of rows and a line for each competitor.
pub fn preview(tab: BrowserTab) -> List<Text> {
  tab.texts(css(".preview [role=status] p, .preview tbody tr"))
}

pub fn warnings(tab: BrowserTab) -> List<Text> { tab.texts(css(".preview .warning")) }
