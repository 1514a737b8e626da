// The ways to read the page, in the order that it has its parts. To drive it, see driving.tests.
import test_tabs { BrowserTab, css }

fn text_of(tab: BrowserTab, selector: Str) -> Text {
  [only] = tab.texts(css(selector)) else panic("there should be just one {selector}")
  only
}

pub fn verdict(tab: BrowserTab) -> Text { text_of(tab, ".verdict-label") }

pub fn headline(tab: BrowserTab) -> Text { text_of(tab, ".verdict h2") }

// The line of counts under the headline.
pub fn detail(tab: BrowserTab) -> Text { text_of(tab, ".verdict-detail span:not(.about)") }

// The lines of a ranking, such as "1 Ada 68.0%".
pub fn recorded(tab: BrowserTab) -> List<Text> { tab.texts(css(".recorded li")) }

pub fn adjusted(tab: BrowserTab) -> List<Text> { tab.texts(css(".adjusted li")) }

// The shares in one competitor's bar. `board` is "recorded" or "adjusted".
pub fn bar(tab: BrowserTab, board: Str, tone: Int) -> List<Text> {
  spans = ".{board} .tone-{tone} .mix-bar span"
  List.filled_by(
    tab.count(css(spans)),
    at => tab.attribute(css("{spans}:nth-child({at + 1})"), "aria-label") else "",
  )
}

pub fn stripe_count(tab: BrowserTab) -> Int { tab.count(css(".stripe")) }

pub fn sparkle_count(tab: BrowserTab) -> Int { tab.count(css(".sparkle")) }

// What's written on a stripe, at its left foot and then at its right.
pub fn stripe_names(tab: BrowserTab, tone: Int) -> List<Text> {
  id = tab.attribute(css(".stripe.tone-{tone} .spine"), "id") else panic("there's no such stripe")
  tab.texts(css(".names [href='#{id}']"))
}

// Reads the drawing: the stripes' colors from the outside in, at its left foot and at its right.
pub fn feet(tab: BrowserTab, tones: [Int]) -> (List<Int>, List<Int>) {
  (tones.sorted_by(tone => ends(tab, tone).0), tones.sorted_by(tone => -ends(tab, tone).1))
}

// How far across the drawing a stripe's outer edge is, at its left foot and at its right.
pub fn ends(tab: BrowserTab, tone: Int) -> (F64, F64) {
  points = (tab.attribute(css(".stripe.tone-{tone} .band"), "d") else "").words()
    .list()
    .map(word => Text(word))

  // The outline goes out along the stripe's outer edge, and comes back along its inner one.
  (x_of(points[0]), x_of(points[points.size / 2 - 1]))
}

fn x_of(point: Str) -> F64 {
  point[1..].cut(',').0.to_float() else panic("that's a point")
}

// The note under the slider.
pub fn note(tab: BrowserTab) -> Text { text_of(tab, ".mix-note") }

pub fn mix_key(tab: BrowserTab) -> List<Text> { tab.texts(css(".mix-key span")) }

// The Split by buttons, such as "Loaf Full reversal".
pub fn column_buttons(tab: BrowserTab) -> List<Text> { tab.texts(css(".column")) }

pub fn column_names(tab: BrowserTab) -> List<Text> { tab.texts(css(".column span")) }

pub fn chosen_column(tab: BrowserTab) -> Text { text_of(tab, ".column[aria-pressed=true] span") }

// The small rainbows' titles.
pub fn titles(tab: BrowserTab) -> List<Text> { tab.texts(css(".small-rainbow h3")) }

// A small rainbow's ranking, and then its remark.
pub fn card(tab: BrowserTab, title: Str) -> List<Text> {
  tab.texts(css(".small-rainbow[aria-label='{title}'] :is(li, .remark)"))
}

// How many small rainbows are highlighted as reversed.
pub fn reversed_count(tab: BrowserTab) -> Int { tab.count(css(".remark.opposes")) }

pub fn ledger_rows(tab: BrowserTab) -> List<Text> { tab.texts(css(".ledger tr")) }

// The subgroups' names are in column 1.
pub fn ledger_column(tab: BrowserTab, number: Int) -> List<Text> {
  tab.texts(css(".ledger td:nth-child({number})"))
}

pub fn totals(tab: BrowserTab) -> List<Text> { tab.texts(css(".ledger .total")) }

pub fn is_a_count_cut_short(tab: BrowserTab) -> Bool {
  tab.overflows_horizontally(css(".ledger td:not(:first-child)"))
}

pub fn grid_headings(tab: BrowserTab) -> List<Text> { tab.texts(css(".record-grid th")) }

// The grid's rows, such as "Al Buns 1 2".
pub fn rows(tab: BrowserTab) -> List<Text> { tab.texts(css(".record-grid tbody tr")) }

// What the grid says that it has just done. It's empty while that's hidden.
pub fn news(tab: BrowserTab) -> Text { tab.texts(css(".grid-news")).join("") }

pub const out_of_date = "The records were changed in another tab, so this change wasn’t made."

// The import dialog's roles, such as "competitor,group,,", where the last two are unset.
pub fn roles(tab: BrowserTab) -> Text {
  tab.texts(css(".roles b")).map(heading => tab.value("Role of {heading}")).join(",")
}

// The refusal, or else the numbers of rows and a line for each competitor.
pub fn preview(tab: BrowserTab) -> List<Text> {
  tab.texts(css(".preview [role=status] p, .preview tbody tr"))
}

pub fn warnings(tab: BrowserTab) -> List<Text> { tab.texts(css(".preview .warning")) }
