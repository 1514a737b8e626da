// Exact fractions from 0 to 1, for success rates and for shares of a mix. An average over several
// subgroups has the product of their attempts for its denominator, which soon outgrows an Int.
import big { Integer }
import ./tally { Tally }

pub type Rate { pub readonly top: Integer, pub readonly bottom: Integer }
  claim @bottom.value() > 0

pub fn Rate.new(take top: Integer, take bottom: Integer) -> Rate {
  proved require bottom.value() > 0

  Rate { top, bottom }
}

pub fn rate_of(tally: Tally) -> Rate? {
  claim is_rate_of(result, tally)

  if tally.is_empty() { return none }
  Rate(Integer.from_int(tally.successes), Integer.from_int(tally.attempts))
}

pub spec fn is_rate_of(found: Rate?, tally: Tally) -> Bool {
  (found is none) == (tally.attempts == 0)
    and if found is some(rate) {
      rate.top.value() == tally.successes and rate.bottom.value() == tally.attempts
    }
}

pub spec fn exceeds(first: Rate, second: Rate) -> Bool {
  first.top.value() * second.bottom.value() > second.top.value() * first.bottom.value()
}

pub fn Rate.is_above(self, other: Rate) -> Bool {
  claim result == exceeds(self, other)

  @top.mul(other.bottom).compare(other.top.mul(@bottom)) > 0
}

// The nearest float. It decides no ranking or verdict. It's for drawing, and for `imbalance` in
// wording.stet, which chooses the subgroup that the note under the slider points to.
pub fn Rate.rough(self) -> F64 {
  @top.divide_to_float(@bottom) else panic("a rate is between 0 and 1")
}

// Whether a text is this whole percentage, with nothing but zeros after its point.
spec fn reads_as(text: Str, percent: Int) -> Bool {
  any decimals in 1..=12 { text == "{percent}.{0.zero_pad(decimals)}%" }
}

// A text reads as 100% only if the rate is exactly that, and the same goes for 0%.
pub spec fn is_fair_to(text: Str, rate: Rate) -> Bool {
  (if reads_as(text, 100) { rate.top.value() == rate.bottom.value() })
    and if reads_as(text, 0) { rate.top.value() == 0 }
}

pub const most_decimals = 6

// Such as "62.5%", rounded half up. A rate that would only round to all or nothing is given a bound
// instead, such as ">99.9%".
pub fn Rate.percent(self, decimals: Int = 1) -> Text {
  require 1 <= decimals <= 12
  claim is_fair_to(result, self)

  all = 100 * 10.pow(decimals)
  units = @rounded(all)
  if units == 0 and not @top.is_zero() { return "<{percent_text(1, decimals)}" }
  if units == all and @top.compare(@bottom) != 0 { return ">{percent_text(all - 1, decimals)}" }
  percent_text(units, decimals)
}

// A whole percentage, such as "63%", unless that would falsely read as all or nothing. Then it has
// the fewest decimals that don't, or else a bound.
pub fn Rate.short_percent(self) -> Text {
  claim (result == "100%") == (@top.value() == @bottom.value())
  claim (result == "0%") == (@top.value() == 0)
  claim is_fair_to(result, self)

  if @top.is_zero() { return "0%" }
  if @top.compare(@bottom) == 0 { return "100%" }
  whole = @rounded(100)
  if 0 < whole < 100 { return "{whole}%" }
  for decimals in 1..most_decimals {
    text = @percent(decimals: decimals)
    if not is_bound(text) { return text }
  }

  @percent(decimals: most_decimals)
}

// The rate as a number out of `all`, rounded half up.
fn Rate.rounded(self, all: Int) -> Int {
  @top.mul_int(all).div_rounded(@bottom, :half_up)?.to_int() else panic("a rate is between 0 and 1")
}

// `units` counts in the last decimal place.
fn percent_text(units: Size, decimals: Int) -> Text {
  require 1 <= decimals <= 12
  claim if reads_as(result, 100) { units == 100 * 10.pow(decimals) }
  claim if reads_as(result, 0) { units == 0 }

  scale = 10.pow(decimals)
  "{units / scale}.{(units % scale).zero_pad(decimals)}%"
}

// Whether `percent` gave a bound, for want of decimals.
pub fn is_bound(percent: Str) -> Bool { percent.starts_with("<") or percent.starts_with(">") }
