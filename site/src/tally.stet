// Counts of successes and attempts, and how two of them compare.
import json { Json }
import unicode
import ./refusal { Refusal, max_attempts }

// How one success rate stands against another.
pub type Order = ahead | behind | tied | unknown

pub data Tally { successes: Size = 0, attempts: Size = 0 } where successes <= attempts
pub Tally is Json

// Reads the two counts as someone typed them.
pub fn Tally.parse(typed_successes: Str, typed_attempts: Str) -> Tally {
  (successes, attempts) = (parse_count(typed_successes), parse_count(typed_attempts))
  if successes > attempts { fail Refusal.more_successes_than_attempts }
  Tally { successes, attempts }
}

// A spreadsheet may have put commas between the thousands, but "1,5" isn't fifteen.
pub fn parse_count(typed: Str) -> Size {
  text = unicode.trim(typed)
  count = text.replace(",", "").to_int() else fail Refusal.not_a_count(text)
  if count < 0 or (text.has(',') and text != count.with_commas()) { fail Refusal.not_a_count(text) }
  if count > max_attempts { fail Refusal.too_many_attempts }
  count
}

// With no attempts there's no rate at all, which is different from a rate of zero.
pub fn Tally.is_empty(self) -> Bool { @attempts == 0 }

// The fewest attempts with which a result in a subgroup is ranked and compared.
pub const max_fewest = 1000
pub type Fewest = Int where 1 <= it <= max_fewest

pub fn Tally.is_thin(self, fewest: Fewest) -> Bool { 0 < @attempts < fewest }

pub fn Tally.plus(self, other: Tally) -> Tally {
  Tally { successes: @successes + other.successes, attempts: @attempts + other.attempts }
}

// Says that a/b > c/d without dividing. It's false if either tally is empty.
pub spec fn beats(first: Tally, second: Tally) -> Bool {
  first.successes * second.attempts > second.successes * first.attempts
}

// The rates are cross-multiplied, so rounding can neither make a tie nor break one.
pub fn Tally.against(self, other: Tally) -> Order {
  claim (result == :unknown) == (@attempts == 0 or other.attempts == 0)
  claim (result == :ahead) == beats(self, other)
  claim (result == :behind) == beats(other, self)

  if @is_empty() or other.is_empty() { return :unknown }
  ours = i128(@successes) * i128(other.attempts)
  theirs = i128(other.successes) * i128(@attempts)
  if ours > theirs { :ahead } else if ours < theirs { :behind } else { :tied }
}

// The rate from 0 to 1, as a float. It decides no ranking, and no pair's verdict. It's for drawing,
// and for `lead` in search.stet, which chooses among pairs whose verdicts are equally strong.
pub fn Tally.rough_rate(self) -> F64? {
  if @is_empty() { none } else { F64(@successes) / F64(@attempts) }
}
