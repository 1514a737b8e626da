// The limits on a sheet, and what the page says when it turns an entry down.

// More stripes than this can't be told apart by color.
pub const max_competitors = 12
pub const max_columns = 6
pub const max_records = 1000
pub const max_attempts = 1_000_000_000

pub type Refusal =
  | no_competitor
  | not_a_count(Text)
  | more_successes_than_attempts
  | too_many_attempts
  | too_many_competitors
  | too_many_records
  | too_many_columns
  | no_column
  | no_heading
  | heading_taken(Text)
  | wrong_width
  | out_of_date

pub fn Refusal.message(self) -> Text {
  match self {
    :no_competitor => "Each record needs a competitor’s name."
    :not_a_count(typed) if typed.is_empty() => "Each record needs its successes and its attempts."
    :not_a_count(typed) => "“{typed}” isn’t a count. Use a whole number, 0 or more."
    :more_successes_than_attempts => "There can’t be more successes than attempts."
    :too_many_attempts => "A record can have up to {max_attempts.with_commas()} attempts."
    :too_many_competitors => "A rainbow has room for {max_competitors} competitors."
    :too_many_records => "There’s room for {max_records.with_commas()} records."
    :too_many_columns => "There’s room for {max_columns} grouping columns."
    :no_column => "There has to be at least one grouping column."
    :no_heading => "Each column needs a name."
    :heading_taken(name) => "There’s already a column called “{name}”."
    :wrong_width => "Each record needs one cell for each column."
    :out_of_date => "The records were changed in another tab, so this change wasn’t made."
  }
}
