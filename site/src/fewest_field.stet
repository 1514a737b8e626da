// The field for the fewest attempts that a result in a subgroup needs.
import ./tally { Fewest, max_fewest, parse_count }

// What's in the field, and the last good number that it held.
pub data FewestEntry { typed: Text = "1", number: Fewest = 1 }

fn parse_fewest(typed: Str) -> Fewest? {
  count = parse_count(typed) catch _ { return none }
  Fewest.of(count)
}

pub view FewestField(edit entry: FewestEntry) {
  live is_refused = parse_fewest(@entry.typed) is none

  <div class="fewest">
    <label>
      <b>"Fewest attempts"</b>
      <input
        inputmode="numeric"
        autocomplete="off"
        aria-invalid={@is_refused}
        aria-describedby={if @is_refused { "fewest-problem" }}
        value={edit @entry.typed}
        on.input={if parse_fewest(@entry.typed) is some(number) { @entry.number = number }}
      />
    </label>
    if @is_refused {
      <p id="fewest-problem" class="danger" role="alert">
        "Enter a whole number from 1 to {max_fewest.with_commas()}. "
        "The page is still using {@entry.number.with_commas()}."
      </p>
    }
  </div>
}
