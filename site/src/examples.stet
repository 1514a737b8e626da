// The sets of records that the page offers.
import ./sheet { Sheet }
import ./sheet_csv

pub table Example | title: Str      | about: Str {
  bakers          | "Bake-off"      | "Five made-up bakers. A success is a loaf that came out well."
  kidney          | "Kidney stones" | "Operations that cleared a kidney stone, from Charig and others, BMJ, 1986."
  airlines        | "Airlines"      | "Flights that arrived on time at five airports in June 1991, from Barnett, 1994."
  berkeley        | "Admissions"    | "Applicants admitted to Berkeley’s six largest graduate departments in 1973."
  gardeners       | "Gardeners"     | "Three made-up gardeners. A success is a seed that sprouted, and Hana sowed no orchids."
  mine            | "My records"    | "Your own records, typed in or imported, stay in this browser."
}

const bakers_csv: Str = embed "examples/bakers.csv"
const kidney_csv: Str = embed "examples/kidney.csv"
const airlines_csv: Str = embed "examples/airlines.csv"
const berkeley_csv: Str = embed "examples/berkeley.csv"
const gardeners_csv: Str = embed "examples/gardeners.csv"

// The records before anyone has edited them.
pub fn Example.original(self) -> Sheet {
  text = match self {
    :bakers => bakers_csv
    :kidney => kidney_csv
    :airlines => airlines_csv
    :berkeley => berkeley_csv
    :gardeners => gardeners_csv
    :mine => return Sheet.blank()
  }

  sheet_csv.read(text) catch _ { panic("an example can't be read") }
}

// Once they've been edited, the records can't be credited to their source.
pub fn Example.caption(self, is_edited: Bool) -> Text {
  if is_edited and self != :mine { "Your edited copy of “{@title}”." } else { @about }
}
