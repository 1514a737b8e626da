// The records that a teacher has entered.
import ./tally { Tally }

// So many attempts by one competitor. `groups` has a label for each of the sheet's columns.
pub data Record { key id: Int, competitor: Text, groups: List<Text>, tally: Tally }

// A record with no label still has to be counted somewhere, so those form a subgroup too.
pub const unlabeled = "(blank)"

pub fn Record.subgroup(self, column: Size) -> Str {
  label = @groups.get(column) else return unlabeled
  if label.is_empty() { unlabeled } else { label }
}
