// What the teacher has said about how a table is read.
import ./cells { Column, Table }
import ./guess { guess_roles }
import ./roles { Role }

// Each key is a column's `at`. A column that has no role is unset.
pub data Choices { headed: List<Column>, roles: Map<Size, Role> }

pub fn Choices.guess(source: Table) -> Choices {
  Choices { headed: headed_columns(source), roles: guess_roles(source) }
}

// Whether these were made for a table with the same headings.
pub fn Choices.suit(self, source: Table) -> Bool { @headed == headed_columns(source) }

// A column with no heading comes and goes with its values.
fn headed_columns(source: Table) -> List<Column> {
  source.columns.filter(column => not column.heading.is_empty())
}
