// What the teacher has said about how a table is read.
import ./cells { Table }
import ./guess { guess_roles }
import ./roles { Role }

// Each key is a column's `at`. A column that has no role is unset.
pub data Choices { roles: Map<Size, Role> }

pub fn Choices.guess(source: Table) -> Choices { Choices { roles: guess_roles(source) } }
