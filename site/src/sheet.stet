// The records that a teacher has entered, and the changes that can be made to them.
import json { Json }
import unicode
import ./refusal { Refusal, max_attempts, max_columns, max_competitors, max_records }
import ./tally { Tally }

// So many attempts by one competitor. `groups` has a label for each of the sheet's columns.
pub data Record { key id: Int = 0, competitor: Text, groups: List<Text>, tally: Tally }
pub Record is Json

// A record with no label still has to be counted somewhere, so those form a subgroup too.
pub const unlabeled = "(blank)"

pub fn Record.subgroup(self, column: Size) -> Str {
  claim if column < @groups.size and @groups[column] != "" {
    result == @groups[column]
  } else {
    result == "(blank)"
  }

  label = @groups.get(column) else return unlabeled
  if label.is_empty() { unlabeled } else { label }
}

// `role` is what a competitor is called, such as "Baker". `columns` names the grouping columns.
pub type Sheet {
  pub readonly role: Text = "Competitor",
  pub readonly columns: List<Text> = ["Task"],
  pub readonly records: List<Record> = [],
  next_id: Int = 1,
}
  claim 1 <= @columns.size <= max_columns
  claim every record in @records { record.groups.size == @columns.size }
  claim @records.size <= max_records
  claim every record in @records { record.tally.attempts <= max_attempts }

  // A column is chosen by its name, so each has its own.
  // allow(slow-guard): there are only a few columns.
  claim every at, column in @columns {
    column != "" and every earlier in 0..at { @columns[earlier] != column }
  }

  // A record is edited and removed by its id, so each has its own.
  claim every at in 1..@records.size { @records[at - 1].id < @records[at].id }
  claim every record in @records { record.id < @next_id }

pub Sheet is Json

pub fn Sheet.blank() -> Sheet { Sheet {} }

pub fn Sheet.with_headings(role: Str, columns: [Text]) -> Sheet {
  claim if succeeds { result.records.is_empty() }

  [first, ..] = columns else fail Refusal.no_column
  var sheet = Sheet { columns: [heading(first, [])] }
  sheet.rename_role(role)
  for name in columns[1..] { sheet.add_column(name) }
  sheet
}

// Whether two sheets look the same to a person, whatever ids they've used up.
pub fn Sheet.reads_like(self, other: Sheet) -> Bool {
  @role == other.role and @columns == other.columns and @records == other.records
}

// Gives each record a new id, and adds either all of them or none.
pub fn Sheet.add(edit self, records: [Record]) {
  spec before = old @records
  claim if fails { identical(self, old self) }
  claim @role == old @role and @columns == old @columns
  claim if succeeds {
    @records.size == before.size + records.size
      and @records[..before.size] == before
      and every at, given in records { is_kept_as(@records[before.size + at], given) }
  }

  // Records that fit are only ever refused for their competitors' names.
  claim if before.size + records.size <= max_records
      and every record in records { fits(record, @columns.size) } {
    succeeds or fails :no_competitor or fails :too_many_competitors
  }

  var spellings = Spellings.of(@records), all = copy @records
  for at, record in records {
    all.push(Record { ..spellings.tidy(record), id: @next_id + at })
  }

  check_records(all, @columns.size)
  @records = all
  @next_id += records.size
}

// A record as someone saw it, and what they made of it.
pub data Edit { seen: Record, changed: Record } where seen.id == changed.id

// Makes either all of the edits or none.
pub fn Sheet.update(edit self, edits: [Edit]) {
  claim if fails { identical(self, old self) }
  claim @role == old @role and @columns == old @columns and @records.size == old @records.size
  claim if succeeds {
    every at, before in old @records { is_updated(@records[at], before, edits) }
  }

  // Nobody overwrites a record that they haven't seen as it is now.
  claim every at, before in old @records {
    @records[at] == before or any it in edits { it.seen == before }
  }

  claim if every it in edits {
    (old @records).has(it.seen) and fits(it.changed, @columns.size)
  } {
    succeeds or fails :no_competitor or fails :too_many_competitors
  }

  if edits.any(it => not @records.has(it.seen)) { fail Refusal.out_of_date }
  by_id = Map.of(edits, it => (it.changed.id, it.changed))
  var spellings = Spellings.of(@records.filter(record => not by_id.has(record.id)))
  var all = copy @records
  for edit record in all {
    if by_id.get(record.id) is some(replacement) { record = spellings.tidy(replacement) }
  }

  check_records(all, @columns.size)
  @records = all
}

spec fn is_updated(after: Record, before: Record, edits: [Edit]) -> Bool {
  if every it in edits { it.changed.id != before.id } { return after == before }
  after.id == before.id
    and any it in edits { it.changed.id == before.id and is_kept_as(after, it.changed) }
}

// Whether a record has the counts that were given, under the same name and labels.
pub spec fn is_kept_as(kept: Record, given: Record) -> Bool {
  kept.tally == given.tally
    and is_spelling_of(kept.competitor, unicode.name_key(given.competitor))
    and kept.groups.size == given.groups.size
    and every at, label in given.groups { is_spelling_of(kept.groups[at], unicode.name_key(label)) }
}

spec fn is_spelling_of(spelling: Str, key: Str) -> Bool {
  any typed: Text {
    unicode.name_key(typed) == key and unicode.trim(typed) == spelling
  }
}

spec fn fits(record: Record, column_count: Size) -> Bool {
  record.groups.size == column_count and record.tally.attempts <= max_attempts
}

pub fn Sheet.remove(edit self, id: Int) {
  claim @records == (old @records).filter(record => record.id != id)
  claim @role == old @role and @columns == old @columns

  prove every later, record in @records {
    every earlier in 0..later { @records[earlier].id < record.id }
  }

  @records.retain(record => record.id != id)
}

pub fn Sheet.rename_role(edit self, name: Str) {
  claim @records == old @records and @columns == old @columns
  claim @role == if succeeds { unicode.trim(name) } else { old @role }

  @role = heading(name, [])
}

pub fn Sheet.add_column(edit self, name: Str) {
  claim if fails { identical(self, old self) }
  claim if succeeds {
    @columns == old @columns + [unicode.trim(name)]
      and @records.size == old @records.size
      and every at, before in old @records {
        is_relabeled(@records[at], before, before.groups + [""])
      }
  }

  if @columns.size == max_columns { fail Refusal.too_many_columns }
  @columns.push(heading(name, copy @columns))
  for edit record in @records { record.groups.push("") }
}

pub fn Sheet.rename_column(edit self, before: Str, name: Str) {
  claim @records == old @records and @columns.size == old @columns.size
  claim every at, column in old @columns {
    @columns[at] == if succeeds and column == before { unicode.trim(name) } else { column }
  }

  at = @columns.find(before) else return
  @columns[at] = heading(name, @columns.filter(other => other != before))
}

pub data Renaming { before: Text, after: Text }

// The column that has a new name in `next`, if no other column and no record has changed.
pub fn Sheet.renaming_to(self, next: Sheet) -> Renaming? {
  claim (result is not none) == any at in 0..@columns.size { is_renamed_at(self, next, at) }
  claim every at, before in @columns {
    if is_renamed_at(self, next, at) { result == Renaming { before, after: next.columns[at] } }
  }

  if @columns.size != next.columns.size { return none }
  for at, before in @columns {
    if before == next.columns[at] { continue }
    if @columns[at + 1..] != next.columns[at + 1..] or @records != next.records { return none }
    return Renaming { before, after: next.columns[at] }
  }

  none
}

spec fn is_renamed_at(before: Sheet, after: Sheet, renamed: Int) -> Bool {
  before.records == after.records
    and before.columns.size == after.columns.size
    and every at, column in before.columns { (column != after.columns[at]) == (at == renamed) }
}

pub fn Sheet.remove_column(edit self, name: Str) {
  claim fails == (old @columns == [name])
  claim if fails or not (old @columns).has(name) { identical(self, old self) }
  claim if succeeds and (old @columns).find(name) is some(gone) {
    @columns == (old @columns).without(gone)
      and @records.size == old @records.size
      and every at, before in old @records {
        is_relabeled(@records[at], before, before.groups.without(gone))
      }
  }

  at = @columns.find(name) else return
  if @columns.size == 1 { fail Refusal.no_column }
  _ = @columns.remove(at)
  for edit record in @records { _ = record.groups.remove(at) }
}

spec fn is_relabeled(after: Record, before: Record, groups: [Text]) -> Bool {
  after.id == before.id
    and after.competitor == before.competitor
    and after.tally == before.tally
    and after.groups == groups
}

fn heading(typed: Str, others: [Text]) -> Text {
  claim if succeeds {
    result == unicode.trim(typed) and result != "" and not others.has(result)
  }

  name = unicode.trim(typed)
  if name.is_empty() { fail Refusal.no_heading }
  if others.any(other => unicode.name_key(other) == unicode.name_key(name)) {
    fail Refusal.heading_taken(name)
  }

  name
}

fn check_records(records: [Record], column_count: Size) {
  spec is_in_bounds = records.size <= max_records
    and every record in records { fits(record, column_count) }
  claim if succeeds { is_in_bounds }
  claim if is_in_bounds {
    succeeds or fails :no_competitor or fails :too_many_competitors
  }

  if records.size > max_records { fail Refusal.too_many_records }
  if records.any(record => record.groups.size != column_count) { fail Refusal.wrong_width }
  if records.any(record => record.competitor.is_empty()) { fail Refusal.no_competitor }
  if records.any(record => record.tally.attempts > max_attempts) { fail Refusal.too_many_attempts }
  if Set.of(records.map(record => record.competitor)).size > max_competitors {
    fail Refusal.too_many_competitors
  }
}

// The records as a blank sheet would spell them.
pub fn respelled(records: [Record]) -> List<Record> {
  claim result.size == records.size
  claim every at, given in records { is_kept_as(result[at], given) }

  var spellings = Spellings {}, found = List<Record>()
  for record in records { found.push(spellings.tidy(record)) }
  found
}

// The first spelling of each name and label, so that "ada " doesn't become a rival to "Ada". The
// key has the column that it's in, or none for a competitor.
type Spellings { first: Map<(Size?, Text), Text> = Map() }
  claim every key, spelling in @first { is_spelling_of(spelling, key.1) }

fn Spellings.of(records: [Record]) -> Spellings {
  var spellings = Spellings {}
  for record in records { _ = spellings.tidy(record) }
  spellings
}

fn Spellings.tidy(edit self, record: Record) -> Record {
  claim result.id == record.id and is_kept_as(result, record)

  var groups = List<Text>()
  for column, label in record.groups { groups.push(@spell(column, label)) }
  Record { ..record, competitor: @spell(none, record.competitor), groups }
}

fn Spellings.spell(edit self, column: Size?, typed: Str) -> Text {
  claim is_spelling_of(result, unicode.name_key(typed))

  @first.get_or_insert((column, unicode.name_key(typed)), unicode.trim(typed))
}
