// Reads and writes a sheet as CSV, or as the cells that a spreadsheet copies.
//
// The first row has the headings. Each other row has a competitor, their groups, and then either
// successes and attempts, or a yes or no for a single attempt.
import csv
import unicode
import ./refusal { Refusal }
import ./sheet { Record, Sheet, is_kept_as }
import ./split { is_total }
import ./tally { Tally }

// This tells Excel that a file is UTF-8.
const byte_order_mark = "\u{feff}"

pub data Unreadable { message: Text }

// `number` counts from 1, as a spreadsheet's rows do.
data Row { number: Int, cells: List<Text> }

// What a table's rows end in: successes and attempts, a yes or no, or what could be either.
type Ending = counts | outcome | unclear

pub fn read(file: Str) -> Sheet {
  text = file.strip_prefix(byte_order_mark) else file
  if has_tab_in_headings(text) { return read_with(text, '\t') }
  read_with(text, csv.guess_separator(text)) catch problem {
    // Labels that are full of semicolons can mislead the guess, even in a file that we wrote.
    read_with(text, ',') catch _ { fail problem }
  }
}

// Whether the first row that isn't blank has a tab outside quotes. A quote only opens at the start
// of a cell, so one that stands for inches hides nothing.
fn has_tab_in_headings(text: Str) -> Bool {
  var is_quoted = false, may_open = true, has_tab = false, is_blank = true
  for byte in text.bytes {
    if byte == '"' and (is_quoted or may_open) {
      // A doubled quote closes, and then opens again.
      (is_quoted, may_open) = (not is_quoted, true)
    } else if is_quoted {
      if not byte.is_space() { is_blank = false }
    } else if byte is '\r' | '\n' {
      if not is_blank { break }
      (may_open, has_tab) = (true, false)
    } else {
      may_open = byte is ',' | ';' | '|' | '\t'
      if byte == '\t' { has_tab = true }
      if not may_open and not byte.is_space() { is_blank = false }
    }
  }

  has_tab
}

fn read_with(text: Str, separator: csv.Separator) -> Sheet {
  rows = filled_rows(text, separator)
  [header, _, ..] = rows
    else fail Unreadable { message: "There has to be a row of headings, and at least one record." }
  ending = ending_of(header, rows[1..])
  if header.is_record(ending) {
    fail Unreadable { message: "The first row has to be the columns’ headings." }
  }

  if header.counts_failures() {
    fail Unreadable {
      message: "The last column has to count all the attempts, and not just the failures.",
    }
  }

  // A wrong guess would give wrong rates that look right.
  if ending == :unclear {
    fail Unreadable {
      message: "The last column could be attempts, or a yes or no. Head it “Attempts”, or write yes and no in it.",
    }
  }

  has_counts = ending == :counts
  groups_end = header.cells.size - if has_counts { 2 } else { 1 }
  if groups_end < 2 { fail Unreadable { message: Refusal.no_column.message() } }

  var records = List<Record>()
  for row in rows[1..] {
    records.push(read_record(row, header.cells.size, groups_end) catch refusal {
      fail Unreadable { message: "Row {row.number}: {refusal.message()}" }
    })
  }

  build(
    header.cells[..groups_end],
    if has_counts { records } else { pooled(records) },
  ) catch refusal {
    fail Unreadable { message: refusal.message() }
  }
}

fn filled_rows(text: Str, separator: csv.Separator) -> List<Row> {
  repaired = csv.repair(text, separator, csv.Leniency { quotes: :allow_bare })
  all = csv.reader_with_blank_lines(repaired, separator).read_all() catch e {
    fail Unreadable { message: "Line {e.line}: {e.kind.message()}." }
  }

  var rows = List<Row>()
  for at, cells in all {
    if cells.all(cell => cell.is_blank()) { continue }
    rows.push(Row { number: at + 1, cells: cells.map(cell => csv.unescape_formula(cell)) })
  }

  rows
}

fn Row.last_cell(self) -> Str { @cells[@cells.size - 1] }

// A record that was taken for the headings would be lost, so one with a slip in it counts too.
fn Row.is_record(self, ending: Ending) -> Bool {
  if @last_cell().is_blank() or is_number(@last_cell()) { return true }
  if ending != :counts and outcome(@last_cell()) is not none { return true }
  ending != :outcome and @cells is [.., successes, _] and is_number(successes)
}

// It needn't be a valid count.
fn is_number(cell: Str) -> Bool {
  bytes = unicode.trim(cell).bytes
  bytes.any(byte => byte.is_digit())
    and bytes.all(byte => byte is '0'..='9' | ',' | '.' | ' ' | '+' | '-')
}

const failure_words: List<Text> = [
  "errors", "fail", "failed", "fails", "failure", "failures", "incorrect", "losses", "lost",
  "missed", "misses", "mistakes", "unsuccessful", "wrong",
]

// Failures that were read as attempts would give wrong rates that look right. A heading such as
// "Hits and misses" is for both.
fn Row.counts_failures(self) -> Bool {
  heading = unicode.name_key(@last_cell())
  words = heading.words().list()
  words.any(word => failure_words.has(word))
    and not words.any(word => word is "and" | "or" | "+" | "&")
}

fn names_attempts(heading: Str) -> Bool {
  unicode.name_key(heading) is "attempts" | "tries" | "trials" | "total"
}

fn ending_of(header: Row, rows: [Row]) -> Ending {
  if names_attempts(header.last_cell()) { return :counts }
  for row in rows {
    cell = unicode.trim(row.last_cell())
    if cell is "0" | "1" { continue }
    if outcome(cell) is not none { return :outcome }
    if is_number(cell) { return :counts }
  }

  // These are counts, though they're the wrong way round.
  if header.cells is [.., heading, _] and names_attempts(heading) { return :counts }
  if rows.all(row => row.ends_in_tally()) { :unclear } else { :outcome }
}

fn Row.ends_in_tally(self) -> Bool {
  [_, .., successes, attempts] = @cells else return false
  _ = Tally.parse(successes, attempts) catch _ { return false }
  true
}

fn outcome(cell: Str) -> Bool? {
  match unicode.name_key(cell) {
    "yes" | "y" | "true" | "1" => true
    "no" | "n" | "false" | "0" => false
    else => none
  }
}

fn read_record(row: Row, width: Size, groups_end: Int) -> Record {
  if row.cells.size != width { fail Refusal.wrong_width }
  if unicode.trim(row.cells[0]).is_empty() { fail Refusal.no_competitor }
  tally = match row.cells[groups_end..] {
    [successes, attempts] => Tally.parse(successes, attempts)
    else => single_attempt(row.cells[groups_end])
  }

  Record { competitor: row.cells[0], groups: row.cells[1..groups_end], tally }
}

fn single_attempt(cell: Str) -> Tally {
  is_success = outcome(cell) else fail Refusal.not_an_outcome(cell.trim())
  Tally { successes: if is_success { 1 } else { 0 }, attempts: 1 }
}

// Makes one record of all the attempts that have the same competitor and groups.
fn pooled(records: [Record]) -> List<Record> {
  claim result.sum(r => r.tally.successes) == records.sum(r => r.tally.successes)
  claim result.sum(r => r.tally.attempts) == records.sum(r => r.tally.attempts)
  claim result.all_distinct(r => (r.competitor, r.groups))
  claim every record in records {
    any pool in result {
      pool.competitor == record.competitor and pool.groups == record.groups
    }
  }

  claim every pool in result {
    rows = rows_of(records, pool.competitor, pool.groups)
    rows.size > 0 and is_total(pool.tally, rows)
  }

  var totals = Map<(Text, List<Text>), Tally>()
  for done, record in records {
    invariant totals.values().sum(t => t.successes) == records[..done].sum(r => r.tally.successes)
    invariant totals.values().sum(t => t.attempts) == records[..done].sum(r => r.tally.attempts)
    invariant every earlier in records[..done] { totals.has((earlier.competitor, earlier.groups)) }
    invariant every key, _ in totals { rows_of(records[..done], key.0, key.1).size > 0 }
    invariant every key: (Text, List<Text>) {
      is_total(totals.get(key) else Tally {}, rows_of(records[..done], key.0, key.1))
    }

    edit total = totals.get_or_insert((record.competitor, copy record.groups), Tally {})
    total = total.plus(record.tally)
  }

  totals.map(((competitor, groups), tally) => Record { competitor, groups, tally })
}

spec fn rows_of(records: [Record], competitor: Str, groups: [Text]) -> [Record] {
  records.filter(r => r.competitor == competitor and r.groups == groups)
}

fn build(headings: [Text], records: [Record]) -> Sheet {
  claim if succeeds {
    result.records.size == records.size
      and every at, given in records { is_kept_as(result.records[at], given) }
  }

  var sheet = Sheet.with_headings(headings[0], headings[1..])
  sheet.add(records)
  sheet
}

pub fn write(sheet: Sheet) -> Text {
  var out = csv.Writer.for_people(',')
  out.write_row([sheet.role] + sheet.columns + ["Successes", "Attempts"])
  for record in sheet.records {
    out.write_row(
      [record.competitor] + record.groups + ["{record.tally.successes}", "{record.tally.attempts}"]
    )
  }

  byte_order_mark + out.take_text()
}
