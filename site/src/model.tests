// Checks the whole path from records to verdict against a slow model that's written from the brief.
import ./sheet { Record, Sheet }
import ./study { Choice, study_of }
import ./tally { Tally }

type Player = ann | bob | cy
type Label = easy | fair | hard
type Few = Int where 0 <= it <= 6
data Entry { player: Player, first: Label, second: Label, hits: Few, misses: Few }

fn sheet_of(entries: [Entry]) -> Sheet {
  var sheet = Sheet.with_headings("Player", ["First", "Second"])
  sheet.add(entries.map(entry => Record {
    competitor: entry.player.name,
    groups: [entry.first.name, entry.second.name],
    tally: Tally { successes: entry.hits, attempts: entry.hits + entry.misses },
  }))

  sheet
}

// These counts are so small that floats compare them exactly.
fn rate(entries: [Entry], player: Player) -> F64? {
  own = entries.filter(entry => entry.player == player)
  attempts = own.sum(entry => entry.hits + entry.misses)
  if attempts == 0 { none } else { F64(own.sum(entry => entry.hits)) / F64(attempts) }
}

fn is_reversed(entries: [Entry], column: Int, leader: Player, rival: Player) -> Bool {
  (some(leaders), some(rivals)) = (rate(entries, leader), rate(entries, rival)) else return false
  var opposes = List<Bool>()
  for label in Label.all {
    inside = entries.filter(entry => [entry.first, entry.second][column] == label)
    if (rate(inside, leader), rate(inside, rival)) is (some(a), some(b)) { opposes.push(b > a) }
  }

  leaders > rivals and not opposes.is_empty() and not opposes.has(false)
}

fn check(entries: [Entry]) {
  found = study_of(sheet_of(entries))
  is_expected = [0, 1].any(
    column => Player.all.any(a => Player.all.any(b => is_reversed(entries, column, a, b)))
  )
  expect (found.duel?.verdict == :full) == is_expected

  if found.duel is some(pair) and pair.verdict == :full {
    leader = Player.from_name(found.runners[pair.leader].name) else panic("that's a player")
    rival = Player.from_name(found.runners[pair.rival].name) else panic("that's a player")
    expect is_reversed(entries, if found.column == "First" { 0 } else { 1 }, leader, rival)
    expect (found.crossing() is not none) == found.can_mix()
  }
}

test "a full reversal is announced just when the model has one" (entries: List<Entry>) {
  check(entries)
}

// Random records seldom reverse, so this starts from some that do and disturbs them.
test "and also when the records are close to reversing" (extra: Entry, more: Entry?) {
  var entries: List<Entry> = [
    Entry { player: :ann, first: :easy, second: :easy, hits: 6, misses: 2 },
    Entry { player: :ann, first: :easy, second: :hard, hits: 0, misses: 2 },
    Entry { player: :bob, first: :easy, second: :easy, hits: 2, misses: 0 },
    Entry { player: :bob, first: :easy, second: :hard, hits: 2, misses: 6 },
    extra,
  ]
  if more is some(entry) { entries.push(entry) }
  check(entries)
}
