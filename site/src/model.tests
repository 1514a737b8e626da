// Checks the whole path from records to verdict against a slow model that's written from the brief.
import ./ease { easiest_first }
import ./helpers/values { study_of }
import ./mix { Step }
import ./sheet { Record, Sheet }
import ./study { Choice, Study }
import ./survey { survey }
import ./tally { Fewest, Tally }
import ./wording { announce, mix_note, remark_on, summary }

type Player = ann | bob | cy
type Label = easy | fair | hard
type Few = Int where 0 <= it <= 6

// Much above this, nearly every result would be thin.
type LowFewest = Int where 1 <= it <= 12

data Entry { player: Player, first: Label, second: Label, hits: Few, misses: Few }

const headings: List<Text> = ["First", "Second"]

fn Entry.label(self, column: Int) -> Label { [@first, @second][column] }

fn Entry.attempts(self) -> Int { @hits + @misses }

fn sheet_of(entries: [Entry]) -> Sheet {
  var sheet = Sheet.with_headings("Player", headings)
  sheet.add(entries.map(entry => Record {
    competitor: entry.player.name,
    groups: [entry.first.name, entry.second.name],
    tally: Tally { successes: entry.hits, attempts: entry.attempts() },
  }))

  sheet
}

fn players_in(entries: [Entry]) -> List<Player> {
  Player.all.filter(player => entries.any(entry => entry.player == player))
}

fn entries_in(entries: [Entry], column: Int, label: Label) -> List<Entry> {
  entries.filter(entry => entry.label(column) == label)
}

fn hits_by(entries: [Entry], player: Player) -> Int {
  entries.filter(entry => entry.player == player).sum(entry => entry.hits)
}

fn attempts_by(entries: [Entry], player: Player) -> Int {
  entries.filter(entry => entry.player == player).sum(entry => entry.attempts())
}

// These counts are so small that floats compare them exactly.
fn rate(entries: [Entry], player: Player) -> F64? {
  attempts = attempts_by(entries, player)
  if attempts == 0 { none } else { F64(hits_by(entries, player)) / F64(attempts) }
}

fn is_reversed(entries: [Entry], column: Int, leader: Player, rival: Player) -> Bool {
  (some(leaders), some(rivals)) = (rate(entries, leader), rate(entries, rival)) else return false
  var opposes = List<Bool>()
  for label in Label.all {
    inside = entries_in(entries, column, label)
    if (rate(inside, leader), rate(inside, rival)) is (some(a), some(b)) { opposes.push(b > a) }
  }

  leaders > rivals and not opposes.is_empty() and not opposes.has(false)
}

// Random records seldom reverse, so this starts from some that do and disturbs them.
fn close_to_reversing(extra: Entry, more: Entry?) -> List<Entry> {
  var entries: List<Entry> = [
    Entry { player: :ann, first: :easy, second: :easy, hits: 6, misses: 2 },
    Entry { player: :ann, first: :easy, second: :hard, hits: 0, misses: 2 },
    Entry { player: :bob, first: :easy, second: :easy, hits: 2, misses: 0 },
    Entry { player: :bob, first: :easy, second: :hard, hits: 2, misses: 6 },
    extra,
  ]
  if more is some(entry) { entries.push(entry) }
  entries
}

// The rival's lead in each subgroup that both tried at least `fewest` times.
fn gaps(entries: [Entry], column: Int, leader: Player, rival: Player, fewest: Fewest) -> List<F64> {
  Label.all.filter_map(label => {
    inside = entries_in(entries, column, label)
    if attempts_by(inside, leader) < fewest or attempts_by(inside, rival) < fewest { return none }
    some((try rate(inside, rival)) - (try rate(inside, leader)))
  })
}

// These go from the least like a reversal to the most.
const verdicts: List<Text> = [
  "Unknown", "Nothing shared", "Too few to tell", "Level overall", "No reversal", "Partly reversed",
  "Full reversal",
]

fn verdict_on(
  entries: [Entry],
  column: Int,
  first: Player,
  second: Player,
  fewest: Fewest,
) -> Text {
  (some(a), some(b)) = (rate(entries, first), rate(entries, second)) else return "Unknown"
  if a == b { return "Level overall" }
  if a < b { return verdict_on(entries, column, second, first, fewest) }
  if gaps(entries, column, first, second, 1).is_empty() { return "Nothing shared" }
  compared = gaps(entries, column, first, second, fewest)
  if compared.is_empty() { return "Too few to tell" }
  if is_reversed(entries, column, first, second) { return "Full reversal" }
  if compared.any(gap => gap > 0.0) { "Partly reversed" } else { "No reversal" }
}

fn strongest_verdict(entries: [Entry], columns: [Int], fewest: Fewest) -> Text {
  var found = List<Text>()
  for column in columns {
    for a in players_in(entries) {
      for b in players_in(entries) {
        if a != b { found.push(verdict_on(entries, column, a, b, fewest)) }
      }
    }
  }

  verdicts.last_where(verdict => found.has(verdict)) else "Nothing to compare yet"
}

// Each full reversal's column, number of subgroups with enough attempts, and overall lead. The
// headline's is first. It has the most subgroups, then the column with the most pairs, then the
// earlier column, and then the widest lead.
fn full_reversals(entries: [Entry], columns: [Int], fewest: Fewest) -> List<(Int, Int, F64)> {
  var found = List<(Int, Int, F64)>()
  for column in columns {
    for a in Player.all {
      for b in Player.all {
        compared = gaps(entries, column, a, b, fewest).size
        if compared > 0 and is_reversed(entries, column, a, b) {
          found.push((column, compared, lead(entries, a, b)))
        }
      }
    }
  }

  found.sorted_by(it => (-it.1, -found.count(other => other.0 == it.0), it.0, -it.2))
}

fn lead(entries: [Entry], leader: Player, rival: Player) -> F64 {
  (rate(entries, leader) else panic("they tried")) - (rate(entries, rival) else panic("they tried"))
}

fn counts_of(entries: [Entry], player: Player) -> Text {
  attempts = attempts_by(entries, player)
  if attempts == 0 { return "{player.name}: no attempts." }
  "{player.name}: {hits_by(entries, player).with_commas()} of {attempts.with_commas()}."
}

// `entries` has just the records of those who are shown.
fn check_words(
  found: Study,
  entries: [Entry],
  column: Int,
  leader: Player,
  rival: Player,
  fewest: Fewest,
) {
  said = announce(found)
  expect said.label == verdict_on(entries, column, leader, rival, fewest)
  if (rate(entries, leader), rate(entries, rival)) is (some(a), some(b)) { expect a >= b }

  shared = gaps(entries, column, leader, rival, 1)
  compared = gaps(entries, column, leader, rival, fewest)
  set_aside = shared.size - compared.size
  opposed = compared.count(gap => gap > 0.0)
  unshared = Set.of(entries.map(entry => entry.label(column))).size - shared.size
  kind = ["first", "second"][column]
  ahead = "{leader.name} did better overall,"
  idle = if rate(entries, leader) is none { leader } else { rival }
  expect said.headline == match said.label {
    "Unknown" => "There are no attempts by {idle.name}, so there’s no order to reverse."
    "Level overall" =>
      "{leader.name} and {rival.name} did equally well overall, so there’s no order to reverse."
    "Nothing shared" => "{ahead} but has no {kind} in common with {rival.name}."
    "Too few to tell" =>
      "{ahead} but no {kind} has enough attempts to compare {leader.name} with {rival.name}."
    "No reversal" if set_aside > 0 =>
      "{ahead} and no {kind} with enough attempts puts {rival.name} ahead."
    "No reversal" => "{ahead} and splitting by {kind} never puts {rival.name} ahead."
    "Partly reversed" if set_aside > 0 and compared.size == 1 =>
      "{ahead} but {rival.name} did better in the only subgroup with enough attempts."
    "Partly reversed" if set_aside > 0 => "{ahead} but {rival.name} did better in {opposed} of the {compared.size} subgroups with enough attempts."
    "Partly reversed" => "{ahead} but {rival.name} did better in {opposed} of the {shared.size} subgroups that they share."
    _ if set_aside > 0 and compared.size == 1 =>
      "{ahead} yet {rival.name} did better for the only {kind} with enough attempts."
    _ if set_aside > 0 =>
      "{ahead} yet {rival.name} did better for every {kind} with enough attempts."
    _ if shared.size == 1 =>
      "{ahead} yet {rival.name} did better for the only {kind} that both tried."
    _ if unshared > 0 => "{ahead} yet {rival.name} did better for every {kind} that both tried."
    else => "{ahead} yet {rival.name} did better for every {kind}."
  }

  var detail = "{counts_of(entries, leader)} {counts_of(entries, rival)}"
  tied = compared.count(gap => gap == 0.0)
  if tied > 0 {
    detail.add(" They tied in {tied} subgroup{if tied > 1 { "s" } else { "" }}.")
  }

  if set_aside > 0 {
    detail.add(" {set_aside} {if set_aside > 1 { "subgroups were" } else { "subgroup was" }}")
    detail.add(" set aside for too few attempts.")
  }

  if said.label == "Partly reversed" and compared.all(gap => gap > 0.0) {
    detail.add(" A full reversal would need {rival.name} ahead in every subgroup that both tried.")
  }

  if unshared > 0 {
    detail.add(" {unshared} {if unshared > 1 { "subgroups are" } else { "subgroup is" }}")
    detail.add(" unknown for at least one of them, and counted neither way.")
  }

  expect said.detail == detail

  for at, subgroup in found.split.subgroups {
    inside = entries.filter(entry => entry.label(column).name == subgroup)
    attempts = [attempts_by(inside, leader), attempts_by(inside, rival)]
    too_few = "Too few attempts to compare {leader.name} with {rival.name}"
    expect (remark_on(found, at)?.text == too_few)
      == (not attempts.has(0) and attempts.any(count => count < fewest))
  }
}

// The same mix is all the attempts in the subgroups that everyone tried.
fn rate_on_same_mix(entries: [Entry], column: Int, player: Player) -> F64? {
  active = Player.all.filter(other => rate(entries, other) is not none)
  var successes = 0.0, attempts = 0
  for label in Label.all {
    inside = entries_in(entries, column, label)
    if active.any(other => rate(inside, other) is none) { continue }
    weight = inside.sum(entry => entry.attempts())
    successes += F64(weight) * try rate(inside, player)
    attempts += weight
  }

  if attempts == 0 { none } else { successes / F64(attempts) }
}

fn check_rates(found: Study, entries: [Entry], column: Int, step: Step) {
  expect found.runners.map(runner => runner.name).sorted()
    == players_in(entries).map(player => Text(player.name))
  for runner in found.runners {
    player = player_named(runner.name)
    expect runner.rate_at(0)?.rough() == rate(entries, player)
    if (rate(entries, player), rate_on_same_mix(entries, column, player))
        is (some(own), some(same)) {
      expected = own + (same - own) * F64(step) / 100.0
      expect (runner.rate_at(step)?.rough() else -1.0).is_near(expected, 1e-12)
    } else {
      expect runner.same is none
    }
  }
}

fn player_named(name: Str) -> Player { Player.from_name(name) else panic("that's a player") }

// A chosen pair may be one player twice, or have someone with no records.
fn check_choice(
  entries: [Entry],
  chosen_column: Int?,
  pair: (Player, Player)?,
  is_pair_only: Bool,
  step: Step,
  fewest: Fewest,
) {
  found = study_of(
    sheet_of(entries),
    Choice {
      column: chosen_column.map(at => headings[at]),
      pair: pair.map(((a, b)) => (Text(a.name), Text(b.name))),
      is_pair_only,
    },
    fewest: fewest,
  )

  column = headings.find(found.column) else panic("that's a heading")
  if chosen_column is some(at) { expect column == at }
  chosen = players_in(entries).filter(player => player == pair?.0 or player == pair?.1)
  is_narrowed = is_pair_only and chosen.size == 2
  expect found.is_pair_only == is_narrowed
  shown = entries.filter(entry => not is_narrowed or chosen.has(entry.player))
  check_rates(found, shown, column, step)

  columns: List<Int> = if chosen_column is none { [0, 1] } else { [column] }
  if chosen.size < 2 {
    expect announce(found).label == strongest_verdict(entries, columns, fewest)
  }

  names = found.compared_names() else return
  (leader, rival) = (player_named(names.0), player_named(names.1))
  if chosen.size == 2 {
    expect chosen == [leader, rival] or chosen == [rival, leader]
  } else if full_reversals(entries, columns, fewest).first() is some(best) {
    compared = gaps(entries, column, leader, rival, fewest).size
    expect (column, compared, lead(entries, leader, rival)) == best
  }

  check_words(found, shown, column, leader, rival, fewest)
  if found.duel?.verdict == :full { expect (found.crossing() is not none) == found.can_mix() }
}

fn check_every_choice(entries: [Entry], pair: (Player, Player), step: Step, fewest: Fewest) {
  columns: List<Int?> = [none, 0, 1]
  for column in columns {
    for is_pair_only in [false, true] {
      check_choice(entries, column, none, is_pair_only, step, fewest)
      check_choice(entries, column, pair, is_pair_only, step, fewest)
    }
  }
}

test "the words and rates are the model's, for any column, any pair, and only those two" (
  entries: List<Entry>,
  pair: (Player, Player),
  step: Step,
  fewest: LowFewest,
) {
  check_every_choice(entries, pair, step, 1)
  check_every_choice(entries, pair, step, fewest)
}

test "the words and rates are the model's for any choice, in records that are close to reversing" (
  extra: Entry,
  more: Entry?,
  pair: (Player, Player),
  step: Step,
  fewest: LowFewest,
) {
  check_every_choice(close_to_reversing(extra, more), pair, step, 1)
  check_every_choice(close_to_reversing(extra, more), pair, step, fewest)
}

fn check_buttons(entries: [Entry], fewest: Fewest) {
  for column, finding in survey(sheet_of(entries), fewest).findings {
    reversals = Player.all.sum(
      a => Player.all.count(
        b => is_reversed(entries, column, a, b)
          and not gaps(entries, column, a, b, fewest).is_empty()
      )
    )
    expect summary(finding) == match reversals {
      1 if players_in(entries).size > 2 => "1 pair reverses"
      2.. => "{reversals} pairs reverse"
      else => strongest_verdict(entries, [column], fewest)
    }
  }
}

test "each column's button says what the model finds there" (
  extra: Entry,
  more: Entry?,
  fewest: LowFewest,
) {
  check_buttons(close_to_reversing(extra, more), 1)
  check_buttons(close_to_reversing(extra, more), fewest)
}

test "for a given column and pair, the fewest attempts change no count, mix or ease" (
  extra: Entry,
  more: Entry?,
  is_pair_only: Bool,
  fewest: LowFewest,
) {
  sheet = sheet_of(close_to_reversing(extra, more))
  choice = Choice { column: "Second", pair: ("ann", "bob"), is_pair_only }
  (plain, found) = (study_of(sheet, choice), study_of(sheet, choice, fewest: fewest))
  expect found.split == plain.split and found.runners == plain.runners and found.mix == plain.mix
  expect found.compared_names() == plain.compared_names()
  expect mix_note(found) == mix_note(plain) and easiest_first(found) == easiest_first(plain)
}

// The plain average of the rates of those who tried a subgroup, as a fraction.
fn ease(entries: [Entry], label: Label) -> (Int, Int)? {
  inside = entries_in(entries, 0, label)
  var top = 0, bottom = 1, tried = 0
  for player in Player.all {
    attempts = attempts_by(inside, player)
    if attempts == 0 { continue }
    top = top * attempts + hits_by(inside, player) * bottom
    bottom *= attempts
    tried += 1
  }

  if tried == 0 { none } else { (top, bottom * tried) }
}

fn check_order(entries: [Entry], pair: (Player, Player)?) {
  found = study_of(sheet_of(entries), Choice {
    column: "First",
    pair: pair.map(((a, b)) => (Text(a.name), Text(b.name))),
    is_pair_only: true,
  })

  shown = entries.filter(entry => found.runners.any(runner => runner.name == entry.player.name))
  var expected = List<(Label, Int, Int)>()
  for label in Set.of(entries.map(entry => entry.first)) {
    (top, bottom) = ease(shown, label) else continue
    as_easy = expected.count(((_, high, low)) => high * bottom >= top * low)
    expected.insert(as_easy, (label, top, bottom))
  }

  expect easiest_first(found).map(it => found.split.subgroups[it.subgroup])
    == expected.map(it => Text(it.0.name))
}

test "subgroups go by the average rate of those shown, and equal ones by the records' order" (
  entries: List<Entry>,
  pair: (Player, Player)?,
) {
  check_order(entries, pair)

  // With so few attempts, averages are often equal.
  check_order(entries.map(it => Entry { ..it, hits: it.hits % 2, misses: it.misses % 2 }), pair)
}
