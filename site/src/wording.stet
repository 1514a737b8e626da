// Says in words what a study found.
import unicode
import ./duel { Duel, SubgroupCounts, is_set_aside }
import ./reversal { has_full_reversal, is_full_reversal }
import ./search { Finding }
import ./shares { shares }
import ./sheet { Sheet }
import ./study { Choice, Study, study }
import ./survey { survey }
import ./tally { Fewest, Tally, beats }

// `label` names the verdict in a few words, and `detail` gives the numbers behind the headline.
pub data Announcement { label: Text, headline: Text, detail: Text }

pub fn announce(study: Study) -> Announcement {
  claim (result.label == "Full reversal") == (study.duel?.verdict == :full)
  claim if study.duel is some(pair)
      and pair.verdict == :full
      and in_a_sentence(study.column) returns kind {
    result.headline == reversal_headline(
      study.runners[pair.leader].name,
      study.runners[pair.rival].name,
      kind,
      pair.subgroups,
      study.split.subgroups.size,
    )
  }

  pair = study.duel else return Announcement {
    label: "Nothing to compare yet",
    headline: "A rainbow needs at least two competitors.",
    detail: "Add some records below.",
  }

  Announcement {
    label: pair.verdict.label,
    headline: headline(study, pair),
    detail: detail(study, pair),
  }
}

// It only says "every loaf", with nothing after it, if the pair are compared in them all.
spec fn reversal_headline(
  leader: Str,
  rival: Str,
  kind: Str,
  found: SubgroupCounts,
  subgroups: Int,
) -> [u8] {
  start = "{leader} did better overall, yet {rival} did better for ".bytes
  if found.set_aside > 0 {
    if found.shared - found.set_aside == 1 {
      return start + "the only {kind} with enough attempts.".bytes
    }

    return start + "every {kind} with enough attempts.".bytes
  }

  if found.shared == 1 { return start + "the only {kind} that both tried.".bytes }
  start
    + if found.shared == subgroups {
      "every {kind}.".bytes
    } else {
      "every {kind} that both tried.".bytes
    }
}

// From the sheet to the words: whatever has been chosen, "Full reversal" is true of the records,
// for the two competitors and the column that the headline names. It's just as true with nothing
// set aside, so the field can't make a reversal out of records that have none.
pub proof fn an_announced_reversal_is_real(sheet: Sheet, choice: Choice, fewest: Fewest) {
  claim if survey(sheet, fewest) returns surveyed
      and study(surveyed, choice) returns shown
      and announce(shown) returns said
      and in_a_sentence(shown.column) returns kind
      and said.label == "Full reversal" {
    shown.duel is some(pair) and any at, column in sheet.columns {
      (leader, rival) = (shown.runners[pair.leader].name, shown.runners[pair.rival].name)
      column == shown.column
        and is_full_reversal(sheet.records, at, leader, rival, fewest)
        and is_full_reversal(sheet.records, at, leader, rival, 1)
        and said.headline
          == reversal_headline(leader, rival, kind, pair.subgroups, shown.split.subgroups.size)
    }
  }
}

// And until something is chosen, a full reversal in any column is announced.
pub proof fn a_real_reversal_is_announced(sheet: Sheet, column: Size, fewest: Fewest) {
  require column < sheet.columns.size and has_full_reversal(sheet.records, column, fewest)
  claim if survey(sheet, fewest) returns surveyed
      and study(surveyed, Choice {}) returns shown
      and announce(shown) returns said {
    said.label == "Full reversal"
  }
}

fn headline(study: Study, pair: Duel) -> Text {
  (leader, rival) = (study.split.cards[pair.leader], study.split.cards[pair.rival])
  found = pair.subgroups
  kind = in_a_sentence(study.column)
  ahead = "{leader.name} did better overall"
  match pair.verdict {
    :unknown => "There are no attempts by {if leader.overall.is_empty() { leader.name } else { rival.name }}, so there’s no order to reverse."
    :level =>
      "{leader.name} and {rival.name} did equally well overall, so there’s no order to reverse."
    :nothing_shared => "{ahead}, but has no {kind} in common with {rival.name}."
    :too_few =>
      "{ahead}, but no {kind} has enough attempts to compare {leader.name} with {rival.name}."
    :holds if found.set_aside > 0 =>
      "{ahead}, and no {kind} with enough attempts puts {rival.name} ahead."
    :holds => "{ahead}, and splitting by {kind} never puts {rival.name} ahead."
    :partial if found.compared() == 1 =>
      "{ahead}, but {rival.name} did better in the only subgroup with enough attempts."
    :partial if found.set_aside > 0 => "{ahead}, but {rival.name} did better in {found.opposed} of the {found.compared()} subgroups with enough attempts."
    :partial => "{ahead}, but {rival.name} did better in {found.opposed} of the {found.shared} subgroups that they share."
    :full if found.shared == 1 =>
      "{ahead}, yet {rival.name} did better for the only {kind} that both tried."
    :full if found.compared() == 1 =>
      "{ahead}, yet {rival.name} did better for the only {kind} with enough attempts."
    :full if found.set_aside > 0 =>
      "{ahead}, yet {rival.name} did better for every {kind} with enough attempts."
    :full if found.shared < study.split.subgroups.size =>
      "{ahead}, yet {rival.name} did better for every {kind} that both tried."
    :full => "{ahead}, yet {rival.name} did better for every {kind}."
  }
}

fn detail(study: Study, pair: Duel) -> Text {
  (leader, rival) = (study.split.cards[pair.leader], study.split.cards[pair.rival])
  found = pair.subgroups
  var text = "{leader.name}: {counts(leader.overall)}. {rival.name}: {counts(rival.overall)}."
  if found.tied > 0 {
    text.add(" They tied in {found.tied.with_noun("subgroup", "subgroups")}.")
  }

  if found.set_aside > 0 {
    text.add(
      " {found.set_aside.with_noun("subgroup was", "subgroups were")} set aside for too few attempts."
    )
  }

  // Without this, "2 of the 2 subgroups" would seem to have the wrong verdict.
  if pair.verdict == :partial and found.opposed == found.compared() {
    text.add(" A full reversal would need {rival.name} ahead in every subgroup that both tried.")
  }

  unshared = study.split.subgroups.size - found.shared
  if unshared > 0 {
    text.add(
      " {unshared.with_noun("subgroup is", "subgroups are")} unknown for at least one of them, and counted neither way."
    )
  }

  text
}

// What the search found in one column, among all the pairs.
pub fn summary(finding: Finding) -> Text {
  claim if result == "Full reversal" { finding.verdict() == :full }

  if finding.reversals > 0 and finding.split.cards.size > 2 {
    return finding.reversals.with_noun("pair reverses", "pairs reverse")
  }

  finding.verdict().label
}

// What one subgroup says about the pair who are being compared.
pub data Remark { text: Text, opposes: Bool = false }

pub fn remark_on(study: Study, subgroup: Size) -> Remark? {
  require subgroup < study.split.subgroups.size
  claim (result is none) == (study.duel is none)
  claim if result is some(remark) and study.duel is some(pair) {
    (leader, rival) = (study.split.cards[pair.leader], study.split.cards[pair.rival])
    remark.opposes
      == (beats(leader.overall, rival.overall)
        and leader.parts[subgroup].attempts >= study.fewest
        and rival.parts[subgroup].attempts >= study.fewest
        and beats(rival.parts[subgroup], leader.parts[subgroup]))
  }

  pair = try study.duel
  (leader, rival) = (study.split.cards[pair.leader], study.split.cards[pair.rival])
  if is_set_aside(leader.parts[subgroup], rival.parts[subgroup], study.fewest) {
    return Remark { text: "Too few attempts to compare {leader.name} with {rival.name}" }
  }

  has_order = leader.overall.against(rival.overall) == :ahead
  match leader.parts[subgroup].against(rival.parts[subgroup]) {
    :behind if has_order => Remark {
      text: "Reversed: {rival.name} above {leader.name}",
      opposes: true,
    }
    :behind => Remark { text: "{rival.name} above {leader.name}" }
    :ahead => Remark { text: "{leader.name} above {rival.name}" }
    :tied => Remark { text: "{leader.name} level with {rival.name}" }
    :unknown => Remark { text: "Can’t compare {leader.name} with {rival.name}" }
  }
}

// Says what the slider will do, and what it has to leave out.
pub fn mix_note(study: Study) -> Text {
  if study.runners.all(runner => runner.own is none) { return "" }
  if not study.can_mix() {
    hint = if (study.duel?.subgroups.shared else 0) > 0 {
      " Turn on “Only these two” to even out the pair’s."
    } else {
      ""
    }

    return "There’s no {in_a_sentence(study.column)} that everyone tried, so they can’t be given the same mix.{hint}"
  }

  var text = "The best rate is the outermost stripe."
  if study.duel is some(pair) and study.crossing() is some(step) {
    (leader, rival) = (study.runners[pair.leader], study.runners[pair.rival])
    text.add(" {imbalance(study, pair)}")
    text.add(" By {step}% of the way to the same mix, {rival.name} will have passed {leader.name}.")
  }

  var left_out = List<Text>()
  for at, name in study.split.subgroups {
    if study.mix[at] == 0 { left_out.push(name) }
  }

  if not left_out.is_empty() {
    text.add(" The same mix leaves out {listed(left_out)}, which not everyone tried.")
  }

  text
}

// Points to the subgroup where the leader's mix most outweighs the rival's. Rounding can break a
// tie, so the shares are made percentages first, in which round ones mostly stay tied and the first
// wins. As floats, 30 - 20 equals 20 - 10, but 0.3 - 0.2 is less than 0.2 - 0.1.
fn imbalance(study: Study, pair: Duel) -> Text {
  (leaders, rivals) = (shares(study, pair.leader, 0), shares(study, pair.rival, 0))
  at = List
      .filled_by(leaders.size, at => at)
      .max_by(at => 100.0 * leaders[at].rough() - 100.0 * rivals[at].rough())
    else panic("there are subgroups")
  (leader, rival) = (study.runners[pair.leader].name, study.runners[pair.rival].name)
  "“{study.split.subgroups[at]}” made up {leaders[at].short_percent()} of the attempts for {leader}, and {rivals[at].short_percent()} for {rival}."
}

fn listed(names: [Text]) -> Text {
  match names {
    [only] => only
    [first, second] => "{first} and {second}"
    else => "{names.size} subgroups"
  }
}

// Such as "19 of 20".
pub fn counts(tally: Tally) -> Text {
  if tally.is_empty() { return "no attempts" }
  "{tally.successes.with_commas()} of {tally.attempts.with_commas()}"
}

// What a table has in place of the counts where there were no attempts.
pub const unknown_counts = "unknown (0 tried)"

// "Stone size" loses its capital, but a heading such as "ZIP code" is left as it is.
pub fn in_a_sentence(heading: Str) -> Text {
  claim result == heading or result == unicode.lower(heading)

  lower = unicode.lower(heading)
  if heading.chars.list()[1..] == lower.chars.list()[1..] { lower } else { heading }
}
