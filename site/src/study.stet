// Everything that the page shows about one sheet, split one way.
import ./duel { Duel, duel }
import ./mix { Step, blend, last_step, rate_on, same_mix }
import ./ranking { Standing, ranking }
import ./rate { Rate, rate_of }
import ./sheet { Sheet }
import ./split { Split, split }
import ./survey { Finding, most_telling }
import ./tally { Tally }

// What the teacher has chosen to look at. The page chooses whatever is none, or is no longer in the
// records. These are names, so that a choice stays put while the records are edited.
pub data Choice { column: Text? = none, pair: (Text, Text)? = none, is_pair_only: Bool = false }

// One competitor's rate as recorded, and on the same mix. `tone` is their color, from 0 for red to
// `last_tone` for violet.
pub data Runner { name: Text, tone: Int, own: Rate?, same: Rate? }

const last_tone = 11

// `runners` is in the order of the split's cards, and `mix` in that of its subgroups.
pub data Study {
  column: Text,
  split: Split,
  duel: Duel?,
  runners: List<Runner>,
  mix: List<Int>,
  is_pair_only: Bool,
}

pub fn study(sheet: Sheet, findings: [Finding], choice: Choice) -> Study {
  at = findings.find_where(finding => finding.column == choice.column) else most_telling(findings)
  finding = findings[at]
  chosen = chosen_duel(finding.split, choice)
  is_pair_only = choice.is_pair_only and chosen is not none

  shown = if is_pair_only and choice.pair is some((first, second)) {
    split(
      sheet.records.filter(record => record.competitor == first or record.competitor == second),
      at,
    )
  } else {
    copy finding.split
  }

  mix = same_mix(shown)
  tones = tones_by_name(finding.split)
  runners = shown.cards.map(card => Runner {
    name: card.name,
    tone: tones.get(card.name) else panic("everyone has a color"),
    own: rate_of(card.overall),
    same: rate_on(card.parts, mix),
  })

  pair = if chosen is none { finding.strongest } else { chosen_duel(shown, choice) }
  Study { column: finding.column, split: shown, duel: pair, runners, mix, is_pair_only }
}

fn chosen_duel(among: Split, choice: Choice) -> Duel? {
  (first, second) = try choice.pair
  if first == second { return none }
  duel(
    among,
    try among.cards.find_where(card => card.name == first),
    try among.cards.find_where(card => card.name == second),
  )
}

// Colors follow the overall ranking, so the records as they stand always make a proper rainbow, and
// a reversal turns it inside out.
fn tones_by_name(everyone: Split) -> Map<Text, Int> {
  var tones = Map<Text, Int>()
  for position, standing in ranking(everyone.cards.map(card => rate_of(card.overall))) {
    tones[everyone.cards[standing.who].name] =
      position * last_tone / max(everyone.cards.size - 1, 1)
  }

  tones
}

pub fn Runner.rate_at(self, step: Step) -> Rate? {
  if step == 0 { @own } else { blend(try @own, try @same, step) }
}

// Whether there's a subgroup that everyone tried, from which to make the same mix.
pub fn Study.can_mix(self) -> Bool { @mix.any(weight => weight > 0) }

pub fn Study.ranking_at(self, step: Step) -> List<Standing> {
  ranking(@runners.map(runner => runner.rate_at(step)))
}

// The first step at which the rival is ahead of the overall leader.
pub fn Study.crossing(self) -> Step? {
  pair = try @duel
  (leader, rival) = (@runners[pair.leader], @runners[pair.rival])
  if not (try leader.own).is_above(try rival.own) { return none }
  for step in 1..=last_step {
    if (try rival.rate_at(step)).is_above(try leader.rate_at(step)) { return step }
  }

  none
}

// Each competitor's tally in one subgroup.
pub fn Study.tallies_in(self, subgroup: Size) -> List<Tally> {
  @split.cards.map(card => card.parts[subgroup])
}

// Whether this competitor is one of the pair that the verdict is about.
pub fn Study.is_compared(self, who: Size) -> Bool { @duel?.leader == who or @duel?.rival == who }

// The leader's name, and then the rival's.
pub fn Study.compared_names(self) -> (Text, Text)? {
  pair = try @duel
  (@runners[pair.leader].name, @runners[pair.rival].name)
}
