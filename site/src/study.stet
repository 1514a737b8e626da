// Everything that the page shows about one sheet, split one way.
import ./duel { Duel, duel, is_judged }
import ./mix {
  Step, blend, everyone_tried, is_blend, is_rate_on, is_same_mix, last_step, rate_on, same_mix,
  same_mix_has_what_everyone_tried, same_mix_rates_everyone, same_mix_uncovers_reversal,
}
import ./ranking { Standing, goes_before, is_ranking_of, ranking }
import ./rate { Rate, exceeds, is_rate_of, rate_of }
import ./reversal { cards_reverse_with_records, has_full_reversal, is_full_reversal }
import ./search { Finding, is_broadest, most_telling }
import ./sheet { Record }
import ./split { Scorecard, Split, is_split_of, is_true_to, split_pair }
import ./survey { Survey, is_finding_of }
import ./tally { Fewest, Tally }

// What the teacher has chosen to look at. The page chooses whatever is none, or is no longer in the
// records. These are names, so that a choice stays put while the records are edited.
pub data Choice { column: Text? = none, pair: (Text, Text)? = none, is_pair_only: Bool = false }

// One competitor's rate as recorded, and on the same mix. `tone` is their color, from 0 for red to
// `last_tone` for violet.
pub data Runner { name: Text, tone: Int, own: Rate?, same: Rate? }

const last_tone = 11

// `runners` is in the order of the split's cards, and `mix` in that of its subgroups.
// `recorded_order` has the subgroups' positions in the order that the whole sheet first mentions
// them, which a split of just the pair's records may not keep.
pub type Study {
  pub readonly column: Text,
  pub readonly split: Split,
  pub readonly recorded_order: List<Size>,
  pub readonly fewest: Fewest,
  pub readonly duel: Duel?,
  pub readonly runners: List<Runner>,
  pub readonly mix: List<Int>,
  pub readonly is_pair_only: Bool,
}
  // The verdict, the mix and the rates all come from the very cards that are shown.
  claim (@duel is none) == (@split.cards.size < 2)
  claim if @duel is some(pair) { is_judged(@split, pair, @fewest) }
  claim is_same_mix(@mix, @split)
  claim @runners.size == @split.cards.size
  claim every who, runner in @runners { is_runner_of(runner, @split.cards[who], @mix) }
  claim has_each_once(@recorded_order, @split.subgroups.size)

pub spec fn has_each_once(positions: [Size], count: Size) -> Bool {
  positions.all_distinct(at => at)
    and (every at in positions { at < count })
    and every at in 0..count { positions.has(at) }
}

spec fn is_runner_of(runner: Runner, card: Scorecard, mix: [Int]) -> Bool {
  runner.name == card.name
    and is_rate_of(runner.own, card.overall)
    and is_rate_on(runner.same, card.parts, mix)
}

// Whether the counts and the verdict are true of all the records, split by this column, and are
// about the pair that was chosen. If none was, no full reversal in the column is missed.
pub spec fn is_study_of(study: Study, records: [Record], column: Size, choice: Choice) -> Bool {
  (every card in study.split.cards { is_true_to(card, records, column, study.split.subgroups) })
    and (study.is_pair_only or is_split_of(study.split, records, column))
    and (if study.duel is some(pair) {
      (pair.verdict == :full) == is_full_reversal(
        records,
        column,
        study.split.cards[pair.leader].name,
        study.split.cards[pair.rival].name,
        study.fewest,
      )
    })
    and if chosen_pair(choice, records) is some((first, second)) {
      study.duel is some(pair)
        and is_between(study.split, pair, first, second)
        and study.is_pair_only == choice.is_pair_only
        and if study.is_pair_only {
          every card in study.split.cards { card.name == first or card.name == second }
        }
    } else {
      not study.is_pair_only
        and (study.duel?.verdict == :full) == has_full_reversal(records, column, study.fewest)
    }
}

// The pair that was chosen, if they're two competitors who are both still in the records.
spec fn chosen_pair(choice: Choice, records: [Record]) -> (Text, Text)? {
  (first, second) = try choice.pair
  if first != second
      and (any record in records { record.competitor == first })
      and (any record in records { record.competitor == second }) {
    choice.pair
  } else {
    none
  }
}

spec fn is_between(split: Split, pair: Duel, first: Str, second: Str) -> Bool {
  require pair.leader < split.cards.size and pair.rival < split.cards.size

  (leader, rival) = (split.cards[pair.leader].name, split.cards[pair.rival].name)
  (leader == first and rival == second) or (leader == second and rival == first)
}

pub fn study(survey: Survey, choice: Choice) -> Study {
  spec sheet = survey.sheet
  spec is_column_chosen = choice.column is some(column) and sheet.columns.has(column)
  spec is_pair_chosen = chosen_pair(choice, sheet.records) is not none

  claim result.fewest == survey.fewest
  claim any at, column in sheet.columns {
    result.column == column and is_study_of(result, sheet.records, at, choice)
  }

  claim if is_column_chosen { result.column == choice.column }

  // Left to itself, the page shows a full reversal if any column has one. So it does when what was
  // chosen has since gone from the sheet.
  claim if not is_column_chosen and not is_pair_chosen {
    every at in 0..sheet.columns.size {
      if has_full_reversal(sheet.records, at, survey.fewest) { result.duel?.verdict == :full }
    }
  }

  // With no pair chosen, no full reversal has more subgroups with enough attempts than the one
  // that's shown. That's among all the columns, unless one is chosen.
  claim if not is_pair_chosen {
    every finding in survey.findings {
      if finding.column == result.column or not is_column_chosen {
        is_broadest(result.duel, finding.split, survey.fewest)
      }
    }
  }

  at = survey.findings.find_where(finding => finding.column == choice.column)
    else most_telling(survey.findings)
  study_column(survey.sheet.records, at, survey.findings[at], choice, survey.fewest)
}

fn study_column(
  records: [Record],
  column: Size,
  finding: Finding,
  choice: Choice,
  fewest: Fewest,
) -> Study {
  proved require is_finding_of(finding, records, column, fewest)
  claim result.fewest == fewest
  claim result.column == finding.column and is_study_of(result, records, column, choice)
  claim if chosen_pair(choice, records) is none { result.duel == finding.strongest }

  chosen = chosen_among(finding.split, choice)
  is_pair_only = choice.is_pair_only and chosen is not none

  shown = if is_pair_only and chosen is some((first, second)) {
    split_pair(records, column, first, second)
  } else {
    copy finding.split
  }

  mix = same_mix(shown)
  tones = tones_by_name(finding.split)
  runners = shown.cards.map(card => Runner {
    name: card.name,
    tone: tones.get(card.name) else panic("everyone has a color"),
    own: rate_of(card.overall),
    same: rate_on(card.parts, mix),
  })

  // A duel has positions among the cards, so a chosen pair are judged in the split that's shown.
  pair = if chosen is some((first, second)) {
    some(duel_between(shown, first, second, fewest))
  } else {
    finding.strongest
  }

  if pair is some(it) {
    proof cards_reverse_with_records(
      shown.cards[it.leader],
      shown.cards[it.rival],
      records,
      column,
      shown.subgroups,
      fewest,
    )
  }

  recorded_order = in_order_of(shown.subgroups, finding.split.subgroups)
  Study {
    column: finding.column,
    split: shown,
    recorded_order,
    fewest,
    duel: pair,
    runners,
    mix,
    is_pair_only,
  }
}

// The positions in `names`, in the order that `all` has those names.
fn in_order_of(names: [Text], all: [Text]) -> List<Size> {
  claim has_each_once(result, names.size)

  var places = Map<Text, Size>()
  for place, name in all { places[name] = place }
  List.filled_by(names.size, at => Size(at)).sorted_by(at => places[names[at]])
}

// The chosen pair's names, if both have a card.
fn chosen_among(split: Split, choice: Choice) -> (Text, Text)? {
  claim if choice.pair is some((first, second))
      and first != second
      and split.has_card(first)
      and split.has_card(second) {
    result == choice.pair
  } else {
    result is none
  }

  (first, second) = try choice.pair
  if first == second or split.find_card(first) is none or split.find_card(second) is none {
    return none
  }

  choice.pair
}

fn duel_between(split: Split, first: Str, second: Str, fewest: Fewest) -> Duel {
  proved require first != second and split.has_card(first) and split.has_card(second)
  claim is_judged(split, result, fewest) and is_between(split, result, first, second)

  (some(one), some(other)) =
    (split.find_card(first), split.find_card(second)) else panic("both have a card")
  duel(split, one, other, fewest)
}

// Colors follow the overall ranking, so the records as they stand always make a proper rainbow, and
// a reversal turns it inside out.
fn tones_by_name(everyone: Split) -> Map<Text, Int> {
  var tones = Map<Text, Int>()
  for position, standing in ranking(everyone.cards.map(card => rate_of(card.overall))) {
    tones[everyone.cards[standing.who].name] =
      position * last_tone / max(everyone.cards.size - 1, 1)
  }

  tones
}

pub fn Runner.rate_at(self, step: Step) -> Rate? {
  claim if step == 0 {
    identical(result, @own)
  } else if @own is some(own) and @same is some(same) {
    result is some(rate) and is_blend(rate, own, same, step)
  } else {
    result is none
  }

  if step == 0 { @own } else { blend(try @own, try @same, step) }
}

// Whether there's a subgroup that everyone tried, from which to make the same mix.
pub fn Study.can_mix(self) -> Bool {
  claim result == any at in 0..@split.subgroups.size { everyone_tried(@split, at) }

  // So moving the slider never makes anyone's rate unknown.
  claim if result {
    every runner in @runners { (runner.same is none) == (runner.own is none) }
  }

  prove every who, runner in @runners {
    if @mix.any(weight => weight > 0) { (runner.same is none) == (runner.own is none) }
  } by {
    same_mix_rates_everyone(@split, @mix, who, runner.same)
  }

  @mix.any(weight => weight > 0)
}

// The page's promise: if the slider can move, a fully reversed pair have swapped by its far end.
pub proof fn a_full_reversal_swaps_on_the_same_mix(study: Study, pair: Duel) {
  require study.duel == pair and pair.verdict == :full and study.can_mix()

  spec leader = study.runners[pair.leader]
  spec rival = study.runners[pair.rival]
  claim leader.own is some(leaders) and rival.own is some(rivals) and exceeds(leaders, rivals)
  claim leader.same is some(leaders) and rival.same is some(rivals) and exceeds(rivals, leaders)

  if leader.same is some(leaders) and rival.same is some(rivals) {
    same_mix_uncovers_reversal(
      study.split.cards[pair.leader],
      study.split.cards[pair.rival],
      study.mix,
      leaders,
      rivals,
    )
  }
}

pub fn Study.ranking_at(self, step: Step) -> List<Standing> {
  claim is_ranking_of(result, @runners.map(runner => runner.rate_at(step)))

  ranking(@runners.map(runner => runner.rate_at(step)))
}

// The first step at which the rival is ahead of the overall leader.
pub fn Study.crossing(self) -> Step? {
  claim if result is some(step) {
    @duel is some(pair)
      and goes_before(@runners[pair.leader].own, @runners[pair.rival].own)
      and @has_passed(pair, step)
      and every earlier in 1..step { not @has_passed(pair, earlier) }
  }

  claim if @duel?.verdict == :full and @can_mix() { result is not none }

  pair = try @duel
  (leader, rival) = (@runners[pair.leader], @runners[pair.rival])
  spec must_cross = pair.verdict == :full and @can_mix()
  prove if must_cross {
    goes_before(rival.same, leader.same) and leader.same is not none
  } by {
    if must_cross { a_full_reversal_swaps_on_the_same_mix(self, pair) }
  }

  if not (try leader.own).is_above(try rival.own) { return none }
  for step in 1..=last_step {
    invariant not must_cross or step <= last_step

    (leaders, rivals) = (try leader.rate_at(step), try rival.rate_at(step))
    if rivals.is_above(leaders) { return step }
    prove not must_cross or step < last_step by {
      if must_cross and step == last_step {
        the_last_step_keeps_the_order(rival, leader, rivals, leaders)
      }
    }
  }

  none
}

proof fn the_last_step_keeps_the_order(better: Runner, worse: Runner, high: Rate, low: Rate) {
  require better.own is some(own)
    and better.same is some(same)
    and is_blend(high, own, same, last_step)
  require worse.own is some(own)
    and worse.same is some(same)
    and is_blend(low, own, same, last_step)
  require better.same is some(first) and worse.same is some(second) and exceeds(first, second)
  claim exceeds(high, low)
}

spec fn Study.has_passed(self, pair: Duel, step: Step) -> Bool {
  require pair.leader < @runners.size and pair.rival < @runners.size

  @runners[pair.rival].rate_at(step) is some(rivals)
    and @runners[pair.leader].rate_at(step) is some(leaders)
    and exceeds(rivals, leaders)
}

// Each competitor's tally in one subgroup.
pub fn Study.tallies_in(self, subgroup: Size) -> List<Tally> {
  @split.cards.map(card => card.parts[subgroup])
}

// Whether this competitor is one of the pair that the verdict is about.
pub fn Study.is_compared(self, who: Size) -> Bool { @duel?.leader == who or @duel?.rival == who }

// The leader's name, and then the rival's.
pub fn Study.compared_names(self) -> (Text, Text)? {
  pair = try @duel
  (@runners[pair.leader].name, @runners[pair.rival].name)
}
