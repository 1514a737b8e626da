// A small rainbow for each subgroup's ranking, beside one for the overall ranking.
import ./ease { easiest_first }
import ./ranking { Standing, ranking_of_results }
import ./study { Study }
import ./tally { Fewest, Tally }
import ./wording { Remark, counts, in_a_sentence, remark_on }

const shown_at_first = 14

pub view Subgroups(study: Study) {
  var shows_all = false
  live order = in_order(study)
  live shown = if @shows_all { @order.size } else { min(@order.size, shown_at_first) }

  <section class="part">
    <hgroup>
      <h2>"A rainbow for each {in_a_sentence(study.column)}"</h2>
      <p>
        "The easiest comes first, going by the plain average of the rates of those who tried it. "
        "The best rate is outermost, and each stripe is filled as far as its rate."
      </p>
    </hgroup>
    <div class="cards">
      // Overall results are never thin.
      <SmallRainbow
        class="overall"
        title="Overall"
        study={study}
        tallies={study.split.cards.map(card => card.overall)}
        fewest={1}
        remark={none}
      />
      for subgroup in @order[..@shown] {
        <SmallRainbow
          title={study.split.subgroups[subgroup]}
          study={study}
          tallies={study.tallies_in(subgroup)}
          fewest={study.fewest}
          remark={remark_on(study, subgroup)}
        />
      }
    </div>
    if @shown < @order.size {
      <button on.click={@shows_all = true}>"Show all {@order.size.with_commas()} subgroups"</button>
    }
  </section>
}

// Subgroups that nobody tried come after the hardest.
fn in_order(study: Study) -> List<Size> {
  var order = easiest_first(study).map(it => it.subgroup)
  for subgroup in study.recorded_order {
    if study.tallies_in(subgroup).all(tally => tally.is_empty()) { order.push(subgroup) }
  }

  order
}

view SmallRainbow(
  title: Str,
  study: Study,
  tallies: [Tally],
  fewest: Fewest,
  remark: Remark?,
  ...article,
) {
  live standings = ranking_of_results(tallies, fewest)

  <article class="small-rainbow" aria-label={title} ...>
    <h3>{title}</h3>
    <Arcs study={study} tallies={tallies} standings={@standings}/>
    <ol>
      for standing in @standings {
        runner = study.runners[standing.who]
        <li class="tone-{runner.tone}" class.unknown={standing.place is none}>
          <span class="place">{standing.place_text()}</span>
          <div class="who">
            <span class="name">{runner.name}</span>
            <small>{counts(tallies[standing.who])}</small>
          </div>
          <b class="percent">{standing.percent}</b>
        </li>
      }
    </ol>
    if remark is some(said) {
      <p class="remark" class.opposes={said.opposes}>{said.text}</p>
    }
  </article>
}

view Arcs(study: Study, tallies: [Tally], standings: [Standing]) {
  live thickness = min(20.0, 60.0 / F64(max(standings.size, 1)))

  // The list under the drawing says all that it does.
  <svg viewBox="0 0 200 100" aria-hidden="true">
    for lane, standing in standings {
      radius = 100.0 - (F64(lane) + 0.5) * @thickness
      arc = "M{100.0 - radius},100 A{radius},{radius} 0 0 1 {100.0 + radius},100"
      <g class="tone-{study.runners[standing.who].tone}" stroke-width={@thickness * 0.92}>
        if standing.place is not none and tallies[standing.who].rough_rate() is some(rate) {
          <path class="track" d={arc}/>
          <path
            class="filled"
            d={arc}
            pathLength="100"
            stroke-dasharray="{(rate * 100.0).to_fixed(1)} 200"
          />
        } else {
          <path class="dotted" d={arc}/>
        }
      </g>
    }
  </svg>
}
