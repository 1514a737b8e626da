// A ranking of everyone at one step of the slider, with a bar for the mix that each one has.
import ./mix { Step }
import ./shares { Shade, shares }
import ./study { Study }

pub view Board(title: Str, study: Study, shades: [Shade], step: Step, ...section) {
  <section class="board" ...>
    <h3>{title}</h3>
    <ol>
      for standing in study.ranking_at(step) {
        runner = study.runners[standing.who]
        <li class="tone-{runner.tone}" class.unknown={standing.place is none}>
          <span class="place">{standing.place_text()}</span>
          <span class="name">{runner.name}</span>
          <b class="percent">{standing.percent}</b>
          <MixBar study={study} shades={shades} percents={shares(study, standing.who, step)}/>
        </li>
      }
    </ol>
  </section>
}

view MixBar(study: Study, shades: [Shade], percents: [F64]) {
  <div class="mix-bar">
    for it in shades {
      percent = percents.get(it.subgroup) else continue
      if percent > 0.0 {
        label = "{study.split.subgroups[it.subgroup]}: {percent.to_fixed(0)}% of the mix"
        <span
          class="shade"
          role="img"
          aria-label={label}
          data-tip={label}
          style.flex-grow={percent}
          style.--shade="{it.shade}%"
        ></span>
      }
    }
  </div>
}

const most_named_shades = 8

// Says what the bars' shades stand for. Too many can't be told apart, so then it names just the
// ends.
pub view MixKey(study: Study, shades: [Shade]) {
  <p class="mix-key">
    "The bars show each one’s mix, from easiest to hardest:"
    for at, it in shades {
      if shades.size <= most_named_shades or at == 0 or at == shades.size - 1 {
        <span>
          <i class="shade" style.--shade="{it.shade}%"></i>{study.split.subgroups[it.subgroup]}
        </span>
      } else if at == 1 {
        <span>"…"</span>
      }
    }
  </p>
}
