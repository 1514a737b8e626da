// A ranking of everyone at one step of the slider, with a bar for the mix that each one has.
import page
import ./ease { Shade }
import ./mix { Step }
import ./rate { Rate }
import ./shares { shares }
import ./study { Study }

pub view Board(title: Str, study: Study, shades: [Shade], step: Step, ...section) {
  <section class="board" ...>
    <h3>{title}</h3>
    <ol>
      for standing in study.ranking_at(step) {
        runner = study.runners[standing.who]
        <li class="tone-{runner.tone}" class.unknown={standing.place is none}>
          <span class="place">{standing.place_text()}</span>
          <span class="name">{runner.name}</span>
          <b class="percent">{standing.percent}</b>
          <MixBar study={study} shades={shades} mix={shares(study, standing.who, step)}/>
        </li>
      }
    </ol>
  </section>
}

// A bar is one stop for Tab, and the arrows move along it, so that each part's tooltip can be read.
view MixBar(study: Study, shades: [Shade], mix: [Rate]) {
  var id = page.uuid()
  var visited: Size = 0
  live parts = shades.filter(it => mix.get(it.subgroup) is some(share) and not share.top.is_zero())
  live current = min(@visited, @parts.size - 1)

  fn go_to(at: Int) {
    if 0 <= at < @parts.size { Window.focus("share-{@id}-{at}") }
  }

  <div
    class="mix-bar"
    on.keydown.left.prevent={go_to(@current - 1)}
    on.keydown.right.prevent={go_to(@current + 1)}
  >
    for at, it in @parts {
      share = mix[it.subgroup]
      label = "{study.split.subgroups[it.subgroup]}: {share.short_percent()} of the mix"
      <span
        id="share-{@id}-{at}"
        class="shade"
        role="img"
        aria-label={label}
        data-tip={label}
        tabindex={if at == @current { 0 } else { -1 }}
        on.focus={@visited = at}
        style.flex-grow={100.0 * share.rough()}
        style.--shade="{it.shade}%"
      ></span>
    }
  </div>
}

const most_named_shades = 8

// Says what the bars' shades stand for. Too many can't be told apart, so then it names just the
// ends.
pub view MixKey(study: Study, shades: [Shade]) {
  <p class="mix-key">
    "The bars show each one’s mix, from easiest to hardest:"
    for at, it in shades {
      if shades.size <= most_named_shades or at == 0 or at == shades.size - 1 {
        <span>
          <i class="shade" style.--shade="{it.shade}%"></i>{study.split.subgroups[it.subgroup]}
        </span>
      } else if at == 1 {
        <span>"…"</span>
      }
    }
  </p>
}
