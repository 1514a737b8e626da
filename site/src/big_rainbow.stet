// Draws the overall ranking as one rainbow, with the best rate outermost.
import ./arcs { Point, Rainbow }
import ./mix { Step }
import ./study { Study }

pub view BigRainbow(study: Study, step: Step) {
  live rainbow = Rainbow(study.runners)
  live sweeps = @rainbow.sweeps(step)
  live thickness = @rainbow.stripe_width()

  // The pair who are being compared go last, so that they pass in front of the others.
  live stripes = @rainbow.stripes(@sweeps).sorted_by(stripe => study.is_compared(stripe.who))

  <svg
    class="big-rainbow"
    viewBox="0 0 {arcs.width} {arcs.height}"
    role="img"
    aria-label="The ranking as a rainbow, with the best rate outermost"
  >
    for stripe in @stripes {
      <g class="stripe tone-{study.runners[stripe.who].tone}">
        <path class="band" d={stripe.outline}/>
        <path class="spine" id="stripe-{stripe.who}" d={stripe.spine}/>
      </g>
    }
    <g class="names" font-size={min(19.0, @thickness * 0.66)}>
      for stripe in @stripes {
        name = shortened(study.runners[stripe.who].name)
        <text dy="0.35em">
          <textPath href="#stripe-{stripe.who}" startOffset="34">{name}</textPath>
        </text>
        if not stripe.is_crowded {
          <text dy="0.35em" dx="-34" text-anchor="end">
            <textPath href="#stripe-{stripe.who}" startOffset="100%">{name}</textPath>
          </text>
        }
      }
    </g>
    if study.duel is some(pair)
        and @rainbow.crossing(@sweeps, pair.leader, pair.rival) is some(point) {
      <Sparkle at={point}/>
    }
    <Cloud left={4.0} span={@thickness * F64(@stripes.size)}/>
    <Cloud
      left={arcs.width - 4.0 - @thickness * F64(@stripes.size)}
      span={@thickness * F64(@stripes.size)}
    />
  </svg>
}

const longest_name = 16

fn shortened(name: Str) -> Text {
  if name.char_count() <= longest_name { return name }
  var start = ""
  for char in name.chars.list()[..longest_name - 1] { start.push_char(char) }
  start + "…"
}

view Sparkle(at: Point) {
  <g class="sparkle" transform="translate({at.x.to_fixed(1)} {at.y.to_fixed(1)})">
    <path d="M0,-22 Q3,-3 22,0 Q3,3 0,22 Q-3,3 -22,0 Q-3,-3 0,-22"/>
  </g>
}

// Each puff's place along a cloud, from 0 to 1, and its radius.
const puffs = [
  (-0.04, 15.0), (0.12, 23.0), (0.32, 19.0), (0.5, 25.0), (0.7, 20.0), (0.88, 24.0), (1.04, 14.0),
]

view Cloud(left: F64, span: F64) {
  <g class="cloud">
    for at, (along, radius) in puffs key at {
      <circle cx={left + along * span} cy={arcs.height} r={radius}/>
    }
  </g>
}
