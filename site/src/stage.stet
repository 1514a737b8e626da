// The big rainbow, with a ranking at each foot and the slider that evens out the mix.
import icons { Icon }
import ./big_rainbow { BigRainbow }
import ./board { Board, MixKey }
import ./ease { easiest_first }
import ./mix { Step, last_step }
import ./study { Study }
import ./wording { mix_note }

const glide_ms_per_step = 40.0

pub view Stage(study: Study) {
  var slider: Step = 0
  live step: Step = if study.can_mix() { @slider } else { 0 }
  live shades = easiest_first(study)

  // Moves the slider to its end, or back to the start if it's there already.
  action glide() {
    restart if running

    from = @slider
    to = if from == last_step { 0 } else { last_step }
    began = await Window.next_frame()
    while @slider != to {
      steps = ((await Window.next_frame() - began) / glide_ms_per_step).to_int_clamped(
        0,
        (to - from).abs(),
      )
      @slider = if to > from { from + steps } else { from - steps }
    }
  }

  <div class="stage">
    <Board class="recorded" title="As recorded" study={study} shades={@shades} step={0}/>
    <div class="arch">
      <BigRainbow study={study} step={@step}/>
      <button
        class="primary play"
        disabled={not study.can_mix()}
        on.click={if glide.running { glide.stop() } else { glide() }}
      >
        if glide.running {
          <Icon name={icons.pause}/>"Pause"
        } else if @step == last_step {
          <Icon name={icons.rotate_ccw}/>"Back to the start"
        } else {
          <Icon name={icons.play}/>"Even out the mix"
        }
      </button>
    </div>
    <Board class="adjusted" title={title_at(@step)} study={study} shades={@shades} step={@step}/>
    <div class="slider">
      <span>"Own mix"</span>
      <input
        type="range"
        aria-label="How far to even out the mix"
        aria-valuetext="{@step}% of the way to the same mix"
        min="0"
        max={last_step}
        disabled={not study.can_mix()}
        value={@step}
        on.input={
          glide.stop()
          @slider = value
        }
      />
      <span>"Same mix"</span>
    </div>
    <div class="notes">
      <p class="mix-note">{mix_note(study)}</p>
      if not @shades.is_empty() { <MixKey study={study} shades={@shades}/> }
    </div>
  </div>
}

fn title_at(step: Step) -> Text {
  match step {
    0 => "On their own mix"
    mix.last_step => "On the same mix"
    else => "{step}% of the way"
  }
}
