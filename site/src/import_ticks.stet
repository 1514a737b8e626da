// A column's competitors or labels, each of which can be unticked to leave its rows out.
import ./cells { Value }
import ./choices { Choices }
import ./ticks { TickList }

pub view ImportTicks(list: TickList, choices: Choices, on.choose: Choices) {
  live name = list.column.name()

  fn tick(values: [Value], is_ticked: Bool) {
    var next = copy choices
    next.tick(list.column, values, is_ticked)
    on.choose(next)
  }

  <div class="ticks" role="group" aria-label="Values of {@name}">
    <header>
      <b>{@name}</b>
      <button class="small" aria-label="Tick all of {@name}" on.click={tick(list.values, true)}>
        "Tick all"
      </button>
      <button class="small" aria-label="Untick all of {@name}" on.click={tick(list.values, false)}>
        "Untick all"
      </button>
    </header>
    <div class="values">
      for it in list.values {
        <label>
          <input
            type="checkbox"
            checked={choices.is_ticked(list.column, it.id)}
            on.change={tick([it], checked)}
          />
          {it.name()}
        </label>
      }
    </div>
  </div>
}
