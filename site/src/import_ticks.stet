// A column's competitors or labels, each of which can be unticked to leave its rows out.
import extra/data_table/pagination
import ./cells { Value }
import ./choices { Choices }
import ./ticks { TickList }

// A column of ids can have thousands of values, which are too many to draw or to tab through.
const page_size = 40

pub view ImportTicks(list: TickList, choices: Choices, on.choose: Choices) {
  var search = ""
  var wanted_page: Size = 1

  live name = list.column.name()
  live is_long = list.values.size > page_size
  live found = list.matching(if @is_long { @search } else { "" })
  live page_count = max(@found.size.ceil_div(page_size), 1)

  // An edit of the text can take the wanted page away.
  live page = min(@wanted_page, @page_count)
  live shown = @found[(@page - 1) * page_size..min(@page * page_size, @found.size)]

  fn tick(values: [Value], is_ticked: Bool) {
    var next = copy choices
    next.tick(list.column, values, is_ticked)
    on.choose(next)
  }

  <div class="ticks" role="group" aria-label="Values of {@name}">
    <header>
      <b>{@name}</b>
      <button class="small" aria-label="Tick all of {@name}" on.click={tick(list.values, true)}>
        "Tick all"
      </button>
      <button class="small" aria-label="Untick all of {@name}" on.click={tick(list.values, false)}>
        "Untick all"
      </button>
    </header>
    if @is_long {
      <input
        type="search"
        aria-label="Search {@name}"
        placeholder="Search {list.values.size.with_commas()} values"
        value={edit @search}
        on.input={@wanted_page = 1}
      />
    }
    <div class="values">
      if @is_long and @found.is_empty() { <p class="muted">"Nothing matches."</p> }
      for it in @shown {
        <label>
          <input
            type="checkbox"
            checked={choices.is_ticked(list.column, it.id)}
            on.change={tick([it], checked)}
          />
          {it.name()}
        </label>
      }
    </div>
    if @page_count > 1 {
      <pagination.Pagination
        label="Pages of {@name}"
        page={@page}
        page_count={@page_count}
        on.change={@wanted_page = value}
      />
    }
  </div>
}
