// The Reversing Rainbow, a page about Simpson's paradox.
import router
import widgets/toasts
import widgets/tooltips
import ./chooser { Chooser }
import ./examples { Example }
import ./fewest_field { FewestEntry }
import ./ledger { Ledger }
import ./notebook { notebook }
import ./records { Records }
import ./sheet { Renaming }
import ./stage { Stage }
import ./study { Choice, Study, study }
import ./subgroups { Subgroups }
import ./survey { survey }
import ./wording { announce }

view Page() {
  live example = Example.from_name(router.query("records") else "") else Example.bakers

  <header class="masthead" id="top">
    <h1>"The Reversing Rainbow"</h1>
    <nav aria-label="Sets of records">
      for it in Example.all {
        <a href="?records={it.name}" aria-current={if it == @example { "page" }}>
          {it.title}
        </a>
      }
    </nav>
  </header>

  for it in Example.all { <Shelf example={it} is_open={it == @example}/> }
  <Explanation/>
  <toasts.ToastList/>
  <tooltips.Tooltips/>
}

// A set of records keeps its Undo while another is open. Its slider and choices start afresh.
view Shelf(example: Example, is_open: Bool) {
  var choice = Choice {}
  live book = notebook(example, on.rename: follow(value))

  fn follow(renaming: Renaming) {
    if @choice.column == renaming.before { @choice.column = renaming.after }
  }

  task forget_choice {
    run while not is_open

    @choice = Choice {}
  }

  if is_open {
    <Workbench book={@book} example={example} choice={edit @choice}/>
  }
}

view Workbench(book: notebook, example: Example, edit choice: Choice) {
  var fewest = FewestEntry {}
  live surveyed = survey(book.sheet, @fewest.number)
  live shown = study(@surveyed, @choice)
  live has_records = not book.sheet.records.is_empty()

  fn start_afresh() {
    @choice = Choice {}
    @fewest = FewestEntry {}
  }

  <main>
    <section class="sky" aria-label="The overall ranking">
      <Verdict study={@shown} about={example.caption(book.is_edited)}/>
      if @has_records { <Stage study={@shown}/> } else { <EmptySky/> }
    </section>
    if @has_records {
      <Chooser
        findings={@surveyed.findings}
        study={@shown}
        choice={edit @choice}
        fewest={edit @fewest}
      />
      <Subgroups key={@shown.column} study={@shown}/>
      <Ledger study={@shown}/>
    }
    <Records book={book} example={example} study={@shown} on.imported={start_afresh()}/>
  </main>
}

view Verdict(study: Study, about: Str) {
  live said = announce(study)

  <div class="verdict" role="status">
    <p class="verdict-label" data-verdict={study.duel?.verdict}>{@said.label}</p>
    <h2>{@said.headline}</h2>
    <p class="verdict-detail"><span class="about">{about}</span>" "<span>{@said.detail}</span></p>
  </div>
}

// The outline of a rainbow that has no records to color it yet.
view EmptySky() {
  <svg class="empty-sky" viewBox="0 0 200 100" aria-hidden="true">
    for lane, tone in [0, 2, 5, 8, 11] key lane {
      radius = 96 - lane * 10
      <path class="tone-{tone}" d="M{100 - radius},98 A{radius},{radius} 0 0 1 {100 + radius},98"/>
    }
  </svg>
}

view Explanation() {
  <footer class="explanation">
    <section>
      <h2>"How can that be?"</h2>
      <p>
        "An overall rate blends two things: how well someone did, and how easy their tasks were. "
        "Give the weaker baker mostly buns and the stronger one mostly sourdough, and the weaker can come out on top. "
        "This is known as Simpson’s paradox."
      </p>
    </section>
    <section>
      <h2>"What the slider does"</h2>
      <p>
        "It leaves everyone’s rate in each subgroup alone, and changes only how much each subgroup counts. "
        "At the far end, everyone has the mix that the whole field faced, in the subgroups that all of them tried."
      </p>
    </section>
    <section>
      <h2>"Which order is right?"</h2>
      <p>
        "The counts can’t say. If the tasks were dealt out unevenly, the subgroups are the fairer test. "
        "If someone’s own skill decided which subgroup a case fell in, the overall rate may be. "
        "And in a small subgroup, a lead can be luck."
      </p>
    </section>
  </footer>
}
