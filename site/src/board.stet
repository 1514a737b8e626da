// A ranking of everyone at one step of the slider.
import ./mix { Step }
import ./study { Study }

pub view Board(title: Str, study: Study, step: Step, ...section) {
  <section class="board" ...>
    <h3>{title}</h3>
    <ol>
      for standing in study.ranking_at(step) {
        runner = study.runners[standing.who]
        <li class="tone-{runner.tone}" class.unknown={standing.place is none}>
          <span class="place">{standing.place_text()}</span>
          <span class="name">{runner.name}</span>
          <b class="percent">{standing.percent}</b>
        </li>
      }
    </ol>
  </section>
}
