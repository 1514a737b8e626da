// Shows what the search found in each column, and lets the teacher choose a column and a pair.
import ./fewest_field { FewestEntry, FewestField }
import ./search { Finding }
import ./study { Choice, Study }
import ./wording { summary }

pub view Chooser(findings: [Finding], study: Study, edit choice: Choice, edit fewest: FewestEntry) {
  <section class="chooser" aria-label="What to compare">
    <div class="group" role="group" aria-label="Split by">
      <b>"Split by"</b>
      for finding in findings {
        <button
          class="column"
          class.reverses={finding.reversals > 0}
          aria-pressed={finding.column == study.column}
          on.click={@choice.column = finding.column}
        >
          <span>{finding.column}</span>
          <small>{summary(finding)}</small>
        </button>
      }
    </div>
    <FewestField entry={edit @fewest}/>
    <div class="group">
      if findings.first() is some(finding) and finding.split.cards.size > 2 {
        <PairChooser
          names={finding.split.cards.map(card => card.name)}
          study={study}
          choice={edit @choice}
        />
      }
      <button class="ghost" disabled={@choice == Choice {}} on.click={@choice = Choice {}}>
        "Choose for me"
      </button>
    </div>
  </section>
}

view PairChooser(names: [Text], study: Study, edit choice: Choice) {
  // The two names stay in the boxes that they were chosen in, whichever of them leads.
  live pair = match @choice.pair {
    some((first, second)) if names.has(first) and names.has(second) => (first, second)
    else => study.compared_names() else panic("there are competitors to compare")
  }

  // This holds the column still too, so that only what was asked for changes.
  fn compare(first: Str, second: Str, is_pair_only: Bool) {
    @choice = Choice { column: study.column, pair: (first, second), is_pair_only }
  }

  <b>"Compare"</b>
  <NameSelect
    aria-label="Compare"
    names={names}
    chosen={@pair.0}
    taken={@pair.1}
    on.choose={compare(value, @pair.1, study.is_pair_only)}
  />
  "with"
  <NameSelect
    aria-label="With"
    names={names}
    chosen={@pair.1}
    taken={@pair.0}
    on.choose={compare(@pair.0, value, study.is_pair_only)}
  />
  <label>
    <input
      type="checkbox"
      role="switch"
      checked={study.is_pair_only}
      on.change={compare(@pair.0, @pair.1, checked)}
    />
    "Only these two"
  </label>
}

view NameSelect(names: [Text], chosen: Text, taken: Text, on.choose: Text, ...select) {
  <select value={chosen} on.change={on.choose(value)} ...>
    for name in names {
      <option value={name} disabled={name == taken}>{name}</option>
    }
  </select>
}
