// The part of the import dialog where the teacher says how the table is read.
import ./cells { Column, Table, Value, is_blank }
import ./choices { Choices, Mark, max_outcomes }
import ./import_ticks { ImportTicks }
import ./roles { Role, having }
import ./ticks { TickList }

pub view ImportChoices(source: Table, choices: Choices, lists: [TickList], on.choose: Choices) {
  fn set_role(column: Column, role: Role) {
    var next = copy choices
    next.roles[column.at] = role
    on.choose(next)
  }

  fn set_mark(column: Column, id: Text, mark: Mark) {
    var next = copy choices
    next.marks[(column.at, id)] = mark
    on.choose(next)
  }

  <div class="stack">
    <section>
      <h3>"What each column is"</h3>
      <ul class="roles">
        for column in source.columns {
          <RoleCard
            source={source}
            column={column}
            role={choices.roles.get(column.at)}
            on.choose={set_role(column, value)}
          />
        }
      </ul>
    </section>
    if not lists.is_empty() {
      <section>
        <h3>"Untick to leave rows out"</h3>
        for list in lists key list.column.at {
          <ImportTicks list={list} choices={choices} on.choose={on.choose(value)}/>
        }
      </section>
    }
    // These come and go with the ticks, which would move if they were underneath.
    for column in having(source.columns, choices.roles, :outcome) {
      <section>
        <h3>"What each value of “{column.name()}” means"</h3>
        if choices.outcomes(source, column) is some(outcomes) {
          <ul class="marks">
            for it in outcomes {
              <MarkCard
                outcome={it}
                mark={choices.mark(column, it.id)}
                on.choose={set_mark(column, it.id, value)}
              />
            }
          </ul>
        } else {
          <p class="muted">"It has over {max_outcomes} values, which is too many to mark."</p>
        }
      </section>
    }
  </div>
}

const sample_size = 3

view RoleCard(source: Table, column: Column, role: Role?, on.choose: Role) {
  live samples = source.values(column, sample_size, row => not is_blank(row.cell(column.at)))

  <li class.ignored={role == :ignore}>
    <b>{column.name()}</b>
    <small>
      if @samples.is_empty() { "No values" } else { {@samples.map(it => it.spelling).join(" · ")} }
    </small>
    <Picker
      aria-label="Role of {column.name()}"
      options={Role.all.map(it => Option { name: it.name, label: it.label })}
      chosen={role?.name}
      on.choose={if Role.from_name(value) is some(chosen) { on.choose(chosen) }}
    />
  </li>
}

view MarkCard(outcome: Value, mark: Mark?, on.choose: Mark) {
  <li>
    <b>{outcome.name()}</b>
    <Picker
      aria-label="Mark for {outcome.name()}"
      options={Mark.all.map(it => Option { name: it.name, label: it.label })}
      chosen={mark?.name}
      on.choose={if Mark.from_name(value) is some(chosen) { on.choose(chosen) }}
    />
  </li>
}

data Option { key name: Text, label: Text }

// A select that asks for a choice until it has one. It's given and sends an option's name.
view Picker(options: [Option], chosen: Str?, on.choose: Text, ...select) {
  <select
    aria-invalid={chosen is none}
    value={Text(chosen else "")}
    on.change={on.choose(value)}
    ...
  >
    if chosen is none { <option value="">"Choose…"</option> }
    for it in options { <option value={it.name}>{it.label}</option> }
  </select>
}
