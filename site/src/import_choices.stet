// The part of the import dialog where the teacher says how the table is read.
import ./cells { Column, Table }
import ./choices { Choices }
import ./roles { Role }

pub view ImportChoices(source: Table, choices: Choices, on.choose: Choices) {
  fn set_role(column: Column, role: Role) {
    var next = copy choices
    next.roles[column.at] = role
    on.choose(next)
  }

  <div class="stack">
    <section>
      <h3>"What each column is"</h3>
      <ul class="roles">
        for column in source.columns {
          <RoleCard
            source={source}
            column={column}
            role={choices.roles.get(column.at)}
            on.choose={set_role(column, value)}
          />
        }
      </ul>
    </section>
  </div>
}

view RoleCard(source: Table, column: Column, role: Role?, on.choose: Role) {
  live samples = source.samples(column)

  <li class.ignored={role == :ignore}>
    <b>{column.name()}</b>
    <small>
      if @samples.is_empty() { "No values" } else { {@samples.join(" · ")} }
    </small>
    <select
      aria-label="Role of {column.name()}"
      aria-invalid={role is none}
      value={Text(role?.name else "")}
      on.change={if Role.from_name(value) is some(chosen) { on.choose(chosen) }}
    >
      if role is none { <option value="">"Choose…"</option> }
      for it in Role.all { <option value={it.name}>{it.label}</option> }
    </select>
  </li>
}
