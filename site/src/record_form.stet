// The form that adds a record.
import text_search
import widgets/combobox
import ./notebook { notebook }
import ./pasting { warn_of_joined_lines }
import ./sheet { Record }
import ./tally { Tally }

pub view RecordForm(book: notebook) {
  var competitor = ""

  // These go by the columns' names, so that a half-filled form survives a change of columns.
  var labels = Map<Text, Text>()
  var successes = ""
  var attempts = ""
  var problem: Text? = none
  var news = ""

  // The name and the labels stay, since the next record usually shares most of them.
  fn add() {
    @news = ""
    tally = Tally.parse(@successes, @attempts) catch refusal {
      @problem = refusal.message()
      return
    }

    groups = book.sheet.columns.map(column => Text(@labels.get(column) else ""))
    record = Record { competitor: @competitor, groups, tally }
    @problem = book.change(sheet => sheet.add([record]))
    if @problem is none {
      (@successes, @attempts) = ("", "")
      @news = "Added {tally.successes} of {tally.attempts} for {record.competitor.trim()}."
      Window.focus("new-competitor")
    }
  }

  <form aria-label="Add a record" on.submit={add()} on.paste={warn_of_joined_lines(event)}>
    <NameField
      id="new-competitor"
      label={book.sheet.role}
      text={@competitor}
      used={book.sheet.records.map(record => record.competitor)}
      on.write={@competitor = value}
    />
    for at, column in book.sheet.columns key column {
      <NameField
        id="new-label-{at}"
        label={column}
        text={@labels.get(column) else ""}
        used={book.sheet.records.map(record => record.groups[at])}
        on.write={@labels[column] = value}
      />
    }
    <label class="count">
      "Successes" <input inputmode="numeric" autocomplete="off" value={edit @successes}/>
    </label>
    <label class="count">
      "Attempts" <input inputmode="numeric" autocomplete="off" value={edit @attempts}/>
    </label>
    <button class="primary">"Add record"</button>
    if @problem is some(message) { <p class="danger" role="alert">{message}</p> }
    <p class="sr-only" role="status">{@news}</p>
  </form>
}

const most_suggestions = 12

// A field that takes any text, and suggests the names that are already in its column.
view NameField(id: HtmlName, label: Str, text: Str, used: [Text], on.write: Text) {
  <label>
    {label}
    <combobox.Combobox
      id={id}
      text={text}
      options={suggestions(used, text)}
      on.input={on.write(value)}
      on.pick={on.write(value)}
    >
      view row(name) { {name} }
    </combobox.Combobox>
  </label>
}

fn suggestions(used: [Text], typed: Str) -> List<Text> {
  var found = List<Text>()
  for name in Set.of(used) {
    if name.is_empty() or name == typed or not text_search.contains(name, typed) { continue }
    found.push(name)
    if found.size == most_suggestions { break }
  }

  found
}
