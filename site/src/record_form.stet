// The form that adds a record.
import ./notebook { notebook }
import ./sheet { Record }
import ./tally { Tally }

pub view RecordForm(book: notebook) {
  var competitor = ""

  // These go by the columns' names, so that a half-filled form survives a change of columns.
  var labels = Map<Text, Text>()
  var successes = ""
  var attempts = ""
  var problem: Text? = none
  var news = ""

  // The name and the labels stay, since the next record usually shares most of them.
  fn add() {
    @news = ""
    tally = Tally.parse(@successes, @attempts) catch refusal {
      @problem = refusal.message()
      return
    }

    groups = book.sheet.columns.map(column => Text(@labels.get(column) else ""))
    record = Record { competitor: @competitor, groups, tally }
    @problem = book.change(sheet => sheet.add([record]))
    if @problem is none {
      (@successes, @attempts) = ("", "")
      @news = "Added {tally.successes} of {tally.attempts} for {record.competitor.trim()}."
      Window.focus("new-competitor")
    }
  }

  <form aria-label="Add a record" on.submit={add()}>
    <label>
      {book.sheet.role}
      <input id="new-competitor" list="competitors" autocomplete="off" value={edit @competitor}/>
    </label>
    <Suggestions id="competitors" names={book.sheet.records.map(record => record.competitor)}/>
    for at, column in book.sheet.columns key column {
      <label>
        {column}
        <input
          list="labels-{at}"
          autocomplete="off"
          value={@labels.get(column) else ""}
          on.input={@labels[column] = value}
        />
      </label>
      <Suggestions id="labels-{at}" names={book.sheet.records.map(record => record.groups[at])}/>
    }
    <label class="count">
      "Successes" <input inputmode="numeric" autocomplete="off" value={edit @successes}/>
    </label>
    <label class="count">
      "Attempts" <input inputmode="numeric" autocomplete="off" value={edit @attempts}/>
    </label>
    <button class="primary">"Add record"</button>
    if @problem is some(message) { <p class="danger" role="alert">{message}</p> }
    <p class="sr-only" role="status">{@news}</p>
  </form>
}

view Suggestions(names: [Text], ...datalist) {
  <datalist ...>
    for name in Set.of(names) {
      if not name.is_empty() { <option value={name}></option> }
    }
  </datalist>
}
