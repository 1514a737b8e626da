// Shows what an import would bring in, or else what to mend.
import fields
import extra/data_table
import ./cells { Reading, Table }
import ./choices { Choices }
import ./importing { Imported }
import ./ranking { ranking }
import ./rate { rate_of }
import ./sheet { Sheet }
import ./split { split }
import ./ticks { TickList }
import ./wording { counts, unknown_counts }

pub fn warnings_for(source: Table, lists: [TickList], choices: Choices) -> List<Text> {
  var warnings = List<Text>()
  if source.first_joined is some(row) {
    warnings.push(
      "A quoted cell in row {row} runs over more than one line, so ditto marks may have joined rows together. Replace any ditto marks with what they stand for."
    )
  }

  warnings + lists.filter_map(list => list.warning(choices))
}

pub view ImportPreview(preview: Reading<Imported>, warnings: [Text]) {
  <section id="import-preview" class="preview" tabindex="-1" aria-label="Preview">
    <h3>"Preview"</h3>
    <div role="status">
      match preview {
        :ok(imported) => <p class="row-counts">{row_counts(imported)}</p>
        :refused(message) => <p class="refusal danger">{message}</p>
      }
      for at, warning in warnings key at { <div class="alert warning">{warning}</div> }
    </div>
    if preview is :ok(imported) { <Totals sheet={imported.sheet}/> }
  </section>
}

fn row_counts(imported: Imported) -> Text {
  counted = imported.counted.with_noun("row", "rows")
  (untried, left_out) = (imported.untried.with_commas(), imported.left_out.with_commas())
  "{counted} counted, {untried} with no attempts, and {left_out} left out."
}

// The rate shares a cell with the counts, where it can wrap and leave room for a name on a phone.
data Line { name: Text, result: Text }
Line is fields.Fields

// These are worked out as the page will work them out, and are in the order of the text.
fn lines(sheet: Sheet) -> List<Line> {
  cards = split(sheet.records, 0).cards
  ranking(cards.map(card => rate_of(card.overall))).sorted_by(it => it.who).map(it => {
    card = cards[it.who]
    result = if card.overall.is_empty() {
      unknown_counts
    } else {
      "{counts(card.overall)} ({it.percent})"
    }

    Line { name: card.name, result }
  })
}

view Totals(sheet: Sheet) {
  live columns = [
    data_table.column("name", sheet.role, sortable: false),
    data_table.column("result", "Successes of attempts", sortable: false, numeric: true),
  ]
  live table = data_table.table(lines(sheet), line => line.name, @columns)

  <data_table.Table table={@table} label="What would be imported" cards={false}/>
}
