// Shows what an import would bring in, or else what to mend.
import fields
import extra/data_table
import ./importing { Imported }
import ./ranking { ranking }
import ./rate { rate_of }
import ./sheet { Sheet }
import ./split { split }
import ./wording { counts }

pub type Preview = ok(Imported) | refused(Text)

pub view ImportPreview(preview: Preview, warnings: [Text]) {
  <section id="import-preview" class="preview" tabindex="-1" aria-label="Preview">
    <h3>"Preview"</h3>
    <div role="status">
      match preview {
        :ok(imported) => <p class="row-counts">{row_counts(imported)}</p>
        :refused(message) => <p class="refusal danger">{message}</p>
      }
      for at, warning in warnings key at { <div class="alert warning">{warning}</div> }
    </div>
    if preview is :ok(imported) { <Totals sheet={imported.sheet}/> }
  </section>
}

fn row_counts(imported: Imported) -> Text {
  counted = imported.counted.with_noun("row", "rows")
  (untried, left_out) = (imported.untried.with_commas(), imported.left_out.with_commas())
  "{counted} counted, {untried} with no attempts, and {left_out} left out."
}

data Line { name: Text, counts: Text, rate: Text }
Line is fields.Fields

// These are worked out as the page will work them out, and are in the order of the text.
fn lines(sheet: Sheet) -> List<Line> {
  cards = split(sheet.records, 0).cards
  ranking(cards.map(card => rate_of(card.overall))).sorted_by(it => it.who).map(it => Line {
    name: cards[it.who].name,
    counts: counts(cards[it.who].overall),
    rate: it.percent,
  })
}

view Totals(sheet: Sheet) {
  live columns = [
    data_table.column("name", sheet.role, sortable: false),
    data_table.column("counts", "Successes", sortable: false, numeric: true),
    data_table.column("rate", "Rate", sortable: false, numeric: true),
  ]
  live table = data_table.table(lines(sheet), line => line.name, @columns)

  <data_table.Table table={@table} label="What would be imported" cards={false}/>
}
