// A table that shows the subgroups' counts adding up to the overall ones.
import fields
import extra/data_table
import ./study { Study }
import ./tally { Tally }
import ./wording { counts, unknown_counts }

// `cells` has the counts of each competitor in turn.
data Line { id: Int, name: Text, cells: List<Text>, is_total: Bool = false }
Line is fields.Fields

fn lines(study: Study) -> List<Line> {
  var found = List<Line>()
  for at, name in study.split.subgroups {
    found.push(Line { id: at, name, cells: study.tallies_in(at).map(tally => cell_text(tally)) })
  }

  totals = study.split.cards.map(card => cell_text(card.overall))
  found.push(Line { id: -1, name: "Overall", cells: totals, is_total: true })
  found
}

fn cell_text(tally: Tally) -> Text {
  if tally.is_empty() { unknown_counts } else { counts(tally) }
}

// A competitor's column has their position for its field.
fn columns(study: Study) -> List<data_table.Column> {
  var found: List<data_table.Column> = [data_table.column("name", study.column, sortable: false)]
  for who, card in study.split.cards {
    found.push(
      data_table.column("{who}", card.name, sortable: false, numeric: true, has_data: false)
    )
  }

  found
}

pub view Ledger(study: Study) {
  live rows = lines(study)
  live longest_count = @rows.flat_map(line => line.cells.map(cell => cell.size)).max() else 0
  live table = data_table.table(@rows, line => "{line.id}", columns(study), is_paged: false)

  <section class="part ledger">
    <hgroup>
      <h2>"It all adds up"</h2>
      <p>
        "Nothing is hidden or counted twice. Each overall count is exactly the sum of those above it."
      </p>
    </hgroup>
    <data_table.Table
      table={@table}
      label="Successes and attempts"
      cards={false}
      class="pin-first"
      style.max-height="30rem"
      style.--longest-count="{@longest_count}ch"
    >
      view cell(line, field) {
        text = if field.to_int() is some(who) { line.cells.get(who) else "" } else { line.name }
        if line.is_total { <b class="total">{text}</b> } else { {text} }
      }
    </data_table.Table>
  </section>
}
