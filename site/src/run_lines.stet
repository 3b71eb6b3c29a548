// The totals and lines of a run, of its preview or of the awards that are waiting.
import fields
import locale
import extra/data_table
import ../../src/statement { Line, Statement }
import ./layout { Named }

data LineRow { name: Text, currency: Text, cents: Int, line: Line }
LineRow is fields.Fields

const lines_per_page = 50

pub view RunLines(shown: Statement, label: Str, page_size: Int = lines_per_page) {
  live rows = shown.lines.map(line => LineRow {
    name: line.payee.name,
    currency: line.currency.code,
    cents: line.cents,
    line,
  })

  // The lines stay in the spreadsheet's order.
  live columns = [
    data_table.column("name", "Name", sortable: false),
    data_table.column("sources", "Deals", sortable: false, cell_class: "wrap", has_data: false),
    data_table.column("currency", "Currency", sortable: false, cell_class: "wide-only"),
    data_table.column("cents", "Amount", sortable: false, cell_class: "card-top"),
  ]
  var query = data_table.Query { page_size }
  live table = data_table.table(
    @rows,
    row => "{row.line.payee.id} {row.currency}",
    @columns,
    @query,
    on.query: @query = value,
  )

  <dl class="stats totals">
    for total in shown.totals {
      <div>
        <dt>"Total in {total.currency.code}"</dt>
        <dd>{locale.money_minor(total.cents, total.currency.code)}</dd>
      </div>
    }
  </dl>
  <data_table.Table table={@table} label={label} class="run-lines">
    view cell(row, field) {
      match field {
        "name" => {
          <Named name={row.name} detail={row.line.payee.email}/>
          if row.line.payee.is_disabled { " " <span class="badge warning">"Disabled"</span> }
        }
        "sources" => <Sources line={row.line}/>
        "cents" => <strong>{locale.money_minor(row.cents, row.currency)}</strong>
        else => "{@table.cell_text(row, field)}"
      }
    }
  </data_table.Table>
  if @table.page_count > 1 { <data_table.Footer table={@table}/> }
}

// A long list scrolls, so it says how long it is.
view Sources(line: Line) {
  if line.sources.size > 3 { <small class="muted">"{line.sources.size} deals"</small> }
  <ul class="sources">
    for source in line.sources {
      <li>
        "{locale.money_minor(source.cents, line.currency.code)} from "
        <a href="/deals/{source.deal_id}">{source.lessee}</a>
      </li>
    }
  </ul>
}
