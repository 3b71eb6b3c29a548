// Payroll's first screen.
import fields
import icons { Icon }
import locale
import time
import extra/data_table { DataTable }
import ../../src/deals { ListedDeal }
import ../../src/pay_runs { ListedRun }
import ../../src/waiting
import ./closed_deals { ClosedDeals }
import ./run_lines { RunLines }
import ./run_screen { progress_label, ProgressBadge }

pub view PayrollHome(closed: List<ListedDeal>) {
  live unpaid = Server.waiting.list()
  live runs = Server.pay_runs.list()

  <title>"Payroll"</title>
  <header>
    <h1>"Payroll"</h1>
    if @unpaid?.lines.is_empty() == false {
      <a class="button primary" href="/runs/new"><Icon name={icons.plus}/>"New run"</a>
    }
  </header>
  if @unpaid.failure is some(error) { <p class="alert danger">{error.message}</p> }
  <section>
    <h2>"Waiting awards"</h2>
    if @unpaid is some(shown) {
      if shown.lines.is_empty() {
        <p class="muted">"Nothing is waiting."</p>
      } else {
        <RunLines shown={shown} label="Waiting awards" page_size={10}/>
      }
    }
  </section>
  <section>
    <h2>"Runs"</h2>
    if @runs is some(all) {
      if all.is_empty() { <p class="muted">"There are no runs yet."</p> } else { <Runs all={all}/> }
    } else if @runs.failure is some(error) {
      <p class="alert danger">{error.message}</p>
    }
  </section>
  if not closed.is_empty() {
    <section><h2>"Closed deals"</h2><ClosedDeals closed={closed}/></section>
  }
}

// A search reads only the row's fields, so each text that a cell shows has one.
data RunRow {
  number: Int,
  title: Text,
  pay_date: time.Date,
  made_by: Text,
  totals: Text,
  status: Text,
  listed: ListedRun,
}

RunRow is fields.Fields

view Runs(all: List<ListedRun>) {
  live rows = all.map(listed => RunRow {
    number: listed.heading.number,
    title: "Run {listed.heading.number}",
    pay_date: listed.heading.pay_date,
    made_by: listed.heading.made.name,
    totals: locale.list(listed.totals.map(it => locale.money_minor(it.cents, it.currency.code))),
    status: progress_label(listed.heading.progress),
    listed,
  })

  live columns = [
    data_table.column("title", "Run", sortable: false),
    data_table.column("pay_date", "Pay date"),
    data_table.column("made_by", "Made by"),
    data_table.column("totals", "Totals", sortable: false, cell_class: "wrap"),
    data_table.column("status", "Status", sortable: false),
  ]
  live table = data_table.table(@rows, row => "{row.number}", @columns)

  <DataTable table={@table} label="Runs" class="runs">
    view cell(row, field) {
      match field {
        "title" => <a class="row-link" href="/runs/{row.number}">{row.title}</a>
        "pay_date" => "{locale.date(row.pay_date)}"
        "status" => <ProgressBadge progress={row.listed.heading.progress}/>
        else => "{@table.cell_text(row, field)}"
      }
    }
  </DataTable>
}
