// Where payroll chooses what a run takes, previews it and confirms it.
import fields
import locale
import router
import time
import extra/data_table
import ../../src/account
import ../../src/deals { ListedDeal }
import ../../src/pay_runs
import ../../src/statement { Statement }
import ../../src/waiting { Choice, Preview }
import ./layout { Field, Shell }
import ./run_choices { RunChoices, Ticks }
import ./run_lines { RunLines }

// Why a row starts left out. A search finds it by the case's name, so keep its label the same word.
table Warning | label: Str {
  disabled    | "Disabled"
}

// A deal or a person that has waiting awards.
data Candidate { id: Text, name: Text, detail: Text, warning: Warning? = none }
Candidate is fields.Fields

fn Candidate.is_in(self, ticks: Ticks) -> Bool { ticks.get(@id) else (@warning is none) }

fn chosen(candidates: [Candidate], ticks: Ticks) -> Set<Text> {
  Set.of(candidates.filter(it => it.is_in(ticks)).map(it => copy it.id))
}

fn deals_in(unpaid: Statement, closed: [ListedDeal]) -> List<Candidate> {
  ids = Set.of(unpaid.lines.flat_map(line => line.sources.map(source => copy source.deal_id)))
  closed.filter(deal => ids.has(deal.id)).map(deal => Candidate {
    id: deal.id,
    name: deal.lessee,
    detail: "{deal.aircraft} · Signed {locale.date(deal.signed_on)}",
  })
}

fn people_in(unpaid: Statement) -> List<Candidate> {
  payees = Map.of(unpaid.lines, line => (copy line.payee.id, copy line.payee))
  payees.map((id, it) => Candidate {
    id,
    name: it.name,
    detail: it.email,
    warning: if it.is_disabled { :disabled } else { none },
  })
}

view NewRunScreen() at "/runs/new" in Shell {
  live my_id = await Server.account.my_id()
  live unpaid = await Server.waiting.list()
  live closed = await Server.deals.list()
  live deal_rows = deals_in(@unpaid, @closed)
  live people_rows = people_in(@unpaid)
  live choices = run_choices.kept_for(@my_id)
  var refusal: Text? = none

  // This isn't live, so that what's confirmed is what was looked over, even if another tab
  // changes the choices.
  var previewed: (Preview, time.Date)? = none

  fn preview() {
    RunChoices { deals, people, pay_date } = copy @choices.value
    date = pay_date else return
    @refusal = none
    seen = await Server.waiting.preview(Choice {
      deal_ids: chosen(@deal_rows, deals),
      person_ids: chosen(@people_rows, people),
    })

    @previewed = (seen, date)
  }

  fn confirm(take seen: Preview, date: time.Date) {
    number = await Server.pay_runs.confirm(date, seen.picks, seen.amounts) catch error {
      if error.kind is not :invalid { fail error }
      (@previewed, @refusal) = (none, error.message)
      return
    }

    run_choices.forget(@my_id)
    router.replace("/runs/{number}")
  }

  fn cancel() {
    run_choices.forget(@my_id)
    router.push("/")
  }

  <title>"New run"</title>
  if @previewed is some((seen, date)) {
    <header>
      <hgroup><h1>"Preview"</h1><p>"Pay date {locale.date(date)}"</p></hgroup>
      <div class="row">
        <button on.click={@previewed = none}>"Back"</button>
        <button class="primary" on.click={await confirm(seen, date)}>"Confirm the run"</button>
      </div>
    </header>
    <RunLines shown={seen.shown} label="Lines"/>
    return
  }
  <hgroup>
    <h1>"New run"</h1>
    <p>"Untick a deal or a person to leave them out. Their awards stay waiting."</p>
  </hgroup>
  if @refusal is some(message) { <p class="alert warning" role="alert">{message}</p> }
  <div class="columns choices">
    <Checklist
      title="Deals"
      candidates={@deal_rows}
      ticks={@choices.value.deals}
      on.tick={@choices.tick_deals(value)}
      on.start_over={@choices.start_deals_over()}
    />
    <Checklist
      title="People"
      candidates={@people_rows}
      ticks={@choices.value.people}
      on.tick={@choices.tick_people(value)}
      on.start_over={@choices.start_people_over()}
    />
  </div>
  <form class="short-form" on.submit={await preview()}>
    <Field
      label="Pay date"
      type="date"
      value={@choices.value.pay_date}
      on.input={@choices.set_pay_date(value)}
      required
    />
    <footer>
      <button type="button" on.click={cancel()}>"Cancel"</button>
      <button class="primary">"Preview"</button>
    </footer>
  </form>
}

const candidates_per_page = 50

view Checklist(
  title: Str,
  candidates: List<Candidate>,
  ticks: Ticks,
  on.tick: Ticks,
  on.start_over,
) {
  live columns = [data_table.column("name", "Name", also_shows: ["warning", "detail"])]
  var query = data_table.Query { page_size: candidates_per_page }
  live table = data_table.table(candidates, it => it.id, @columns, @query, on.query: @query = value)
  live in_count = candidates.count(it => it.is_in(ticks))

  <div class="stack">
    <h2>"{title} " <small class="muted">"{@in_count} of {candidates.size} in"</small></h2>
    <div class="row">
      <data_table.Search table={@table} label="Search {title.lower_ascii()}"/>
      <button
        class="ghost small"
        aria-label="Leave out all {title.lower_ascii()}"
        on.click={on.tick(Map.of(candidates, it => (copy it.id, false)))}
      >
        "Leave all out"
      </button>
      <button
        class="ghost small"
        aria-label="Start {title.lower_ascii()} over"
        on.click={on.start_over()}
      >
        "Start over"
      </button>
    </div>
    <data_table.Table table={@table} label={title} empty="Nothing is waiting." cards={false}>
      view cell(row, _field) {
        <label>
          <input
            type="checkbox"
            aria-label="{row.name}, {row.detail}"
            checked={row.is_in(ticks)}
            on.change={on.tick(Map.of([row], it => (copy it.id, checked)))}
          />
          <span>
            "{row.name} "
            if row.warning is some(warning) { <span class="badge warning">{warning.label}</span> }
            <small class="muted">{row.detail}</small>
          </span>
        </label>
      }
    </data_table.Table>
    if @table.page_count > 1 { <data_table.Footer table={@table}/> }
  </div>
}
