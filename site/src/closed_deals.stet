// The user's closed deals, and what they've been awarded from them.
import fields
import locale
import time
import extra/data_table { DataTable }
import ../../share/payment { Payment }
import ../../share/terms { Currency, Money }
import ../../src/deals { ListedDeal }
import ./payment_badge { payment_label, PaymentBadge }

fn award_of(deal: ListedDeal) -> Money? {
  if deal.standing is :awarded(award) { Money.units(award.cents) } else { none }
}

// Each currency has its own total, since the app knows no exchange rates.
pub view AwardTotals(closed: List<ListedDeal>) {
  if closed.all(deal => award_of(deal) is none) { return }
  <dl class="stats">
    for currency in Currency.all {
      awards = closed.filter(deal => deal.currency == currency).filter_map(award_of)
      if awards.is_empty() { continue }
      <div>
        <dt>"Your awards in {currency.code}"</dt>
        <dd>{locale.money(awards.sum(award => award), currency.code)}</dd>
        <dd>"From {awards.size.with_noun("deal", "deals")}"</dd>
      </div>
    }
  </dl>
}

// A search reads only the row's fields, so each text that a cell shows has one.
data ClosedRow {
  id: Text,
  lessee: Text,
  aircraft: Text,
  signed_on: time.Date,
  pool: Money,
  pool_text: Text,
  award: Money?,
  award_text: Text,
  payment: Payment?,
  payment_text: Text,
}

ClosedRow is fields.Fields

fn row_for(deal: ListedDeal) -> ClosedRow {
  ListedDeal { id, lessee, aircraft, signed_on, pool, currency, .. } = deal
  award = award_of(deal)
  payment = if deal.standing is :awarded(own) { own.payment } else { none }
  ClosedRow {
    id,
    lessee,
    aircraft,
    signed_on,
    pool,
    pool_text: locale.money(pool, currency.code),
    award,
    award_text: award.map(amount => locale.money(amount, currency.code)) else "–",
    payment,
    payment_text: payment.map(payment_label) else "–",
  }
}

pub view ClosedDeals(closed: List<ListedDeal>) {
  live rows = closed.map(row_for)
  live columns = [
    data_table.column("lessee", "Lessee", cell_class: "wrap"),
    data_table.column("aircraft", "Aircraft", cell_class: "wrap"),
    data_table.column("signed_on", "Signed"),
    data_table.column("pool", "Pool", also_shows: ["pool_text"]),
    data_table.column(
      "award",
      "Your award",
      hidden: @rows.all(row => row.award is none),
      also_shows: ["award_text"],
    ),
    data_table.column(
      "payment_text",
      "Payment",
      sortable: false,
      hidden: @rows.all(row => row.award is none),
    ),
  ]
  live table = data_table.table(@rows, row => row.id, @columns, default_sort: "-signed_on")

  <DataTable table={@table} label="Closed deals">
    view cell(row, field) {
      match field {
        "lessee" => <a class="row-link" href="/deals/{row.id}">{row.lessee}</a>
        "signed_on" => "{locale.date(row.signed_on)}"
        "pool" => "{row.pool_text}"
        "award" => if row.award is none {
          "{row.award_text}"
        } else {
          <strong>{row.award_text}</strong>
        }
        "payment_text" if row.payment is some(state) => <PaymentBadge state={state}/>
        else => "{@table.cell_text(row, field)}"
      }
    }
  </DataTable>
}
