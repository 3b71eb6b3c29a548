// Everyone's award, for the head of a closed deal and for payroll.
import fields
import icons { Icon }
import locale
import extra/data_table
import ../../share/payment { Award }
import ../../src/deal_page { DealPage }
import ./correct_pool { CorrectPool }
import ./layout { Named, whole_team }
import ./payment_badge { PaymentBadge }

data AwardRow { id: Text, place: Size, name: Text, discipline: Text, cents: Int }
AwardRow is fields.Fields

pub view AwardsSection(deal: DealPage, awards: List<Award>) {
  <section>
    <header>
      <h2>"Awards"</h2>
      <div class="row">
        if deal.side is :head(_) { <CorrectPool deal={deal}/> }
        <a class="button" href="/deals/{deal.id}/awards.csv" download>
          <Icon name={icons.download}/>"Download awards"
        </a>
      </div>
    </header>
    <AwardsTable deal={deal} awards={awards}/>
  </section>
}

view AwardsTable(deal: DealPage, awards: List<Award>) {
  live rows = List.filled_by(awards.size, place => {
    person = deal.team[place]
    AwardRow {
      id: person.id,
      place,
      name: person.name,
      discipline: person.discipline.label,
      cents: awards[place].cents,
    }
  })

  live columns = [
    data_table.column("name", "Name"),
    data_table.column("discipline", "Discipline", cell_class: "wide-only"),
    data_table.column("share", "Share of the pool", has_data: false),
    data_table.column("payment", "Payment", has_data: false),
    data_table.column("cents", "Award", cell_class: "card-top"),
  ]
  var query = whole_team
  live table = data_table.table(
    @rows,
    row => row.id,
    @columns,
    @query,
    default_sort: "-cents",
    on.query: @query = value,
  )
  live largest = awards.map(award => award.cents).max() else panic("a team isn't empty")
  live currency = deal.terms.currency.code

  <data_table.Table table={@table} label="Awards" class="awards">
    view cell(row, field) {
      match field {
        "name" => <Named name={row.name}/>
        "share" => <div class="share">
          <div class="meter"><div style.width="{row.cents * 100 / @largest}%"></div></div>
          <span>{locale.percent(F64(row.cents) / F64(deal.terms.pool.units), decimals: 1)}</span>
        </div>
        "cents" => <strong>{locale.money_minor(row.cents, @currency)}</strong>
        "payment" => <PaymentBadge state={awards[row.place].payment}/>
        else => "{@table.cell_text(row, field)}"
      }
    }
  </data_table.Table>
  <p class="awards-total number">
    "Total " <strong>{locale.money_minor(awards.sum(award => award.cents), @currency)}</strong>
  </p>
}
