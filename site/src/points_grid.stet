// Everyone's points at a glance, with a row for each giver and a column for each receiver. On
// paper a row wraps under its giver, so each cell has its receiver's name.
import fields
import locale
import extra/data_table
import ../../share/answer { all_points }
import ../../share/division { shown_points }
import ../../src/deal_page { Teammate }
import ../../src/review { Review }
import ./layout { Named, whole_team }

data Giver { name: Text, place: Size }
Giver is fields.Fields

pub view PointsGrid(team: List<Teammate>, review: Review) {
  live givers = List.filled_by(team.size, place => Giver { name: team[place].name, place })
  live receivers = team.map(person => {
    data_table.column(person.id, "To {person.name}", numeric: true, has_data: false)
  })

  live columns = [data_table.column("name", "From", sortable: false)] + @receivers
  live table = data_table.table(@givers, giver => "{giver.place}", @columns, whole_team)

  <data_table.Table table={@table} label="Points given" cards={false} class="points-grid pin-first">
    view cell(giver, field) {
      if team.find_where(person => person.id == field) is some(receiver) {
        <GridCell review={review} giver={giver.place} receiver={receiver}/>
        <span class="receiver">"to {team[receiver].name}"</span>
      } else if review.responses.get(giver.place)?.status is some(:carried_over) {
        <Named name={giver.name} detail="Carried over"/>
      } else {
        <Named name={giver.name}/>
      }
    }
  </data_table.Table>
}

view GridCell(review: Review, giver: Size, receiver: Size) {
  live other_count = review.responses.size - 1

  if giver == receiver {
    <span class="cell muted">"–"</span>
  } else if review.responses.get(giver)?.weights is some(weights) and receiver < weights.size {
    given = shown_points(weights, receiver)

    // An even share has the same shade in a team of any size.
    <span
      class="cell shade-{min(5, given.units * @other_count / 40_00)}"
      class.paired={review.pairs.any(pair => pair.joins(giver, receiver))}
    >
      {locale.number(given)}
    </span>
  } else {
    <span class="cell assumed">
      {locale.number(F64(all_points) / F64(@other_count), max_decimals: 1)}
    </span>
  }
}
