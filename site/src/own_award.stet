// A member's own award, and what they gave.
import icons { Icon }
import locale
import ../../share/division { shown_points, ShownPoints }
import ../../share/payment { Award }
import ../../src/deal_page { DealPage, OwnPart }
import ./layout { Named }
import ./payment_badge { PaymentBadge }

pub view OwnAward(deal: DealPage, award: Award) {
  live share = locale.percent(F64(award.cents) / F64(deal.terms.pool.units), decimals: 1)

  <div class="card own-award">
    <Icon name={icons.award}/>
    <div>
      <h2>"Your award"</h2>
      <strong>{locale.money_minor(award.cents, deal.terms.currency.code)}</strong>
      <p>"That's {@share} of the pool, from your {deal.team.size - 1} teammates' slices."</p>
      <PaymentBadge state={award.payment}/>
    </div>
  </div>
}

pub view OwnPoints(deal: DealPage, part: OwnPart) {
  <div class="card stack">
    <h2>"What you gave"</h2>
    match part.status {
      :sent | :carried_over => {
        if part.status is :carried_over {
          <p class="muted">
            "The team changed after you answered, so your answer was carried over."
          </p>
        }
        <PointsList deal={deal} part={part}/>
        <p class="reason muted">"“{part.sheet.reason}”"</p>
      }
      :outdated => <p class="muted">
        "The team changed after you answered, so your slice was divided evenly."
      </p>
      :missing => <p class="muted">"You didn't answer, so your slice was divided evenly."</p>
    }
  </div>
}

// The points that each of the others gets from this member's answer, as it now counts.
pub view PointsList(deal: DealPage, part: OwnPart) {
  <ul class="list own-points">
    for place, person in deal.team {
      gift = part.sheet.gifts.first_where(it => it.person_id == person.id) else continue
      given = if part.carried is some(weights) {
        shown_points(weights, place)
      } else {
        ShownPoints.units(100 * gift.points)
      }

      <li>
        <Named name={person.name} detail={person.discipline.label}/>
        <span class="end number">
          "{locale.number(given)} {if given == 1 { "point" } else { "points" }}"
        </span>
      </li>
    }
  </ul>
}
