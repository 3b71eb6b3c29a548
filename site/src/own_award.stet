// A member's own award, and what they gave.
import icons { Icon }
import locale
import ../../share/division { shown_points }
import ../../share/payment { Award }
import ../../src/deal_page { DealPage, OwnPart }
import ./layout { Named }
import ./payment_badge { PaymentBadge }

pub view OwnAward(deal: DealPage, award: Award) {
  live share = locale.percent(F64(award.cents) / F64(deal.terms.pool.units), decimals: 1)

  <div class="card own-award">
    <Icon name={icons.award}/>
    <div>
      <h2>"Your award"</h2>
      <strong>{locale.money_minor(award.cents, deal.terms.currency.code)}</strong>
      <p>"That's {@share} of the pool, from your {deal.team.size - 1} teammates' slices."</p>
      <PaymentBadge state={award.payment}/>
    </div>
  </div>
}

pub view OwnPoints(deal: DealPage, part: OwnPart) {
  <div class="card stack">
    <h2>"What you gave"</h2>
    match part.status {
      :sent => {
        <ul class="list own-points">
          for gift in part.sheet.gifts {
            person = deal.team.first_where(it => it.id == gift.person_id) else continue
            <li>
              <Named name={person.name} detail={person.discipline.label}/>
              <span class="end number">{gift.points.with_noun("point", "points")}</span>
            </li>
          }
        </ul>
        <p class="reason muted">"“{part.sheet.reason}”"</p>
      }
      :carried_over => {
        <p class="muted">"The team changed after you answered, so your answer was carried over."</p>
        <CarriedPoints deal={deal} part={part}/>
        <p class="reason muted">"“{part.sheet.reason}”"</p>
      }
      :outdated => <p class="muted">
        "The team changed after you answered, so your slice was divided evenly."
      </p>
      :missing => <p class="muted">"You didn't answer, so your slice was divided evenly."</p>
    }
  </div>
}

pub view CarriedPoints(deal: DealPage, part: OwnPart) {
  weights = part.carried else return

  <ul class="list own-points">
    for place, person in deal.team {
      if not part.sheet.gifts.any(gift => gift.person_id == person.id) { continue }
      given = shown_points(weights, place)
      <li>
        <Named name={person.name} detail={person.discipline.label}/>
        <span class="end number">
          "{locale.number(given)} {if given == 1 { "point" } else { "points" }}"
        </span>
      </li>
    }
  </ul>
}
