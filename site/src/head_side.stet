// A deal as its head sees it.
import ../../src/deal_page { DealPage, Teammate }
import ../../src/review { Response, Review }
import ./awards_table { AwardsSection }
import ./layout { Named }
import ./pair_cards { PairCards }
import ./points_grid { PointsGrid }
import ./round_status { RoundStatus }

pub view HeadSide(deal: DealPage, review: Review) {
  if review.awards is some(awards) {
    <AwardsSection deal={deal} awards={awards}/>
  } else {
    <RoundStatus deal={deal} review={review}/>
  }
  <section><PairCards team={deal.team} review={review}/></section>
  <section>
    <hgroup>
      <h2>"Points"</h2>
      <p>
        "Each row is one person's hundred points. A dashed row is a missing answer, divided evenly."
        if review.responses.any(response => response.status is :carried_over) {
          " A row that's carried over was written for another team, and is shown as it counts for this one."
        }
      </p>
    </hgroup>
    <PointsGrid team={deal.team} review={review}/>
  </section>
  <section>
    <h2>"Reasons"</h2>
    <ul class="reasons">
      for place, person in deal.team {
        <ReasonRow person={person} response={review.responses[place]}/>
      }
    </ul>
  </section>
}

view ReasonRow(person: Teammate, response: Response) {
  <li>
    <Named name={person.name} detail={person.discipline.label}/>
    match response.status {
      :sent => <p class="reason">{response.reason}</p>
      :carried_over => {
        <p class="reason">{response.reason}</p>
        <span class="badge warning">"Carried over"</span>
      }
      :outdated => <p><span class="badge warning">"Answered before the team changed"</span></p>
      :missing => <p><span class="badge">"No answer"</span></p>
    }
  </li>
}
