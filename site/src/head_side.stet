// A deal as its head sees it.
import ../../src/deal_page { DealPage, Teammate }
import ../../src/review { Response, Review }
import ./layout { Named }
import ./points_grid { PointsGrid }

pub view HeadSide(deal: DealPage, review: Review) {
  live answered = review.responses.count(response => response.status is :sent)

  <div class="card round-status">
    <div class="stack">
      <h2>"{@answered} of {deal.team.size} answered"</h2>
      <div class="meter"><div style.width="{@answered * 100 / deal.terms.team.size}%"></div></div>
    </div>
  </div>
  <section>
    <hgroup>
      <h2>"Points"</h2>
      <p>
        "Each row is one person's hundred points. A dashed row is a missing answer, divided evenly."
      </p>
    </hgroup>
    <PointsGrid team={deal.team} review={review}/>
  </section>
  <section>
    <h2>"Reasons"</h2>
    <ul class="reasons">
      for place, person in deal.team {
        <ReasonRow person={person} response={review.responses[place]}/>
      }
    </ul>
  </section>
}

view ReasonRow(person: Teammate, response: Response) {
  <li>
    <Named name={person.name} detail={person.discipline.label}/>
    match response.status {
      :sent => <p class="reason">{response.reason}</p>
      :outdated => <p><span class="badge warning">"Answered before the team changed"</span></p>
      :missing => <p><span class="badge">"No answer"</span></p>
    }
  </li>
}
