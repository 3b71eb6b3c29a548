// A deal as a member of its team sees it.
import icons { Icon }
import ../../src/deal_page { DealPage, OwnPart }
import ./own_award { OwnAward, OwnPoints, PointsList }
import ./points_form { PointsForm }

pub view MemberSide(deal: DealPage, part: OwnPart) {
  <div class="with-aside">
    <div class="stack">
      if part.award is some(award) {
        <OwnAward deal={deal} award={award}/>
        <OwnPoints deal={deal} part={part}/>
      } else {
        if part.status is :sent {
          <p class="alert success">
            "Your points are in. You can change them until the round closes."
          </p>
        } else if part.status is :carried_over {
          <p class="alert warning">
            "The team has changed since you answered. Your answer has been carried over, but please update it."
          </p>
          <div class="card stack">
            <hgroup>
              <h2>"How your answer now counts"</h2>
              <p>
                "Anyone new gets an even share, and the rest follows the points that you wrote, which are in the form below."
              </p>
            </hgroup>
            <PointsList deal={deal} part={part}/>
          </div>
        }
        <PointsForm deal={deal} part={part}/>
      }
    </div>
    <GroundRules head_name={deal.head_name}/>
  </div>
}

view GroundRules(head_name: Str) {
  <aside class="ground-rules">
    <h2>"How it works"</h2>
    <p>
      <Icon name={icons.chart_pie}/>
      "Everyone gives away an equal slice of the pool. Your points say where yours goes."
    </p>
    <p>
      <Icon name={icons.scale}/>
      "Your points can't change your own award. That comes only from the others' slices."
    </p>
    <p>
      <Icon name={icons.lock}/>
      "Only you and {head_name} can see your points and your reason. Only the two of you and payroll can see your award."
    </p>
    <p>
      <Icon name={icons.equal}/>
      "If you don't answer, your slice is divided evenly among the others."
    </p>
  </aside>
}
