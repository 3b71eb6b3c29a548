// The pairs on one deal who gave each other unusually much.
import icons { Icon }
import locale
import ../../share/division { Row, ShownPoints }
import ../../share/pairs { Pair }
import ../../src/deal_page { Teammate }
import ../../src/review { Review }
import ./layout { Named }

pub view PairCards(team: List<Teammate>, review: Review) {
  live rows = review.responses.map(response => copy response.weights)

  // Points that were carried over needn't be whole, so then the threshold isn't rounded up.
  live least = if review.responses.any(response => response.status is :carried_over) {
    locale.number(150.0 / F64(team.size - 1), max_decimals: 2)
  } else {
    locale.number(pairs.threshold(team.size))
  }

  <hgroup>
    <h2>"Pairs to look at"</h2>
    <p>
      if review.pairs.is_empty() {
        "No two people gave each other {@least} points or more, which is 1½ times an even share."
      } else {
        "They gave each other {@least} points or more, which is 1½ times an even share. It may be deserved, and their points count in full."
      }
    </p>
  </hgroup>
  <div class="pairs">
    for pair in review.pairs key (pair.first, pair.second) {
      <div class="card pair">
        <PairHalf
          person={team[pair.first]}
          got={pair.from_second}
          usual={pair.average_from_the_rest(@rows, pair.first)}
        />
        <Icon name={icons.arrow_left_right}/>
        <PairHalf
          person={team[pair.second]}
          got={pair.from_first}
          usual={pair.average_from_the_rest(@rows, pair.second)}
        />
      </div>
    }
  </div>
}

view PairHalf(person: Teammate, got: ShownPoints, usual: F64?) {
  <div>
    <Named name={person.name} detail={person.discipline.label}/>
    <p class="got">"Got " <strong>{locale.number(got)}</strong> " points"</p>
    <p class="muted">
      if usual is some(average) {
        "{locale.number(average, max_decimals: 1)} on average from the rest"
      } else {
        "No other answers"
      }
    </p>
  </div>
}
