// The people that most scenes share.
import server/scenarios { TestClient }
import ../share/terms { Pool, terms_for }
import ./people { invited }
import ./rounds

// Hal is a team head. `ids` are those of Ann, Bo, Cy and Di, in that order.
pub data Crew {
  hal: TestClient,
  ann: TestClient,
  bo: TestClient,
  cy: TestClient,
  di: TestClient,
  hal_id: Text,
  ids: List<Text>,
}

pub fn Crew.new() -> Crew {
  (hal, hal_id) = invited("Hal", :head)
  (ann, bo, cy, di) = (invited("Ann"), invited("Bo"), invited("Cy"), invited("Di"))
  Crew { hal, ann: ann.0, bo: bo.0, cy: cy.0, di: di.0, hal_id, ids: [ann.1, bo.1, cy.1, di.1] }
}

// Hal opens a deal for the four of them. Returns its id.
pub fn Crew.open_deal(self, pool: Pool = 40_000) -> Text {
  @hal.send(Server.rounds.open(terms_for(@ids, pool)))
}
