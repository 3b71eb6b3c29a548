// The people that most scenes share.
import calls { Edit, ExportCall }
import server/scenarios { TestClient }
import ../share/terms { Pool, terms_for }
import ./deal_page { OwnPart }
import ./people { invited }
import ./points { Sheet }
import ./rounds

// Hal is a team head. `ids` are those of Ann, Bo, Cy and Di, in that order.
pub data Crew {
  hal: TestClient,
  ann: TestClient,
  bo: TestClient,
  cy: TestClient,
  di: TestClient,
  hal_id: Text,
  ids: List<Text>,
}

pub fn Crew.new() -> Crew {
  (hal, hal_id) = invited("Hal", :head)
  (ann, bo, cy, di) = (invited("Ann"), invited("Bo"), invited("Cy"), invited("Di"))
  Crew { hal, ann: ann.0, bo: bo.0, cy: cy.0, di: di.0, hal_id, ids: [ann.1, bo.1, cy.1, di.1] }
}

// Hal opens a deal for the four of them. Returns its id.
pub fn Crew.open_deal(self, pool: Pool = 40_000) -> Text {
  @hal.send(Server.rounds.open(terms_for(@ids, pool)))
}

pub fn Crew.team(self) -> List<TestClient> { [@ann, @bo, @cy, @di] }

pub fn own_part(member: TestClient, id: Str) -> OwnPart {
  :member(part) = member.send(Server.deal_page.get(id)).side else panic("they aren't on the team")
  part
}

// `amounts` are the points for each of the others, in the team's order.
pub fn giving(member: TestClient, id: Str, amounts: [Int], reason: Str) -> ExportCall<Sheet> {
  shown = own_part(member, id).sheet
  var typed = Sheet { ..shown, reason }
  for i, amount in amounts { typed.gifts[i].points = amount }
  Server.points.send(id, Edit.of(shown, typed))
}

pub fn give(member: TestClient, id: Str, amounts: [Int], reason: Str = "They earned it.") {
  _ = member.send(giving(member, id, amounts, reason))
}
