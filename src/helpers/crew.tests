// The people that most scenes share.
import calls { Edit, ExportCall, Seen }
import server/scenarios { TestClient }
import ../../share/terms { Pool, Terms, terms_for }
import ../closing { Round }
import ../correction
import ../deal_page { OwnPart }
import ../points { Sheet }
import ../review { Review }
import ../rounds
import ./accounts { invited }

// Hal is a team head. `ids` are those of Ann, Bo, Cy and Di, in that order.
pub data Crew {
  hal: TestClient,
  ann: TestClient,
  bo: TestClient,
  cy: TestClient,
  di: TestClient,
  hal_id: Text,
  ids: List<Text>,
}

pub fn Crew.new(surname: Str = "") -> Crew {
  (hal, hal_id) = invited("Hal{surname}", :head)
  (ann, bo) = (invited("Ann{surname}"), invited("Bo{surname}"))
  (cy, di) = (invited("Cy{surname}"), invited("Di{surname}"))
  Crew { hal, ann: ann.0, bo: bo.0, cy: cy.0, di: di.0, hal_id, ids: [ann.1, bo.1, cy.1, di.1] }
}

// Hal opens a deal for the four of them. Returns its id.
pub fn Crew.open_deal(self, pool: Pool = 40_000) -> Text {
  @hal.send(Server.rounds.open(terms_for(@ids, pool)))
}

pub fn Crew.team(self) -> List<TestClient> { [@ann, @bo, @cy, @di] }

pub fn own_part(member: TestClient, id: Str) -> OwnPart {
  :member(part) = member.send(Server.deal_page.get(id)).side else panic("they aren't on the team")
  part
}

// `amounts` are the points for each of the others, in the team's order.
pub fn giving(member: TestClient, id: Str, amounts: [Int], reason: Str) -> ExportCall<Sheet> {
  shown = own_part(member, id).sheet
  var typed = Sheet { ..shown, reason }
  for i, amount in amounts { typed.gifts[i].points = amount }
  Server.points.send(id, Edit.of(shown, typed))
}

pub fn give(member: TestClient, id: Str, amounts: [Int], reason: Str = "They earned it.") {
  _ = member.send(giving(member, id, amounts, reason))
}

// All but Di have answered. With the usual pool each slice is 9,000, so Ann has 70% + 10% + a
// third, or 10,200. Bo has 9,750, Cy has 8,400 and Di has 7,650.
pub fn Crew.answered_deal(self, pool: Pool = 36_000) -> Text {
  id = @open_deal(pool)
  give(@ann, id, [50, 30, 20])
  give(@bo, id, [70, 30, 0])
  give(@cy, id, [10, 25, 65])
  id
}

// Hal closes that deal with ten times its usual pool. Returns its id.
pub fn Crew.mistyped_deal(self) -> Text {
  id = @answered_deal(360_000)
  @close(id)
  id
}

pub fn Crew.review(self, id: Str) -> Review {
  :head(shown) = @hal.send(Server.deal_page.get(id)).side else panic("Hal is the head")
  shown
}

// The awards that Hal is shown, in cents.
pub fn Crew.awards(self, id: Str) -> List<Int> {
  (@review(id).awards else panic("the round is still open")).map(award => award.cents)
}

// The call that closes a round as its head now sees it.
pub fn closing(head: TestClient, id: Str) -> ExportCall<()> {
  shown = head.send(Server.deal_page.get(id))
  :head(seen) = shown.side else panic("they aren't its head")
  Server.closing.close(id, Seen.of(Round { terms: shown.terms, responses: seen.responses }))
}

pub fn close(head: TestClient, id: Str) { head.send(closing(head, id)) }
pub fn Crew.close(self, id: Str) { close(@hal, id) }

pub fn correcting(head: TestClient, id: Str, pool: Pool) -> ExportCall<()> {
  Server.correction.correct(id, Seen.of(head.send(Server.deal_page.get(id)).terms.pool), pool)
}

pub fn Crew.correct(self, id: Str, pool: Pool) { @hal.send(correcting(@hal, id, pool)) }

// What each of the four is shown as their own award.
pub fn Crew.own_awards(self, id: Str) -> List<Int> {
  @team().map(member => own_part(member, id).award?.cents else panic("the round is still open"))
}

pub fn Crew.change(self, id: Str, make_edit: fn(edit Terms)) {
  saved = @hal.send(Server.deal_page.get(id)).terms
  var edited = copy saved
  make_edit(edit edited)
  _ = @hal.send(Server.rounds.update(id, Edit.of(saved, edited)))
}

// What one of them is told if they use their role against their own round.
pub const refused_as_teammate =
  "You're on the team for Tern Air, whose round is open. Ask an admin who isn't on that deal."
