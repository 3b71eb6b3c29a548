// What someone who has no right to a deal might try.
import calls { Edit, Seen }
import server/scenarios { TestClient }
import ../../share/terms { Terms }
import ../closing { Round }
import ../correction
import ../pay_runs
import ../review { Response }
import ../rounds
import ../run { Picks }
import ../waiting { Amounts }

// two_worlds can't make these calls up. The closing is a guess that nobody has answered, which the
// refusal mustn't confirm.
pub fn try_to_manage(outsiders: [TestClient], id: Str, saved: Terms) {
  guess = List.filled(saved.team.size, Response { status: :missing, weights: none, reason: "" })
  var second_award = Picks(), even_share = Amounts()
  second_award[id] = [1]
  even_share[id] = [saved.pool.units / saved.team.size]
  for outsider in outsiders {
    _ = outsider.post_call(Server.closing.close(id, Seen.of(Round {
      terms: saved,
      responses: guess,
    })))

    _ = outsider.post_call(Server.rounds.update(id, Edit.of(saved, saved)))
    _ = outsider.post_call(Server.correction.correct(id, Seen.of(saved.pool), 1_234))
    _ = outsider.post_call(Server.rounds.delete(id, Seen.of(saved)))
    _ = outsider.post_call(Server.pay_runs.confirm(saved.signed_on, second_award, even_share))
  }
}
