// Each of these plays a scene twice, changing only a secret, and fails if any route then sends an
// outsider something different.
import calls { Edit, Seen }
import server/scenarios { TestClient, anonymous }
import server/two_worlds
import ../share/terms { Terms, terms_for }
import ./account { signed_in }
import ./closing { Round }
import ./crew { Crew, give, giving }
import ./main { play }
import ./people { invited }
import ./review { Response }
import ./rounds

test "only the head can tell whether someone has answered" with scenarios {
  set_time_limit(5m)
  two_worlds.run(play, worlds => {
    us = Crew()
    id = us.open_deal()
    call = giving(us.ann, id, [50, 30, 20], "Bo closed it.")
    outsiders = [copy us.bo, invited("Ida", :head).0, signed_in("admin"), anonymous()]
    _ = worlds.secretly(owner: us.ann, outsiders: outsiders, () => us.ann.post_call(call))
    give(us.bo, id, [70, 30, 0])
    try_to_manage(outsiders, id, terms_for(us.ids))
  })
}

test "after the closing, a member can't tell how the others fared, or why" with scenarios {
  set_time_limit(5m)
  two_worlds.run(play, worlds => {
    us = Crew()
    id = us.open_deal()
    for_cy = giving(us.ann, id, [20, 80, 0], "Cy did it all.")
    for_di = giving(us.ann, id, [20, 0, 80], "Di did it all.")
    outsiders = [copy us.bo, invited("Ida", :head).0, signed_in("admin"), anonymous()]
    _ = worlds.secretly_either(
      owner: us.ann,
      outsiders: outsiders,
      () => us.ann.post_call(for_cy),
      () => us.ann.post_call(for_di),
    )
    us.close(id)
    try_to_manage(outsiders, id, terms_for(us.ids))
  })
}

// two_worlds can't make these calls up. The closing is a guess that nobody has answered, which the
// refusal mustn't confirm.
pub fn try_to_manage(outsiders: [TestClient], id: Str, saved: Terms) {
  guess = List.filled(saved.team.size, Response { status: :missing, points: none, reason: "" })
  for outsider in outsiders {
    _ = outsider.post_call(Server.closing.close(id, Seen.of(Round {
      terms: saved,
      responses: guess,
    })))

    _ = outsider.post_call(Server.rounds.update(id, Edit.of(saved, saved)))
    _ = outsider.post_call(Server.rounds.delete(id, Seen.of(saved)))
  }
}
