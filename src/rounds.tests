import server/scenarios { kill, start }
import ../share/terms { day, terms_for }
import ./account { signed_in }
import ./crew { Crew }
import ./deals
import ./main { play }
import ./people { invited }

test "a new deal is listed for its head and its team, and for nobody else" with scenarios {
  play(() => {
    us = Crew()
    (first, second) = (us.open_deal(), us.open_deal())
    for insider in [copy us.hal, copy us.di] {
      expect insider.send(Server.deals.list()).map(deal => copy deal.id) == [second, first]
    }

    for outsider in [invited("Ed").0, invited("Ida", :head).0, signed_in("admin")] {
      expect outsider.send(Server.deals.list()).is_empty()
    }
  })
}

test "a member can't open a deal" with scenarios {
  play(() => {
    us = Crew()
    expect us.ann.send(Server.rounds.open(terms_for(us.ids[1..]))) fails e and e.kind is :forbidden
  })
}

test "a team can't have its head, a stranger or someone who has left" with scenarios {
  play(() => {
    (us, (_, ed_id)) = (Crew(), invited("Ed"))
    us.hal.send(Server.people.set_disabled(ed_id, true))
    for (id, refusal) in [
      (copy us.hal_id, "You read everyone's points, so you can't be on the team."),
      ("nobody", "Someone you named has no account."),
      (ed_id, "Ed's account has been disabled."),
    ] {
      expect us.hal.send(Server.rounds.open(terms_for(us.ids + [id]))) fails e
        and e.message == refusal
    }
  })
}

test "a date is refused once it's wrong in every time zone" {
  morning = day("2027-03-01").start_of_day() + 9h
  check_due_date(day("2027-02-28"), morning)
  expect check_due_date(day("2027-02-28"), morning + 3h) fails _
  expect check_signing(day("2027-03-02"), morning) fails _
  check_signing(day("2027-03-02"), morning + 1h)
}

test "a deal is opened once, even if it's sent again after the server is killed" with scenarios {
  play(() => {
    us = Crew()
    same_call = us.hal.with_header("idempotency-key", "k1")
    id = same_call.send(Server.rounds.open(terms_for(us.ids)))
    kill()
    start([])
    expect same_call.send(Server.rounds.open(terms_for(us.ids))) == id
    expect us.hal.send(Server.deals.list()).size == 1
  })
}
