import calls { ExportCall }
import time
import server/scenarios { checkpoint, kill, start, wait }
import ../share/terms { day, seats_for }
import ./deal_page
import ./helpers/accounts { invited, signed_in }
import ./helpers/crew { correcting, Crew, give }
import ./helpers/inbox { mailed }
import ./helpers/office { all_seven, confirming, lines_of, Office, own_payment, totals_of }
import ./helpers/races { race }
import ./main { play }
import ./pay_runs
import ./people
import ./review { Review }
import ./waiting { Choice }

const as_closed: List<Int> = [102_000_00, 97_500_00, 84_000_00, 76_500_00]
const a_tenth: List<Int> = [10_200_00, 9_750_00, 8_400_00, 7_650_00]

test "a correction changes the pool and the awards, and nothing else" with scenarios {
  play(() => {
    us = Crew()
    id = us.mistyped_deal()
    (before, points_before) = (us.ann.send(Server.deal_page.get(id)), us.review(id))
    expect us.awards(id) == as_closed and before.correction is none
    wait(24h)
    us.correct(id, 36_000)

    after = us.ann.send(Server.deal_page.get(id))
    expect us.awards(id) == a_tenth and us.own_awards(id) == a_tenth
    expect after.terms == Terms { ..before.terms, pool: 36_000 }
    expect after.closed_at == before.closed_at
    expect us.review(id) == Review { ..points_before, awards: us.review(id).awards }
    expect us.hal.get("/deals/{id}/awards.csv").body
        .lines()[1..]
        .map(line => Text(line.split(',').list()[6]))
      == [`"10200.00"`, `"9750.00"`, `"8400.00"`, `"7650.00"`]
    expect give(us.di, id, [100, 0, 0]) fails e and e.message.contains("has closed")
  })
}

test "the team is mailed each correction, with no amounts" with scenarios {
  play(() => {
    us = Crew()
    id = us.mistyped_deal()
    wait(24h)
    since = checkpoint()
    us.correct(id, 36_000)
    expect mailed(since) == ["ann", "bo", "cy", "di"]
    for sent in since.outgoing_calls("MAIL") {
      expect sent.body.trim().lines() == [
        "The pool has been corrected, and the awards worked out again. Sign in to see yours.",
        "",
        "https://app.example/deals/{id}",
      ]
    }

    us.hal.send(Server.people.set_disabled(us.ids[3], true))
    again = checkpoint()
    us.correct(id, 48_000)
    expect mailed(again) == ["ann", "bo", "cy"] and us.awards(id)[3] == 10_200_00
  })
}

test "a second correction has its own date, keeps the pool of the closing, and lasts"
    with scenarios {
  play(() => {
    us = Crew()
    id = us.mistyped_deal()
    us.correct(id, 36_000)
    wait(96h)
    us.correct(id, 48_000)
    kill()
    start([])
    expect us.own_awards(id) == [13_600_00, 13_000_00, 11_200_00, 10_200_00]
    expect us.di.send(Server.deal_page.get(id)).correction is some(latest)
      and time.date(latest.at) == day("2027-03-05")
      and latest.closing_pool == 360_000

    us.correct(id, 360_000)
    expect us.awards(id) == as_closed
    expect us.di.send(Server.deal_page.get(id)).correction?.closing_pool == 360_000
  })
}

test "the awards are, to the cent, those of a deal that closes with the new pool" with scenarios {
  play(() => {
    us = Crew()
    id = us.mistyped_deal()
    us.correct(id, 1_000.01)
    expect us.awards(id) == [283_33, 270_84, 233_34, 212_50]

    pools: List<Pool> = [1, 1_000.01, 1_000_000_000]
    for pool in pools {
      twin = us.answered_deal(pool)
      us.close(twin)
      us.correct(id, pool)
      expect us.awards(id) == us.awards(twin)
    }
  })
}

test "only its head corrects a closed deal, and a refusal changes and mails nothing"
    with scenarios {
  play(() => {
    us = Crew()
    (id, open) = (us.mistyped_deal(), us.answered_deal())
    ((ida, _), (pat, _), admin) =
      (invited("Ida", :head), invited("Pat", :payroll), signed_in("admin"))
    wait(1m)
    (since, before, call) =
      (checkpoint(), us.ann.send(Server.deal_page.get(id)), correcting(us.hal, id, 36_000))
    expect us.correct(id, 360_000) fails e and e.message == "That's the pool that it already has."
    expect us.correct(open, 40_000) fails e and e.message.contains("still open")
    for other in [copy us.ann, pat] { expect other.send(call) fails e and e.kind is :forbidden }
    for other in [ida, copy admin] { expect other.send(call) fails e and e.kind is :not_found }
    admin.send(Server.people.set_disabled(us.ids[3], true))
    expect us.di.send(call) fails e and e.kind is :signed_out
    admin.send(Server.people.set_role(us.hal_id, :member))
    expect signed_in("Hal").send(call) fails e and e.kind is :not_found

    expect us.ann.send(Server.deal_page.get(id)) == before
    expect mailed(since).is_empty()
  })
}

test "answers that were carried over are corrected as they were paid" with scenarios {
  play(() => {
    us = Crew()
    id = us.answered_deal(360_000)
    with_ed = seats_for(us.ids + [invited("Ed").1])
    us.change(id, it => { it.team = with_ed })
    us.close(id)
    us.correct(id, 40_000)
    expect us.awards(id) == [8_800_00, 8_500_00, 7_600_00, 7_100_00, 8_000_00]
  })
}

test "the server refuses a pool that's outside the limits, or has part of a cent" with scenarios {
  play(() => {
    us = Crew()
    id = us.mistyped_deal()
    call = correcting(us.hal, id, 1_234.56)
    expect call.body.contains("1234.56")
    for pool in ["0.99", "1000000000.01", "36000.005"] {
      expect us.hal.post_call(ExportCall { ..call, body: call.body.replace("1234.56", pool) })
          .status()
        == 400
    }

    expect us.awards(id) == as_closed and us.hal.send(Server.deal_page.get(id)).correction is none
  })
}

test "when two corrections race, just one goes through" with scenarios {
  play(() => {
    us = Crew()
    id = us.mistyped_deal()
    calls_at_once = [
      us.hal.new_call(correcting(us.hal, id, 36_000)),
      us.hal.new_call(correcting(us.hal, id, 48_000)),
    ]
    race(calls_at_once, worked => {
      expect worked[0] != worked[1]
      expect us.awards(id).sum() == (if worked[0] { 36_000_00 } else { 48_000_00 })
    })
  })
}

test "a pool is corrected once, even if the server crashes or its disk fails" with scenarios {
  play(() => {
    us = Crew()
    id = us.mistyped_deal()
    (same_call, call) =
      (us.hal.with_header("idempotency-key", "pool"), correcting(us.hal, id, 36_000))
    _ = simulate(() => same_call.post_call(call))
    same_call.send(call)
    expect us.own_awards(id) == a_tenth
    expect us.hal.send(Server.deal_page.get(id)).correction?.closing_pool == 360_000
  })
}

// ## Pay runs
// In an Office, Tern closed with 36,000.

test "a correction is refused while it would change an award in a run, and for good once that's paid"
    with scenarios {
  play(() => {
    office = Office()
    all_but_di = office.ids[..3] + [office.skua, office.auk]
    paid = office.make_run(leaving_out: all_but_di)
    wait(1m)
    since = checkpoint()
    expect office.us.correct(office.tern, 48_000) fails e
      and e.message.contains("Ask payroll to cancel")

    _ = office.make_run()
    office.pat.send(Server.pay_runs.mark_paid(paid))
    expect office.us.correct(office.tern, 48_000) fails e and e.message.contains("has been paid")
    expect lines_of(office.run(paid)) == ["Di USD 7650.00"]
      and office.us.awards(office.tern) == a_tenth
    expect office.us.hal.send(Server.deal_page.get(office.tern)).correction is none
    expect mailed(since).is_empty()
  })
}

test "a correction that leaves a run's awards as they are goes through" with scenarios {
  play(() => {
    office = Office()
    office.pat.send(Server.pay_runs.mark_paid(office.make_run(leaving_out: [office.ids[2]])))
    before = office.run(1)

    // The extra cent is in Di's slice, and goes to Cy.
    office.us.correct(office.tern, 36_000.01)
    expect office.run(1) == before and own_payment(office.us.ann, office.tern) is :paid(_)
    expect lines_of(office.waiting()) == ["Cy EUR 2000.10", "Cy USD 8400.01"]
  })
}

test "a canceled run keeps its amounts through corrections, and the next has the new ones"
    with scenarios {
  play(() => {
    office = Office()
    pools: List<Pool> = [48_000, 360_000]
    for pool in pools {
      office.pat.send(Server.pay_runs.cancel(office.make_run(), "Wrong pool"))
      office.us.correct(office.tern, pool)
    }

    _ = office.make_run()
    kill()
    start([])
    expect lines_of(office.run(1)) == all_seven and lines_of(office.run(2)).has("Di USD 10200.00")
    expect office.pat.send(Server.pay_runs.list()).map(listed => listed.totals[1].cents)
      == [369_000_00, 57_000_00, 45_000_00]
    expect office.pat.get("/runs/3/lines.csv").body.contains(`"di@example.com","USD","76500.00"`)
  })
}

test "an award that's corrected to 0 stops waiting, and waits again once it's above 0"
    with scenarios {
  play(() => {
    office = Office()
    id = office.us.open_deal(40_000)
    give(office.us.bo, id, [1, 99, 0])
    for member in [copy office.us.cy, copy office.us.di] { give(member, id, [0, 100, 0]) }
    office.us.close(id)
    only_ann = Choice { deal_ids: Set.of([id]), person_ids: Set.of(office.ids[..1]) }
    seen = office.pat.send(Server.waiting.preview(only_ann))
    office.pat.send(Server.pay_runs.cancel(office.pat.send(confirming(seen)), "Wrong pool"))

    office.us.correct(id, 1)
    expect own_payment(office.us.ann, id) is :nothing_to_pay
    expect lines_of(office.run(1)) == ["Ann USD 100.00"]
    expect office.pat.send(confirming(seen)) fails e and e.message.contains("has been corrected")
    office.us.correct(id, 400)
    expect lines_of(office.pat.send(Server.waiting.preview(only_ann)).shown) == ["Ann USD 1.00"]
  })
}

test "a correction spoils just the previews whose amounts it changes" with scenarios {
  play(() => {
    office = Office()
    (everything, the_others) = (office.preview(), office.preview(leaving_out: [office.tern]))
    office.us.correct(office.tern, 48_000)
    expect office.pat.send(confirming(everything)) fails e
      and e.message.contains("has been corrected")
    expect office.pat.send(confirming(the_others)) == 1 and office.run(1) == the_others.shown
    expect totals_of(office.waiting()) == ["USD 48000.00"]
  })
}

test "when a correction races a run of its deal, just one goes through" with scenarios {
  play(() => {
    office = Office()
    calls_at_once = [
      office.us.hal.new_call(correcting(office.us.hal, office.tern, 48_000)),
      office.pat.new_call(confirming(office.preview())),
    ]

    race(calls_at_once, worked => {
      expect worked[0] != worked[1]
      if worked[0] {
        expect totals_of(office.waiting()) == ["EUR 6000.30", "USD 57000.00"]
      } else {
        expect lines_of(office.run(1)) == all_seven and office.us.awards(office.tern) == a_tenth
      }
    })
  })
}
