import server/scenarios { anonymous, checkpoint, kill, start, wait }
import ../share/terms { day, terms_for }
import ./helpers/accounts { invited, signed_in }
import ./helpers/crew { close }
import ./helpers/crowd { Crowd }
import ./helpers/inbox { mailed }
import ./helpers/office { all_seven, confirming, lines_of, Office, own_payment, today, totals_of }
import ./helpers/races { race }
import ./main { play }
import ./people
import ./rounds
import ./run { Places }
import ./waiting { Choice }

test "a run of everything has a line for each person and currency, and leaves nothing waiting"
    with scenarios {
  play(() => {
    office = Office()
    seen = office.preview()
    expect office.waiting() == seen.shown and office.pat.send(confirming(seen)) == 1
    expect office.run(1) == seen.shown and lines_of(office.run(1)) == all_seven
    expect totals_of(office.run(1)) == ["EUR 6000.30", "USD 45000.00"]
    expect office.run(1).lines[1].sources.map(source => (copy source.lessee, source.cents))
      == [("Tern Air", 10_200_00), ("Skua Air", 3_750_00)]

    expect office.waiting().lines.is_empty()
    expect office.preview() fails e and e.message == "A run needs at least one waiting award."
    expect office.pat.send(confirming(seen)) fails e and e.message.contains("Another run has taken")
    expect office.pat.send(Server.pay_runs.list()).size == 1
  })
}

test "the awards of a deal or a person that's left out stay waiting" with scenarios {
  play(() => {
    office = Office()
    expect office.make_run(leaving_out: [office.auk, office.ids[3]]) == 1
    expect lines_of(office.run(1)) == ["Ann USD 13950.00", "Bo USD 15000.00", "Cy USD 8400.00"]
    expect own_payment(office.us.di, office.tern) is :waiting and office.make_run() == 2
    expect lines_of(office.run(2))
      == ["Ann EUR 2000.10", "Cy EUR 2000.10", "Di USD 7650.00", "Ed EUR 2000.10"]
    expect office.pat.send(Server.pay_runs.list()).map(listed => listed.heading.number) == [2, 1]
  })
}

test "confirming saves just what was previewed, or nothing if another run has taken any"
    with scenarios {
  play(() => {
    office = Office()
    everything = office.preview()
    expect office.quin.send(confirming(office.preview(leaving_out: [office.skua, office.auk]))) == 1
    expect office.pat.send(confirming(everything)) fails e and e.kind is :invalid
    expect office.pat.send(Server.pay_runs.list()).size == 1
    expect totals_of(office.waiting()) == ["EUR 6000.30", "USD 9000.00"]

    the_rest = office.preview()
    fourth = office.us.open_deal(1_200)
    office.us.close(fourth)
    expect office.pat.send(confirming(the_rest)) == 2
    expect totals_of(office.run(2)) == ["EUR 6000.30", "USD 9000.00"]
    expect totals_of(office.waiting()) == ["USD 1200.00"]
    expect office.us.team().all(member => own_payment(member, fourth) is :waiting)
  })
}

test "a run can't be empty, or take an award of 0, of nobody or of an open round" with scenarios {
  play(() => {
    office = Office()
    made_up: List<(Text, Places, List<Int>)> = [
      (office.skua, [0, 2], [3_750_00, 0]),
      (office.skua, [0, 3], [3_750_00, 0]),
      (office.us.answered_deal(), [0], [10_200_00]),
      ("none", [0], [0]),
    ]
    for (id, places, cents) in made_up {
      var seen = office.preview(leaving_out: [office.skua])
      seen.picks[id] = places
      seen.amounts[id] = cents
      expect office.pat.send(confirming(seen)) fails e
        and e.kind == (if id == office.skua { :invalid } else { :not_found })
    }

    expect office.pat.send(Server.pay_runs.confirm(day(today), Map(), Map())) fails e
      and e.kind is :invalid
    expect office.pat.send(Server.pay_runs.list()).is_empty()
      and lines_of(office.waiting()) == all_seven
  })
}

test "a run isn't made at amounts that its awards don't have" with scenarios {
  play(() => {
    office = Office()
    var seen = office.preview()
    expect seen.amounts[office.skua] == [3_750_00, 5_250_00]
    others: List<List<Int>> = [[3_750_01, 5_249_99], [5_250_00, 3_750_00], [3_750_00], []]
    for cents in others {
      seen.amounts[office.skua] = cents
      expect office.pat.send(confirming(seen)) fails e and e.message.contains("Preview it again")
    }

    seen.amounts = Map()
    expect office.pat.send(confirming(seen)) fails e and e.kind is :invalid
    expect office.pat.send(Server.pay_runs.list()).is_empty()
  })
}

test "when two runs race for one award, just one is made, and no number is skipped" with scenarios {
  play(() => {
    office = Office()
    calls_at_once = [
      office.pat.new_call(confirming(office.preview(leaving_out: [office.auk, office.skua]))),
      office.quin.new_call(confirming(office.preview(leaving_out: [office.auk] + office.ids[1..]))),
      office.quin.new_call(confirming(office.preview(leaving_out: [office.tern, office.skua]))),
    ]

    race(calls_at_once, worked => {
      expect worked[0] != worked[1] and worked[2]
      expect office.pat.send(Server.pay_runs.list()).map(listed => listed.heading.number) == [2, 1]
    })
  })
}

test "a run is made once, even if the server crashes or its disk fails" with scenarios {
  play(() => {
    office = Office()
    (same_call, call) =
      (office.pat.with_header("idempotency-key", "run"), confirming(office.preview()))
    _ = simulate(() => same_call.post_call(call))
    expect same_call.send(call) == 1 and office.pat.send(Server.pay_runs.list()).size == 1
    expect lines_of(office.run(1)) == all_seven
  })
}

// ## Paying, canceling and downloading

test "a run's spreadsheet has its lines, and no totals" with scenarios {
  play(() => {
    office = Office()
    expect office.pat.get("/runs/1/lines.csv").status() == 404
    _ = office.make_run(pay_date: "2027-03-31")
    sheet = office.quin.get("/runs/1/lines.csv")
    expect sheet.header("content-disposition").contains("pay-run-1.csv")
    expect sheet.body.lines() == [
      "Run,Pay date,Name,Email,Currency,Amount",
      `"1","2027-03-31","Ann","ann@example.com","EUR","2000.10"`,
      `"1","2027-03-31","Ann","ann@example.com","USD","13950.00"`,
      `"1","2027-03-31","Bo","bo@example.com","USD","15000.00"`,
      `"1","2027-03-31","Cy","cy@example.com","EUR","2000.10"`,
      `"1","2027-03-31","Cy","cy@example.com","USD","8400.00"`,
      `"1","2027-03-31","Di","di@example.com","USD","7650.00"`,
      `"1","2027-03-31","Ed","ed@example.com","EUR","2000.10"`,
    ]
  })
}

test "canceling returns a run's awards to waiting, paying is final, and neither is mailed"
    with scenarios {
  play(() => {
    office = Office()
    wait(1m)
    since = checkpoint()
    _ = office.make_run()
    for reason in ["", " \u{a0}\n", "é".repeat(501)] {
      expect office.quin.send(Server.pay_runs.cancel(1, reason)) fails e and e.kind is :invalid
    }

    office.quin.send(Server.pay_runs.cancel(1, " Wrong month "))
    expect own_payment(office.us.ann, office.tern) is :waiting
      and lines_of(office.run(1)) == all_seven
    expect office.pat.send(Server.pay_runs.get(1)).heading.progress is :canceled(by, "Wrong month")
      and by.name == "Quin"
    expect office.pat.get("/runs/1/lines.csv").status() == 404
    for call in [Server.pay_runs.mark_paid(1), Server.pay_runs.cancel(1, "Again")] {
      expect office.pat.send(call) fails e and e.message.contains("already been canceled")
    }

    expect office.make_run() == 2 and lines_of(office.run(2)) == all_seven
    office.pat.send(Server.pay_runs.mark_paid(2))
    for call in [Server.pay_runs.mark_paid(2), Server.pay_runs.cancel(2, "Too late")] {
      expect office.quin.send(call) fails e and e.message.contains("already been paid")
    }

    expect own_payment(office.us.ann, office.tern) == :paid(day(today))
    expect office.pat.get("/runs/2/lines.csv").status() == 200 and mailed(since).is_empty()
  })
}

test "a reason may have 500 characters, and a canceled run doesn't spoil a preview" with scenarios {
  play(() => {
    office = Office()
    earlier = office.preview()
    office.pat.send(Server.pay_runs.cancel(office.make_run(), "é".repeat(500)))
    expect office.pat.send(confirming(earlier)) == 2
  })
}

// A scene starts just after 09:00 UTC, and the next day first begins at 10:00 UTC.
test "a run can be marked paid once its pay date has come in some time zone" with scenarios {
  play(() => {
    office = Office()
    paying = Server.pay_runs.mark_paid(office.make_run(pay_date: "2027-03-02"))
    wait(58m)
    expect office.pat.send(paying) fails e and e.message.contains("still to come")
    wait(2m)
    office.pat.send(paying)
  })
}

test "when paying a run races canceling it, just one goes through" with scenarios {
  play(() => {
    office = Office()
    calls_at_once = [
      office.pat.new_call(Server.pay_runs.mark_paid(office.make_run())),
      office.quin.new_call(Server.pay_runs.cancel(1, "Wrong month")),
    ]

    race(calls_at_once, worked => {
      expect worked[0] != worked[1] and office.waiting().lines.is_empty() == worked[0]
    })
  })
}

test "a deal that was paid by hand is recorded by a run with a past date, which lasts"
    with scenarios {
  play(() => {
    office = Office()
    expect office.waiting().lines.sum(line => line.sources.size) == 9
    expect own_payment(office.ed, office.skua) is :nothing_to_pay
    number = office.make_run(leaving_out: [office.skua, office.auk], pay_date: "2026-12-31")
    office.pat.send(Server.pay_runs.mark_paid(number))
    kill()
    start([])
    expect own_payment(office.us.di, office.tern) == :paid(day("2026-12-31"))
    lessees =
      office.waiting().lines.flat_map(line => line.sources.map(source => copy source.lessee))
    expect Set.of(lessees) == Set.of(["Skua Air", "Auk Air"])
  })
}

test "only payroll sees or changes runs, and a run still names its maker once they've left"
    with scenarios {
  play(() => {
    (office, admin) = (Office(), signed_in("admin"))
    _ = office.make_run(leaving_out: [office.auk])
    the_rest = confirming(office.preview())
    admin.send(Server.people.set_role(office.pat_id, :member))
    for other in [office.us.ann, office.us.hal, admin, office.pat] {
      statuses = [
        other.post_call(Server.waiting.list()).status(),
        other.post_call(Server.waiting.preview(Choice { deal_ids: Set(), person_ids: Set() }))
          .status(),
        other.post_call(Server.pay_runs.list()).status(),
        other.post_call(Server.pay_runs.get(1)).status(),
        other.post_call(Server.pay_runs.get(2)).status(),
        other.post_call(the_rest).status(),
        other.post_call(Server.pay_runs.mark_paid(1)).status(),
        other.post_call(Server.pay_runs.cancel(1, "Mine")).status(),
      ]

      expect statuses.all(status => status == 403)
        and other.get("/runs/1/lines.csv").status() == 404
    }

    expect anonymous().get("/runs/1/lines.csv").status() == 401
    expect office.quin.send(Server.pay_runs.get(1)).heading.made.name == "Pat"
  })
}

test "one run takes 10,000 awards, and can be downloaded, canceled and made again" with scenarios {
  set_time_limit(5m)
  play(() => {
    Crowd { hal, ids, .. } = Crowd()
    (pat, _) = invited("Pat", :payroll)
    deal_ids = List.filled_by(200, _ => hal.send(Server.rounds.open(terms_for(ids, 24_500))))
    for id in deal_ids { close(hal, id) }

    everything = Choice { deal_ids: Set.of(deal_ids), person_ids: Set.of(ids) }
    for number in 1..=2 {
      expect pat.send(confirming(pat.send(Server.waiting.preview(everything)))) == number
      shown = pat.send(Server.pay_runs.get(number)).shown
      expect shown.lines.size == 50 and totals_of(shown) == ["USD 4900000.00"]
      expect shown.lines.all(line => line.cents == 98_000_00 and line.sources.size == 200)
      expect pat.send(Server.waiting.list()).lines.is_empty()
      sheet = pat.get("/runs/{number}/lines.csv").body
      expect sheet.lines().count(line => line.ends_with(`"USD","98000.00"`)) == 50
      pat.send(Server.pay_runs.cancel(number, "Wrong month"))
    }
  })
}
