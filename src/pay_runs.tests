import tasks
import server/scenarios
import ../share/terms { day }
import ./main { play }
import ./office { all_seven, confirming, lines_of, Office, own_payment, today, totals_of }
import ./run { Places }

test "a run of everything has a line for each person and currency, and leaves nothing waiting"
    with scenarios {
  play(() => {
    firm = Office()
    seen = firm.preview()
    expect firm.waiting() == seen.shown and firm.pat.send(confirming(seen)) == 1
    expect firm.run(1) == seen.shown and lines_of(firm.run(1)) == all_seven
    expect totals_of(firm.run(1)) == ["EUR 6000.30", "USD 45000.00"]
    expect firm.run(1).lines[1].sources.map(source => (copy source.lessee, source.cents))
      == [("Tern Air", 10_200_00), ("Skua Air", 3_750_00)]

    expect firm.waiting().lines.is_empty()
    expect firm.preview() fails e and e.message == "A run needs at least one waiting award."
    expect firm.pat.send(confirming(seen)) fails e and e.message.contains("Another run has taken")
    expect firm.pat.send(Server.pay_runs.list()).size == 1
  })
}

test "the awards of a deal or a person that's left out stay waiting" with scenarios {
  play(() => {
    firm = Office()
    expect firm.make_run(leaving_out: [firm.auk, firm.ids[3]]) == 1
    expect lines_of(firm.run(1)) == ["Ann USD 13950.00", "Bo USD 15000.00", "Cy USD 8400.00"]
    expect own_payment(firm.us.di, firm.tern) is :waiting and firm.make_run() == 2
    expect lines_of(firm.run(2))
      == ["Ann EUR 2000.10", "Cy EUR 2000.10", "Di USD 7650.00", "Ed EUR 2000.10"]
    expect firm.pat.send(Server.pay_runs.list()).map(listed => listed.heading.number) == [2, 1]
  })
}

test "confirming saves just what was previewed, or nothing if another run has taken any"
    with scenarios {
  play(() => {
    firm = Office()
    everything = firm.preview()
    expect firm.quin.send(confirming(firm.preview(leaving_out: [firm.skua, firm.auk]))) == 1
    expect firm.pat.send(confirming(everything)) fails e and e.kind is :invalid
    expect firm.pat.send(Server.pay_runs.list()).size == 1
    expect totals_of(firm.waiting()) == ["EUR 6000.30", "USD 9000.00"]

    the_rest = firm.preview()
    fourth = firm.us.open_deal(1_200)
    firm.us.close(fourth)
    expect firm.pat.send(confirming(the_rest)) == 2
    expect totals_of(firm.run(2)) == ["EUR 6000.30", "USD 9000.00"]
    expect totals_of(firm.waiting()) == ["USD 1200.00"]
    expect firm.us.team().all(member => own_payment(member, fourth) is :waiting)
  })
}

test "a run can't be empty, or take an award of 0, of nobody or of an open round" with scenarios {
  play(() => {
    firm = Office()
    made_up: List<(Text, Places)> = [
      (firm.skua, [0, 2]),
      (firm.skua, [0, 3]),
      (firm.us.answered_deal(), [0]),
      ("none", [0]),
    ]
    for (id, places) in made_up {
      var picks = firm.preview(leaving_out: [firm.skua]).picks
      picks[id] = places
      expect firm.pat.send(Server.pay_runs.confirm(day(today), picks)) fails e
        and e.kind == (if id == firm.skua { :invalid } else { :not_found })
    }

    expect firm.pat.send(Server.pay_runs.confirm(day(today), Map())) fails e and e.kind is :invalid
    expect firm.pat.send(Server.pay_runs.list()).is_empty()
      and lines_of(firm.waiting()) == all_seven
  })
}

test "when two runs race for one award, just one is made, and no number is skipped" with scenarios {
  play(() => {
    firm = Office()
    calls_at_once = [
      firm.pat.new_call(confirming(firm.preview(leaving_out: [firm.auk, firm.skua]))),
      firm.quin.new_call(confirming(firm.preview(leaving_out: [firm.auk] + firm.ids[1..]))),
      firm.quin.new_call(confirming(firm.preview(leaving_out: [firm.tern, firm.skua]))),
    ]

    simulate(only: [], () => {
      worked = tasks.map_index(3, i => calls_at_once[i].send().status() == 200)
      expect worked[0] != worked[1] and worked[2]
      expect firm.pat.send(Server.pay_runs.list()).map(listed => listed.heading.number) == [2, 1]
    })
  })
}

test "a run is made once, even if the server crashes or its disk fails" with scenarios {
  play(() => {
    firm = Office()
    (same_call, call) = (firm.pat.with_header("idempotency-key", "run"), confirming(firm.preview()))
    _ = simulate(() => same_call.post_call(call))
    expect same_call.send(call) == 1 and firm.pat.send(Server.pay_runs.list()).size == 1
    expect lines_of(firm.run(1)) == all_seven
  })
}
