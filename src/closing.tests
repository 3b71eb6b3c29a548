import tasks
import server/scenarios { kill, start, wait }
import ./account { signed_in }
import ./crew { Crew, give, giving, own_part }
import ./main { play }
import ./people { invited }
import ./points

test "there are no awards until the round closes, and then they last" with scenarios {
  play(() => {
    us = Crew()
    id = us.answered_deal()
    expect own_part(us.ann, id).award is none and us.review(id).awards is none

    us.close(id)
    kill()
    start([])
    expect us.own_awards(id) == [10_200_00, 9_750_00, 8_400_00, 7_650_00]
    expect us.review(id).awards == us.own_awards(id)
  })
}

test "whatever a member answers, their own award is the same to the cent" with scenarios {
  play(() => {
    us = Crew()
    choices: List<List<Int>> = [[], [100, 0, 0], [0, 0, 100], [33, 33, 34]]
    for amounts in choices {
      id = us.open_deal(1_000.03)
      give(us.ann, id, [17, 41, 42])
      if not amounts.is_empty() { give(us.bo, id, amounts) }
      us.close(id)

      // That's 17% of 250.00 from Ann, and the second third of 250.01 from each of Cy and Di.
      expect own_part(us.bo, id).award == 42_50 + 83_34 + 83_34
      expect us.own_awards(id).sum() == 1_000_03
    }
  })
}

test "only its head can close a round" with scenarios {
  play(() => {
    us = Crew()
    call = us.closing(us.open_deal())
    expect us.ann.send(call) fails e and e.kind is :forbidden
    expect invited("Ida", :head).0.send(call) fails e and e.kind is :not_found
    expect signed_in("admin").send(call) fails e and e.kind is :not_found
  })
}

test "a closed round takes no more answers, and isn't closed twice" with scenarios {
  play(() => {
    us = Crew()
    id = us.answered_deal()
    us.close(id)
    withdrawal = Server.points.withdraw(id, Seen.of(own_part(us.ann, id).sheet))
    expect us.ann.send(withdrawal) fails e and e.message.contains("has closed")
    expect give(us.di, id, [100, 0, 0]) fails e and e.message.contains("has closed")
    expect us.close(id) fails e and e.message.contains("has closed")
  })
}

test "an answer after the due date counts, as long as the round is open" with scenarios {
  play(() => {
    us = Crew()
    id = us.open_deal(1_200)
    wait(240h)
    give(us.di, id, [100, 0, 0])
    us.close(id)
    expect us.own_awards(id) == [500_00, 200_00, 200_00, 300_00]
  })
}

test "a round isn't closed on an answer that the head hasn't seen" with scenarios {
  play(() => {
    us = Crew()
    id = us.answered_deal()
    behind = us.closing(id)
    give(us.ann, id, [100, 0, 0])
    expect us.hal.send(behind) fails e and e.code == "changed_elsewhere"
  })
}

test "when an answer races the closing, exactly one of them goes through" with scenarios {
  play(() => {
    us = Crew()
    id = us.open_deal()
    calls_at_once = [
      us.hal.new_call(us.closing(id)),
      us.di.new_call(giving(us.di, id, [100, 0, 0], "Ann led.")),
    ]

    simulate(only: [], () => {
      worked = tasks.map_index(2, i => calls_at_once[i].send().status() == 200)
      expect worked[0] != worked[1]
      mine = own_part(us.di, id)
      expect (mine.award is not none) == worked[0] and (mine.status is :sent) == worked[1]
    })
  })
}

test "a round is closed once, even if the server crashes or its disk fails" with scenarios {
  play(() => {
    us = Crew()
    id = us.answered_deal()
    (same_call, call) = (us.hal.with_header("idempotency-key", "closing"), us.closing(id))
    _ = simulate(() => same_call.post_call(call))
    same_call.send(call)
    expect us.own_awards(id) == [10_200_00, 9_750_00, 8_400_00, 7_650_00]
  })
}
