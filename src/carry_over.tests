// What becomes of an answer when the team changes. Each scene starts from `answered_deal`.
import server/scenarios
import ../share/terms { seats_for }
import ./crew { Crew, give }
import ./main { play }
import ./pair_history
import ./people { invited }

// Ed is fifth in this crew's `ids`. Returns it with a deal that he isn't on.
fn usual_deal() -> (Crew, Text) {
  var us = Crew()
  id = us.answered_deal()
  us.ids.push(invited("Ed").1)
  (us, id)
}

type Person = ann | bo | cy | di | ed

fn set_team(us: Crew, id: Str, team: [Person]) {
  us.change(id, it => {
    it.team = seats_for(team.map(person => copy us.ids[Int(person)]))
  })
}

fn awards_at_closing(us: Crew, id: Str) -> List<Int> {
  us.close(id)
  us.review(id).awards else panic("the round has closed")
}

fn pairs_across_deals(us: Crew) -> List<Text> {
  us.hal.send(Server.pair_history.list()).map(pair => pair.names.sorted().join(" and "))
}

test "someone who is added gets an even share of each earlier answer" with scenarios {
  play(() => {
    (us, id) = usual_deal()
    set_team(us, id, Person.all)
    expect awards_at_closing(us, id) == [7_920_00, 7_650_00, 6_840_00, 6_390_00, 7_200_00]
    expect us.review(id).pairs.size == 1 and pairs_across_deals(us) == ["Ann and Bo"]
  })
}

test "updating an answer that was carried over doesn't change its author's award" with scenarios {
  play(() => {
    (us, id) = usual_deal()
    set_team(us, id, Person.all)
    give(us.ann, id, [0, 0, 0, 100])
    expect awards_at_closing(us, id) == [7_920_00, 4_950_00, 5_220_00, 5_310_00, 12_600_00]
    expect us.review(id).pairs.is_empty() and pairs_across_deals(us).is_empty()
  })
}

test "the points of someone who is removed go to the rest, in proportion" with scenarios {
  play(() => {
    (us, id) = usual_deal()
    set_team(us, id, [:ann, :cy, :di])
    expect awards_at_closing(us, id) == [7_600_00, 13_200_00, 15_200_00]
  })
}

test "an answer whose points all went to someone who has been replaced is even" with scenarios {
  play(() => {
    (us, id) = usual_deal()
    give(us.cy, id, [0, 0, 100])
    set_team(us, id, [:ann, :bo, :cy, :ed])
    expect awards_at_closing(us, id) == [10_200_00, 9_750_00, 7_050_00, 9_000_00]
  })
}

test "four edits that end with the same team change nothing" with scenarios {
  play(() => {
    (us, id) = usual_deal()
    before = us.review(id)
    set_team(us, id, [:ann, :cy, :di])
    set_team(us, id, [:ann, :cy, :di, :ed])
    set_team(us, id, Person.all)
    set_team(us, id, [:ann, :bo, :cy, :di])
    expect us.review(id) == before
    expect awards_at_closing(us, id) == [10_200_00, 9_750_00, 8_400_00, 7_650_00]
  })
}
