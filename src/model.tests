// Plays generated rounds on the real server and on a plain model of the brief and NOTES.md, and
// compares what everyone is shown. The model calls none of the code that it checks.
import calls { Seen }
import server/scenarios { kill, start, TestClient }
import ../share/answer { AnswerStatus }
import ../share/payment { Award }
import ../share/terms { Money, seats_for }
import ./deal_page
import ./deals
import ./helpers/crew { Crew, give, own_part }
import ./main { play }
import ./pair_history
import ./points

type Person = ann | bo | cy | di

// With so few, a team is often changed back.
table Lineup  | people: List<Person> {
  everyone    | [:ann, :bo, :cy, :di]
  shuffled    | [:cy, :ann, :di, :bo]
  without_ann | [:di, :bo, :cy]
  without_di  | [:ann, :bo, :cy]
}

type Favor = first_only | last_only | first_most | last_most

table amounts(favor: Favor, has_three_others: Bool) -> List<Int> {
  :first_only | true  => [100, 0, 0]
  :first_only | false => [100, 0]
  :last_only  | true  => [0, 0, 100]
  :last_only  | false => [0, 100]
  :first_most | true  => [50, 49, 1]
  :first_most | false => [75, 25]
  :last_most  | true  => [0, 50, 50]
  :last_most  | false => [26, 74]
}

type Step = send(Person, Favor) | all_send(Favor) | withdraw(Person) | change_team(Lineup) | restart
type Steps = List<Step> where it.size <= 10

// In cents. Every share of it is a whole number of cents, so the model needn't round. That takes
// factors of 51 and 99, which are what's left of 50, 49 and 1 when someone is removed.
const first_pool = 1_200_00 * 51 * 99

// `sent` has what each giver last gave to each of the others, even if the team has changed since.
type Model {
  team: List<Person>,
  pool: Int = first_pool,
  sent: Map<Person, Map<Person, Int>> = Map(),
}

fn Model.others(self, giver: Person) -> List<Person> { @team.filter(person => person != giver) }

fn Model.status(self, giver: Person) -> AnswerStatus {
  given = @sent.get(giver) else return :missing
  if Set.of(given.keys()) == Set.of(@others(giver)) { :sent } else { :carried_over }
}

// What the giver's slice pays the receiver, in cents.
fn Model.gift(self, giver: Person, receiver: Person) -> Int {
  if giver == receiver { return 0 }
  given = copy @sent.get(giver) else Map()
  written = given.get(receiver) else return @even_share()
  named = @others(giver).filter(person => given.has(person))
  rest = @slice() - @even_share() * (@others(giver).size - named.size)
  total = named.sum(person => given[person])
  if total == 0 { rest / named.size } else { rest * written / total }
}

fn Model.slice(self) -> Int { @pool / @team.size }
fn Model.even_share(self) -> Int { @slice() / (@team.size - 1) }

fn Model.award(self, receiver: Person) -> Int { @team.sum(giver => @gift(giver, receiver)) }

fn Model.gave_much(self, giver: Person, receiver: Person) -> Bool {
  2 * @gift(giver, receiver) >= 3 * @even_share()
}

// Each is written as "ann bo", and they're in the alphabet's order.
fn Model.pairs(self) -> List<Text> {
  var found = List<Text>()
  for one in @team {
    for other in @team {
      if one.name < other.name and @gave_much(one, other) and @gave_much(other, one) {
        found.push("{one.name} {other.name}")
      }
    }
  }

  found.sorted()
}

fn client(us: Crew, person: Person) -> TestClient { us.team()[Int(person)] }

fn take_step(edit model: Model, us: Crew, id: Str, step: Step) {
  match step {
    :send(giver, favor) => if model.team.has(giver) {
      others = model.others(giver)
      given = amounts(favor, others.size == 3)
      give(client(us, giver), id, given)
      model.sent[giver] = Map()
      for i, receiver in others { model.sent[giver][receiver] = given[i] }
    }
    :all_send(favor) => for giver in Person.all {
      take_step(edit model, us, id, :send(giver, favor))
    }
    :withdraw(giver) => if model.team.has(giver) {
      member = client(us, giver)
      member.send(Server.points.withdraw(id, Seen.of(own_part(member, id).sheet)))
      _ = model.sent.swap_remove(giver)
    }
    :change_team(lineup) => {
      us.change(id, it => {
        it.team = seats_for(lineup.people.map(person => copy us.ids[Int(person)]))
      })

      model.team = lineup.people
    }
    :restart => {
      kill()
      start([])
    }
  }
}

fn expect_members_agree(model: Model, us: Crew, id: Str, is_closed: Bool) {
  for person in Person.all {
    member = client(us, person)
    standings = member.send(Server.deals.list()).map(deal => deal.standing)
    if not model.team.has(person) {
      expect standings.is_empty()
      expect member.send(Server.deal_page.get(id)) fails e and e.kind is :not_found
      continue
    }

    part = own_part(member, id)
    expect part.status == model.status(person)
    if is_closed {
      cents = model.award(person)
      award = Award { cents, payment: if cents == 0 { :nothing_to_pay } else { :waiting } }
      expect part.award == award and standings == [:awarded(award)]
    } else {
      expect part.award is none and standings == [:asked(model.status(person))]
    }
  }
}

fn expect_head_agrees(model: Model, us: Crew, id: Str) {
  shown = us.review(id)
  for row, giver in model.team {
    expect shown.responses[row].status == model.status(giver)
    expect (shown.responses[row].weights is none) == (model.status(giver) is :missing)
    weights = shown.responses[row].weights else continue
    for column, receiver in model.team {
      expect weights[column] * model.slice() == model.gift(giver, receiver) * weights.sum()
    }
  }

  history = us.hal.send(Server.pair_history.list())
  expect history.map(pair => pair.names.sorted().join(" ").lower_ascii()).sorted() == model.pairs()
}

fn expect_sheet_agrees(model: Model, us: Crew, id: Str) {
  lines = us.hal.get("/deals/{id}/awards.csv").body
    .lower_ascii()
    .replace("\"", "")
    .lines()
    .map(line => Text(line))
  expect lines.size == 1 + model.team.size
  for place, person in model.team {
    expect lines[1 + place].contains(",{person.name},{person.name}@example.com,")
    payment = if model.award(person) == 0 { "nothing to pay" } else { "waiting" }
    expect lines[1 + place].ends_with(",{model.award(person) / 100}.00,{payment}")
  }
}

fn expect_closed_deal_agrees(model: Model, us: Crew, id: Str) {
  expect_members_agree(model, us, id, is_closed: true)
  expect_head_agrees(model, us, id)
  expect_sheet_agrees(model, us, id)
}

test "everyone is shown what a plain model says, through any round" (steps: Steps) with scenarios {
  set_time_limit(2m)
  play(() => {
    us = Crew()
    id = us.open_deal(Money.units(first_pool))
    var model = Model { team: Lineup.everyone.people }
    for step in steps {
      take_step(edit model, us, id, step)
      expect_members_agree(model, us, id, is_closed: false)
      expect_head_agrees(model, us, id)
    }

    us.close(id)
    expect_closed_deal_agrees(model, us, id)
    model.pool = 7 * first_pool
    us.correct(id, Money.units(model.pool))
    expect_closed_deal_agrees(model, us, id)
  })
}
