// Plays generated pay runs and corrections on the real server and on a plain model of NOTES.md, and
// compares what everyone is shown. The model calls none of the code that it checks.
import server/scenarios { kill, start }
import ../share/payment { Award, Payment }
import ../share/terms { Currency, day, Money }
import ./helpers/crew { correcting, own_part }
import ./helpers/office { confirming, lines_of, Office, today }
import ./main { play }
import ./pay_runs
import ./statement { Statement }
import ./waiting { Preview }

type Person = ann | bo | cy | di | ed
type Lease = tern | skua | auk

data Due { lease: Lease, person: Person, cents: Int }

// Ed's 0 from Skua isn't one.
const all_due: List<Due> = [
  Due { lease: :tern, person: :ann, cents: 10_200_00 },
  Due { lease: :tern, person: :bo, cents: 9_750_00 },
  Due { lease: :tern, person: :cy, cents: 8_400_00 },
  Due { lease: :tern, person: :di, cents: 7_650_00 },
  Due { lease: :skua, person: :ann, cents: 3_750_00 },
  Due { lease: :skua, person: :bo, cents: 5_250_00 },
  Due { lease: :auk, person: :ann, cents: 2_000_10 },
  Due { lease: :auk, person: :cy, cents: 2_000_10 },
  Due { lease: :auk, person: :ed, cents: 2_000_10 },
]

table Timing | date: Str {
  past       | "2026-12-31"
  current    | today
  future     | "9999-12-31"
}

// What Tern's pool may be corrected to, and the awards of Ann, Bo, Cy and Di that it then gives.
table TernPool | cents: Int | awards: List<Int> {
  as_closed    | 36_000_00  | [10_200_00, 9_750_00, 8_400_00, 7_650_00]
  cent_more    | 36_000_01  | [10_200_00, 9_750_00, 8_400_01, 7_650_00]
  third_more   | 48_000_00  | [13_600_00, 13_000_00, 11_200_00, 10_200_00]
}

fn Due.under(self, pool: TernPool) -> Due {
  if @lease is :tern { Due { ..self, cents: pool.awards[Int(@person)] } } else { self }
}

type Number = Int where 1 <= it <= 3

// A preview leaves out a deal and a person, or neither. `confirm` sends the latest one again.
type Step =
  | preview(Lease?, Person?)
  | confirm(Timing)
  | make_run(Lease?, Person?, Timing)
  | pay(Number)
  | cancel(Number)
  | correct(TernPool)
  | restart

type Steps = List<Step> where it.size <= 10

type Stage = prepared | paid | canceled
type ModelRun { awards: List<Due>, timing: Timing, stage: Stage = :prepared }

type Model {
  tern_pool: TernPool = :as_closed,
  waiting: List<Due> = all_due,
  runs: List<ModelRun> = [],
  previewed: (List<Due>, Preview)? = none,
}

fn Model.payment(self, due: Due) -> Payment {
  if @waiting.has(due) { return :waiting }
  last = @runs.last_where(it => it.awards.has(due)) else panic("it was lost")
  if last.stage is :paid {
    :paid(day(last.timing.date))
  } else {
    :to_be_paid(day(last.timing.date))
  }
}

fn expected_lines(awards: [Due]) -> List<Text> {
  var lines = List<Text>()
  for person in Person.all {
    for code in ["eur", "usd"] {
      theirs = awards.filter(due => due.person == person and (due.lease is :auk) == (code == "eur"))
      if theirs.is_empty() { continue }
      lines.push("{person.name} {code} {Money.units(theirs.sum(due => due.cents))}")
    }
  }

  lines
}

fn agrees(shown: Statement, awards: [Due]) -> Bool {
  lines_of(shown).map(line => line.lower_ascii()) == expected_lines(awards)
}

fn deal_id_of(office: Office, lease: Lease) -> Text {
  [office.tern, office.skua, office.auk][Int(lease)]
}

fn take_step(edit model: Model, office: Office, step: Step) {
  match step {
    :preview(lease, person) => {
      chosen = model.waiting.filter(due => due.lease != lease and due.person != person)
      left_out = [
        lease.map(it => deal_id_of(office, it)) else "",
        person.map(it => copy office.ids[Int(it)]) else "",
      ]
      seen = office.preview(left_out) catch _ {
        expect chosen.is_empty()
        return
      }

      expect not chosen.is_empty() and agrees(seen.shown, chosen)
      model.previewed = (chosen, seen)
    }
    :confirm(timing) => if copy model.previewed is some((chosen, seen)) {
      reply = office.quin.post_call(confirming(seen, timing.date))
      expect (reply.status() == 200) == chosen.all(due => model.waiting.has(due))
      if reply.status() != 200 { return }
      model.waiting.retain(due => not chosen.has(due))
      model.runs.push(ModelRun { awards: chosen, timing })
      expect reply.body == "{model.runs.size}"
    }
    :make_run(lease, person, timing) => {
      take_step(edit model, office, :preview(lease, person))
      take_step(edit model, office, :confirm(timing))
    }
    :pay(number) => {
      may_pay = model.runs.get(number - 1) is some(found)
        and found.stage is :prepared
        and found.timing is not :future
      expect (office.pat.post_call(Server.pay_runs.mark_paid(number)).status() == 200) == may_pay
      if may_pay { model.runs[number - 1].stage = :paid }
    }
    :cancel(number) => {
      may_cancel = model.runs.get(number - 1)?.stage == :prepared
      reply = office.pat.post_call(Server.pay_runs.cancel(number, "Wrong month"))
      expect (reply.status() == 200) == may_cancel
      if not may_cancel { return }
      model.runs[number - 1].stage = :canceled
      model.waiting.extend(model.runs[number - 1].awards)
    }
    :correct(pool) => {
      held = model.runs.filter(it => it.stage is not :canceled).flat_map(it => copy it.awards)
      may_correct = pool != model.tern_pool and held.all(due => due.under(pool) == due)
      reply =
        office.us.hal.post_call(correcting(office.us.hal, office.tern, Money.units(pool.cents)))
      expect (reply.status() == 200) == may_correct
      if not may_correct { return }
      model.tern_pool = pool
      model.waiting = model.waiting.map(due => due.under(pool))
    }
    :restart => {
      kill()
      start([])
    }
  }
}

fn expect_all_agree(model: Model, office: Office) {
  var counted = office.waiting().lines
  expect agrees(office.waiting(), model.waiting)
  expect office.pat.send(Server.pay_runs.list()).size == model.runs.size
  for i, expected in model.runs {
    found = office.pat.send(Server.pay_runs.get(i + 1))
    expect agrees(found.shown, expected.awards)
    if found.heading.progress is not :canceled(_, _) { counted.extend(found.shown.lines) }
  }

  // This goes by just what the server says.
  in_usd = model.tern_pool.cents + 9_000_00
  for (currency, pools) in [(Currency.usd, in_usd), (Currency.eur, 6_000_30)] {
    expect counted.filter(line => line.currency == currency).sum(line => line.cents) == pools
  }

  members = office.us.team() + [office.ed]
  for due in all_due {
    current = due.under(model.tern_pool)
    expect own_part(members[Int(due.person)], deal_id_of(office, due.lease)).award
      == Award { cents: current.cents, payment: model.payment(current) }
  }
}

test "every award is waiting or in one run, as a plain model says" (steps: Steps) with scenarios {
  set_time_limit(2m)
  play(() => {
    office = Office()
    var model = Model {}
    for step in steps {
      take_step(edit model, office, step)
      expect_all_agree(model, office)
    }
  })
}
