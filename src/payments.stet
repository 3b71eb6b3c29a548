// Works out each award's payment from the saved runs. It takes a Reader, which only access.stet can
// make.
import server/private_rows { Private, Reader }
import ../share/payment { Award, Payment }
import ./run { Places, Run }
import ./state { payroll_owner, PickRows, RunRows, State }

// What one run takes from a deal, and the payment that those awards then have.
pub type Holding { number: Int, places: Places, payment: Payment }

// The runs that take from this deal, and aren't canceled.
pub fn holdings(picks: PickRows, runs: RunRows, deal_id: Text, reader: Reader) -> List<Holding> {
  claim every holding in result {
    holding == holding_of(picks, runs, deal_id, holding.number, reader)
  }

  claim every number: Int {
    if picks.row((deal_id, number)) is not none {
      holding_of(picks, runs, deal_id, number, reader) returns _
        and if holding_of(picks, runs, deal_id, number, reader) is some(holding) {
          result.has(holding)
        }
    }
  }

  picks.keys_in(:under(deal_id)).filter_map(key => holding_of(picks, runs, deal_id, key.1, reader))
}

fn holding_of(
  picks: PickRows,
  runs: RunRows,
  deal_id: Text,
  number: Int,
  reader: Reader,
) -> Holding? {
  places = try picks.get((deal_id, number))
  stored = runs.get(number) else panic("a run is never deleted")
  saved = opened(stored, reader)
  payment: Payment = match saved.status {
    :prepared => :to_be_paid(saved.pay_date)
    :paid(_) => :paid(saved.pay_date)
    :canceled(_, _) => return none
  }

  Holding { number, places: opened(places, reader), payment }
}

pub fn award_at(held: [Holding], place: Size, cents: Int) -> Award {
  Award { cents, payment: if cents > 0 { payment_at(held, place) } else { :nothing_to_pay } }
}

fn payment_at(held: [Holding], place: Size) -> Payment {
  held.first_where(holding => holding.places.has(place))?.payment else :waiting
}

pub fn opened<T>(stored: Private<T>, reader: Reader) -> read T {
  from stored

  stored.read(reader) else panic("payroll owns every row about a run")
}

// The award at one place on a deal, whoever may read it. Only claims can call this.
pub spec fn saved_award(db: State, deal_id: Text, place: Size) -> Award? {
  cents = try db.saved_cents(deal_id, place)
  if cents <= 0 { return Award { cents, payment: :nothing_to_pay } }
  Award { cents, payment: saved_payment(db.picks, db.runs, deal_id, place) }
}

pub spec fn saved_payment(picks: PickRows, runs: RunRows, deal_id: Text, place: Size) -> Payment {
  opaque

  payment_at(holdings(picks, runs, deal_id, private_rows.read_as(payroll_owner)), place)
}

// An award above 0 is waiting just when no run holds it. Otherwise it has that run's pay date, and
// is paid just when the run is.
pub proof fn payment_follows_run(db: State, deal_id: Text, place: Size) {
  require holdings(db.picks, db.runs, deal_id, private_rows.read_as(payroll_owner)) returns _

  spec shown = saved_award(db, deal_id, place)?.payment
  claim (shown == :waiting) == db.is_waiting(deal_id, place)
  claim if db.pays_once() and (db.saved_cents(deal_id, place) else 0) > 0 {
    every number: Int {
      if db.holds(number, deal_id, place) and db.saved_run(number) is some(saved) {
        if saved.status is :prepared {
          shown == :to_be_paid(saved.pay_date)
        } else {
          shown == :paid(saved.pay_date)
        }
      }
    }
  }
}
