// Works out each award's payment from the saved runs. It takes a Reader, which only access.stet can
// make.
import server/private_rows { Private, Reader }
import ../share/payment { Award, Payment }
import ./run { Places, Run }
import ./state { State }

// What one run takes from a deal, and the payment that those awards then have.
pub type Holding { number: Int, places: Places, payment: Payment }

// The runs that take from this deal, and aren't canceled.
pub fn holdings(db: State, deal_id: Text, reader: Reader) -> List<Holding> {
  db.picks.all().under(deal_id).to_list().filter_map(((key, places)) => {
    stored = db.runs.get(key.1) else panic("a run is never deleted")
    saved = opened(stored, reader)
    payment: Payment = match saved.status {
      :prepared => :to_be_paid(saved.pay_date)
      :paid(_) => :paid(saved.pay_date)
      :canceled(_, _) => return none
    }

    some(Holding { number: key.1, places: opened(places, reader), payment })
  })
}

pub fn award_at(held: [Holding], place: Size, cents: Int) -> Award {
  if cents <= 0 { return Award { cents, payment: :nothing_to_pay } }
  holder = held.first_where(holding => holding.places.has(place))
  Award { cents, payment: holder?.payment else :waiting }
}

pub fn opened<T>(stored: Private<T>, reader: Reader) -> read T {
  from stored

  stored.read(reader) else panic("payroll owns every row about a run")
}
