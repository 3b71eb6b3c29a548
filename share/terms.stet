// What a team head enters for a deal. A form shows the message that follows each `where`.
import time

pub const min_team_size = 3
pub const max_team_size = 50

pub type Money = Decimal(2)

pub type Pool = Money where 1 <= it <= 1_000_000_000, "Enter a pool from 1 to 1,000,000,000."

// Each of these has a hundred cents to its unit.
pub table Currency | code: Str {
  usd              | "USD"
  eur              | "EUR"
  gbp              | "GBP"
  chf              | "CHF"
  aed              | "AED"
  sgd              | "SGD"
  hkd              | "HKD"
  cny              | "CNY"
}

pub table Discipline | label: Str {
  sales              | "Sales"
  legal              | "Legal"
  technical          | "Technical"
  credit             | "Credit"
}

pub type Label = Text
  where not it.is_blank() and it.char_count() <= 80, "Fill this in, in up to 80 characters."

// One person's place on a deal's team.
pub data Seat { key person_id: Text, discipline: Discipline }

pub type Team = List<Seat> where is_team(it), "Name 3 to 50 people, each of them once."

pub fn is_team(seats: [Seat]) -> Bool {
  min_team_size <= seats.size <= max_team_size
    and seats.all(seat => seats.count(other => other.person_id == seat.person_id) == 1)
}

pub data Terms {
  lessee: Label,
  aircraft: Label,
  signed_on: time.Date,
  pool: Pool,
  currency: Currency = :usd,
  due_on: time.Date,
  team: Team,
}

pub fn Terms.names(self, person_id: Str) -> Bool { @team.any(seat => seat.person_id == person_id) }

// The ids of the people whom this member divides their points among.
pub fn Terms.others(self, person_id: Str) -> List<Text> {
  @team.filter(seat => seat.person_id != person_id).map(seat => copy seat.person_id)
}
