// What's saved of a pay run. It has no amounts, since it picks from closed deals' awards. If those
// are corrected, `State.former_awards` keeps them for it.
import time
import ../share/answer { Reason }

// Who did something, and when.
pub data Stamp { user_id: Text, at: Moment }

pub type RunStatus = prepared | paid(Stamp) | canceled(Stamp, Reason)

pub data Run { pay_date: time.Date, made: Stamp, status: RunStatus = :prepared }

// The awards that a run takes from one deal, by their places in its team.
pub type Places = List<Size> where not it.is_empty() and every i in 1..it.size { it[i - 1] < it[i] }

// All that a run takes, by each deal's id.
pub type Picks = Map<Text, Places>

// Whether the pay date has come in any time zone.
pub fn Run.is_due(self, now: Moment) -> Bool { @pay_date <= time.date(now + 14h) }
