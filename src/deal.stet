// What's saved of a deal, and how it counts its answers.
import server/members
import ../share/answer { Answer, AnswerStatus }
import ../share/division { Row }
import ../share/role { Role }
import ../share/terms { Pool, Terms }
import ./grid
import ./roles

// When a closed deal's pool was last corrected, and what it was at the closing.
pub data Correction { at: Moment, closing_pool: Pool }

// A head reads everyone's points, so they can't also share in the pool.
pub data Deal {
  head_id: Text,
  terms: Terms,
  closed_at: Moment? = none,

  // Closing sets this. A deal that closed without it treated each answer for another team as
  // missing, and still has to show the points that it paid.
  closed_with_carry_over: Bool = false,

  correction: Correction? = none,
} where not terms.names(head_id) and (correction is none or closed_at is not none)

pub fn Deal.carries_over(self) -> Bool { @closed_at is none or @closed_with_carry_over }

pub fn Deal.status_of(self, author_id: Str, saved: Answer?) -> AnswerStatus {
  sent = saved else return :missing
  if sent.divides_among(@terms.others(author_id)) { return :sent }
  if @carries_over() { :carried_over } else { :outdated }
}

// The points that the head is shown, and that the awards follow.
pub fn Deal.rows_as_paid(self, answers: [Answer?]) -> List<Row> {
  require answers.size == @terms.team.size
  claim result.size == answers.size and division.is_grid(result)

  // They're the rows that closing pays, but a deal from before answers carried over counts just
  // those that were for its team.
  claim every member, row in result {
    others = @terms.others(@terms.team[member].person_id)
    if @closed_at is none
        or @closed_with_carry_over
        or answers[member]?.divides_among(others) == true {
      identical(row, grid.rows(@terms, answers)[member])
    } else {
      row is none
    }
  }

  rows = grid.rows(@terms, answers)
  if @carries_over() { return rows }
  List.filled_by(rows.size, member => {
    status = @status_of(@terms.team[member].person_id, answers[member])
    if status.counts() { copy rows[member] } else { none }
  })
}

// Returns each member's award, in cents, as this deal counts its answers.
pub fn Deal.awards_for(self, answers: [Answer?]) -> List<Int> {
  require answers.size == @terms.team.size
  claim result == grid.awards(@terms, @counted(answers))

  rows = @rows_as_paid(answers)
  prove identical(rows, grid.rows(@terms, @counted(answers)))
  division.awards(@terms.pool.units, rows)
}

// A deal that closed before answers carried over counts just those that were for its team.
pub spec fn Deal.counted(self, answers: [Answer?]) -> [Answer?] {
  require answers.size == @terms.team.size
  claim result.size == answers.size

  if @closed_at is none or @closed_with_carry_over { return answers }
  range_list(0, answers.size).map(member => {
    others = @terms.others(@terms.team[member].person_id)
    if answers[member]?.divides_among(others) == true { answers[member] } else { none }
  })
}

// Whether the round is open, but has nobody who can close it.
pub fn Deal.is_stranded(self, accounts: members.Members) -> Bool {
  // The rules call this too, so only this claim would notice if it gave an admin a working head's
  // deal.
  claim if accounts.get(@head_id) is some(found)
      and not found.disabled
      and found.role >= Role.head.rank()
      and found.role != Role.payroll.rank() {
    not result
  }

  // Nor is a round ever left with nobody who can either close it or delete it.
  claim if @closed_at is none and accounts.get(@head_id) is some(found) and not result {
    not found.disabled and found.role >= Role.head.rank() and found.role != Role.payroll.rank()
  }

  head = accounts.get(@head_id) else return false
  @closed_at is none and (head.disabled or not roles.may_head(head.role))
}
