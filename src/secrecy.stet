// A proof that a deal's screen gives nothing away about someone else's answer. Nothing calls this.
import server/backend { User }
import server/private_rows { Private }
import ../share/answer { Answer }
import ./deal_page
import ./state { State }

// Whatever someone else sends or withdraws, anyone but that deal's head gets the same reply.
pub fn answer_stays_secret(
  edit db: State,
  user: User,
  asked_id: Text,
  deal_id: Text,
  author_id: Text,
  replacement: Answer?,
) -> ProofOnly<Bool> fails nothing {
  claim result

  if user.id == author_id or db.deals.get(deal_id)?.head_id == user.id { return proof_only(true) }
  before = outcome(() => deal_page.get(user, db, asked_id))
  match replacement {
    some(sent) => db.answers.put((deal_id, author_id), Private(author_id, sent))
    none => db.answers.remove((deal_id, author_id))
  }

  after = outcome(() => deal_page.get(user, db, asked_id))
  proof_only(identical(before, after))
}

type Outcome<T, E> = replied(T) | refused(E)

fn outcome<T, E>(ask: fn() -> T fails E) -> Outcome<T, E> {
  :replied(ask() catch refusal { return :refused(refusal) })
}
