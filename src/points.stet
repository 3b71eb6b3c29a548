// A member's own points.
import calls { Edit, Seen }
import unicode
import server/backend { User }
import server/private_rows { Private }
import ../share/answer { Answer, Gift, Gifts, Reason }
import ./access
import ./state { Deal, State }

// What the form holds. It has a line for each of the others on the team as it is now, and unlike
// an Answer it may be unfinished.
pub data Sheet { gifts: List<Gift>, reason: Text }

pub fn sheet_for(saved: Answer?, others: [Text]) -> Sheet {
  gifts = others.map(id => Gift { person_id: id, points: saved?.points_for(id) else 0 })
  Sheet { gifts, reason: saved?.reason else "" }
}

fn own_sheet(db: State, user: User, deal_id: Str, deal: Deal) -> Sheet {
  sheet_for(access.answer(db, user, deal_id, user.id), deal.terms.others(user.id))
}

export mutation send(user: User, edit db: State, deal_id: Text, change: Edit<Sheet>) -> Sheet {
  deal = access.deal_to_answer(db, user, deal_id)
  others = deal.terms.others(user.id)
  sent = finished(change.over(own_sheet(db, user, deal_id, deal)))
  if not sent.divides_among(others) {
    fail calls.invalid("Divide your points among the others on this deal, and nobody else.")
  }

  db.answers.put((deal_id, user.id), Private(user.id, sent))
  sheet_for(sent, others)
}

fn finished(sheet: Sheet) -> Answer {
  total = sheet.gifts.sum(gift => gift.points)
  gifts = Gifts.of(sheet.gifts)
    else fail calls.invalid("Your points add up to {total}. They have to add up to 100.")
  reason = Reason.of(unicode.trim(sheet.reason))
    else fail calls.invalid("Give a reason, in up to 500 characters.", field: "reason")
  Answer { gifts, reason }
}

// Takes the user's answer back, so that it counts as missing.
export mutation withdraw(user: User, edit db: State, deal_id: Text, seen: Seen<Sheet>) {
  deal = access.deal_to_answer(db, user, deal_id)
  seen.check_unchanged(own_sheet(db, user, deal_id, deal))
  db.answers.remove((deal_id, user.id))
}
