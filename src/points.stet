// A member's own points.
import calls { Edit, Seen }
import unicode
import server/backend { User }
import server/private_rows { Private }
import ../share/answer { Answer, Gift, Gifts, Reason }
import ./access
import ./deal { Deal }
import ./state { State }

// What the form holds. It has a line for each of the others on the team as it is now, and unlike
// an Answer it may be unfinished.
pub data Sheet { gifts: List<Gift>, reason: Text }

pub fn sheet_for(saved: Answer?, others: [Text]) -> Sheet {
  gifts = others.map(id => Gift { person_id: id, points: saved?.points_for(id) else 0 })
  Sheet { gifts, reason: saved?.reason else "" }
}

fn own_sheet(db: State, user: User, deal_id: Str, deal: Deal) -> Sheet {
  sheet_for(access.answer(db, user, deal_id, user.id), deal.terms.others(user.id))
}

spec fn is_valid(sheet: Sheet, others: [Text]) -> Bool {
  reason = unicode.trim(sheet.reason)
  sheet.gifts.sum(gift => gift.points) == 100
    and sheet.gifts.size == others.size
    and every id in others {
      any gift in sheet.gifts { gift.person_id == id }
    }
    and not reason.is_blank()
    and reason.char_count() <= 500
}

// So no trace of the answer is left anywhere that others can read.
spec fn changes_only_answer(before: State, after: State, deal_id: Text, author_id: Text) -> Bool {
  identical(after, State { ..before, answers: after.answers })
    and after.answers.differs_only_at(before.answers, (deal_id, author_id))
}

export mutation send(user: User, edit db: State, deal_id: Text, change: Edit<Sheet>) -> Sheet {
  claim if succeeds { access.is_asked(old db, user, deal_id) }
  claim changes_only_answer(old db, db, deal_id, user.id)

  // From a screen that's up to date, just the valid answers are accepted, and saved as typed.
  claim if access.is_asked(old db, user, deal_id)
      and (old db).deals.row(deal_id) is some(asked)
      and own_sheet(old db, user, deal_id, asked) returns shown
      and change.over(shown) returns typed {
    succeeds == is_valid(typed, asked.terms.others(user.id))
      and if succeeds {
        db.saved_answer(deal_id, user.id) is some(saved)
          and saved.gifts == typed.gifts
          and saved.reason == unicode.trim(typed.reason)
      }
  }

  deal = access.deal_to_answer(db, user, deal_id)
  others = deal.terms.others(user.id)
  sent = finished(change.over(own_sheet(db, user, deal_id, deal)))
  if not sent.divides_among(others) {
    fail calls.invalid("Divide your points among the others on this deal, and nobody else.")
  }

  db.answers.put((deal_id, user.id), Private(user.id, sent))
  sheet_for(sent, others)
}

fn finished(sheet: Sheet) -> Answer {
  claim if succeeds {
    result.gifts == sheet.gifts and result.reason == unicode.trim(sheet.reason)
  }

  total = sheet.gifts.sum(gift => gift.points)
  gifts = Gifts.of(sheet.gifts)
    else fail calls.invalid("Your points add up to {total}. They have to add up to 100.")
  reason = Reason.of(unicode.trim(sheet.reason))
    else fail calls.invalid("Give a reason, in up to 500 characters.", field: "reason")
  Answer { gifts, reason }
}

// Takes the user's answer back, so that it counts as missing.
export mutation withdraw(user: User, edit db: State, deal_id: Text, seen: Seen<Sheet>) {
  claim if succeeds {
    access.is_asked(old db, user, deal_id) and db.saved_answer(deal_id, user.id) is none
  }

  claim changes_only_answer(old db, db, deal_id, user.id)

  deal = access.deal_to_answer(db, user, deal_id)
  seen.check_unchanged(own_sheet(db, user, deal_id, deal))
  db.answers.remove((deal_id, user.id))
}
