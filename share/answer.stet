// What a member sends: a hundred points divided among the others, and why.

pub const all_points = 100

pub type Points = Int where 0 <= it <= all_points, "Enter a whole number from 0 to 100."

pub data Gift { key person_id: Text, points: Points }

pub type Gifts = List<Gift>
  where it.sum(gift => gift.points) == all_points, "Your points have to add up to 100."

pub type Reason = Text
  where not it.is_blank() and it.char_count() <= 500, "Give a reason, in up to 500 characters."

pub data Answer { gifts: Gifts, reason: Reason }

pub fn Answer.points_for(self, person_id: Str) -> Points {
  @gifts.first_where(gift => gift.person_id == person_id)?.points else 0
}

// Whether this divides its points among just these people. It no longer does if the team has
// changed since it was sent.
pub fn Answer.divides_among(self, others: [Text]) -> Bool {
  @gifts.size == others.size and others.all(id => @gifts.any(gift => gift.person_id == id))
}

// An outdated answer was written for a team that has since changed, and counts as a missing one.
pub type AnswerStatus = missing | outdated | sent

pub fn status_of(saved: Answer?, others: [Text]) -> AnswerStatus {
  match saved {
    none => :missing
    some(sent) => if sent.divides_among(others) { :sent } else { :outdated }
  }
}
