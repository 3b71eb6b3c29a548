// What a member sends: a hundred points divided among the others, and why.

pub const all_points = 100

pub type Points = Int where 0 <= it <= all_points, "Enter a whole number from 0 to 100."

pub data Gift { key person_id: Text, points: Points }

pub type Gifts = List<Gift>
  where it.sum(gift => gift.points) == all_points, "Your points have to add up to 100."

pub type Reason = Text
  where not it.is_blank() and it.char_count() <= 500, "Give a reason, in up to 500 characters."

pub data Answer { gifts: Gifts, reason: Reason }

pub fn Answer.points_for(self, person_id: Str) -> Points { @written_for(person_id) else 0 }

// Returns none for someone whom the answer doesn't name.
pub fn Answer.written_for(self, person_id: Str) -> Points? {
  @gifts.first_where(gift => gift.person_id == person_id)?.points
}

// Whether this divides its points among just these people. It no longer does if the team has
// changed since it was sent.
pub fn Answer.divides_among(self, others: [Text]) -> Bool {
  @gifts.size == others.size and others.all(id => @gifts.any(gift => gift.person_id == id))
}

// An answer that was written for another team is carried over. It's only outdated, which counts as
// missing, on a deal that closed before answers carried over.
pub type AnswerStatus = missing | outdated | carried_over | sent

// Whether the author's slice follows their answer.
pub fn AnswerStatus.counts(self) -> Bool { self is :carried_over | :sent }
