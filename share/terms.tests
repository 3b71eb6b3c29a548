pub fn day(text: Str) -> time.Date { time.Date.parse(text) else panic("that isn't a date") }

// The first is in sales, the second in legal, and so on.
pub fn seats_for(ids: [Text]) -> List<Seat> {
  List.filled_by(ids.size, i => Seat { person_id: ids[i], discipline: Discipline.all[i % 4] })
}

// A scene starts on 2027-03-01.
pub fn terms_for(ids: [Text], pool: Pool = 40_000) -> Terms {
  Terms {
    lessee: "Tern Air",
    aircraft: "2 × A321neo",
    signed_on: day("2027-02-26"),
    pool,
    due_on: day("2027-03-08"),
    team: seats_for(ids),
  }
}

test "a team has 3 to 50 people" {
  size = each(0, 2, 3, 50, 51)
  expect is_team(seats_for(List.filled_by(size, i => "{i}"))) == (size is 3 | 50)
}

test "nobody is on a team twice, even for another discipline" {
  expect not is_team(seats_for(["ann", "bo", "cy", "ann"]))
}
