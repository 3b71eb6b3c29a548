// The lemmas behind grid.stet's claims.
part of grid

// An answer that names all the others, and has no more gifts than that, has no room for a stranger
// or a repeat.
proof fn dividing_among_the_others(sent: Answer, deal: Terms, giver: Size) {
  require giver < deal.team.size

  spec giver_id = deal.team[giver].person_id
  spec others = deal.others(giver_id)
  claim sent.divides_among(others) == is_for_team(sent, deal, giver_id)

  prove deal.team.all_distinct(seat => seat.person_id)
  prove others.all_distinct(id => id)
  spec named = sent.gifts.map(gift => gift.person_id)
  if sent.divides_among(others) {
    pigeonhole(others, id => id, named)
  } else if is_for_team(sent, deal, giver_id) {
    pigeonhole(others, id => id, named)
    pigeonhole(sent.gifts, gift => gift.person_id, others)
  }
}

// Each gift lands in exactly one column.
proof fn no_point_is_lost(gifts: [Gift], team: [Seat]) {
  require every gift in gifts { team.count(seat => seat.person_id == gift.person_id) == 1 }
  claim team.sum(seat => points_to(gifts, seat.person_id)) == gifts.sum(gift => gift.points)

  prove every gift in gifts {
    team.sum(seat => part_for(gift, seat.person_id)) == gift.points
  }

  sum_by_rows_or_columns(
    team,
    gifts,
    (seat, gift) => part_for(gift, seat.person_id),
    seat => points_to(gifts, seat.person_id),
    gift => gift.points,
  )
}
