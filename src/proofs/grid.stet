// The lemmas behind grid.stet's claims.
part of grid

// An answer that names all the others, and has no more gifts than that, has no room for a stranger
// or a repeat.
proof fn dividing_among_the_others(sent: Answer, deal: Terms, giver: Size) {
  require giver < deal.team.size

  spec giver_id = deal.team[giver].person_id
  spec others = deal.others(giver_id)
  claim sent.divides_among(others) == is_for_team(sent, deal, giver_id)

  prove deal.team.all_distinct(seat => seat.person_id)
  prove others.all_distinct(id => id)
  spec named = sent.gifts.map(gift => gift.person_id)
  if sent.divides_among(others) {
    pigeonhole(others, id => id, named)
  } else if is_for_team(sent, deal, giver_id) {
    pigeonhole(others, id => id, named)
    pigeonhole(sent.gifts, gift => gift.person_id, others)
  }
}

// Each gift lands in exactly one column.
proof fn no_point_is_lost(gifts: [Gift], team: [Seat]) {
  require every gift in gifts { team.count(seat => seat.person_id == gift.person_id) == 1 }
  claim team.sum(seat => points_to(gifts, seat.person_id)) == gifts.sum(gift => gift.points)

  prove every gift in gifts {
    team.sum(seat => part_for(gift, seat.person_id)) == gift.points
  }

  sum_by_rows_or_columns(
    team,
    gifts,
    (seat, gift) => part_for(gift, seat.person_id),
    seat => points_to(gifts, seat.person_id),
    gift => gift.points,
  )
}

// What `carry_over` looks up for each place is what the claims mean by named and by points.
proof fn written_is_as_named(written: [Points?], sent: Answer, deal: Terms, giver: Size) {
  require giver < deal.team.size, written.size == deal.team.size

  spec giver_id = deal.team[giver].person_id

  require every place, seat in deal.team {
    written[place]
      == (if seat.person_id == giver_id { none } else { sent.written_for(seat.person_id) })
  }

  claim every place, seat in deal.team {
    (written[place] is not none) == is_named(sent.gifts, giver_id, seat)
      and (place == giver) == (seat.person_id == giver_id)
  }

  claim written.count(points => points is not none)
    == deal.team.count(seat => is_named(sent.gifts, giver_id, seat))
  claim if sent.gifts.all_distinct(gift => gift.person_id) {
    every place, seat in deal.team {
      (written[place] else 0) == named_points(sent.gifts, giver_id, seat)
    }
  }

  claim if sent.gifts.all_distinct(gift => gift.person_id) {
    written.sum(points => Int(points else 0))
      == deal.team.sum(seat => named_points(sent.gifts, giver_id, seat))
  }
}

// The named have their scaled points, and everyone else has the even weight.
proof fn weights_add_up(written: [Points?], scale: Int, even_weight: Int) {
  require 0 <= scale <= max_team_size, even_weight >= 0
  claim written.sum(points => weight_of(points, scale, even_weight))
    == scale * written.sum(points => Int(points else 0))
      + even_weight * (written.size - written.count(points => points is not none))

  if written.size > 0 { weights_add_up(written[1..], scale, even_weight) }
}

// With the count of the named as the scale, and their total as the even weight, the shares are
// right.
proof fn scaled_points_give_the_shares(
  weights: [Size],
  gifts: [Gift],
  team: [Seat],
  giver_id: Str,
  scale: Int,
  even_weight: Int,
) {
  spec names_each_once = gifts.all_distinct(gift => gift.person_id)

  require weights.size == team.size, even_weight > 0, weights.sum() == (team.size - 1) * even_weight
  require scale == team.count(seat => is_named(gifts, giver_id, seat))
  require if names_each_once {
    even_weight == team.sum(seat => named_points(gifts, giver_id, seat))
  }

  require every place, seat in team {
    if names_each_once and seat.person_id != giver_id {
      weights[place]
        == (if is_named(gifts, giver_id, seat) {
          points_to(gifts, seat.person_id) * scale
        } else {
          even_weight
        })
    }
  }

  claim if names_each_once { has_shares_of(weights, gifts, team, giver_id) }
  claim if names_each_once { keeps_proportions(weights, gifts, team, giver_id) }
}
