// The lemmas behind secrecy.stet's claims. Each says that a part of a reply is the same in two
// States that look alike.
part of secrecy

proof fn answers_agree(one: State, other: State, user: User, id: Text) {
  require look_alike(one, other, user)
  claim if one.deals.row(id) is some(deal)
      and access.all_answers(one, user, id, deal) returns first
      and access.all_answers(other, user, id, deal) returns second {
    identical(first, second)
  }
}

proof fn awards_agree(one: State, other: State, user: User, id: Text, deal: Deal) {
  require look_alike(one, other, user), one.has_deal(id, deal)
  claim if access.all_awards(one, user, id, deal) returns first
      and access.all_awards(other, user, id, deal) returns second {
    identical(first, second)
  }
}

proof fn reviews_agree(one: State, other: State, user: User, id: Text, deal: Deal) {
  require look_alike(one, other, user), one.has_deal(id, deal)
  claim if Review(one, user, id, deal) returns first
      and Review(other, user, id, deal) returns second {
    identical(first, second)
  }
}

proof fn listed_deals_agree(one: State, other: State, user: User, id: Text, deal: Deal) {
  require look_alike(one, other, user), one.has_deal(id, deal)
  claim if ListedDeal(one, user, id, deal) returns first
      and ListedDeal(other, user, id, deal) returns second {
    identical(first, second)
  }

  reviews_agree(one, other, user, id, deal)
}

proof fn headed_deals_agree(one: State, other: State, user: User, id: Text, deal: Deal) {
  require look_alike(one, other, user), one.has_deal(id, deal)
  claim if HeadedDeal(one, user, id, deal) returns first
      and HeadedDeal(other, user, id, deal) returns second {
    identical(first, second)
  }
}
