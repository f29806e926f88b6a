// Why a walk of an index finds the same rows in both States. None of this runs.
part of sealed_prices

proof fn own_offers_agree(
  a: [OfferRow],
  b: [OfferRow],
  one: State,
  other: State,
  user_id: Str,
  sailing_id: Str,
) {
  require differ_in_rivals(one, other, user_id)
  require meaning.are_own_offers_on(a, one, user_id, sailing_id), meaning.is_in_id_order(a)
  require meaning.are_own_offers_on(b, other, user_id, sailing_id), meaning.is_in_id_order(b)
  claim a == b

  same_members_sorted(a, b, (x, y) => x.id < y.id)
}

proof fn histories_agree(a: [OfferRow], b: [OfferRow], one: State, other: State, user_id: Str) {
  require differ_in_rivals(one, other, user_id)
  require meaning.are_own_offers(a, one, user_id), meaning.is_in_id_order(a)
  require meaning.are_own_offers(b, other, user_id), meaning.is_in_id_order(b)
  claim a == b

  same_members_sorted(a, b, (x, y) => x.id < y.id)
}

proof fn own_trucks_agree(user: User, one: State, other: State, trip: Trip) {
  require differ_in_rivals(one, other, user.id)
  claim waiting.own_trucks(user, one, trip) == waiting.own_trucks(user, other, trip)

  holds = waiting.holds_on(one, trip)
  prove every hold in holds {
    waiting.own_truck(user, one, hold) == waiting.own_truck(user, other, hold)
  }

  prove holds.filter_map(hold => waiting.own_truck(user, one, hold))
    == holds.filter_map(hold => waiting.own_truck(user, other, hold))
}

proof fn trucks_agree(
  one: State,
  other: State,
  changed_id: Text,
  sailing_id: Str,
  trip: Trip,
  truck: Str,
  now: Moment,
) {
  require differ_in_terms(one, other, changed_id)
  claim every id: Text {
    meaning.offers_truck(one, id, sailing_id, truck)
      == meaning.offers_truck(other, id, sailing_id, truck)
  }

  claim every id: Text {
    meaning.holds_truck(one, id, trip, truck) == meaning.holds_truck(other, id, trip, truck)
  }

  claim every id: Text {
    meaning.offers_truck_elsewhere(one, id, sailing_id, trip, truck, now)
      == meaning.offers_truck_elsewhere(other, id, sailing_id, trip, truck, now)
  }
}

proof fn offers_of_truck_agree(
  one: State,
  other: State,
  changed_id: Text,
  sailing_id: Str,
  truck: Str,
) {
  require differ_in_terms(one, other, changed_id)
  claim trucks.offers_of_truck(one, sailing_id, truck)
    == trucks.offers_of_truck(other, sailing_id, truck)

  a = trucks.offers_of_truck(one, sailing_id, truck)
  b = trucks.offers_of_truck(other, sailing_id, truck)
  prove every id: Text { a.has(id) == b.has(id) }
  same_members_sorted(a, b, (x, y) => x < y)
}
