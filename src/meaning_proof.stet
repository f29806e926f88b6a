// Why a plan that is right for a list of bids is right for the sailing. None of this runs.
part of meaning

// Any list that has just the undecided ones of a sailing's offers has all of its bids.
proof fn has_all_bids(bids: [Bid], rows: [OfferRow], db: State, sailing_id: Str, sailing: Sailing) {
  require db.sailings.row(sailing_id) == sailing
  require are_offers_on(rows, db, sailing_id), offer.are_undecided_bids(bids, rows, sailing)
  claim are_all_bids_on(bids, db, sailing_id)
}

// A plan that's right for the sailing's bids, in whatever order, is right for the sailing.
pub proof fn plan_is_right(
  proposed: Plan,
  bids: List<Bid>,
  rows: [OfferRow],
  db: State,
  sailing_id: Str,
  sailing: Sailing,
) {
  require are_offers_on(rows, db, sailing_id), offer.are_undecided_bids(bids, rows, sailing)
  require bids.size <= Size.max_items()
  require if left_on(db, sailing_id, sailing) is some(left) {
    Int.min_value() <= left <= Int.max_value()
  }

  require proposed.is_right_for(bids, remaining_on(sailing), left_on(db, sailing_id, sailing))
  claim if db.sailings.row(sailing_id) == sailing { is_plan_on(proposed, db, sailing_id) }

  if db.sailings.row(sailing_id) == sailing {
    // The bids are just the undecided offers, so no set of those is left out.
    has_all_bids(bids, rows, db, sailing_id, sailing)
    budget = left_on(db, sailing_id, sailing)
    is_right_in_any_order(proposed, bids, db, sailing_id, remaining_on(sailing), budget)
  }
}

proof fn is_right_in_any_order(
  proposed: Plan,
  bids: List<Bid>,
  db: State,
  sailing_id: Str,
  need: Int,
  budget: Int?,
) {
  require are_all_bids_on(bids, db, sailing_id), proposed.is_right_for(bids, need, budget)
  claim is_plan_for(proposed, db, sailing_id, need, budget)

  match proposed {
    :covered(proposal) => is_cheapest_in_any_order(proposal.held, bids, db, sailing_id, need)
    :partial(obstacle, part) => {
      match obstacle {
        :short(_) => all_bids_free_the_most(bids, db, sailing_id)
        :over_limit(overrun) =>
          is_cheapest_in_any_order(overrun.enough.held, bids, db, sailing_id, need)
      }

      frees_the_most_in_any_order(plan.trucks_of(part), bids, db, sailing_id, budget)
    }
  }
}

proof fn frees_the_most_in_any_order(
  held: [Bid],
  bids: [Bid],
  db: State,
  sailing_id: Str,
  budget: Int?,
) {
  require are_all_bids_on(bids, db, sailing_id), cheapest.frees_the_most(held, bids, budget)
  claim frees_the_most_on(held, db, sailing_id, budget)

  cheapest.has_each_of(held, bids)
  has_none_twice(held, bids)
  prove every other: List<Bid> {
    if is_set_on(other, db, sailing_id) and fits(cost(other), budget) { is_no_worse(held, other) }
  } by {
    can_be_put_in_order(other, bids)
  }
}

proof fn is_cheapest_in_any_order(held: [Bid], bids: [Bid], db: State, sailing_id: Str, need: Int) {
  require are_all_bids_on(bids, db, sailing_id), cheapest.is_cheapest(held, bids, need)
  claim is_cheapest_on(held, db, sailing_id, need)

  cheapest.has_each_of(held, bids)
  has_none_twice(held, bids)
  prove every other: List<Bid> {
    if is_set_on(other, db, sailing_id) and freed(other) >= need { cost(held) <= cost(other) }
  } by {
    can_be_put_in_order(other, bids)
  }
}

proof fn all_bids_free_the_most(bids: List<Bid>, db: State, sailing_id: Str) {
  require are_all_bids_on(bids, db, sailing_id)
  claim is_most_on_offer(freed(bids), db, sailing_id)

  prove every set: List<Bid> {
    if is_set_on(set, db, sailing_id) { freed(set) <= freed(bids) }
  } by {
    can_be_put_in_order(set, bids)
  }
}

proof fn has_none_twice(set: [Bid], bids: [Bid]) {
  require bids.all_distinct(bid => bid.id)
  claim if cheapest.is_some_of(set, bids) { set.all_distinct(bid => bid.id) }
  decreases bids.size

  if bids.is_empty() or set.is_empty() { return }
  (other_bids, others) = (bids[..bids.size - 1], set[..set.size - 1])
  has_none_twice(set, other_bids)
  has_none_twice(others, other_bids)
  cheapest.has_each_of(others, other_bids)
}

// The bids that are in `set`, in their own order.
spec fn in_order(set: [Bid], bids: [Bid]) -> [Bid] {
  claim result.size <= set.size
  decreases bids.size

  last = bids.last() else return []
  at = set.find(last) else return in_order(set, bids[..bids.size - 1])
  in_order(set.without(at), bids[..bids.size - 1]) + [last]
}

proof fn can_be_put_in_order(set: [Bid], bids: [Bid]) {
  require set.all_distinct(bid => bid.id), every bid in set { bids.has(bid) }

  spec ordered = in_order(set, bids)
  claim cheapest.is_some_of(ordered, bids)
  claim freed(ordered) == freed(set) and cost(ordered) == cost(set)
  claim freed(set) <= freed(bids)

  decreases bids.size

  last = bids.last() else return
  if set.find(last) is some(at) {
    can_be_put_in_order(set.without(at), bids[..bids.size - 1])
  } else {
    can_be_put_in_order(set, bids[..bids.size - 1])
  }
}

// Accepting a set adds just its cost to what's owed.
pub proof fn owes_more(set: [Bid], db: State, earlier: Sailing, later: Sailing) {
  require every bid in set { is_saved_bid(bid, db) }
  require accepted_ids(later) == accepted_ids(earlier) + set.map(bid => bid.id)
  claim owed_on(db, later) == owed_on(db, earlier) + cost(set)
}

// If a truck was free, and its new offer has replaced what it should, that offer is its only one.
pub proof fn new_offer_is_alone(
  before: State,
  after: State,
  id: Text,
  dispatcher_id: Str,
  sailing_id: Str,
  trip: Trip,
  truck: Str,
  now: Moment,
) {
  require identical(after.sailings, before.sailings),
    saved_offer(after, id)?.sailing_id == sailing_id
  require every other: Text {
    not offers_truck(before, other, sailing_id, truck)
      and not offers_truck_elsewhere(before, other, sailing_id, trip, truck, now)
  }

  require every other: Text {
    other == id
      or after.offers.row(other) is none
      or (identical(after.offers.row(other), before.offers.row(other))
        and not is_replaced(before, other, dispatcher_id, trip, truck, now))
  }

  require every other: Text { not holds_truck(before, other, trip, truck) }
  require before.sailings.row(sailing_id) is some(sailing) and not is_in_a_set_of(sailing, id)
  claim is_alone(after, id, dispatcher_id, sailing_id, trip, truck, now)
}
