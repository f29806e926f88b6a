// What the claims mean by an offer, a set, what's owed and a truck that waits. None of this runs.
// It reads the saved rows with no index and no helper that the server finds them by, so that a slip
// in one of those can't change the claims too. It only shares `plate_key` and `Trip.overlaps`.
part meaning_proof

import server/private_rows
import ./bid { Bid }
import ./cheapest { cost, fits, freed, is_no_worse }
import ./offer { Offer, OfferRow, plate_key }
import ./plan { Obstacle, Plan, Shortfall }
import ./sailing { Sailing, Trip }
import ./state { State }
import ./truck_set { TruckSet }

// ## Saved offers

pub spec fn saved_offer(db: State, id: Str) -> Offer? {
  stored = try db.offers.row(id)
  stored.read(private_rows.read_as(stored.owner))
}

pub spec fn is_as_saved(row: OfferRow, db: State) -> Bool {
  saved_offer(db, row.id) == row.offer and db.offers.row(row.id)?.owner == row.dispatcher_id
}

pub spec fn is_saved_bid(bid: Bid, db: State) -> Bool {
  saved_offer(db, bid.id) is some(offer)
    and (bid.revision, bid.meters, bid.price)
      == (offer.revision, offer.terms.meters, offer.terms.price)
}

pub spec fn is_own_on(db: State, id: Str, dispatcher_id: Str, sailing_id: Str) -> Bool {
  db.offers.row(id)?.owner == dispatcher_id and saved_offer(db, id)?.sailing_id == sailing_id
}

// `rows` has each of the sailing's offers once, as it's saved, and nothing else.
pub spec fn are_offers_on(rows: [OfferRow], db: State, sailing_id: Str) -> Bool {
  rows.all_distinct(row => row.id)
    and every row in rows { is_as_saved(row, db) and row.offer.sailing_id == sailing_id }
    and every id: Text {
      if saved_offer(db, id)?.sailing_id == sailing_id { rows.any(row => row.id == id) }
    }
}

// `rows` has each of this dispatcher's offers on the sailing once, and nothing else.
pub spec fn are_own_offers_on(
  rows: [OfferRow],
  db: State,
  dispatcher_id: Str,
  sailing_id: Str,
) -> Bool {
  rows.all_distinct(row => row.id)
    and every row in rows {
      is_as_saved(row, db) and is_own_on(db, row.id, dispatcher_id, sailing_id)
    }
    and every id: Text {
      if is_own_on(db, id, dispatcher_id, sailing_id) { rows.any(row => row.id == id) }
    }
}

// The same, for their offers on all sailings.
pub spec fn are_own_offers(rows: [OfferRow], db: State, dispatcher_id: Str) -> Bool {
  every row in rows { is_as_saved(row, db) and row.dispatcher_id == dispatcher_id }
    and every id: Text {
      if db.offers.row(id)?.owner == dispatcher_id { rows.any(row => row.id == id) }
    }
}

pub spec fn is_in_id_order(rows: [OfferRow]) -> Bool { rows.strictly_sorted((a, b) => a.id < b.id) }

// ## What's been accepted

// Whether this offer is in one of the posting's part sets, or in the set that closed it.
pub spec fn is_in_a_set_of(posting: Sailing, id: Str) -> Bool {
  posting.parts.any(part => part.acceptance.offer_ids.has(id))
    or (posting.outcome is some(:accepted(acceptance)) and acceptance.offer_ids.has(id))
}

// Whether this offer is in a set that was accepted for its sailing.
pub spec fn is_accepted(db: State, id: Str) -> Bool {
  saved_offer(db, id) is some(offer)
    and db.sailings.row(offer.sailing_id) is some(sailing)
    and is_in_a_set_of(sailing, id)
}

pub spec fn accepted_ids(posting: Sailing) -> [Text] {
  closing: [Text] = if posting.outcome is some(:accepted(last)) { last.offer_ids } else { [] }
  posting.parts.flat_map(part => copy part.acceptance.offer_ids) + closing
}

// `so_far` has the offers of each of the sailing's accepted sets, as they're saved, and no others.
pub spec fn is_all_accepted(so_far: TruckSet, db: State, sailing_id: Str) -> Bool {
  db.sailings.row(sailing_id) is some(sailing)
    and so_far.held.map(bid => bid.id) == accepted_ids(sailing)
    and so_far.adds_up(sailing.need)
    and every bid in so_far.held { is_saved_bid(bid, db) }
}

pub spec fn remaining_on(posting: Sailing) -> Int {
  posting.need - posting.parts.sum(part => part.meters)
}

// What a posting's accepted offers cost, in cents.
pub spec fn owed_on(db: State, posting: Sailing) -> Int {
  accepted_ids(posting).sum(id => saved_offer(db, id)?.terms.price.units else 0)
}

pub spec fn is_within_limit(db: State, sailing_id: Str) -> Bool {
  if db.sailings.row(sailing_id) is some(sailing) and db.limits.row(sailing_id) is some(limit) {
    owed_on(db, sailing) <= limit.units
  }
}

// What's left of the sailing's limit, in cents, if it has one.
pub spec fn left_on(db: State, sailing_id: Str, sailing: Sailing) -> Int? {
  limit = try db.limits.row(sailing_id)
  limit.units - owed_on(db, sailing)
}

// ## The proposed set

// The offer is undecided, and its sailing is open.
pub spec fn stands(db: State, id: Text, now: Moment) -> Bool {
  saved_offer(db, id) is some(offer)
    and offer.set_aside is none
    and db.sailings.row(offer.sailing_id) is some(sailing)
    and sailing.outcome is none
    and now < sailing.trip.departs
    and not is_in_a_set_of(sailing, id)
}

// Whether this is the current version of an offer on the sailing, which hasn't been set aside or
// accepted.
pub spec fn is_undecided_bid(bid: Bid, db: State, sailing_id: Str) -> Bool {
  saved_offer(db, bid.id) is some(offer)
    and offer.sailing_id == sailing_id
    and offer.set_aside is none
    and not is_accepted(db, bid.id)
    and is_saved_bid(bid, db)
}

// Any of the undecided offers, in any order, and none of them twice.
pub spec fn is_set_on(set: [Bid], db: State, sailing_id: Str) -> Bool {
  set.all_distinct(bid => bid.id) and every bid in set { is_undecided_bid(bid, db, sailing_id) }
}

pub spec fn are_all_bids_on(bids: [Bid], db: State, sailing_id: Str) -> Bool {
  is_set_on(bids, db, sailing_id) and every bid: Bid {
    if is_undecided_bid(bid, db, sailing_id) { bids.has(bid) }
  }
}

pub spec fn is_cheapest_on(held: [Bid], db: State, sailing_id: Str, need: Int) -> Bool {
  is_set_on(held, db, sailing_id) and freed(held) >= need and every other: List<Bid> {
    if is_set_on(other, db, sailing_id) and freed(other) >= need { cost(held) <= cost(other) }
  }
}

// Some set frees this many meters, and none frees more.
spec fn is_most_on_offer(meters: Int, db: State, sailing_id: Str) -> Bool {
  any set: List<Bid> { is_set_on(set, db, sailing_id) and freed(set) == meters }
    and every set: List<Bid> {
      if is_set_on(set, db, sailing_id) { freed(set) <= meters }
    }
}

// No set that fits the budget frees more than `held`, or as much for less.
spec fn frees_the_most_on(held: [Bid], db: State, sailing_id: Str, budget: Int?) -> Bool {
  is_set_on(held, db, sailing_id) and every other: List<Bid> {
    if is_set_on(other, db, sailing_id) and fits(cost(other), budget) { is_no_worse(held, other) }
  }
}

spec fn is_obstacle_on(
  obstacle: Obstacle,
  db: State,
  sailing_id: Str,
  need: Int,
  budget: Int?,
) -> Bool {
  match obstacle {
    :short(Shortfall { offered, missing }) =>
      is_most_on_offer(offered, db, sailing_id) and missing == need - offered and missing > 0
    :over_limit(overrun) =>
      is_cheapest_on(overrun.enough.held, db, sailing_id, need) and overrun.adds_up(need, budget)
  }
}

spec fn is_plan_for(proposed: Plan, db: State, sailing_id: Str, need: Int, budget: Int?) -> Bool {
  match proposed {
    :covered(proposal) => is_cheapest_on(proposal.held, db, sailing_id, need)
      and proposal.adds_up(need)
      and fits(proposal.total.units, budget)
    :partial(obstacle, part) => is_obstacle_on(obstacle, db, sailing_id, need, budget)
      and frees_the_most_on(plan.trucks_of(part), db, sailing_id, budget)
      and if part is some(proposal) { proposal.is_a_part_of(need, budget) }
  }
}

// The plan is right for the meters and the money that the sailing's part sets leave.
pub spec fn is_plan_on(proposed: Plan, db: State, sailing_id: Str) -> Bool {
  sailing = db.sailings.row(sailing_id) else return false
  is_plan_for(proposed, db, sailing_id, remaining_on(sailing), left_on(db, sailing_id, sailing))
}

// ## Where a truck waits, and where it's on offer

// Whether this offer is in a set that was accepted on a posting that overlaps this trip.
pub spec fn waits_for(db: State, offer_id: Str, trip: Trip) -> Bool {
  any posting_id: Text {
    db.sailings.row(posting_id) is some(posting)
      and posting.trip.overlaps(trip)
      and is_in_a_set_of(posting, offer_id)
  }
}

// Whether this offer is on the sailing, isn't set aside, and is for the truck with this plate key.
pub spec fn offers_truck(db: State, offer_id: Str, sailing_id: Str, truck: Str) -> Bool {
  saved_offer(db, offer_id) is some(offer)
    and offer.sailing_id == sailing_id
    and offer.set_aside is none
    and plate_key(offer.plate) == truck
}

// Whether this offer is for that truck, and was accepted on a posting that overlaps this trip.
pub spec fn holds_truck(db: State, offer_id: Str, trip: Trip, truck: Str) -> Bool {
  saved_offer(db, offer_id) is some(offer)
    and offers_truck(db, offer_id, offer.sailing_id, truck)
    and db.sailings.row(offer.sailing_id) is some(posting)
    and posting.trip.overlaps(trip)
    and is_in_a_set_of(posting, offer_id)
}

// The same as `offers_truck`, on another open posting that overlaps this one.
pub spec fn offers_truck_elsewhere(
  db: State,
  offer_id: Str,
  sailing_id: Str,
  trip: Trip,
  truck: Str,
  now: Moment,
) -> Bool {
  saved_offer(db, offer_id) is some(offer)
    and offer.sailing_id != sailing_id
    and offers_truck(db, offer_id, offer.sailing_id, truck)
    and db.sailings.row(offer.sailing_id) is some(posting)
    and posting.trip.overlaps(trip)
    and posting.outcome is none
    and now < posting.trip.departs
}

// The truck neither waits nor is on offer, on this sailing or a posting that overlaps it.
pub spec fn is_truck_free(db: State, sailing_id: Str, trip: Trip, truck: Str, now: Moment) -> Bool {
  every id: Text {
    not holds_truck(db, id, trip, truck)
      and not offers_truck(db, id, sailing_id, truck)
      and not offers_truck_elsewhere(db, id, sailing_id, trip, truck, now)
  }
}

// Whether this is that dispatcher's offer of that truck, on an open posting that overlaps this
// trip.
pub spec fn is_own_nearby(
  db: State,
  offer_id: Str,
  dispatcher_id: Str,
  trip: Trip,
  truck: Str,
  now: Moment,
) -> Bool {
  db.offers.row(offer_id)?.owner == dispatcher_id
    and saved_offer(db, offer_id) is some(offer)
    and plate_key(offer.plate) == truck
    and db.sailings.row(offer.sailing_id) is some(posting)
    and posting.trip.overlaps(trip)
    and posting.outcome is none
    and now < posting.trip.departs
}

// Whether it's also set aside, so that their new offer of that truck replaces it.
pub spec fn is_replaced(
  db: State,
  offer_id: Str,
  dispatcher_id: Str,
  trip: Trip,
  truck: Str,
  now: Moment,
) -> Bool {
  opaque

  is_own_nearby(db, offer_id, dispatcher_id, trip, truck, now)
    and saved_offer(db, offer_id) is some(offer)
    and offer.set_aside is not none
}

// The truck doesn't wait for this trip, it's on offer only through this offer, and its dispatcher
// has no other that could be put back.
pub spec fn is_alone(
  db: State,
  id: Str,
  dispatcher_id: Str,
  sailing_id: Str,
  trip: Trip,
  truck: Str,
  now: Moment,
) -> Bool {
  every other: Text { not holds_truck(db, other, trip, truck) }
    and every other: Text {
      not offers_truck_elsewhere(db, other, sailing_id, trip, truck, now)
    }
    and every other: Text {
      if offers_truck(db, other, sailing_id, truck) { other == id }
    }
    and every other: Text {
      if is_own_nearby(db, other, dispatcher_id, trip, truck, now) { other == id }
    }
}
