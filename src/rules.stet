// What each rule in `State.rules` tests, in the same sections and order. Most of these functions
// look inside everyone's offers, so main.stet lets nothing but `State.rules` call those. Claims
// elsewhere also name `is_on_open_sailing`, `only_sets_aside` and `offers_on`.
import server/private_rows { Private }
import server/saved_state { Tx }
import ./meaning
import ./offer { Offer, OfferRow, bids_in_order, plate_key }
import ./overlaps { overlapping, postings_of }
import ./plan { Plan, plan_for }
import ./roles { Role }
import ./sailing { Sailing, Trip }
import ./state { State }
import ./trucks { already_waits, is_offered_elsewhere, offers_of_truck }

fn is_officer(tx: Tx) -> Bool { tx.role >= Role.officer.rank() }

fn unsealed(stored: Private<Offer>) -> Offer {
  stored.read(private_rows.read_as(stored.owner)) else panic("that's its owner")
}

// ## People

pub fn only_officers_name_others(before: State, after: State, tx: Tx) -> Bool {
  is_officer(tx) or after.names.all_changes(before.names, (id, _, _) => id == tx.user_id)
}

pub fn only_officers_record_former_ones(before: State, after: State, tx: Tx) -> Bool {
  is_officer(tx) or after.former_officers.all_changes(before.former_officers, (_, _, _) => false)
}

// ## Sailings

pub fn only_officers_change_sailings(before: State, after: State, tx: Tx) -> Bool {
  after.sailings.all_changes(before.sailings, (_, old_row, new_row) => {
    is_officer(tx) or only_lapses(old_row, new_row, tx.now)
  })
}

// Whether an edit does no more than record that a sailing has departed while it was open.
fn only_lapses(old_row: Sailing?, new_row: Sailing?, now: Moment) -> Bool {
  old_row is some(sailing)
    and sailing.is_due_to_lapse(now)
    and new_row == Sailing { ..sailing, outcome: :lapsed }
}

pub fn trips_stay(before: State, after: State) -> Bool {
  after.sailings.all_changes(before.sailings, (_, old_row, new_row) => {
    old_row is none or new_row?.trip == old_row?.trip
  })
}

pub fn sailings_change_only_while_open(before: State, after: State, now: Moment) -> Bool {
  after.sailings.all_changes(before.sailings, (_, old_row, new_row) => {
    if old_row is some(sailing) {
      sailing.is_open(now) or only_lapses(old_row, new_row, now)
    } else {
      new_row is some(posted) and posted.outcome is none and posted.parts.is_empty()
    }
  })
}

// Only a new row has to be tested, since a sailing's boat never changes and it's never reopened.
pub fn boats_are_posted_once_at_a_time(before: State, after: State) -> Bool {
  after.sailings.all_changes(before.sailings, (id, old_row, new_row) => {
    (none, some(posted)) = (old_row, new_row) else return true
    postings_of(after, posted.trip)
      .all(((other_id, other)) => { other_id == id or other.outcome is not none })
  })
}

// ## Offers

pub fn offers_change_only_while_open(before: State, after: State, now: Moment) -> Bool {
  after.offers.all_changes(before.offers, (_, old_row, new_row) => {
    is_on_open_sailing(after, old_row, now) and is_on_open_sailing(after, new_row, now)
  })
}

pub fn is_on_open_sailing(db: State, row: Private<Offer>?, now: Moment) -> Bool {
  stored = row else return true
  db.sailings.get(unsealed(stored).sailing_id) is some(sailing) and sailing.is_open(now)
}

pub fn accepted_offers_stay(before: State, after: State) -> Bool {
  after.offers.all_changes(before.offers, (id, old_row, _) => {
    sailing = after.sailings.get(unsealed(old_row else return true).sailing_id) else return false
    not sailing.holds(id)
  })
}

pub fn offers_are_their_dispatchers_own(before: State, after: State, tx: Tx) -> Bool {
  after.offers.all_changes(before.offers, (_, old_row, new_row) => {
    is_own = (old_row?.owner else tx.user_id) == tx.user_id
      and (new_row?.owner else tx.user_id) == tx.user_id
    if is_officer(tx) {
      (is_own and new_row is none)
        or only_sets_aside(old_row, new_row)
        or only_puts_back(old_row, new_row)
    } else {
      is_own and (new_row is none or not (is_set_aside(old_row) or is_set_aside(new_row)))
    }
  })
}

fn is_set_aside(row: Private<Offer>?) -> Bool {
  row is some(stored) and unsealed(stored).is_set_aside()
}

pub fn only_sets_aside(old_row: Private<Offer>?, new_row: Private<Offer>?) -> Bool {
  (some(earlier), some(later)) = (old_row, new_row) else return false
  later.owner == earlier.owner
    and unsealed(later).is_set_aside()
    and Offer { ..unsealed(later), set_aside: none } == unsealed(earlier)
}

fn only_puts_back(old_row: Private<Offer>?, new_row: Private<Offer>?) -> Bool {
  (some(earlier), some(later)) = (old_row, new_row) else return false
  (aside, back) = (unsealed(earlier), unsealed(later))
  later.owner == earlier.owner
    and aside.is_set_aside()
    and back.revision > aside.revision
    and back == Offer { ..aside, set_aside: none, revision: back.revision }
}

pub fn former_officers_stay_out(before: State, after: State) -> Bool {
  after.offers.all_changes(before.offers, (_, _, new_row) => {
    stored = new_row else return true
    offer = unsealed(stored)
    offer.is_set_aside() or not after.saw_prices(stored.owner, offer.sailing_id)
  })
}

pub fn changed_offers_get_a_new_revision(before: State, after: State) -> Bool {
  after.offers.all_changes(before.offers, (_, old_row, new_row) => {
    earlier = unsealed(old_row else return true)
    later = unsealed(new_row else return true)
    (later.sailing_id, later.plate) == (earlier.sailing_id, earlier.plate)
      and (later.revision > earlier.revision
        or (later.revision, later.terms) == (earlier.revision, earlier.terms))
  })
}

// ## Trucks on offer

// Gives the offer if an edit makes it or puts it back. The rules about trucks only have to test
// those, since an offer's truck and sailing never change.
fn newly_offered(old_row: Private<Offer>?, new_row: Private<Offer>?) -> Offer? {
  offer = unsealed(try new_row)
  if old_row is none or (is_set_aside(old_row) and not offer.is_set_aside()) { offer } else { none }
}

pub fn trucks_are_offered_once(before: State, after: State) -> Bool {
  after.offers.all_changes(before.offers, (id, old_row, new_row) => {
    offer = newly_offered(old_row, new_row) else return true
    is_only_offer_of(after, id, offer.sailing_id, plate_key(offer.plate))
  })
}

fn is_only_offer_of(db: State, id: Str, sailing_id: Str, truck: Str) -> Bool {
  claim result == every other_id: Text {
    if meaning.offers_truck(db, other_id, sailing_id, truck) { other_id == id }
  }

  offers_of_truck(db, sailing_id, truck).all(other_id => other_id == id)
}

pub fn waiting_trucks_are_not_offered(before: State, after: State) -> Bool {
  after.offers.all_changes(before.offers, (_, old_row, new_row) => {
    offer = newly_offered(old_row, new_row) else return true
    sailing = after.sailings.get(offer.sailing_id) else return false
    not already_waits(after, sailing.trip, plate_key(offer.plate))
  })
}

pub fn trucks_are_not_offered_elsewhere(before: State, after: State, now: Moment) -> Bool {
  after.offers.all_changes(before.offers, (_, old_row, new_row) => {
    offer = newly_offered(old_row, new_row) else return true
    sailing = after.sailings.get(offer.sailing_id) else return false
    not is_offered_elsewhere(after, offer.sailing_id, sailing.trip, plate_key(offer.plate), now)
  })
}

// An older offer could be put back, and hold the truck on terms that its dispatcher has replaced.
pub fn new_offers_leave_no_older_one(before: State, after: State, now: Moment) -> Bool {
  after.offers.all_changes(before.offers, (id, old_row, new_row) => {
    (none, some(stored)) = (old_row, new_row) else return true
    offer = unsealed(stored)
    sailing = after.sailings.get(offer.sailing_id) else return false
    is_only_own_offer_of(after, id, stored.owner, sailing.trip, plate_key(offer.plate), now)
  })
}

fn is_only_own_offer_of(
  db: State,
  id: Str,
  dispatcher_id: Str,
  trip: Trip,
  truck: Str,
  now: Moment,
) -> Bool {
  claim result == every other_id: Text {
    if meaning.is_own_nearby(db, other_id, dispatcher_id, trip, truck, now) { other_id == id }
  }

  postings = overlapping(db, trip)
  for done, (posting_id, posting) in postings {
    invariant every other_id: Text {
      if meaning.is_own_nearby(db, other_id, dispatcher_id, trip, truck, now) and other_id != id {
        every i in 0..done {
          meaning.saved_offer(db, other_id)?.sailing_id != postings[i].0
        }
      }
    }

    if not posting.is_open(now) { continue }
    if other_own_offer(db, id, dispatcher_id, posting_id, truck) is not none { return false }
  }

  true
}

fn other_own_offer(db: State, id: Str, dispatcher_id: Str, sailing_id: Str, truck: Str) -> Text? {
  claim if result is some(other_id) {
    other_id != id
      and meaning.is_own_on(db, other_id, dispatcher_id, sailing_id)
      and meaning.saved_offer(db, other_id) is some(offer)
      and plate_key(offer.plate) == truck
  } else {
    every other_id: Text {
      if meaning.is_own_on(db, other_id, dispatcher_id, sailing_id)
          and meaning.saved_offer(db, other_id) is some(offer)
          and plate_key(offer.plate) == truck {
        other_id == id
      }
    }
  }

  rows = db.offers.all_with_key(it => it.dispatcher, (dispatcher_id, sailing_id)).to_list()
  prove every other_id: Text {
    if meaning.is_own_on(db, other_id, dispatcher_id, sailing_id) {
      rows.any(row => row.0 == other_id)
    }
  }

  rows.first_where(
    ((other_id, stored)) => other_id != id and plate_key(unsealed(stored).plate) == truck
  )?.0
}

// ## Accepted sets

pub fn part_sets_stay(before: State, after: State) -> Bool {
  after.sailings.all_changes(before.sailings, (_, old_row, new_row) => {
    earlier = old_row else return true
    new_row is some(later)
      and later.parts.size >= earlier.parts.size
      and later.parts[..earlier.parts.size] == earlier.parts
  })
}

pub fn accepted_sets_are_as_proposed(before: State, after: State) -> Bool {
  after.sailings.all_changes(before.sailings, (id, old_row, new_row) => {
    (some(earlier), some(later)) = (old_row, new_row) else return true
    if later.parts == earlier.parts and later.outcome is not some(:accepted(_)) { return true }
    later.need == earlier.need and carries_out(plan_on(before, id, earlier), earlier, later)
  })
}

// A set that's enough closes the sailing, and a part set leaves it open.
fn carries_out(plan: Plan, earlier: Sailing, later: Sailing) -> Bool {
  match plan {
    :covered(proposal) => later.parts == earlier.parts
      and later.outcome is some(:accepted(acceptance))
      and acceptance.offer_ids == proposal.held.map(bid => bid.id)
    :partial(_, some(proposal)) => later.outcome is none
      and later.parts.size == earlier.parts.size + 1
      and later.parts.last() is some(part)
      and part.acceptance.offer_ids == proposal.held.map(bid => bid.id)
      and part.meters == proposal.freed
    :partial(_, none) => false
  }
}

fn plan_on(db: State, sailing_id: Str, sailing: Sailing) -> Plan {
  claim if db.sailings.row(sailing_id) == sailing { meaning.is_plan_on(result, db, sailing_id) }

  rows = offers_on(db, sailing_id)
  bids = bids_in_order(rows, sailing)
  budget = left_of_limit(db, sailing_id, sailing)
  proposed = plan_for(bids, sailing.remaining(), budget)
  proof meaning.plan_is_right(proposed, bids, rows, db, sailing_id, sailing)
  proposed
}

pub fn offers_on(db: State, sailing_id: Str) -> List<OfferRow> {
  claim meaning.are_offers_on(result, db, sailing_id)

  rows = db.offers.all_with_key(it => it.sailing, sailing_id).to_list()
  prove every id: Text {
    if meaning.saved_offer(db, id)?.sailing_id == sailing_id { rows.any(row => row.0 == id) }
  }

  rows.map(((id, stored)) => OfferRow { id, dispatcher_id: stored.owner, offer: unsealed(stored) })
}

// The offers that an edit of a sailing accepts.
fn newly_held(old_row: Sailing?, new_row: Sailing?) -> List<Text> {
  claim every id in result {
    new_row is some(later) and later.holds(id) and old_row?.holds(id) != true
  }

  later = new_row else return []
  later.held_ids().filter(id => old_row?.holds(id) != true)
}

pub fn nobody_accepts_their_own_offer(before: State, after: State, tx: Tx) -> Bool {
  after.sailings.all_changes(before.sailings, (_, old_row, new_row) => {
    newly_held(old_row, new_row).all(id => after.offers.get(id)?.owner != tx.user_id)
  })
}

// Only the set that's being accepted is tested, since an earlier release could pay a truck twice.
pub fn trucks_wait_once(before: State, after: State) -> Bool {
  after.sailings.all_changes(before.sailings, (_, old_row, new_row) => {
    sailing = new_row else return true
    newly_held(old_row, new_row).all(id => is_only_hold(after, id, sailing.trip))
  })
}

fn is_only_hold(db: State, id: Str, trip: Trip) -> Bool {
  truck = plate_key(unsealed(db.offers.get(id) else return false).plate)
  overlapping(db, trip).all(((posting_id, posting)) => {
    offers_of_truck(db, posting_id, truck).all(other => other == id or not posting.holds(other))
  })
}

// ## Limits

pub fn only_officers_change_open_limits(before: State, after: State, tx: Tx) -> Bool {
  after.limits.all_changes(before.limits, (id, _, _) => {
    is_officer(tx) and after.sailings.get(id) is some(sailing) and sailing.is_open(tx.now)
  })
}

// Only a new limit or a new set has to be tested, since an accepted offer never changes.
pub fn limits_are_kept(before: State, after: State) -> Bool {
  after.limits.all_changes(before.limits, (id, _, _) => is_within_limit(after, id))
    and after.sailings.all_changes(before.sailings, (id, old_row, new_row) => {
      new_row?.held_ids() == old_row?.held_ids() or is_within_limit(after, id)
    })
}

fn is_within_limit(db: State, sailing_id: Str) -> Bool {
  claim result == meaning.is_within_limit(db, sailing_id)

  sailing = db.sailings.get(sailing_id) else return true
  left = left_of_limit(db, sailing_id, sailing) else return true
  left >= 0
}

fn left_of_limit(db: State, sailing_id: Str, sailing: Sailing) -> Int? {
  claim result == meaning.left_on(db, sailing_id, sailing)

  limit = try db.limits.get(sailing_id)
  limit.units - sailing.held_ids().sum(id => {
    unsealed(db.offers.get(id) else panic("an accepted offer is never removed")).terms.price.units
  })
}
