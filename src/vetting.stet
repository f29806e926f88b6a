// Setting an offer aside, and putting it back. Anyone can join and offer any plate, so without this
// one made-up truck at a low price would be in every set that's proposed.
import calls { Seen }
import server/backend { Staff, Tx }
import server/private_rows { Private }
import ./access
import ./bid { Bid }
import ./meaning
import ./offer { Offer, OfferRow, Reason, plate_key }
import ./roles { Role }
import ./rules
import ./sailing { Trip }
import ./spelling { visible }
import ./state { State }
import ./trucks { conflict_for }

export mutation set_aside(
  staff: Staff,
  edit db: State,
  edit tx: Tx,
  seen: Seen<Bid>,
  reason: Reason,
) {
  row = access.any_offer(db, staff, seen.value.id)
  access.check_not_accepted(access.open_sailing(db, tx, row.offer.sailing_id), row.id)
  if row.offer.is_set_aside() { fail calls.invalid("That offer has already been set aside.") }
  seen.check_unchanged(row.bid())
  put_aside(edit db, row, reason)
}

export mutation put_back(staff: Staff, edit db: State, edit tx: Tx, seen: Seen<Bid>) {
  claim succeeds == may_put_back(old db, old tx, seen.value)
  claim if fails { identical(db, old db) }

  // Just this offer changes. It's still its dispatcher's, on their terms and in its old place.
  claim if succeeds {
    id = seen.value.id
    identical(db, State { ..old db, offers: db.offers })
      and db.offers.differs_only_at((old db).offers, id)
      and db.offers.row(id)?.owner == (old db).offers.row(id)?.owner
      and meaning.saved_offer(old db, id) is some(aside)
      and meaning.saved_offer(db, id) is some(back)
      and (back.sailing_id, back.plate, back.terms, back.offered_at)
        == (aside.sailing_id, aside.plate, aside.terms, aside.offered_at)
      and back.revision > aside.revision
      and meaning.is_undecided_bid(
        Bid { ..seen.value, revision: back.revision },
        db,
        aside.sailing_id,
      )
  }

  // A set that was shown before the offer was set aside still can't be accepted.
  claim if succeeds { not meaning.is_saved_bid(seen.value, db) }

  row = access.any_offer(db, staff, seen.value.id)
  sailing = access.open_sailing(db, tx, row.offer.sailing_id)
  access.check_not_accepted(sailing, row.id)
  if not row.offer.is_set_aside() { fail calls.invalid("That offer has already been put back.") }
  seen.check_unchanged(row.bid())
  access.check_dispatcher_may_offer(db, tx, row)
  check_truck_is_free(db, row.offer, sailing.trip, tx.now)

  // It keeps `offered_at`, which is its place in ties.
  back = Offer { ..row.offer, set_aside: none, revision: row.offer.revision + 1 }
  db.offers.put(row.id, Private(row.dispatcher_id, back))
}

// The offer is set aside, and as the officer saw it, on an open sailing. Its dispatcher could offer
// there now, and its truck is neither on offer nor waiting, there or on an overlapping posting.
spec fn may_put_back(db: State, tx: Tx, seen: Bid) -> Bool {
  db.offers.row(seen.id) is some(stored)
    and meaning.saved_offer(db, seen.id) is some(offer)
    and offer.set_aside is not none
    and meaning.is_saved_bid(seen, db)
    and not meaning.is_accepted(db, seen.id)
    and db.sailings.row(offer.sailing_id) is some(sailing)
    and sailing.outcome is none
    and tx.now < sailing.trip.departs
    and tx.members.get(stored.owner) is some(dispatcher)
    and not dispatcher.disabled
    and dispatcher.role < Role.officer.rank()
    and not db.saw_prices(stored.owner, offer.sailing_id)
    and meaning.is_truck_free(db, offer.sailing_id, sailing.trip, plate_key(offer.plate), tx.now)
}

// While the offer was set aside, anyone could offer its truck again.
fn check_truck_is_free(db: State, offer: Offer, trip: Trip, now: Moment) {
  claim succeeds == meaning.is_truck_free(db, offer.sailing_id, trip, plate_key(offer.plate), now)

  conflict = conflict_for(db, offer.sailing_id, trip, plate_key(offer.plate), now) else return
  why = match conflict {
    :waits => "is already waiting for the next boat."
    :on_offer_here(_) => "has another offer on this sailing. Set that one aside first."
    :on_offer_elsewhere => "is already on offer on an overlapping posting."
  }

  fail calls.invalid("{visible(offer.plate)} {why}")
}

// For someone who is no longer a dispatcher, and so can't look after their offers.
pub fn set_aside_all_of(edit db: State, staff: Staff, tx: Tx, dispatcher_id: Str, reason: Reason) {
  claim if succeeds { has_no_standing_offers(db, dispatcher_id, tx.now) }
  claim identical(db, State { ..old db, offers: db.offers })
  claim db.offers.has_same_origin((old db).offers)
  claim every id: Text { is_kept_or_set_aside(old db, db, id, tx.now) }
  claim every id: Text {
    (old db).offers.row(id)?.owner == dispatcher_id or db.offers.row(id) == (old db).offers.row(id)
  }

  ids = db.offers.all_with_key(it => it.owner, dispatcher_id).keys()
  for done, id in ids {
    invariant identical(db, State { ..old db, offers: db.offers })
    invariant every key: Text { is_kept_or_set_aside(old db, db, key, tx.now) }
    invariant every key: Text {
      ids.has(key) or db.offers.row(key) == (old db).offers.row(key)
    }

    invariant every i in 0..done { not meaning.stands(db, ids[i], tx.now) }

    row = access.any_offer(db, staff, id)
    if not row.offer.is_set_aside()
        and row.fate(access.sailing(db, row.offer.sailing_id), tx.now) is :standing {
      // An offer that this loop has already edited doesn't stand, so this one is as it was.
      prove identical(db.offers.row(id), (old db).offers.row(id))
      prove rules.is_on_open_sailing(old db, (old db).offers.row(id), tx.now)
      put_aside(edit db, row, reason)
      prove rules.only_sets_aside((old db).offers.row(id), db.offers.row(id))
      prove is_kept_or_set_aside(old db, db, id, tx.now)
    }
  }
}

pub spec fn has_no_standing_offers(db: State, dispatcher_id: Str, now: Moment) -> Bool {
  every id: Text {
    if db.offers.row(id)?.owner == dispatcher_id { not meaning.stands(db, id, now) }
  }
}

spec fn is_kept_or_set_aside(before: State, after: State, id: Text, now: Moment) -> Bool {
  (old_row, new_row) = (before.offers.row(id), after.offers.row(id))
  identical(old_row, new_row)
    or (rules.only_sets_aside(old_row, new_row)
      and rules.is_on_open_sailing(before, old_row, now)
      and not meaning.is_accepted(before, id))
}

fn put_aside(edit db: State, row: OfferRow, reason: Reason) {
  db.offers.put(row.id, Private(row.dispatcher_id, Offer { ..row.offer, set_aside: reason }))
}
