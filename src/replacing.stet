// Offering a truck again replaces its dispatcher's offers of it that are set aside. An officer
// could otherwise put one back, on terms that its dispatcher no longer wants.
import server/backend { Tx }
import ./meaning
import ./offer { plate_key }
import ./overlaps { overlapping }
import ./rules
import ./sailing { Sailing, Trip }
import ./state { State }

pub fn remove_replaced(edit db: State, tx: Tx, trip: Trip, truck: Str) {
  claim identical(db, State { ..old db, offers: db.offers })
  claim db.offers.has_same_origin((old db).offers)
  claim every id: Text { is_kept_or_replaced(old db, db, id, tx, trip, truck) }

  ids = replaced_offers(db, tx, trip, truck)
  for id in ids {
    invariant every key: Text {
      ids.has(key) or identical(db.offers.row(key), (old db).offers.row(key))
    }

    db.offers.remove(id)
  }
}

pub spec fn is_kept_or_replaced(
  before: State,
  after: State,
  id: Text,
  tx: Tx,
  trip: Trip,
  truck: Str,
) -> Bool {
  if meaning.is_replaced(before, id, tx.user_id, trip, truck, tx.now) {
    after.offers.row(id) is none and may_withdraw(before, id, tx)
  } else {
    identical(after.offers.row(id), before.offers.row(id))
  }
}

spec fn may_withdraw(db: State, id: Text, tx: Tx) -> Bool {
  db.offers.row(id)?.owner == tx.user_id
    and rules.is_on_open_sailing(db, db.offers.row(id), tx.now)
    and not meaning.is_accepted(db, id)
}

fn replaced_offers(db: State, tx: Tx, trip: Trip, truck: Str) -> List<Text> {
  claim every id in result {
    meaning.is_replaced(db, id, tx.user_id, trip, truck, tx.now) and not meaning.is_accepted(db, id)
  }

  claim every id: Text {
    if meaning.is_replaced(db, id, tx.user_id, trip, truck, tx.now) { result.has(id) }
  }

  var ids = List<Text>()
  postings = overlapping(db, trip)
  for done, (posting_id, posting) in postings {
    invariant every id in ids {
      meaning.is_replaced(db, id, tx.user_id, trip, truck, tx.now)
        and not meaning.is_accepted(db, id)
    }

    invariant every id: Text {
      if meaning.is_replaced(db, id, tx.user_id, trip, truck, tx.now) and not ids.has(id) {
        every i in 0..done { meaning.saved_offer(db, id)?.sailing_id != postings[i].0 }
      }
    }

    ids += replaced_on(db, tx, posting_id, posting, truck)
  }

  ids
}

fn replaced_on(db: State, tx: Tx, posting_id: Str, posting: Sailing, truck: Str) -> List<Text> {
  claim every id: Text {
    result.has(id)
      == (posting.is_open(tx.now)
        and meaning.is_own_on(db, id, tx.user_id, posting_id)
        and meaning.saved_offer(db, id) is some(offer)
        and offer.set_aside is not none
        and plate_key(offer.plate) == truck)
  }

  claim every id in result { not meaning.is_in_a_set_of(posting, id) }

  if not posting.is_open(tx.now) { return [] }
  ids = db.offers.all_with_key(it => it.aside, (tx.user_id, posting_id, truck)).keys()
  if ids.any(id => posting.holds(id)) { panic("an accepted offer is never set aside") }
  ids
}
