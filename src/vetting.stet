// Setting an offer aside. Anyone can join and offer any plate, so without this one made-up truck at
// a low price would be in every set that's proposed.
import calls { Seen }
import server/backend { Staff, Tx }
import server/private_rows { Private }
import ./access
import ./bid { Bid }
import ./offer { Offer, OfferRow, Reason }
import ./rules
import ./state { State }

export mutation set_aside(
  staff: Staff,
  edit db: State,
  edit tx: Tx,
  seen: Seen<Bid>,
  reason: Reason,
) {
  row = access.any_offer(db, staff, seen.value.id)
  _ = access.open_sailing(db, tx, row.offer.sailing_id)
  if not row.offer.stands() { fail calls.invalid("That offer has already been set aside.") }
  seen.check_unchanged(row.bid())
  put_aside(edit db, row, reason)
}

// For someone who is no longer a dispatcher, and so can't look after their offers.
pub fn set_aside_all_of(edit db: State, staff: Staff, tx: Tx, dispatcher_id: Str, reason: Reason) {
  for id in db.offers.all_by(it => it.dispatcher).under(dispatcher_id).keys() {
    invariant identical(db.sailings, old db.sailings)
    invariant every key: Text { is_kept_or_set_aside(old db, db, key, tx.now) }

    row = access.any_offer(db, staff, id)
    if row.offer.stands() and access.sailing(db, row.offer.sailing_id).is_open(tx.now) {
      // An offer that this loop has already edited doesn't stand, so this one is as it was.
      prove identical(db.offers.row(id), (old db).offers.row(id))
      put_aside(edit db, row, reason)
      prove is_kept_or_set_aside(old db, db, id, tx.now)
    }
  }
}

spec fn is_kept_or_set_aside(before: State, after: State, id: Text, now: Moment) -> Bool {
  (old_row, new_row) = (before.offers.row(id), after.offers.row(id))
  identical(old_row, new_row)
    or (rules.only_sets_aside(old_row, new_row) and rules.is_on_open_sailing(before, old_row, now))
}

fn put_aside(edit db: State, row: OfferRow, reason: Reason) {
  db.offers.put(row.id, Private(row.dispatcher_id, Offer { ..row.offer, set_aside: reason }))
}
