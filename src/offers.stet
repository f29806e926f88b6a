// A dispatcher's own offers. Nothing here reads a rival's price, so no answer or refusal can give
// one away.
import calls { Edit, Seen }
import unicode
import server/backend { Now, Tx, User }
import server/private_rows { Private }
import ./access
import ./bid { Length }
import ./meaning
import ./offer { Fate, Offer, OfferRow, Plate, Terms, plate_key }
import ./replacing { is_kept_or_replaced, remove_replaced }
import ./roles { Role }
import ./rules
import ./sailing { Sailing, Trip }
import ./spelling { on_one_line, visible }
import ./state { State }
import ./trucks { conflict_for }

pub data OwnOffer { key id: Text, plate: Text, terms: Terms, fate: Fate, set_aside: Text? }

// This keeps one account from swamping the officer's list.
const max_offers_on_a_sailing = 50

fn shown(row: OfferRow, sailing: Sailing, now: Moment) -> OwnOffer {
  OwnOffer {
    id: row.id,
    plate: row.offer.plate,
    terms: row.offer.terms,
    fate: row.fate(sailing, now),
    set_aside: row.offer.set_aside,
  }
}

export query on_sailing(user: User, db: State, now: Now, sailing_id: Text) -> List<OwnOffer> {
  claim succeeds == db.sailings.has(sailing_id)

  // They're shown all of their own offers and no others, and a truck waits just if it was accepted.
  claim if succeeds {
    every own in result {
      meaning.is_own_on(db, own.id, user.id, sailing_id)
        and meaning.saved_offer(db, own.id) is some(saved)
        and (own.plate, own.terms) == (saved.plate, saved.terms)
        and (own.fate is :waits) == meaning.is_accepted(db, own.id)
    }
  }

  claim if succeeds {
    every id: Text {
      if meaning.is_own_on(db, id, user.id, sailing_id) { result.any(own => own.id == id) }
    }
  }

  sailing = access.sailing(db, sailing_id)
  access.own_offers(db, user, sailing_id).map(row => shown(row, sailing, now))
}

pub data KnownTruck { plate: Text, meters: Length }

// Gives the trucks that a dispatcher has offered before, each with its latest length, so that they
// needn't type it again.
export query known_trucks(user: User, db: State) -> List<KnownTruck> {
  trucks_in(access.own_offers_ever(db, user))
}

fn trucks_in(rows: [OfferRow]) -> List<KnownTruck> {
  var trucks = Map<Text, KnownTruck>()
  for row in rows.sorted_by(it => it.offer.offered_at) {
    Offer { plate, terms, .. } = row.offer
    if not row.offer.is_set_aside() {
      trucks[plate_key(plate)] = KnownTruck { plate, meters: terms.meters }
    }
  }

  trucks.values().sorted_by(truck => truck.plate[..])
}

// Returns the new offer's id.
export mutation add(
  _: User,
  edit db: State,
  edit tx: Tx,
  sailing_id: Text,
  plate: Plate,
  terms: Terms,
) -> Text {
  claim if fails { identical(db, old db) }

  // It saves this offer, in the caller's name, on the terms that they gave.
  claim if succeeds {
    identical(db, State { ..old db, offers: db.offers })
      and (old db).offers.row(result) is none
      and db.offers.row(result) == Private(tx.user_id, Offer {
        sailing_id,
        plate: tidy_plate(plate),
        terms,
        offered_at: tx.now,
      })
  }

  // The offers that it replaces are gone, and every other is as it was.
  claim if succeeds {
    db.sailings.row(sailing_id) is some(sailing)
      and meaning.saved_offer(db, result) is some(made)
      and every id: Text {
        if id != result {
          is_kept_or_replaced(old db, db, id, tx, sailing.trip, plate_key(made.plate))
        }
      }
  }

  claim if succeeds { is_allowed_offer(db, result, tx) }

  access.check_may_offer(tx)
  sailing = access.open_sailing(db, tx, sailing_id)
  access.check_saw_no_prices(db, tx, sailing_id)
  tidy = tidy_plate(plate)
  truck = plate_key(tidy)
  check_has_room(db, tx, sailing_id, truck)
  check_truck_is_free(db, tx, sailing_id, sailing.trip, truck)
  id = tx.new_id()
  if sailing.holds(id) or db.offers.has(id) { panic("an id that's new isn't in use") }
  remove_replaced(edit db, tx, sailing.trip, truck)
  db.offers.insert(id, Private(tx.user_id, Offer {
    sailing_id,
    plate: tidy,
    terms,
    offered_at: tx.now,
  }))

  proof meaning.new_offer_is_alone(
    old db,
    db,
    id,
    tx.user_id,
    sailing_id,
    sailing.trip,
    truck,
    tx.now,
  )
  prove meaning.saved_offer(db, id) is some(made) and plate_key(made.plate) == truck
  prove every other: Text {
    if other != id {
      is_kept_or_replaced(old db, db, other, tx, sailing.trip, truck)
    }
  }

  id
}

// A dispatcher made it, on an open sailing whose prices they never saw, and it's the truck's only
// one.
spec fn is_allowed_offer(db: State, id: Text, tx: Tx) -> Bool {
  tx.role < Role.officer.rank()
    and db.offers.row(id)?.owner == tx.user_id
    and meaning.saved_offer(db, id) is some(offer)
    and offer.set_aside is none
    and db.sailings.row(offer.sailing_id) is some(sailing)
    and sailing.is_open(tx.now)
    and not db.saw_prices(tx.user_id, offer.sailing_id)
    and meaning.is_alone(
      db,
      id,
      tx.user_id,
      offer.sailing_id,
      sailing.trip,
      plate_key(offer.plate),
      tx.now,
    )
}

// The offers that a new one replaces don't count.
fn check_has_room(db: State, tx: Tx, sailing_id: Str, truck: Str) {
  own = db.offers.count_by(it => it.dispatcher, (tx.user_id, sailing_id))
  replaced = db.offers.count_by(it => it.aside, (tx.user_id, sailing_id, truck))
  if own - replaced >= max_offers_on_a_sailing {
    fail calls.invalid("You can offer up to {max_offers_on_a_sailing} trucks on one sailing.")
  }
}

pub fn tidy_plate(typed: Plate) -> Plate {
  if plate_key(typed).is_empty() {
    fail calls.invalid("A plate has letters or digits in it.", field: "plate")
  }

  // A capital can take more characters than its small letter does.
  shown = on_one_line(visible(typed))
  Plate.of(unicode.upper(unicode.trim(shown))) else shown
}

fn check_truck_is_free(db: State, tx: Tx, sailing_id: Str, trip: Trip, truck: Str) {
  conflict = conflict_for(db, sailing_id, trip, truck, tx.now) else return
  why = match conflict {
    :waits => "This truck is already waiting for the next boat."
    :on_offer_here(ids) if ids.any(id => db.offers.get(id)?.owner == tx.user_id) =>
      "You've already offered this truck. Change that offer instead."
    :on_offer_here(_) =>
      "Someone else has offered this truck. If it's yours, tell the loading officer."
    :on_offer_elsewhere => "This truck is already on offer on an overlapping posting."
  }

  fail calls.invalid(why, field: "plate")
}

export mutation change(
  user: User,
  edit db: State,
  edit tx: Tx,
  id: Text,
  terms: Edit<Terms>,
) -> Terms {
  access.check_may_offer(tx)
  saved = access.offer_to_change(db, user, tx, id).offer
  access.check_not_accepted(access.open_sailing(db, tx, saved.sailing_id), id)
  access.check_saw_no_prices(db, tx, saved.sailing_id)
  if saved.is_set_aside() {
    fail calls.invalid("That offer has been set aside. Make a new one.")
  }

  new_terms = terms.over(saved.terms)

  // Saving the form as it was mustn't cost the offer its place, or spoil the officer's set.
  if new_terms != saved.terms {
    changed = Offer { ..saved, terms: new_terms, revision: saved.revision + 1, offered_at: tx.now }
    db.offers.put(id, Private(tx.user_id, changed))
  }

  new_terms
}

export mutation withdraw(user: User, edit db: State, edit tx: Tx, seen: Seen<OwnOffer>) {
  row = access.offer_to_change(db, user, tx, seen.value.id)
  sailing = access.open_sailing(db, tx, row.offer.sailing_id)
  access.check_not_accepted(sailing, row.id)
  seen.check_unchanged(shown(row, sailing, tx.now))
  db.offers.remove(row.id)
}
