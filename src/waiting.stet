// The trucks that wait for a boat. It can be posted more than once, and with a new time if it's
// delayed, so those are the trucks of every posting that overlaps.
import server/backend { Staff, User }
import ../share/money { Money }
import ./access
import ./account
import ./meaning
import ./offer { OfferRow }
import ./overlaps { overlapping }
import ./sailing { Sailing, Trip }
import ./state { State }

// An accepted offer, with the posting that it was accepted on and that posting's next boat.
pub data Hold { offer_id: Text, sailing_id: Text, next_boat: Moment }

pub fn holds_on(db: State, trip: Trip) -> List<Hold> {
  claim every hold in result { meaning.waits_for(db, hold.offer_id, trip) }
  claim every id: Text {
    if meaning.waits_for(db, id, trip) { result.any(hold => hold.offer_id == id) }
  }

  overlapping(db, trip).flat_map(((sailing_id, posting)) => holds_of(sailing_id, posting))
}

fn holds_of(sailing_id: Text, posting: Sailing) -> List<Hold> {
  claim every hold in result { meaning.is_in_a_set_of(posting, hold.offer_id) }
  claim every id: Text {
    if meaning.is_in_a_set_of(posting, id) { result.any(hold => hold.offer_id == id) }
  }

  next_boat = posting.trip.next_boat
  posting.held_ids().map(offer_id => Hold { offer_id, sailing_id, next_boat })
}

// ## For a dispatcher

pub data OwnTruck { hold: Hold, plate: Text, price: Money }

export query own(user: User, db: State, sailing_id: Text) -> List<OwnTruck> {
  claim succeeds == db.sailings.has(sailing_id)
  claim if succeeds {
    db.sailings.row(sailing_id) is some(sailing)
      and are_own_trucks(result, db, user.id, sailing.trip)
  }

  own_trucks(user, db, access.sailing(db, sailing_id).trip)
}

pub fn own_trucks(user: User, db: State, trip: Trip) -> List<OwnTruck> {
  claim are_own_trucks(result, db, user.id, trip)

  holds_on(db, trip).filter_map(hold => own_truck(user, db, hold))
}

pub fn own_truck(user: User, db: State, hold: Hold) -> OwnTruck? {
  row = try access.read_own(user, hold.offer_id, try db.offers.get(hold.offer_id))
  OwnTruck { hold, plate: row.offer.plate, price: row.offer.terms.price }
}

// These are all of this dispatcher's trucks that wait for the boat, and no others.
pub spec fn are_own_trucks(trucks: [OwnTruck], db: State, dispatcher_id: Str, trip: Trip) -> Bool {
  every truck in trucks {
    db.offers.row(truck.hold.offer_id)?.owner == dispatcher_id
      and meaning.waits_for(db, truck.hold.offer_id, trip)
      and meaning.saved_offer(db, truck.hold.offer_id) is some(saved)
      and (truck.plate, truck.price) == (saved.plate, saved.terms.price)
  }
    and every id: Text {
      if db.offers.row(id)?.owner == dispatcher_id and meaning.waits_for(db, id, trip) {
        trucks.any(truck => truck.hold.offer_id == id)
      }
    }
}

// ## For the ramp

// This has no price, since drivers may see it.
pub data RampTruck { hold: Hold, plate: Text, meters: Int, dispatcher: Text }

pub fn ramp_list(staff: Staff, db: State, trip: Trip) -> List<RampTruck> {
  claim is_ramp_list(result, db, trip)

  holds_on(db, trip).map(hold => {
    OfferRow { offer, dispatcher_id, .. } = access.accepted_offer(db, staff, hold.offer_id)
    dispatcher = account.name_of(db, dispatcher_id)
    RampTruck { hold, plate: offer.plate, meters: offer.terms.meters, dispatcher }
  })
}

// These are all of the trucks that wait for the boat, and no others.
pub spec fn is_ramp_list(trucks: [RampTruck], db: State, trip: Trip) -> Bool {
  every truck in trucks {
    meaning.waits_for(db, truck.hold.offer_id, trip)
      and meaning.saved_offer(db, truck.hold.offer_id)?.plate == truck.plate
  }
    and every id: Text {
      if meaning.waits_for(db, id, trip) { trucks.any(truck => truck.hold.offer_id == id) }
    }
}
