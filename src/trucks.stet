// Whether a truck is free to be offered. A `truck` is always a plate's key, from `plate_key`.
import ./meaning
import ./overlaps { overlapping }
import ./sailing { Trip }
import ./state { State }

// Why a truck isn't free. `on_offer_here` has the ids of its offers on that sailing.
pub type Conflict = waits | on_offer_here(List<Text>) | on_offer_elsewhere

// Decides for both a new offer and one that's put back. If several reasons apply, it gives the
// first.
pub fn conflict_for(db: State, sailing_id: Str, trip: Trip, truck: Str, now: Moment) -> Conflict? {
  claim (result is none) == meaning.is_truck_free(db, sailing_id, trip, truck, now)

  // A truck that has been held back can't free its room a second time.
  if already_waits(db, trip, truck) { return :waits }

  here = offers_of_truck(db, sailing_id, truck)
  if not here.is_empty() {
    prove meaning.offers_truck(db, here[0], sailing_id, truck)
    return :on_offer_here(here)
  }

  // Of two offers on postings that overlap, only one could be accepted.
  if is_offered_elsewhere(db, sailing_id, trip, truck, now) { :on_offer_elsewhere } else { none }
}

// Whether this truck is in a set that was accepted on a posting that overlaps this trip.
pub fn already_waits(db: State, trip: Trip, truck: Str) -> Bool {
  claim result == any offer_id: Text { meaning.holds_truck(db, offer_id, trip, truck) }

  postings = overlapping(db, trip)
  for done, (id, posting) in postings {
    invariant every offer_id: Text {
      if meaning.holds_truck(db, offer_id, trip, truck) {
        every i in 0..done {
          meaning.saved_offer(db, offer_id)?.sailing_id != postings[i].0
        }
      }
    }

    // If the truck waits on this posting, its offer is among these.
    offer_ids = offers_of_truck(db, id, truck)
    prove every offer_id: Text {
      if meaning.holds_truck(db, offer_id, trip, truck)
          and meaning.saved_offer(db, offer_id)?.sailing_id == id {
        offer_ids.has(offer_id) and meaning.is_in_a_set_of(posting, offer_id)
      }
    }

    if offer_ids.first_where(it => posting.holds(it)) is some(offer_id) {
      prove meaning.holds_truck(db, offer_id, trip, truck)
      return true
    }
  }

  false
}

// Whether this truck has an offer that isn't set aside on another open posting that overlaps this
// sailing's trip.
pub fn is_offered_elsewhere(
  db: State,
  sailing_id: Str,
  trip: Trip,
  truck: Str,
  now: Moment,
) -> Bool {
  claim result == any offer_id: Text {
    meaning.offers_truck_elsewhere(db, offer_id, sailing_id, trip, truck, now)
  }

  postings = overlapping(db, trip)
  for done, (id, posting) in postings {
    invariant every offer_id: Text {
      if meaning.offers_truck_elsewhere(db, offer_id, sailing_id, trip, truck, now) {
        every i in 0..done {
          meaning.saved_offer(db, offer_id)?.sailing_id != postings[i].0
        }
      }
    }

    if id == sailing_id or not posting.is_open(now) { continue }
    if offers_of_truck(db, id, truck).first() is some(offer_id) {
      prove meaning.offers_truck_elsewhere(db, offer_id, sailing_id, trip, truck, now)
      return true
    }
  }

  false
}

// Gives the truck's offers that haven't been set aside, including any that was accepted.
pub fn offers_of_truck(db: State, sailing_id: Str, truck: Str) -> List<Text> {
  claim every id: Text {
    result.has(id) == meaning.offers_truck(db, id, sailing_id, truck)
  }

  claim result.strictly_sorted((a, b) => a < b)

  db.offers.all_with_key(it => it.truck, (sailing_id, truck)).keys()
}
