// Finds the other postings of a boat. It can be posted more than once, and with a new time if it's
// delayed.
import ./sailing { Sailing, Trip, long_wait }
import ./state { State }

// Gives every posting of this trip's boat.
pub fn postings_of(db: State, trip: Trip) -> List<(Text, Sailing)> {
  claim every (id, posting) in result {
    db.sailings.row(id) == posting and posting.trip.is_same_boat(trip)
  }

  claim every id: Text {
    if db.sailings.row(id) is some(posting) and posting.trip.is_same_boat(trip) {
      result.has((id, posting))
    }
  }

  same_time = db.sailings.all_with_key(it => it.departs, trip.departs).to_list()
  same_time.filter(((_, other)) => other.trip.is_same_boat(trip))
}

// Gives every posting that overlaps this trip, including its own, in the order they were posted.
pub fn overlapping(db: State, trip: Trip) -> List<(Text, Sailing)> {
  claim every (id, posting) in result {
    db.sailings.row(id) == posting and posting.trip.overlaps(trip)
  }

  claim every id: Text {
    if db.sailings.row(id) is some(posting) and posting.trip.overlaps(trip) {
      result.has((id, posting))
    }
  }

  around(db, trip).filter(((_, other)) => other.trip.overlaps(trip)).sorted_by(((id, _)) => id[..])
}

// Gives at least the postings whose times overlap this trip's. The board asks this of each sailing,
// so it mustn't walk all of the later ones.
fn around(db: State, trip: Trip) -> List<(Text, Sailing)> {
  claim every (id, posting) in result { db.sailings.row(id) == posting }
  claim every id: Text {
    if db.sailings.row(id) is some(posting)
        and posting.trip.departs < trip.next_boat
        and trip.departs < posting.trip.next_boat {
      result.has((id, posting))
    }
  }

  horizon = trip.next_boat + long_wait
  ending_soon = db.sailings.all_by(it => it.next_boat).from(trip.departs).through(horizon).to_list()
  ending_later = db.sailings.all_by(it => it.long_wait_ends).after(horizon).to_list()
  ending_soon + ending_later
}
