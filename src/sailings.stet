// The board of overbooked sailings.
import calls
import server/backend { Now, Staff, Tx, User }
import server/jobs
import ./access
import ./offer { plate_key }
import ./posting { Posting }
import ./sailing { Need, Sailing, Status, Trip, long_wait }
import ./standing
import ./state { database, State }

// What everyone who is signed in may know of a sailing. `remaining` is what its part sets leave.
pub data Notice { key id: Text, trip: Trip, need: Need, remaining: Need, status: Status }

pub fn notice_of(id: Text, sailing: Sailing, now: Moment) -> Notice {
  Notice {
    id,
    trip: sailing.trip,
    need: sailing.need,
    remaining: sailing.remaining(),
    status: sailing.status(now),
  }
}

// Gives the sailings whose next boat hasn't left, with the first to depart first.
pub fn on_the_board(db: State, now: Moment) -> List<(Text, Sailing)> {
  claim every (id, sailing) in result { db.sailings.row(id) == sailing }

  claim every id: Text {
    if db.sailings.row(id) is some(sailing) and sailing.trip.next_boat >= now {
      result.has((id, sailing))
    }
  }

  current = db.sailings.all_by(it => it.next_boat).from(now).to_list()
  current.sorted_by(((_, sailing)) => sailing.trip.departs)
}

// Gives every posting of this trip's boat.
pub fn postings_of(db: State, trip: Trip) -> List<(Text, Sailing)> {
  claim every (id, posting) in result {
    db.sailings.row(id) == posting and posting.trip.is_same_boat(trip)
  }

  claim every id: Text {
    if db.sailings.row(id) is some(posting) and posting.trip.is_same_boat(trip) {
      result.has((id, posting))
    }
  }

  same_time = db.sailings.all_with_key(it => it.departs, trip.departs).to_list()
  same_time.filter(((_, other)) => other.trip.is_same_boat(trip))
}

// Gives every posting that overlaps this trip, including its own, in the order they were posted.
pub fn overlapping(db: State, trip: Trip) -> List<(Text, Sailing)> {
  claim every (id, posting) in result {
    db.sailings.row(id) == posting and posting.trip.overlaps(trip)
  }

  claim every id: Text {
    if db.sailings.row(id) is some(posting) and posting.trip.overlaps(trip) {
      result.has((id, posting))
    }
  }

  around(db, trip).filter(((_, other)) => other.trip.overlaps(trip)).sorted_by(((id, _)) => id[..])
}

// Gives at least the postings whose times overlap this trip's. The board asks this of each sailing,
// so it mustn't walk all of the later ones.
fn around(db: State, trip: Trip) -> List<(Text, Sailing)> {
  claim every (id, posting) in result { db.sailings.row(id) == posting }
  claim every id: Text {
    if db.sailings.row(id) is some(posting)
        and posting.trip.departs < trip.next_boat
        and trip.departs < posting.trip.next_boat {
      result.has((id, posting))
    }
  }

  horizon = trip.next_boat + long_wait
  ending_soon = db.sailings.all_by(it => it.next_boat).from(trip.departs).through(horizon).to_list()
  ending_later = db.sailings.all_by(it => it.long_wait_ends).after(horizon).to_list()
  ending_soon + ending_later
}

// Whether this truck is in a set that was accepted on a posting that overlaps this trip.
pub fn already_waits(db: State, trip: Trip, plate: Str) -> Bool {
  claim result == any offer_id: Text { standing.holds_truck(db, offer_id, trip, plate_key(plate)) }

  truck = plate_key(plate)
  postings = overlapping(db, trip)
  for done, (id, posting) in postings {
    invariant every offer_id: Text {
      if standing.holds_truck(db, offer_id, trip, truck) {
        every i in 0..done {
          standing.saved_offer(db, offer_id)?.sailing_id != postings[i].0
        }
      }
    }

    // If the truck waits on this posting, its offer is among these.
    offer_ids = standing_offers_of(db, id, truck)
    prove every offer_id: Text {
      if standing.holds_truck(db, offer_id, trip, truck)
          and standing.saved_offer(db, offer_id)?.sailing_id == id {
        offer_ids.has(offer_id) and standing.is_in_a_set_of(posting, offer_id)
      }
    }

    if offer_ids.first_where(it => posting.holds(it)) is some(offer_id) {
      prove standing.holds_truck(db, offer_id, trip, truck)
      return true
    }
  }

  false
}

// Whether this truck has a standing offer on another open posting that overlaps this sailing's
// trip.
pub fn is_offered_elsewhere(
  db: State,
  sailing_id: Str,
  trip: Trip,
  plate: Str,
  now: Moment,
) -> Bool {
  claim result == any offer_id: Text {
    standing.stands_elsewhere(db, offer_id, sailing_id, trip, plate_key(plate), now)
  }

  truck = plate_key(plate)
  postings = overlapping(db, trip)
  for done, (id, posting) in postings {
    invariant every offer_id: Text {
      if standing.stands_elsewhere(db, offer_id, sailing_id, trip, truck, now) {
        every i in 0..done {
          standing.saved_offer(db, offer_id)?.sailing_id != postings[i].0
        }
      }
    }

    if id == sailing_id or not posting.is_open(now) { continue }
    if standing_offers_of(db, id, truck).first() is some(offer_id) {
      prove standing.stands_elsewhere(db, offer_id, sailing_id, trip, truck, now)
      return true
    }
  }

  false
}

// Gives the truck's offers that haven't been set aside, including any that was accepted.
pub fn standing_offers_of(db: State, sailing_id: Str, truck: Str) -> List<Text> {
  claim every id: Text {
    result.has(id) == standing.offers_truck(db, id, sailing_id, truck)
  }

  claim result.strictly_sorted((a, b) => a < b)

  db.offers.all_with_key(it => it.truck, (sailing_id, truck)).keys()
}

export query board(_: User, db: State, now: Now) -> List<Notice> {
  on_the_board(db, now).map(((id, sailing)) => notice_of(id, sailing, now))
}

export query one(_: User, db: State, now: Now, id: Text) -> Notice {
  notice_of(id, access.sailing(db, id), now)
}

// Returns the new sailing's id.
export mutation post(
  _: Staff,
  edit db: State,
  edit tx: Tx,
  zone_name: Text,
  posting: Posting,
) -> Text {
  trip = posting.to_trip(zone_name, tx.now)

  // Two officers who each posted the same boat would free its room twice, and pay twice.
  if postings_of(db, trip).any(((_, other)) => other.is_open(tx.now)) {
    fail calls.invalid("That sailing is already on the board, and taking offers.")
  }

  id = tx.new_id()
  db.sailings.insert(id, Sailing { trip, need: posting.need })
  if posting.limit is some(limit) { db.limits.put(id, limit) }
  id
}

// A sailing closes by the clock, whether or not this has run. Saving that it has is what brings the
// screens that are open up to date.
pub fn lapse_when_due() {
  jobs.when_due(database, db => db.sailings.times(it => it.lapses), lapse)
}

fn lapse(edit db: State, edit tx: Tx, id: Str) {
  sailing = db.sailings.get(id) else panic("a row that's due is there")
  if sailing.is_due_to_lapse(tx.now) {
    db.sailings.put(id, Sailing { ..sailing, outcome: :lapsed })
  }
}
