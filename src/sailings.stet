// The board of overbooked sailings.
import calls
import server/backend { Now, Staff, Tx, User }
import server/jobs
import ./access
import ./offer { plate_key }
import ./posting { Posting }
import ./sailing { Need, Sailing, Status, Trip }
import ./standing
import ./state { database, State }

// What everyone who is signed in may know of a sailing.
pub data Notice { key id: Text, trip: Trip, need: Need, status: Status }

pub fn notice_of(id: Text, sailing: Sailing, now: Moment) -> Notice {
  Notice { id, trip: sailing.trip, need: sailing.need, status: sailing.status(now) }
}

// Gives the sailings whose next boat hasn't left, with the first to depart first.
pub fn on_the_board(db: State, now: Moment) -> List<(Text, Sailing)> {
  claim every (id, sailing) in result { db.sailings.row(id) == sailing }

  claim every id: Text {
    if db.sailings.row(id) is some(sailing) and sailing.trip.next_boat >= now {
      result.has((id, sailing))
    }
  }

  current = db.sailings.all_by(it => it.next_boat).from(now).to_list()
  current.sorted_by(((_, sailing)) => sailing.trip.departs)
}

// Gives every posting of this trip's boat.
pub fn postings_of(db: State, trip: Trip) -> List<(Text, Sailing)> {
  claim every (id, posting) in result {
    db.sailings.row(id) == posting and posting.trip.is_same_boat(trip)
  }

  claim every id: Text {
    if db.sailings.row(id) is some(posting) and posting.trip.is_same_boat(trip) {
      result.has((id, posting))
    }
  }

  same_time = db.sailings.all_with_key(it => it.departs, trip.departs).to_list()
  same_time.filter(((_, other)) => other.trip.is_same_boat(trip))
}

// Whether a set that was accepted for this trip's boat, on any posting, has this truck in it.
pub fn already_waits(db: State, trip: Trip, plate: Str) -> Bool {
  claim result == any offer_id: Text { standing.holds_truck(db, offer_id, trip, plate_key(plate)) }

  truck = plate_key(plate)
  postings = postings_of(db, trip)
  for done, (id, posting) in postings {
    invariant every offer_id: Text {
      if standing.holds_truck(db, offer_id, trip, truck) {
        every i in 0..done {
          standing.saved_offer(db, offer_id)?.sailing_id != postings[i].0
        }
      }
    }

    if standing_offers_of(db, id, truck).any(offer_id => posting.holds(offer_id)) { return true }
  }

  false
}

pub fn standing_offers_of(db: State, sailing_id: Str, truck: Str) -> List<Text> {
  claim every id: Text {
    result.has(id) == standing.offers_truck(db, id, sailing_id, truck)
  }

  claim result.strictly_sorted((a, b) => a < b)

  db.offers.all_with_key(it => it.truck, (sailing_id, truck)).keys()
}

export query board(_: User, db: State, now: Now) -> List<Notice> {
  on_the_board(db, now).map(((id, sailing)) => notice_of(id, sailing, now))
}

export query one(_: User, db: State, now: Now, id: Text) -> Notice {
  notice_of(id, access.sailing(db, id), now)
}

// Returns the new sailing's id.
export mutation post(
  _: Staff,
  edit db: State,
  edit tx: Tx,
  zone_name: Text,
  posting: Posting,
) -> Text {
  trip = posting.to_trip(zone_name, tx.now)

  // Two officers who each posted the same boat would free its room twice, and pay twice.
  if postings_of(db, trip).any(((_, other)) => other.is_open(tx.now)) {
    fail calls.invalid("That sailing is already on the board, and taking offers.")
  }

  id = tx.new_id()
  db.sailings.insert(id, Sailing { trip, need: posting.need })
  id
}

// A sailing closes by the clock, whether or not this has run. Saving that it has is what brings the
// screens that are open up to date.
pub fn lapse_when_due() {
  jobs.when_due(database, db => db.sailings.times(it => it.lapses), lapse)
}

fn lapse(edit db: State, edit tx: Tx, id: Str) {
  sailing = db.sailings.get(id) else panic("a row that's due is there")
  if sailing.status(tx.now) is :lapsed {
    db.sailings.put(id, Sailing { ..sailing, outcome: :lapsed })
  }
}
