// The board of overbooked sailings. An officer posts one to it, and it lapses at its departure.
import calls
import server/backend { Now, Staff, Tx, User }
import server/jobs
import ./access
import ./overlaps { postings_of }
import ./posting { Posting }
import ./sailing { Need, Sailing, Status, Trip }
import ./state { database, State }

// What everyone who is signed in may know of a sailing. `remaining` is what its part sets leave.
pub data Notice { key id: Text, trip: Trip, need: Need, remaining: Need, status: Status }

pub fn notice_of(id: Text, sailing: Sailing, now: Moment) -> Notice {
  Notice {
    id,
    trip: sailing.trip,
    need: sailing.need,
    remaining: sailing.remaining(),
    status: sailing.status(now),
  }
}

// Gives the sailings whose next boat hasn't left, with the first to depart first.
pub fn on_the_board(db: State, now: Moment) -> List<(Text, Sailing)> {
  claim every (id, sailing) in result { db.sailings.row(id) == sailing }

  claim every id: Text {
    if db.sailings.row(id) is some(sailing) and sailing.trip.next_boat >= now {
      result.has((id, sailing))
    }
  }

  current = db.sailings.all_by(it => it.next_boat).from(now).to_list()
  current.sorted_by(((_, sailing)) => sailing.trip.departs)
}

export query board(_: User, db: State, now: Now) -> List<Notice> {
  on_the_board(db, now).map(((id, sailing)) => notice_of(id, sailing, now))
}

export query one(_: User, db: State, now: Now, id: Text) -> Notice {
  notice_of(id, access.sailing(db, id), now)
}

// Returns the new sailing's id.
export mutation post(
  _: Staff,
  edit db: State,
  edit tx: Tx,
  zone_name: Text,
  posting: Posting,
) -> Text {
  trip = posting.to_trip(zone_name, tx.now)

  // Two officers who each posted the same boat would free its room twice, and pay twice.
  if postings_of(db, trip).any(((_, other)) => other.is_open(tx.now)) {
    fail calls.invalid("That sailing is already on the board, and taking offers.")
  }

  id = tx.new_id()
  db.sailings.insert(id, Sailing { trip, need: posting.need })
  if posting.limit is some(limit) { db.limits.put(id, limit) }
  id
}

// A sailing closes by the clock, whether or not this has run. Saving that it has is what brings the
// screens that are open up to date.
pub fn lapse_when_due() {
  jobs.when_due(database, db => db.sailings.times(it => it.lapses), lapse)
}

fn lapse(edit db: State, edit tx: Tx, id: Str) {
  sailing = db.sailings.get(id) else panic("a row that's due is there")
  if sailing.is_due_to_lapse(tx.now) {
    db.sailings.put(id, Sailing { ..sailing, outcome: :lapsed })
  }
}
