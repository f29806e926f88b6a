// What the board adds to each sailing, for an officer and for a dispatcher.
import server/backend { Now, Staff, User }
import ./access
import ./desk { Verdict, verdict_on }
import ./offer { OfferRow }
import ./sailing { Sailing }
import ./sailings { on_the_board }
import ./standing
import ./state { State }

pub data OfficerLine { sailing_id: Text, offer_count: Int, verdict: Verdict }

export query for_officer(staff: Staff, db: State, now: Now) -> List<OfficerLine> {
  claim succeeds and every line in result { line.verdict.is_right(db, line.sailing_id, now) }

  on_the_board(db, now).map(((id, sailing)) => {
    rows = access.all_offers(db, staff, id)
    OfficerLine {
      sailing_id: id,
      offer_count: rows.count(row => row.offer.stands()),
      verdict: verdict_on(db, id, sailing, rows, now),
    }
  })
}

// `waiting` has the plates of their trucks that were chosen.
pub data DispatcherLine {
  sailing_id: Text,
  standing: Int = 0,
  set_aside: Int = 0,
  waiting: List<Text> = [],
}

// Leaves out the sailings on which they have no offers.
export query for_dispatcher(user: User, db: State, now: Now) -> List<DispatcherLine> {
  claim succeeds and every line in result { lists_waiting_trucks(line, db, user.id) }
  claim succeeds and every id: Text {
    if db.offers.row(id)?.owner == user.id
        and standing.saved_offer(db, id) is some(saved)
        and db.sailings.row(saved.sailing_id) is some(sailing)
        and sailing.trip.next_boat >= now {
      result.any(line => line.sailing_id == saved.sailing_id)
    }
  }

  sailings = own_offers_on_the_board(user, db, now)
  sailings.filter_map(((id, sailing, rows)) => dispatcher_line(id, sailing, rows, now))
}

pub fn own_offers_on_the_board(
  user: User,
  db: State,
  now: Moment,
) -> List<(Text, Sailing, List<OfferRow>)> {
  on_the_board(db, now)
    .map(((id, sailing)) => (copy id, copy sailing, access.own_offers(db, user, id)))
}

fn dispatcher_line(id: Text, sailing: Sailing, rows: [OfferRow], now: Moment) -> DispatcherLine? {
  claim (result is none) == rows.is_empty()
  claim if result is some(line) {
    line.sailing_id == id and every plate: Text {
      line.waiting.has(plate) == rows.any(row => row.offer.plate == plate and sailing.holds(row.id))
    }
  }

  if rows.is_empty() { return none }
  DispatcherLine {
    sailing_id: id,
    standing: rows.count(row => row.fate(sailing, now) is :standing),
    set_aside: rows.count(row => row.fate(sailing, now) is :set_aside),
    waiting: rows.filter(row => row.fate(sailing, now) is :waits).map(row => row.offer.plate),
  }
}

spec fn lists_waiting_trucks(line: DispatcherLine, db: State, dispatcher_id: Str) -> Bool {
  db.sailings.row(line.sailing_id) is some(sailing) and every plate: Text {
    line.waiting.has(plate) == any id: Text {
      db.offers.row(id)?.owner == dispatcher_id
        and standing.waits_for(db, id, sailing.trip)
        and standing.saved_offer(db, id)?.plate == plate
    }
  }
}
