// What the board adds to each sailing, for an officer and for a dispatcher.
import server/backend { Now, Request, Staff, User }
import server/saved_state
import ./accepted
import ./access
import ./desk { Verdict, verdict_on }
import ./meaning
import ./offer { OfferRow, plate_key }
import ./sailing { Sailing }
import ./sailings { on_the_board }
import ./state { State }
import ./truck_set { TruckSet }
import ./waiting { OwnTruck, own_trucks }

pub data OfficerLine { sailing_id: Text, offer_count: Int, verdict: Verdict, so_far: TruckSet }

export query for_officer(staff: Staff, request: Request, now: Now) -> List<OfficerLine> {
  claim if succeeds {
    last saved_state.Database<State>.members(_) returned saved
      and access.is_still_officer(saved.value, staff)
  }

  // It sends just what `officer_lines` made, from the store's own rows and this call's time.
  claim if succeeds {
    any officer_lines(_, _, _) returned made { identical(made, result) }
  }

  claim before officer_lines(_, db, at) {
    at == now
      and any saved_state.Database<State>.state(_) returned saved { identical(saved.value, db) }
  }

  access.read_as_officer(staff, request, db => officer_lines(staff, db, now))
}

fn officer_lines(staff: Staff, db: State, now: Moment) -> List<OfficerLine> {
  claim every line in result {
    line.verdict.is_right(db, line.sailing_id, now)
      and meaning.is_all_accepted(line.so_far, db, line.sailing_id)
  }

  on_the_board(db, now).map(((id, sailing)) => {
    rows = access.all_offers(db, staff, id)
    OfficerLine {
      sailing_id: id,
      offer_count: rows.count(row => row.fate(sailing, now) is :standing),
      verdict: verdict_on(db, staff, id, sailing, rows, now),
      so_far: accepted.so_far(db, staff, sailing),
    }
  })
}

// `waiting` has a plate for each of their trucks that was chosen on any overlapping posting.
pub data DispatcherLine {
  sailing_id: Text,
  standing: Int = 0,
  set_aside: Int = 0,
  waiting: List<Text> = [],
}

// Leaves out the sailings on which they have no offers, and for which no truck of theirs waits.
export query for_dispatcher(user: User, db: State, now: Now) -> List<DispatcherLine> {
  claim succeeds and every line in result { lists_waiting_trucks(line, db, user.id) }
  claim succeeds and every id: Text {
    if db.offers.row(id)?.owner == user.id
        and meaning.saved_offer(db, id) is some(saved)
        and db.sailings.row(saved.sailing_id) is some(sailing)
        and sailing.trip.next_boat >= now {
      result.any(line => line.sailing_id == saved.sailing_id)
    }
  }

  // The page takes a missing line to mean that none of their trucks waits.
  claim succeeds and every sailing_id: Text {
    every id: Text {
      if db.sailings.row(sailing_id) is some(sailing)
          and sailing.trip.next_boat >= now
          and db.offers.row(id)?.owner == user.id
          and meaning.waits_for(db, id, sailing.trip) {
        result.any(line => line.sailing_id == sailing_id)
      }
    }
  }

  stakes_on_the_board(user, db, now).filter_map(stake => dispatcher_line(stake, now))
}

// A dispatcher's offers on a sailing, and their trucks that wait for its boat.
pub data Stake { id: Text, sailing: Sailing, rows: List<OfferRow>, waiting: List<OwnTruck> }

pub fn stakes_on_the_board(user: User, db: State, now: Moment) -> List<Stake> {
  on_the_board(db, now).map(((id, sailing)) => Stake {
    id,
    sailing,
    rows: access.own_offers(db, user, id),
    waiting: own_trucks(user, db, sailing.trip),
  })
}

fn dispatcher_line(stake: Stake, now: Moment) -> DispatcherLine? {
  claim (result is none) == (stake.rows.is_empty() and stake.waiting.is_empty())
  claim if result is some(line) {
    line.sailing_id == stake.id and names_each_once(line.waiting, stake.waiting)
  }

  Stake { id, sailing, rows, waiting } = stake
  if rows.is_empty() and waiting.is_empty() { return none }
  DispatcherLine {
    sailing_id: id,
    standing: rows.count(row => row.fate(sailing, now) is :standing),
    set_aside: rows.count(row => row.fate(sailing, now) is :set_aside),
    waiting: plates_of(waiting),
  }
}

// A truck can wait on two postings that each overlap this one, and it's still one truck.
fn plates_of(trucks: [OwnTruck]) -> List<Text> {
  claim names_each_once(result, trucks)

  var plates = List<Text>(), keys = Set<Text>()
  for truck in trucks {
    invariant every key: Text {
      keys.has(key) == plates.any(plate => plate_key(plate) == key)
    }

    if keys.add(plate_key(truck.plate)) { plates.push(truck.plate) }
  }

  plates
}

spec fn names_each_once(plates: [Text], trucks: [OwnTruck]) -> Bool {
  plates.all_distinct(plate => plate_key(plate))
    and every plate in plates { trucks.any(truck => truck.plate == plate) }
    and every truck in trucks {
      plates.any(plate => plate_key(plate) == plate_key(truck.plate))
    }
}

spec fn lists_waiting_trucks(line: DispatcherLine, db: State, dispatcher_id: Str) -> Bool {
  db.sailings.row(line.sailing_id) is some(sailing) and any trucks: List<OwnTruck> {
    waiting.are_own_trucks(trucks, db, dispatcher_id, sailing.trip)
      and names_each_once(line.waiting, trucks)
  }
}
