// The record of what has been offered and agreed, for checking invoices against.
import fields
import server/backend { Now, Request, Staff, User }
import server/saved_state
import ../share/money { Money }
import ../share/wording { route }
import ./accepted
import ./access
import ./meaning
import ./offer { Fate }
import ./sailing { Status }
import ./state { State }

pub data PastOffer {
  key id: Text,
  sailing_id: Text,
  route: Text,
  departs: Moment,
  zone: Text,
  plate: Text,
  meters: Int,
  price: Money,
  fate: Fate,
}

pub PastOffer is fields.Fields

export query own_offers(user: User, db: State, now: Now) -> List<PastOffer> {
  claim if succeeds {
    every past in result {
      db.offers.row(past.id)?.owner == user.id
        and meaning.saved_offer(db, past.id) is some(saved)
        and (past.plate, past.price) == (saved.plate, saved.terms.price)
        and (past.fate is :waits) == meaning.is_accepted(db, past.id)
    }
  }

  claim if succeeds {
    every id: Text {
      if db.offers.row(id)?.owner == user.id { result.any(past => past.id == id) }
    }
  }

  access.own_offers_ever(db, user).map(row => {
    sailing = access.sailing(db, row.offer.sailing_id)
    PastOffer {
      id: row.id,
      sailing_id: row.offer.sailing_id,
      route: route(sailing.trip.origin, sailing.trip.destination),
      departs: sailing.trip.departs,
      zone: sailing.trip.zone,
      plate: row.offer.plate,
      meters: row.offer.terms.meters,
      price: row.offer.terms.price,
      fate: row.fate(sailing, now),
    }
  })
}

// The last three fields are for all of its accepted sets together, and are 0 if it has none.
pub data PastSailing {
  key id: Text,
  route: Text,
  departs: Moment,
  zone: Text,
  status: Status,
  need: Int,
  freed: Int,
  trucks: Int,
  total: Money,
}

pub PastSailing is fields.Fields

export query closed_sailings(staff: Staff, request: Request, now: Now) -> List<PastSailing> {
  claim if succeeds {
    last saved_state.Database<State>.members(_) returned saved
      and access.is_still_officer(saved.value, staff)
  }

  access.read_as_officer(staff, request, db => past_sailings(staff, db, now))
}

fn past_sailings(staff: Staff, db: State, now: Moment) -> List<PastSailing> {
  closed = db.sailings.all().to_list().filter(((_, sailing)) => not sailing.is_open(now))
  closed.map(((id, sailing)) => {
    so_far = accepted.so_far(db, staff, sailing)
    PastSailing {
      id,
      route: route(sailing.trip.origin, sailing.trip.destination),
      departs: sailing.trip.departs,
      zone: sailing.trip.zone,
      status: sailing.status(now),
      need: sailing.need,
      freed: so_far.freed,
      trucks: so_far.held.size,
      total: so_far.total,
    }
  })
}
