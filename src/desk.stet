// What a loading officer sees of a sailing's offers.
import fields
import server/backend { Now, Request, Staff }
import server/members { Members }
import server/saved_state
import ../share/money { Money }
import ./accepted { AcceptedSet }
import ./access
import ./account
import ./bid { Bid }
import ./meaning
import ./offer { OfferRow, bids_in_order }
import ./plan { Plan, plan_for }
import ./sailing { Limit, Sailing }
import ./state { database, State }
import ./truck_set { TruckSet }
import ./waiting { RampTruck }

pub type Placing = proposed | waits | spare | set_aside

pub data ListedOffer {
  key id: Text,
  plate: Text,
  dispatcher: Text,
  email: Text?,  // none only if they joined while this was being read
  bid: Bid,
  per_meter: Money,
  offered_at: Moment,
  placing: Placing,
  reason: Text?,  // why it was set aside
}

pub ListedOffer is fields.Fields

// An open sailing has a plan, which follows the offers. A closed one has how it ended.
pub type Verdict = open(Plan) | accepted | partly_freed | nothing_accepted

// `so_far` is all of the accepted `sets` together. `waiting` is for every overlapping posting, and
// the rest is for this one.
pub data Review {
  need: Int,
  remaining: Int,
  limit: Limit?,
  offers: List<ListedOffer>,
  verdict: Verdict,
  sets: List<AcceptedSet>,
  so_far: TruckSet,
  waiting: List<RampTruck>,
}

// Anyone can join under any name, so this gives their address too. Those aren't kept in State.
export query review(staff: Staff, request: Request, now: Now, sailing_id: Text) -> Review {
  claim if succeeds {
    last saved_state.Database<State>.members(_) returned saved
      and access.is_still_officer(saved.value, staff)
  }

  // It sends just what `review_of` made, so that function's claims hold of the reply.
  claim if succeeds {
    any review_of(_, _, _, _, _) returned made { identical(made, result) }
  }

  // That's given this call's arguments, and the store's own accounts and rows.
  claim before review_of(who, _, _, at, id) {
    who.id == staff.id and at == now and id == sailing_id
  }

  claim before review_of(_, _, given, _, _) {
    any saved_state.Database<State>.members(_) returned saved { identical(saved.value, given) }
  }

  claim before review_of(_, db, _, _, _) {
    any saved_state.Database<State>.state(_) returned saved { identical(saved.value, db) }
  }

  accounts = database.members()
  access.read_as_officer(staff, request, db => review_of(staff, db, accounts, now, sailing_id))
}

fn review_of(staff: Staff, db: State, accounts: Members, now: Moment, sailing_id: Text) -> Review {
  claim succeeds == db.sailings.has(sailing_id)
  claim if succeeds { result.verdict.is_right(db, sailing_id, now) }
  claim if succeeds { meaning.is_all_accepted(result.so_far, db, sailing_id) }

  claim if succeeds {
    db.sailings.row(sailing_id) is some(saved)
      and (result.need, result.remaining) == (saved.need, meaning.remaining_on(saved))
      and result.limit == db.limits.row(sailing_id)
      and waiting.is_ramp_list(result.waiting, db, saved.trip)
  }

  // The page draws a set from this list, so it has to agree with the set that Accept sends.
  claim if succeeds and result.verdict is :open(proposed) {
    every offer in result.offers {
      (offer.placing is :proposed) == plan.trucks_of(proposed.proposal()).has(offer.bid)
    }
  }

  claim if succeeds {
    every offer in result.offers {
      meaning.saved_offer(db, offer.id) is some(saved)
        and (offer.bid.id, offer.plate) == (offer.id, saved.plate)
        and (offer.bid.meters, offer.bid.price) == (saved.terms.meters, saved.terms.price)
    }
  }

  claim if succeeds {
    every offer in result.offers {
      db.offers.row(offer.id) is some(stored) and offer.email == accounts.get(stored.owner)?.name
    }
  }

  // Just the accepted offers are marked as waiting.
  claim if succeeds {
    every offer in result.offers {
      (offer.placing is :waits) == meaning.is_accepted(db, offer.id)
    }
  }

  claim if succeeds {
    every id: Text {
      if meaning.saved_offer(db, id)?.sailing_id == sailing_id {
        result.offers.any(offer => offer.id == id)
      }
    }
  }

  sailing = access.sailing(db, sailing_id)
  rows = access.all_offers(db, staff, sailing_id)
  verdict = verdict_on(db, staff, sailing_id, sailing, rows, now)
  prove if verdict is :open(proposed) {
    every bid in plan.trucks_of(proposed.proposal()) {
      meaning.is_undecided_bid(bid, db, sailing_id)
    }
  }

  Review {
    need: sailing.need,
    remaining: sailing.remaining(),
    limit: db.limits.get(sailing_id),
    offers: rows.map(row => listed(db, accounts, row, placing_of(row, sailing, verdict))),
    verdict,
    sets: accepted.sets(db, staff, sailing),
    so_far: accepted.so_far(db, staff, sailing),
    waiting: waiting.ramp_list(staff, db, sailing.trip),
  }
}

pub fn verdict_on(
  db: State,
  staff: Staff,
  sailing_id: Str,
  sailing: Sailing,
  rows: [OfferRow],
  now: Moment,
) -> Verdict {
  proved require db.sailings.row(sailing_id) == sailing
  proved require meaning.are_offers_on(rows, db, sailing_id)
  claim result.is_right(db, sailing_id, now)

  match sailing.status(now) {
    :open => {
      bids = bids_in_order(rows, sailing)
      budget = accepted.budget_for(db, staff, sailing_id, sailing)
      proposed = plan_for(bids, sailing.remaining(), budget)
      proof meaning.plan_is_right(proposed, bids, rows, db, sailing_id, sailing)
      :open(proposed)
    }
    :accepted => :accepted
    :partly_freed => :partly_freed
    :called_off | :lapsed => :nothing_accepted
  }
}

pub spec fn Verdict.is_right(self, db: State, sailing_id: Str, now: Moment) -> Bool {
  sailing = db.sailings.row(sailing_id) else return false
  is_filled = sailing.outcome is some(:accepted(_))
  match self {
    :open(proposed) => sailing.is_open(now) and meaning.is_plan_on(proposed, db, sailing_id)
    :accepted => is_filled
    :partly_freed => not sailing.is_open(now) and not is_filled and not sailing.parts.is_empty()
    :nothing_accepted => not sailing.is_open(now) and not is_filled and sailing.parts.is_empty()
  }
}

fn placing_of(row: OfferRow, sailing: Sailing, verdict: Verdict) -> Placing {
  claim (result is :waits) == meaning.is_in_a_set_of(sailing, row.id)
  claim (result is :proposed)
    == (row.is_undecided_on(sailing)
      and verdict is :open(proposed)
      and plan.trucks_of(proposed.proposal()).any(bid => bid.id == row.id))

  if sailing.holds(row.id) { return :waits }
  if row.offer.is_set_aside() { return :set_aside }
  :open(proposed) = verdict else return :spare
  proposal = proposed.proposal() else return :spare
  if proposal.held.any(bid => bid.id == row.id) { :proposed } else { :spare }
}

fn listed(db: State, accounts: Members, row: OfferRow, placing: Placing) -> ListedOffer {
  terms = row.offer.terms
  ListedOffer {
    id: row.id,
    plate: row.offer.plate,
    dispatcher: account.name_of(db, row.dispatcher_id),
    email: accounts.get(row.dispatcher_id)?.name,
    bid: row.bid(),
    per_meter: terms.price.div(terms.meters, :half_up),
    offered_at: row.offer.offered_at,
    placing,
    reason: row.offer.set_aside,
  }
}
