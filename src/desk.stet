// What a loading officer sees of a sailing's offers.
import fields
import server/backend { Now, Request, Staff }
import server/members { Members }
import ../share/money { Money }
import ./access
import ./account
import ./bid { Bid }
import ./offer { OfferRow, bids_in_order }
import ./plan { Plan, Proposal, plan_for, proposal_of }
import ./sailing { Sailing }
import ./standing
import ./state { database, State }
import ./waiting { RampTruck }

// A truck is held if it's in the proposed set, or the accepted one.
pub type Placing = held | spare | set_aside

pub data ListedOffer {
  key id: Text,
  plate: Text,
  dispatcher: Text,
  email: Text?,  // none only if they joined while this was being read
  bid: Bid,
  per_meter: Money,
  offered_at: Moment,
  placing: Placing,
  reason: Text?,  // why it was set aside
}

pub ListedOffer is fields.Fields

pub data AcceptedSet { proposal: Proposal, officer: Text, at: Moment }

// An open sailing has a plan, which follows the offers. A closed one has what was decided.
pub type Verdict = open(Plan) | accepted(AcceptedSet) | nothing_accepted

// `waiting` is for every overlapping posting, and the rest is for this one.
pub data Review { need: Int, offers: List<ListedOffer>, verdict: Verdict, waiting: List<RampTruck> }

// Anyone can join under any name, so this gives their address too. Those aren't kept in State.
export query review(staff: Staff, request: Request, now: Now, sailing_id: Text) -> Review {
  accounts = database.members()
  database.read(request, db => review_of(staff, db, accounts, now, sailing_id))
}

fn review_of(staff: Staff, db: State, accounts: Members, now: Moment, sailing_id: Text) -> Review {
  claim succeeds == (db.sailings.has(sailing_id) and not db.former_officers.has(staff.id))
  claim if succeeds { result.verdict.is_right(db, sailing_id, now) }

  claim if succeeds {
    db.sailings.row(sailing_id) is some(saved)
      and waiting.is_ramp_list(result.waiting, db, saved.trip)
  }

  // The page draws a set from this list, so it has to agree with the set that Accept sends.
  claim if succeeds and result.verdict is :open(:covered(proposal)) {
    every offer in result.offers { (offer.placing is :held) == proposal.held.has(offer.bid) }
  }

  claim if succeeds {
    every offer in result.offers {
      standing.saved_offer(db, offer.id) is some(saved)
        and (offer.bid.id, offer.plate) == (offer.id, saved.plate)
        and (offer.bid.meters, offer.bid.price) == (saved.terms.meters, saved.terms.price)
    }
  }

  claim if succeeds {
    every offer in result.offers {
      db.offers.row(offer.id) is some(stored) and offer.email == accounts.get(stored.owner)?.name
    }
  }

  // Once a set has been accepted, just its offers are marked as held.
  claim if succeeds and result.verdict is :accepted(_) {
    every offer in result.offers {
      standing.saved_offer(db, offer.id) is some(saved)
        and (offer.placing is :held)
          == (saved.set_aside is none and standing.is_accepted(db, offer.id))
    }
  }

  claim if succeeds {
    every id: Text {
      if standing.saved_offer(db, id)?.sailing_id == sailing_id {
        result.offers.any(offer => offer.id == id)
      }
    }
  }

  access.check_still_officer(db, staff)
  sailing = access.sailing(db, sailing_id)
  rows = access.all_offers(db, staff, sailing_id)
  verdict = verdict_on(db, sailing_id, sailing, rows, now)
  Review {
    need: sailing.need,
    offers: rows.map(row => listed(db, accounts, row, verdict)),
    verdict,
    waiting: waiting.ramp_list(staff, db, sailing.trip),
  }
}

pub fn verdict_on(
  db: State,
  sailing_id: Str,
  sailing: Sailing,
  rows: [OfferRow],
  now: Moment,
) -> Verdict {
  proved require db.sailings.row(sailing_id) == sailing
  proved require standing.are_offers_on(rows, db, sailing_id)
  claim result.is_right(db, sailing_id, now)

  bids = bids_in_order(rows)
  proof standing.has_all_bids(bids, rows, db, sailing_id)
  if sailing.is_open(now) {
    proposed = plan_for(bids, sailing.need)
    proof standing.plan_is_right(proposed, bids, db, sailing_id, sailing.need)
    return :open(proposed)
  }

  some(:accepted(acceptance)) = sailing.outcome else return :nothing_accepted
  :accepted(AcceptedSet {
    proposal: proposal_of(bids.filter(bid => sailing.holds(bid.id)), sailing.need),
    officer: account.name_of(db, acceptance.officer_id),
    at: acceptance.at,
  })
}

pub spec fn Verdict.is_right(self, db: State, sailing_id: Str, now: Moment) -> Bool {
  sailing = db.sailings.row(sailing_id) else return false
  match self {
    :open(plan) => sailing.is_open(now) and standing.is_plan_on(plan, db, sailing_id, sailing.need)
    :accepted(AcceptedSet { proposal, .. }) => sailing.outcome is some(:accepted(acceptance))
      and proposal.adds_up(sailing.need)
      and standing.is_set_on(proposal.held, db, sailing_id)
      and every bid: Bid {
        if standing.stands_on(bid, db, sailing_id) {
          proposal.held.has(bid) == acceptance.offer_ids.has(bid.id)
        }
      }
    :nothing_accepted => not sailing.is_open(now) and sailing.outcome is not some(:accepted(_))
  }
}

fn Verdict.holds(self, offer_id: Str) -> Bool {
  match self {
    :open(:covered(proposal)) | :accepted(AcceptedSet { proposal, .. }) =>
      proposal.held.any(bid => bid.id == offer_id)
    :open(:short(_)) | :nothing_accepted => false
  }
}

fn listed(db: State, accounts: Members, row: OfferRow, verdict: Verdict) -> ListedOffer {
  terms = row.offer.terms
  ListedOffer {
    id: row.id,
    plate: row.offer.plate,
    dispatcher: account.name_of(db, row.dispatcher_id),
    email: accounts.get(row.dispatcher_id)?.name,
    bid: row.bid(),
    per_meter: terms.price.div(terms.meters, :half_up),
    offered_at: row.offer.offered_at,
    placing: if not row.offer.stands() {
      :set_aside
    } else if verdict.holds(row.id) {
      :held
    } else {
      :spare
    },
    reason: row.offer.set_aside,
  }
}
