// What the app tells an officer about a sailing's offers.
import ../share/money { Money }
import ./bid { Bid, cents_of, meters_of }
import ./cheapest { cheapest_set }
import ./sailing { Need }

// A set of trucks to hold back. `excess` is what it frees beyond the need, in meters.
pub data Proposal { held: List<Bid>, freed: Int, excess: Int, total: Money }

pub data Shortfall { offered: Int, missing: Int }

pub type Plan = covered(Proposal) | short(Shortfall)

pub fn plan_for(bids: [Bid], need: Need) -> Plan {
  claim result.is_right_for(bids, need)

  held = cheapest_set(bids, need)
    else return :short(Shortfall { offered: meters_of(bids), missing: need - meters_of(bids) })

  :covered(proposal_of(held, need))
}

pub spec fn Plan.is_right_for(self, bids: [Bid], need: Int) -> Bool {
  match self {
    :covered(proposal) => cheapest.is_cheapest(proposal.held, bids, need) and proposal.adds_up(need)
    :short(Shortfall { offered, missing }) =>
      offered == cheapest.freed(bids) and missing == need - offered and missing > 0
  }
}

pub spec fn Proposal.adds_up(self, need: Int) -> Bool {
  @freed == cheapest.freed(@held)
    and @excess == @freed - need
    and @total.units == cheapest.cost(@held)
}

pub fn proposal_of(held: [Bid], need: Need) -> Proposal {
  freed = meters_of(held)
  Proposal { held, freed, excess: freed - need, total: Money.units(cents_of(held)) }
}

// ## Accepting

pub type Objection = withdrawn | changed | superseded

// Returns why a set that an officer saw earlier can't be accepted now, or none if it can.
pub fn objection_to(seen: Proposal, bids: [Bid], need: Need) -> Objection? {
  claim (result is none) == (plan_for(bids, need) == :covered(seen))

  // Nobody is held to an offer that they've withdrawn or changed, and the line never overpays.
  claim if result is none {
    every bid in seen.held { bids.has(bid) }
  }

  claim if result is none { cheapest.is_cheapest(seen.held, bids, need) }

  proof cheapest.has_each_of(seen.held, bids)
  if plan_for(bids, need) == :covered(seen) { return none }
  if seen.held.any(held => not bids.any(bid => bid.id == held.id)) { return :withdrawn }
  if seen.held.any(held => not bids.has(held)) { :changed } else { :superseded }
}
