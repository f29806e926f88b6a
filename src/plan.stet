// What the app tells an officer about a sailing's offers.
import ../share/money { Money }
import ./bid { Bid, cents_of, meters_of }
import ./cheapest { cheapest_set }
import ./sailing { Need }

// A set of trucks to hold back. `excess` is what it frees beyond the need, in meters.
pub data Proposal { held: List<Bid>, freed: Int, excess: Int, total: Money }

pub data Shortfall { offered: Int, missing: Int }

pub type Plan = covered(Proposal) | short(Shortfall)

pub fn plan_for(bids: [Bid], need: Need) -> Plan {
  claim if result is :covered(proposal) {
    cheapest.is_cheapest(proposal.held, bids, need)
      and proposal.freed == cheapest.freed(proposal.held)
      and proposal.excess == proposal.freed - need
      and proposal.total.units == cheapest.cost(proposal.held)
  }

  claim if result is :short(shortfall) {
    shortfall.offered == cheapest.freed(bids)
      and shortfall.missing == need - shortfall.offered
      and shortfall.missing > 0
  }

  held = cheapest_set(bids, need)
    else return :short(Shortfall { offered: meters_of(bids), missing: need - meters_of(bids) })

  :covered(proposal_of(held, need))
}

pub fn proposal_of(held: [Bid], need: Need) -> Proposal {
  freed = meters_of(held)
  Proposal { held, freed, excess: freed - need, total: Money.units(cents_of(held)) }
}
