// What the app tells an officer about a sailing's offers.
import ../share/money { Money }
import ./bid { Bid, meters_of }
import ./cheapest { best_within, cheapest_set }
import ./sailing { Need }
import ./truck_set { TruckSet, add_up }

pub data Shortfall { offered: Int, missing: Int }

// `over` is how much more the cheapest set that's enough costs than what's left of the limit.
pub data Overrun { enough: TruckSet, over: Money }

// Why no set that's enough is proposed.
pub type Obstacle = short(Shortfall) | over_limit(Overrun)

// A partial plan has a part set, unless there's nothing to accept.
pub type Plan = covered(TruckSet) | partial(Obstacle, TruckSet?)

// `budget` is what's left of the limit, in cents, if there is one.
pub fn plan_for(bids: [Bid], need: Need, budget: Int?) -> Plan {
  claim result.is_right_for(bids, need, budget)

  best = add_up(best_within(bids, need, budget), need)
  if best.missing == 0 { return :covered(best) }
  :partial(obstacle_to(bids, need, budget), if best.held.is_empty() { none } else { some(best) })
}

fn obstacle_to(bids: [Bid], need: Need, budget: Int?) -> Obstacle {
  offered = meters_of(bids)
  if offered < need {
    return :short(Shortfall { offered, missing: need - offered })
  }

  enough = add_up(cheapest_set(bids, need) else panic("they're enough together"), need)
  left = budget else panic("with no limit, a set that's enough is proposed")
  :over_limit(Overrun { enough, over: Money.units(enough.total.units - left) })
}

// The set that an officer can accept, if there is one.
pub fn Plan.proposal(self) -> read TruckSet? {
  match self {
    :covered(proposal) | :partial(_, some(proposal)) => some(proposal)
    :partial(_, none) => none
  }
}

pub spec fn Plan.is_right_for(self, bids: [Bid], need: Int, budget: Int?) -> Bool {
  match self {
    :covered(proposal) => cheapest.is_cheapest(proposal.held, bids, need)
      and proposal.adds_up(need)
      and cheapest.fits(proposal.total.units, budget)
    :partial(obstacle, part) => obstacle.is_right_for(bids, need, budget)
      and cheapest.frees_the_most(trucks_of(part), bids, budget)
      and if part is some(proposal) { proposal.is_a_part_of(need, budget) }
  }
}

spec fn Obstacle.is_right_for(self, bids: [Bid], need: Int, budget: Int?) -> Bool {
  match self {
    :short(Shortfall { offered, missing }) =>
      offered == cheapest.freed(bids) and missing == need - offered and missing > 0
    :over_limit(overrun) =>
      cheapest.is_cheapest(overrun.enough.held, bids, need) and overrun.adds_up(need, budget)
  }
}

pub spec fn Overrun.adds_up(self, need: Int, budget: Int?) -> Bool {
  @enough.adds_up(need)
    and budget is some(left)
    and @over.units == @enough.total.units - left
    and @over.units > 0
}

pub spec fn trucks_of(part: TruckSet?) -> [Bid] {
  if part is some(proposal) { proposal.held } else { [] }
}

// ## Accepting

pub type Objection = withdrawn | changed | superseded

// Returns why a set that an officer saw earlier can't be accepted now, or none if it can.
pub fn objection_to(seen: TruckSet, bids: [Bid], need: Need, budget: Int?) -> Objection? {
  claim (result is none) == (plan_for(bids, need, budget).proposal() == seen)

  // Nobody is held to an offer that they've withdrawn or changed, and the line never overpays.
  claim if result is none {
    every bid in seen.held { bids.has(bid) }
  }

  claim if result is none and seen.missing == 0 { cheapest.is_cheapest(seen.held, bids, need) }
  claim if result is none { cheapest.fits(cheapest.cost(seen.held), budget) }

  proof cheapest.has_each_of(seen.held, bids)
  if plan_for(bids, need, budget).proposal() == seen { return none }
  if seen.held.any(held => not bids.any(bid => bid.id == held.id)) { return :withdrawn }
  if seen.held.any(held => not bids.has(held)) { :changed } else { :superseded }
}
