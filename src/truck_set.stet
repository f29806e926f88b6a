// A set of trucks to hold back, with its totals. It may be proposed, or have been accepted.
import ../share/money { Money }
import ./bid { Bid, cents_of, meters_of }
import ./cheapest
import ./sailing { Need }

// `excess` is what it frees beyond the need, and `missing` is what it leaves to be freed, both in
// meters.
pub data TruckSet { held: List<Bid>, freed: Int, excess: Int, missing: Int, total: Money }

pub fn add_up(take held: List<Bid>, need: Need) -> TruckSet {
  (freed, total) = (meters_of(held), Money.units(cents_of(held)))
  TruckSet { held, freed, excess: max(0, freed - need), missing: max(0, need - freed), total }
}

pub spec fn TruckSet.adds_up(self, need: Int) -> Bool {
  @freed == cheapest.freed(@held)
    and @excess == max(0, @freed - need)
    and @missing == max(0, need - @freed)
    and @total.units == cheapest.cost(@held)
}

pub spec fn TruckSet.is_a_part_of(self, need: Int, budget: Int?) -> Bool {
  @adds_up(need) and 0 < @freed < need and cheapest.fits(@total.units, budget)
}
