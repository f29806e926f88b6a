// Why the table is right. Each lemma is an induction that takes off the last bid. None of this
// runs.
part of cheapest

spec fn is_table(costs: [List<Int?>], bids: [Bid], need: Int) -> Bool {
  costs.size == bids.size + 1
    and every count in 0..=bids.size { is_row(costs[count], bids[..count], need) }
}

spec fn is_row(row: [Int?], bids: [Bid], need: Int) -> Bool {
  row.size == need + 1 and every meters in 0..=need { row[meters] == least_cost(bids, meters) }
}

// The last bid is either left out, or paid for and taken off the meters that are needed.
spec fn least_cost(bids: [Bid], need: Int) -> Int? {
  decreases bids.size

  last = bids.last() else return if need <= 0 { some(0) } else { none }
  without = least_cost(but_last(bids), need)
  rest = least_cost(but_last(bids), max(0, need - last.meters)) else return without
  with_it = rest + last.price.units
  min(with_it, without else with_it)
}

spec fn best_set(bids: [Bid], need: Int) -> [Bid] {
  decreases bids.size

  last = bids.last() else return []
  if least_cost(bids, need) == least_cost(but_last(bids), need) {
    best_set(but_last(bids), need)
  } else {
    best_set(but_last(bids), max(0, need - last.meters)) + [last]
  }
}

proof fn is_none_if_short(bids: [Bid], need: Int) {
  claim (least_cost(bids, need) is none) == (freed(bids) < need)
  decreases bids.size

  last = bids.last() else return
  is_none_if_short(but_last(bids), need)
  is_none_if_short(but_last(bids), max(0, need - last.meters))
}

proof fn nothing_is_cheaper(set: [Bid], bids: [Bid], need: Int) {
  claim if is_some_of(set, bids) and freed(set) >= need {
    least_cost(bids, need) is some(least) and least <= cost(set)
  }

  decreases bids.size

  last = bids.last() else return
  nothing_is_cheaper(set, but_last(bids), need)
  nothing_is_cheaper(but_last(set), but_last(bids), max(0, need - last.meters))
}

proof fn best_set_costs_the_least(bids: [Bid], need: Int) {
  spec best = best_set(bids, need)
  claim if least_cost(bids, need) is some(least) {
    is_some_of(best, bids) and freed(best) >= need and cost(best) == least
  }

  decreases bids.size

  last = bids.last() else return
  best_set_costs_the_least(but_last(bids), need)
  best_set_costs_the_least(but_last(bids), max(0, need - last.meters))
}

proof fn best_set_is_cheapest(bids: [Bid], need: Int) {
  claim if least_cost(bids, need) is not none { is_cheapest(best_set(bids, need), bids, need) }

  best_set_costs_the_least(bids, need)
  prove every other: List<Bid> {
    if is_some_of(other, bids) and freed(other) >= need {
      least_cost(bids, need) is some(least) and least <= cost(other)
    }
  } by {
    nothing_is_cheaper(other, bids, need)
  }
}

// The budget can't pay for more than `meters` of the need.
spec fn is_out_of_reach(bids: [Bid], meters: Int, need: Int, budget: Int?) -> Bool {
  every more in meters + 1..=need {
    if least_cost(bids, more) is some(least) { not fits(least, budget) }
  }
}

proof fn nothing_is_needed(bids: [Bid]) {
  claim least_cost(bids, 0) == 0 and best_set(bids, 0).is_empty()
  decreases bids.size

  if not bids.is_empty() { nothing_is_needed(but_last(bids)) }
}

proof fn best_set_is_best_within(bids: [Bid], meters: Int, need: Int, budget: Int?) {
  require 0 <= meters <= need, is_out_of_reach(bids, meters, need, budget)
  require meters == 0 or (least_cost(bids, meters) is some(least) and fits(least, budget))

  spec best = best_set(bids, meters)
  claim best.is_empty() or fits(cost(best), budget)
  claim if freed(best) >= need {
    is_cheapest(best, bids, need)
  } else {
    frees_the_most(best, bids, budget)
  }

  nothing_is_needed(bids)
  best_set_costs_the_least(bids, meters)
  if freed(best) < need {
    prove every other: List<Bid> {
      if is_some_of(other, bids) and fits(cost(other), budget) { freed(other) <= meters }
    } by {
      nothing_is_cheaper(other, bids, meters + 1)
    }
  }
}
