// Finds the cheapest set of trucks that frees enough lane. It's a knapsack problem, which taking
// the best price per meter first gets wrong, so this fills in a table of the exact answers.
part cheapest_proof

import ./bid { Bid }

// Returns none if all of the bids together fall short. Of two sets that cost the same, it chooses
// the one that does without the later bid.
pub fn cheapest_set(bids: [Bid], need: Size) -> List<Bid>? {
  claim (result is none) == (bids.sum(bid => bid.meters) < need)
  claim if result is some(held) { is_cheapest(held, bids, need) }

  costs = cost_table(bids, need)
  proof is_none_if_short(bids, need)
  if costs[bids.size][need] is none { return none }
  proof best_set_is_cheapest(bids, need)
  trace_back(bids, costs, need)
}

// Gives the same set if that fits the budget, which is in cents. Otherwise it gives the set that
// fits and frees the most, which may be empty, and then goes by the cost and the same rule for
// ties.
pub fn best_within(bids: [Bid], need: Size, budget: Int?) -> List<Bid> {
  claim result.is_empty() or fits(cost(result), budget)
  claim if freed(result) >= need {
    is_cheapest(result, bids, need)
  } else {
    frees_the_most(result, bids, budget)
  }

  costs = cost_table(bids, need)
  var meters = need
  while meters > 0 and not can_pay(costs[bids.size][meters], budget) {
    // No set that fits frees more than `meters` of the need.
    invariant meters <= need and is_out_of_reach(bids, meters, need, budget)

    meters -= 1
  }

  proof best_set_is_best_within(bids, meters, need, budget)
  trace_back(bids, costs, meters)
}

fn can_pay(cents: Int?, budget: Int?) -> Bool { cents is some(due) and due <= (budget else due) }

pub spec fn fits(cents: Int, budget: Int?) -> Bool {
  if budget is some(most) { cents <= most }
}

// `held` is some of the bids, and no set that fits the budget does better.
pub spec fn frees_the_most(held: [Bid], bids: [Bid], budget: Int?) -> Bool {
  is_some_of(held, bids) and every other: List<Bid> {
    if is_some_of(other, bids) and fits(cost(other), budget) { is_no_worse(held, other) }
  }
}

pub spec fn is_no_worse(held: [Bid], other: [Bid]) -> Bool {
  freed(held) > freed(other) or (freed(held) == freed(other) and cost(held) <= cost(other))
}

// `held` is some of the bids, it frees enough, and no other such set costs less.
pub spec fn is_cheapest(held: [Bid], bids: [Bid], need: Int) -> Bool {
  is_some_of(held, bids) and freed(held) >= need and every other: List<Bid> {
    if is_some_of(other, bids) and freed(other) >= need { cost(held) <= cost(other) }
  }
}

// Whether `set` is what's left when any number of the bids are struck out.
pub spec fn is_some_of(set: [Bid], bids: [Bid]) -> Bool {
  decreases bids.size

  if set.is_empty() { return true }
  last = bids.last() else return false
  is_some_of(set, but_last(bids))
    or (set[set.size - 1] == last and is_some_of(but_last(set), but_last(bids)))
}

pub proof fn has_each_of(set: [Bid], bids: [Bid]) {
  claim if is_some_of(set, bids) {
    every bid in set { bids.has(bid) }
  }

  decreases bids.size

  if bids.is_empty() { return }
  has_each_of(set, but_last(bids))
  has_each_of(but_last(set), but_last(bids))
}

pub spec fn freed(set: [Bid]) -> Int { set.sum(bid => bid.meters) }
pub spec fn cost(set: [Bid]) -> Int { set.sum(bid => bid.price.units) }

spec fn but_last(bids: [Bid]) -> [Bid] { bids[..max(0, bids.size - 1)] }

// ## The table

// Row `count` has what it costs to free each number of meters with the first `count` bids.
fn cost_table(bids: [Bid], need: Size) -> List<List<Int?>> {
  claim is_table(result, bids, need)

  no_bids = List.filled_by(need + 1, meters => if meters == 0 { some(0) } else { none })
  var costs: List<List<Int?>> = [no_bids]
  for count, bid in bids {
    // There's a finished row for each number of bids so far.
    invariant costs.size == count + 1
      and every done in 0..=count { is_row(costs[done], bids[..done], need) }

    row = add_bid(costs[count], bid)
    costs.push(row)
  }

  costs
}

fn add_bid(row: [Int?], bid: Bid) -> List<Int?> {
  List.filled_by(row.size, meters => {
    rest = row[max(0, meters - bid.meters)] else return row[meters]
    with_it = rest + bid.price.units
    some(min(with_it, row[meters] else with_it))
  })
}

// A bid is in the set just if the cost would be different without it.
fn trace_back(bids: [Bid], costs: [List<Int?>], need: Size) -> List<Bid> {
  proved require costs.size > 0
    and is_table(costs, bids, costs[0].size - 1)
    and need < costs[0].size
  claim result == best_set(bids, need)

  var held = List<Bid>(), left: Int = need, count = bids.size
  while count > 0 {
    invariant best_set(bids[..count], left) + held == best_set(bids, need)

    count -= 1
    if costs[count + 1][left] != costs[count][left] {
      held.insert(0, bids[count])
      left = max(0, left - bids[count].meters)
    }
  }

  held
}
