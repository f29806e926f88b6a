import ../share/money { Money }
import ./bid { cents_of }
import ./bid { Length }

// Each truck is its length and its price in euros, and its id is its position.
fn bids_of(trucks: [(Int, Int)]) -> List<Bid> {
  List.filled_by(trucks.size, i => {
    Bid { id: "{i}", revision: 1, meters: trucks[i].0, price: Money.units(trucks[i].1 * 100) }
  })
}

fn chosen(trucks: [(Int, Int)], need: Size) -> Text {
  held = cheapest_set(bids_of(trucks), need) else return "short"
  held.map(bid => bid.id).join(" ")
}

// Taking the best price per meter first would hold 0 and 1, for 420.
expect chosen([(18, 180), (16, 240), (10, 150), (10, 160)], 20) == "2 3"

// One long truck is cheaper than an exact fit.
expect chosen([(10, 150), (10, 160), (25, 300)], 20) == "2"

expect chosen([(10, 150), (10, 160)], 20) == "0 1"
expect chosen([(10, 150), (10, 160)], 21) == "short"
expect chosen([], 1) == "short"

// In a tie, the earlier offers win.
expect chosen([(17, 200), (17, 200), (17, 200)], 30) == "0 1"
expect chosen([(10, 100), (10, 100), (20, 200)], 20) == "0 1"
expect chosen([(20, 200), (10, 100), (10, 100)], 20) == "0"

// Tries every set. Counting upward meets a set before any that has a later bid, which settles ties.
fn by_trying_all(bids: [Bid], need: Int) -> List<Bid>? {
  var best: List<Bid>? = none, best_cents = Int.max_value()
  for mask in 0..(1 << bids.size) {
    var set = List<Bid>(), meters = 0, cents = 0
    for i, bid in bids {
      if (mask >> i) % 2 == 0 { continue }
      set.push(bid)
      meters += bid.meters
      cents += bid.price.units
    }

    if meters >= need and cents < best_cents { (best, best_cents) = (some(set), cents) }
  }

  best
}

// Few prices make for many ties.
type FewPrices = Int where 1 <= it <= 6

test "agrees with trying every set" (trucks: List<(Length, FewPrices)>, need: u8) {
  bids = bids_of(trucks[..min(trucks.size, 10)].map(((meters, euros)) => (Int(meters), Int(euros))))
  expect cheapest_set(bids, need) == by_trying_all(bids, need)
}

test "handles the longest lane at the highest prices" {
  held = cheapest_set(bids_of(List.filled(1_000, (1, 100_000))), 1_000) else never
  expect held.size == 1_000 and cents_of(held) == 10_000_000_000
}

// ## Within a budget

fn chosen_for(trucks: [(Int, Int)], need: Size, cents: Int?) -> Text {
  best_within(bids_of(trucks), need, cents).map(bid => bid.id).join(" ")
}

const four_trucks: List<(Int, Int)> = [(20, 260), (17, 250), (17, 250), (17, 250)]

expect chosen_for(four_trucks, 60, 24_999) == ""
expect chosen_for(four_trucks, 60, 49_999) == "0"
expect chosen_for(four_trucks, 60, 50_000) == "1 2"
expect chosen_for(four_trucks, 60, 51_000) == "0 1"
expect chosen_for(four_trucks, 60, 101_000) == "0 1 2 3"
expect chosen_for(four_trucks, 72, none) == "0 1 2 3"

// Money that's left over isn't spent on more than is needed.
expect chosen_for(four_trucks, 17, 101_000) == "1"

fn within_by_trying_all(bids: [Bid], need: Int, budget: Int?) -> List<Bid> {
  var best = List<Bid>(), best_rank = (0, 0)
  for mask in 0..(1 << bids.size) {
    var set = List<Bid>()
    for i, bid in bids {
      if (mask >> i) % 2 == 1 { set.push(bid) }
    }

    cents = set.sum(bid => bid.price.units)
    if budget is some(most) and cents > most { continue }
    rank = (min(need, set.sum(bid => bid.meters)), -cents)
    if rank > best_rank { (best, best_rank) = (set, rank) }
  }

  best
}

type FewEuros = Int where 0 <= it <= 30

test "within a budget, agrees with trying every set" (
  trucks: List<(Length, FewPrices)>,
  need: u8,
  euros: FewEuros?,
) {
  bids = bids_of(trucks[..min(trucks.size, 10)].map(((meters, price)) => (Int(meters), Int(price))))
  budget = euros.map(whole => whole * 100)
  expect best_within(bids, need, budget) == within_by_trying_all(bids, need, budget)
}
