// The numbers that a dispatcher gives for a truck.
import fields
import ../share/money { Money }

pub type Length = Int where 1 <= it <= 60, "Enter whole meters, from 1 to 60."
pub type Price = Money where 0.01 <= it <= 100_000.00, "Enter a price from 0.01 to 100,000."

// One version of an offer. `revision` goes up whenever it's changed or put back.
pub data Bid { id: Text, revision: Int, meters: Length, price: Price }

pub Bid is fields.Fields

pub fn meters_of(bids: [Bid]) -> Int { bids.sum(bid => bid.meters) }
pub fn cents_of(bids: [Bid]) -> Int { bids.sum(bid => bid.price.units) }
