// Adds up what has been accepted on a sailing, for officers.
import server/backend { Staff }
import ../share/money { Money }
import ./access
import ./account
import ./meaning
import ./sailing { Sailing }
import ./state { State }
import ./truck_set { TruckSet, add_up }

// All of the sailing's accepted sets together.
pub fn so_far(db: State, staff: Staff, sailing: Sailing) -> TruckSet {
  claim result.total.units == meaning.owed_on(db, sailing)
  claim result.held.map(bid => bid.id) == meaning.accepted_ids(sailing)
  claim result.adds_up(sailing.need) and every bid in result.held { meaning.is_saved_bid(bid, db) }

  add_up(sailing.held_ids().map(id => access.accepted_offer(db, staff, id).bid()), sailing.need)
}

// What's left of the limit, in cents, if there is one.
pub fn budget_for(db: State, staff: Staff, sailing_id: Str, sailing: Sailing) -> Int? {
  claim result == meaning.left_on(db, sailing_id, sailing)

  limit = try db.limits.get(sailing_id)
  limit.units - so_far(db, staff, sailing).total.units
}

pub data AcceptedSet { plates: List<Text>, freed: Int, total: Money, officer: Text, at: Moment }

// Each accepted set by itself, with the earliest first.
pub fn sets(db: State, staff: Staff, sailing: Sailing) -> List<AcceptedSet> {
  sailing.acceptances().map(acceptance => {
    rows = acceptance.offer_ids.map(id => access.accepted_offer(db, staff, id))
    TruckSet { freed, total, .. } = add_up(rows.map(row => row.bid()), sailing.need)
    AcceptedSet {
      plates: rows.map(row => Text(row.offer.plate)),
      freed,
      total,
      officer: account.name_of(db, acceptance.officer_id),
      at: acceptance.at,
    }
  })
}
