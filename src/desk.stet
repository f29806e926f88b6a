// What a loading officer sees of a sailing's offers.
import fields
import server/backend { Staff }
import ../share/money { Money }
import ./access
import ./account
import ./offer { OfferRow, bids_in_order }
import ./plan { Plan, plan_for }
import ./state { State }

pub data ListedOffer {
  key id: Text,
  plate: Text,
  dispatcher: Text,
  meters: Int,
  price: Money,
  per_meter: Money,
  offered_at: Moment,
}

pub ListedOffer is fields.Fields

pub data Review { need: Int, offers: List<ListedOffer>, plan: Plan }

export query review(staff: Staff, db: State, sailing_id: Text) -> Review {
  sailing = access.sailing(db, sailing_id)
  rows = access.all_offers(db, staff, sailing_id)
  Review {
    need: sailing.need,
    offers: rows.map(row => listed(db, row)),
    plan: plan_for(bids_in_order(rows), sailing.need),
  }
}

fn listed(db: State, row: OfferRow) -> ListedOffer {
  terms = row.offer.terms
  ListedOffer {
    id: row.id,
    plate: row.offer.plate,
    dispatcher: account.name_of(db, row.dispatcher_id),
    meters: terms.meters,
    price: terms.price,
    per_meter: terms.price.div(terms.meters, :half_up),
    offered_at: row.offer.offered_at,
  }
}
