// What a loading officer decides about an open sailing.
import calls { Seen }
import server/backend { Staff, Tx }
import ./access
import ./offer { bids_in_order }
import ./plan { Objection, Proposal, objection_to }
import ./sailing { Acceptance, Sailing }
import ./state { State }

// `seen` comes from the browser, so it's only compared with the set that would be proposed now.
export mutation accept(
  staff: Staff,
  edit db: State,
  edit tx: Tx,
  sailing_id: Text,
  seen: Seen<Proposal>,
) {
  sailing = access.open_sailing(db, tx, sailing_id)
  rows = access.all_offers(db, staff, sailing_id)
  if objection_to(seen.value, bids_in_order(rows), sailing.need) is some(objection) {
    fail calls.invalid("Nothing was accepted: {explain(objection)} Look at the offers again.")
  }

  offer_ids = seen.value.held.map(bid => bid.id)
  acceptance = Acceptance { offer_ids, officer_id: tx.user_id, at: tx.now }
  db.sailings.put(sailing_id, Sailing { ..sailing, outcome: :accepted(acceptance) })
}

table explain(objection: Objection) -> Str {
  :withdrawn  => "a truck in that set is no longer on offer."
  :changed    => "an offer in that set has been changed."
  :superseded => "a new offer or a change in the meters has replaced that set."
}
