// What a loading officer decides about an open sailing.
import calls { Edit, Seen }
import server/backend { Staff, Tx }
import ./access
import ./offer { bids_in_order }
import ./plan { Objection, Proposal, objection_to }
import ./result_mail
import ./sailing { Acceptance, Need, Sailing }
import ./sailings { Notice, notice_of }
import ./state { State }

// `seen` comes from the browser, so it's only compared with the set that would be proposed now.
export mutation accept(
  staff: Staff,
  edit db: State,
  edit tx: Tx,
  sailing_id: Text,
  seen: Seen<Proposal>,
) {
  sailing = access.open_sailing(db, tx, sailing_id)
  rows = access.all_offers(db, staff, sailing_id)
  if objection_to(seen.value, bids_in_order(rows), sailing.need) is some(objection) {
    fail calls.invalid("Nothing was accepted: {explain(objection)} Look at the offers again.")
  }

  offer_ids = seen.value.held.map(bid => bid.id)
  acceptance = Acceptance { offer_ids, officer_id: tx.user_id, at: tx.now }
  decided = Sailing { ..sailing, outcome: :accepted(acceptance) }
  db.sailings.put(sailing_id, decided)
  result_mail.queue_letters(edit tx, sailing_id, decided, rows)
}

table explain(objection: Objection) -> Str {
  :withdrawn  => "a truck in that set is no longer on offer."
  :changed    => "an offer in that set has been changed."
  :superseded => "a new offer or a change in the meters has replaced that set."
}

export mutation change_need(
  _: Staff,
  edit db: State,
  edit tx: Tx,
  sailing_id: Text,
  need: Edit<Need>,
) -> Need {
  sailing = access.open_sailing(db, tx, sailing_id)
  new_need = need.over(sailing.need)
  db.sailings.put(sailing_id, Sailing { ..sailing, need: new_need })
  new_need
}

// Closes a sailing without holding back any truck.
export mutation call_off(_: Staff, edit db: State, edit tx: Tx, seen: Seen<Notice>) {
  id = seen.value.id
  sailing = access.open_sailing(db, tx, id)
  seen.check_unchanged(notice_of(id, sailing, tx.now))
  db.sailings.put(id, Sailing { ..sailing, outcome: :called_off })
}
