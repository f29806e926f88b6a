// What a loading officer decides about an open sailing.
import calls { Edit, Seen }
import server/backend { Staff, Tx }
import ../share/money { currency_sign }
import ./accepted
import ./access
import ./meaning
import ./offer { bids_in_order, plate_key }
import ./plan { Objection, Plan, objection_to, plan_for }
import ./result_mail
import ./rules
import ./sailing { Acceptance, Limit, Need, PartSet, Sailing, Trip }
import ./sailings { Notice, notice_of }
import ./spelling { visible }
import ./state { State }
import ./truck_set { TruckSet }
import ./trucks { already_waits, offers_of_truck }

// `seen` comes from the browser, so it's only compared with the set that would be proposed now.
export mutation accept(
  staff: Staff,
  edit db: State,
  edit tx: Tx,
  sailing_id: Text,
  seen: Seen<TruckSet>,
) {
  claim succeeds == may_accept(staff, old db, old tx, sailing_id, seen.value)

  // Each offer is as the officer saw it, the line doesn't overpay, and that very set is saved.
  claim if succeeds {
    (old db).sailings.row(sailing_id) is some(earlier)
      and any proposed: Plan {
        meaning.is_plan_on(proposed, old db, sailing_id) and proposed.proposal() == seen.value
      }
      and db.sailings.row(sailing_id) is some(saved)
      and adds_set(earlier, saved, seen.value, tx.user_id)
  }

  claim if succeeds { meaning.is_within_limit(db, sailing_id) }

  sailing = access.open_sailing(db, tx, sailing_id)
  rows = access.all_offers(db, staff, sailing_id)
  bids = bids_in_order(rows, sailing)
  offer_ids = seen.value.held.map(bid => bid.id)
  budget = accepted.budget_for(db, staff, sailing_id, sailing)
  if objection_to(seen.value, bids, sailing.remaining(), budget) is some(objection) {
    why = explain(objection, offer_ids.any(id => sailing.holds(id)))
    fail calls.invalid("Nothing was accepted: {why} Look at the offers again.")
  }

  spec proposed = plan_for(bids, sailing.remaining(), budget)
  proof meaning.plan_is_right(proposed, bids, rows, db, sailing_id, sailing)
  prove meaning.is_plan_on(proposed, db, sailing_id) and proposed.proposal() == seen.value
  access.check_none_is_own(db, tx, offer_ids)
  check_none_is_repeated(db, staff, sailing.trip, offer_ids)
  acceptance = Acceptance { offer_ids, officer_id: tx.user_id, at: tx.now }
  decided = if seen.value.missing == 0 {
    Sailing { ..sailing, outcome: :accepted(acceptance) }
  } else {
    Sailing { ..sailing, parts: sailing.parts + [PartSet { acceptance, meters: seen.value.freed }] }
  }

  proof meaning.owes_more(seen.value.held, db, sailing, decided)
  db.sailings.put(sailing_id, decided)
  prove meaning.owed_on(db, decided) == meaning.owed_on(old db, decided)
  result_mail.queue_letters(edit tx, sailing_id, sailing, decided, rows)
}

// The set closes the sailing if it's enough, and otherwise is its latest part set.
spec fn adds_set(earlier: Sailing, saved: Sailing, set: TruckSet, officer_id: Str) -> Bool {
  if set.freed >= earlier.remaining() {
    saved.parts == earlier.parts
      and saved.outcome is some(:accepted(closing))
      and names_set(closing, set, officer_id)
  } else {
    saved.outcome is none
      and saved.parts.last() is some(part)
      and saved.parts == earlier.parts + [part]
      and part.meters == set.freed
      and names_set(part.acceptance, set, officer_id)
  }
}

spec fn names_set(acceptance: Acceptance, set: TruckSet, officer_id: Str) -> Bool {
  acceptance.offer_ids == set.held.map(bid => bid.id) and acceptance.officer_id == officer_id
}

// The sailing is open, the desk would propose this set now, none of it is the officer's own, and it
// wouldn't pay a truck again.
spec fn may_accept(staff: Staff, db: State, tx: Tx, sailing_id: Str, seen: TruckSet) -> Bool {
  db.sailings.row(sailing_id) is some(sailing)
    and sailing.is_open(tx.now)
    and plan_for(
      bids_in_order(access.all_offers(db, staff, sailing_id), sailing),
      sailing.remaining(),
      accepted.budget_for(db, staff, sailing_id, sailing),
    ).proposal() == seen
    and every bid in seen.held { db.offers.row(bid.id)?.owner != tx.user_id }
    and repeats_no_truck(db, sailing.trip, seen.held.map(bid => bid.id))
}

spec fn repeats_no_truck(db: State, trip: Trip, offer_ids: [Text]) -> Bool {
  every id in offer_ids { would_wait_once(db, id, trip, offer_ids) }
}

// Both of these lookups are proved to agree with the saved rows.
spec fn would_wait_once(db: State, id: Str, trip: Trip, set: [Text]) -> Bool {
  held = meaning.saved_offer(db, id) else return false
  truck = plate_key(held.plate)
  same_truck = offers_of_truck(db, held.sailing_id, truck)
  not already_waits(db, trip, truck) and every other in same_truck {
    if set.has(other) { other == id }
  }
}

// Such an offer can't be made now, but an earlier release may have saved one.
fn check_none_is_repeated(db: State, staff: Staff, trip: Trip, offer_ids: [Text]) {
  claim succeeds == repeats_no_truck(db, trip, offer_ids)

  for id in offer_ids { check_not_repeated(db, staff, id, trip, offer_ids) }
}

fn check_not_repeated(db: State, staff: Staff, id: Str, trip: Trip, offer_ids: [Text]) {
  claim succeeds == would_wait_once(db, id, trip, offer_ids)

  held = access.any_offer(db, staff, id).offer
  truck = plate_key(held.plate)
  same_truck = offers_of_truck(db, held.sailing_id, truck)
  if already_waits(db, trip, truck) {
    posting = db.sailings.get(held.sailing_id)
    is_here = same_truck.any(other => posting?.holds(other) == true)
    place = if is_here { "this" } else { "an overlapping" }
    fail refusal(held.plate, "already waits on {place} posting. Set its offer aside.")
  }

  if same_truck.any(other => other != id and offer_ids.has(other)) {
    fail refusal(held.plate, "is in that set twice. Set one of its offers aside.")
  }
}

// An old plate can have an invisible character that would turn the rest of the message around.
fn refusal(plate: Str, problem: Str) -> calls.CallError {
  calls.invalid("Nothing was accepted: {visible(plate)} {problem}")
}

table explain(objection: Objection, has_accepted_truck: Bool) -> Str {
  _           | true => "a truck in that set has already been accepted."
  :withdrawn  | _    => "a truck in that set is no longer on offer."
  :changed    | _    => "an offer in that set has been changed."
  :superseded | _    => "a new offer, or a change in the meters or the limit, has replaced that set."
}

export mutation change_need(
  _: Staff,
  edit db: State,
  edit tx: Tx,
  sailing_id: Text,
  need: Edit<Need>,
) -> Need {
  sailing = access.open_sailing(db, tx, sailing_id)
  new_need = need.over(sailing.need)
  freed = sailing.freed_by_parts()
  if new_need <= freed {
    fail calls.invalid("{freed} m have already been freed, so the total has to be more than that.")
  }

  db.sailings.put(sailing_id, Sailing { ..sailing, need: new_need })
  new_need
}

export mutation change_limit(
  staff: Staff,
  edit db: State,
  edit tx: Tx,
  sailing_id: Text,
  limit: Edit<Limit?>,
) -> Limit? {
  claim if succeeds {
    db.limits.row(sailing_id) == result and meaning.is_within_limit(db, sailing_id)
  }

  sailing = access.open_sailing(db, tx, sailing_id)
  new_limit = limit.over(db.limits.get(sailing_id)) else {
    db.limits.remove(sailing_id)
    return none
  }

  owed = accepted.so_far(db, staff, sailing).total
  if new_limit < owed {
    fail calls.invalid(
      "{currency_sign}{owed} is already owed, so the limit can't be less than that."
    )
  }

  db.limits.put(sailing_id, new_limit)
  new_limit
}

// Closes a sailing without holding back any more trucks.
export mutation call_off(_: Staff, edit db: State, edit tx: Tx, seen: Seen<Notice>) {
  id = seen.value.id
  sailing = access.open_sailing(db, tx, id)
  seen.check_unchanged(notice_of(id, sailing, tx.now))
  db.sailings.put(id, Sailing { ..sailing, outcome: :called_off })
}
