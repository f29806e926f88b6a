// Who may see and do what. Queries and mutations get their rows from these functions, and don't
// test the user themselves. An export that's only for officers takes `Staff`.
import calls
import error
import server/backend { Request, Staff, Tx, User }
import server/marks
import server/members { Members }
import server/private_rows { Private }
import server/saved_state
import ./meaning
import ./offer { Offer, OfferRow }
import ./roles { Role }
import ./rules
import ./sailing { Sailing }
import ./state { database, State }

pub fn is_officer(user: User) -> Bool { user.role >= Role.officer.rank() }

// An officer sees every price, and could always just undercut the rest.
pub fn check_may_offer(tx: Tx) {
  // `tx.role` is from when the call arrived, and they may have been made an officer since.
  role = max(tx.role, tx.members.get(tx.user_id)?.role else tx.role)
  if role >= Role.officer.rank() { fail calls.forbidden("Only a dispatcher can offer a truck.") }
}

pub fn check_saw_no_prices(db: State, tx: Tx, sailing_id: Str) {
  if db.saw_prices(tx.user_id, sailing_id) {
    fail calls.forbidden(
      "You were an officer while this sailing was open, and could see its prices. You can offer on later postings."
    )
  }
}

// An offer only stands for someone who could make it now, and so can change or withdraw it.
pub fn check_dispatcher_may_offer(db: State, tx: Tx, row: OfferRow) {
  member = tx.members.get(row.dispatcher_id)
    else fail calls.invalid("That offer's dispatcher no longer has an account.")
  if member.disabled {
    fail calls.invalid("That offer's dispatcher has been disabled.")
  }

  if member.role >= Role.officer.rank() {
    fail calls.invalid("That offer's dispatcher is now an officer.")
  }

  if db.saw_prices(row.dispatcher_id, row.offer.sailing_id) {
    fail calls.invalid(
      "That offer's dispatcher was an officer while this sailing was open, and could see its prices."
    )
  }
}

// Every query for officers reads through this. Its `Staff` is from when the request began, and the
// caller can hold that open until they've been disabled or demoted. The store refuses such a
// mutation by itself.
pub fn read_as_officer<T: Copy + Owned, E: Copy>(
  staff: Staff,
  request: Request,
  read: pure fn(State) -> T fails E | error.Error allowing marks.Rows,
) -> T {
  // No price in the answer is newer than the account that's checked.
  claim before saved_state.Database<State>.state(_) {
    not saved_state.Database<State>.members(_) called
  }

  answer = database.read(request, db => read(db))
  check_still_officer(database.members(), staff)
  answer
}

fn check_still_officer(accounts: Members, staff: Staff) {
  claim succeeds == is_still_officer(accounts, staff)

  member = accounts.get(staff.id) else fail calls.refusal(:signed_out)
  if member.disabled { fail calls.refusal(:signed_out) }
  if member.role < Role.officer.rank() { fail calls.forbidden("You're no longer an officer.") }
}

pub spec fn is_still_officer(accounts: Members, staff: Staff) -> Bool {
  accounts.get(staff.id) is some(member)
    and not member.disabled
    and member.role >= Role.officer.rank()
}

// An officer only has offers from when they were a dispatcher, and `people.set_role` sets those
// aside. This holds even if a role is given in some other way.
pub fn check_none_is_own(db: State, tx: Tx, offer_ids: [Text]) {
  if offer_ids.any(id => db.offers.get(id)?.owner == tx.user_id) {
    fail calls.invalid(
      "You made one of these offers yourself, so another officer has to accept them."
    )
  }
}

// ## Sailings
// Everyone who is signed in may see every sailing.

pub fn sailing(db: State, id: Str) -> Sailing {
  db.sailings.get(id) else fail calls.not_found("There's no such sailing.")
}

// Returns a sailing on which offers can still be made and decided.
pub fn open_sailing(db: State, tx: Tx, id: Str) -> Sailing {
  found = sailing(db, id)
  match found.outcome {
    none if found.is_open(tx.now) => found
    some(:accepted(_)) => fail calls.invalid("A set has already been accepted for this sailing.")
    some(:called_off) => fail calls.invalid("The offers for this sailing have been called off.")
    none | some(:lapsed) => fail calls.invalid("This sailing has already departed.")
  }
}

// A part set leaves its sailing open, but its own offers are final.
pub fn check_not_accepted(posting: Sailing, offer_id: Str) {
  if posting.holds(offer_id) {
    fail calls.invalid("That offer has already been accepted, and its truck waits.")
  }
}

// ## Offers
// Only `read_own` and `read_any` can look inside a saved offer, as main.stet claims.

pub fn own_offers(db: State, user: User, sailing_id: Str) -> List<OfferRow> {
  claim meaning.are_own_offers_on(result, db, user.id, sailing_id)
  claim meaning.is_in_id_order(result)

  rows = db.offers.all_with_key(it => it.dispatcher, (user.id, sailing_id)).to_list()
  prove every id: Text {
    if meaning.is_own_on(db, id, user.id, sailing_id) { rows.any(row => row.0 == id) }
  }

  rows.map(((id, stored)) => read_own(user, id, stored) else panic("the index has its owner"))
}

pub fn own_offers_ever(db: State, user: User) -> List<OfferRow> {
  claim meaning.are_own_offers(result, db, user.id) and meaning.is_in_id_order(result)

  rows = db.offers.all_with_key(it => it.owner, user.id).to_list()
  prove every id: Text {
    if db.offers.row(id)?.owner == user.id { rows.any(row => row.0 == id) }
  }

  rows.map(((id, stored)) => read_own(user, id, stored) else panic("the index has its owner"))
}

// Returns none if the offer is someone else's.
pub fn read_own(user: User, id: Str, stored: Private<Offer>) -> OfferRow? {
  claim (result is not none) == (stored.owner == user.id)
  claim if result is some(row) {
    row.id == id and Private(row.dispatcher_id, row.offer) == stored
  }

  offer = try stored.read(private_rows.read_as(user.id))
  OfferRow { id, dispatcher_id: user.id, offer }
}

// A rival's offer gets the same answer as one that's gone. `user` and `tx` are the same person, but
// a proof doesn't know that, and the store's rules go by `tx`.
pub fn offer_to_change(db: State, user: User, tx: Tx, id: Str) -> OfferRow {
  claim if succeeds { db.offers.row(id)?.owner == tx.user_id }

  if db.offers.get(id) is some(stored)
      and stored.owner == tx.user_id
      and read_own(user, id, stored) is some(own) {
    return own
  }

  fail calls.not_found("That offer has been withdrawn.")
}

pub fn all_offers(db: State, staff: Staff, sailing_id: Str) -> List<OfferRow> {
  claim meaning.are_offers_on(result, db, sailing_id)

  // The store's rule reads them in the same order, so it settles a tie the same way.
  claim result == rules.offers_on(db, sailing_id)

  rows = db.offers.all_with_key(it => it.sailing, sailing_id).to_list()
  prove every id: Text {
    if meaning.saved_offer(db, id)?.sailing_id == sailing_id { rows.any(row => row.0 == id) }
  }

  rows.map(((id, stored)) => read_any(staff, id, stored))
}

pub fn any_offer(db: State, staff: Staff, id: Str) -> OfferRow {
  read_any(staff, id, db.offers.get(id) else fail calls.not_found("That offer has been withdrawn."))
}

pub fn accepted_offer(db: State, staff: Staff, id: Str) -> OfferRow {
  read_any(staff, id, db.offers.get(id) else panic("an accepted offer is never removed"))
}

// Only an officer's call has a `Staff` to pass.
pub fn read_any(_: Staff, id: Str, stored: Private<Offer>) -> OfferRow {
  claim result.id == id and Private(result.dispatcher_id, result.offer) == stored

  offer = stored.read(private_rows.read_as(stored.owner)) else panic("that's its owner")
  OfferRow { id, dispatcher_id: stored.owner, offer }
}
