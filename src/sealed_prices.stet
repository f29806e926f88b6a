// Proves that no answer or refusal that a dispatcher gets depends on a rival's price, or on a
// spending limit. Each function makes the same call on two States, and compares what comes back.
// Nothing calls this code.
//
// When you add an export that a dispatcher can call, add it here.
part sealed_prices_proof

import calls { Edit, Seen }
import server/backend { Now, Tx, User }
import ./access
import ./account
import ./board
import ./history
import ./meaning
import ./offer { OfferRow, Plate, Terms, plate_key }
import ./offers { OwnOffer }
import ./sailing { Trip }
import ./sailings
import ./state { State }
import ./trucks
import ./waiting

// The two are the same but for the limits and other people's offers, which may differ in any way.
spec fn differ_in_rivals(one: State, other: State, user_id: Str) -> Bool {
  identical(other, State { ..one, offers: other.offers, limits: other.limits }) and every id: Text {
    one.offers.row(id) == other.offers.row(id)
      or (one.offers.row(id)?.owner != user_id and other.offers.row(id)?.owner != user_id)
  }
}

// The two are the same but for the limits, and one offer's terms, its revision and its time.
spec fn differ_in_terms(one: State, other: State, id: Text) -> Bool {
  identical(other, State { ..one, offers: other.offers, limits: other.limits })
    and other.offers.differs_only_at(one.offers, id)
    and one.offers.row(id)?.owner == other.offers.row(id)?.owner
    and meaning.saved_offer(one, id) is some(a)
    and meaning.saved_offer(other, id) is some(b)
    and (a.sailing_id, a.plate, a.set_aside) == (b.sailing_id, b.plate, b.set_aside)
}

type Outcome<T, E> = replied(T) | refused(E)

fn outcome<T, E>(call: fn() -> T fails E) -> Outcome<T, E> {
  :replied(call() catch failure { return :refused(failure) })
}

// Whether a query gives the same answer on both, or the same refusal.
fn agree<T, E>(one: State, other: State, query: fn(State) -> T fails E) -> ProofOnly<Bool> {
  first = outcome(() => query(one))
  second = outcome(() => query(other))
  proof_only(identical(first, second))
}

// ## Queries

pub fn notices_ignore_rivals(
  user: User,
  one: State,
  other: State,
  now: Now,
  id: Text,
) -> ProofOnly<Bool> fails nothing {
  proved require differ_in_rivals(one, other, user.id)
  claim result

  profile = agree(one, other, db => account.me(user, db))
  notices = agree(one, other, db => sailings.board(user, db, now))
  notice = agree(one, other, db => sailings.one(user, db, now, id))
  proof_only(profile and notices and notice)
}

pub fn own_offers_ignore_rivals(
  user: User,
  one: State,
  other: State,
  now: Now,
  id: Text,
) -> ProofOnly<Bool> fails nothing {
  proved require differ_in_rivals(one, other, user.id)
  claim result

  (a, b) = (access.own_offers(one, user, id), access.own_offers(other, user, id))
  proof own_offers_agree(a, b, one, other, user.id, id)
  agree(one, other, db => offers.on_sailing(user, db, now, id))
}

pub fn history_ignores_rivals(user: User, one: State, other: State, now: Now) -> ProofOnly<Bool>
    fails nothing {
  proved require differ_in_rivals(one, other, user.id)
  claim result

  (a, b) = (access.own_offers_ever(one, user), access.own_offers_ever(other, user))
  proof histories_agree(a, b, one, other, user.id)
  known = agree(one, other, db => offers.known_trucks(user, db))
  past = agree(one, other, db => history.own_offers(user, db, now))
  proof_only(known and past)
}

pub fn waiting_ignores_rivals(user: User, one: State, other: State, id: Text) -> ProofOnly<Bool>
    fails nothing {
  proved require differ_in_rivals(one, other, user.id)
  claim result

  if one.sailings.get(id) is some(sailing) {
    proof own_trucks_agree(user, one, other, sailing.trip)
  }

  agree(one, other, db => waiting.own(user, db, id))
}

pub fn board_ignores_rivals(user: User, one: State, other: State, now: Now) -> ProofOnly<Bool>
    fails nothing {
  proved require differ_in_rivals(one, other, user.id)
  claim result

  a = board.stakes_on_the_board(user, one, now)
  b = board.stakes_on_the_board(user, other, now)
  prove every i in 0..a.size { a[i] == b[i] } by {
    own_offers_agree(a[i].rows, b[i].rows, one, other, user.id, a[i].id)
    own_trucks_agree(user, one, other, a[i].sailing.trip)
  }

  agree(one, other, db => board.for_dispatcher(user, db, now))
}

// ## Mutations
// Nor may one save anything that depends on a rival, since a later query could show that.

pub fn changing_ignores_rivals(
  user: User,
  edit one: State,
  edit other: State,
  edit tx: Tx,
  id: Text,
  terms: Edit<Terms>,
) -> ProofOnly<Bool> fails nothing {
  proved require differ_in_rivals(one, other, tx.user_id)
  claim result

  first = outcome(() => offers.change(user, edit one, edit tx, id, terms))
  second = outcome(() => offers.change(user, edit other, edit tx, id, terms))
  proof_only(identical(first, second) and differ_in_rivals(one, other, tx.user_id))
}

pub fn withdrawing_ignores_rivals(
  user: User,
  edit one: State,
  edit other: State,
  edit tx: Tx,
  seen: Seen<OwnOffer>,
) -> ProofOnly<Bool> fails nothing {
  proved require differ_in_rivals(one, other, tx.user_id)
  claim result

  first = outcome(() => offers.withdraw(user, edit one, edit tx, seen))
  second = outcome(() => offers.withdraw(user, edit other, edit tx, seen))
  proof_only(identical(first, second) and differ_in_rivals(one, other, tx.user_id))
}

// A refusal may tell that a rival has offered this plate, but nothing of their terms. The new id
// is random, so it isn't compared, and `offers.add` has its own claim about what it saves.
pub fn offering_ignores_terms(
  user: User,
  edit one: State,
  edit other: State,
  changed_id: Text,
  edit tx: Tx,
  edit other_tx: Tx,
  id: Text,
  plate: Plate,
  terms: Terms,
) -> ProofOnly<Bool> fails nothing {
  proved require differ_in_terms(one, other, changed_id) and identical(tx, other_tx)
  claim result

  prove one.offers.count_by(it => it.dispatcher, (tx.user_id, id))
    == other.offers.count_by(it => it.dispatcher, (tx.user_id, id))
  if outcome(() => offers.tidy_plate(plate)) is :replied(tidy)
      and one.sailings.get(id) is some(sailing) {
    truck = plate_key(tidy)
    prove one.offers.count_by(it => it.aside, (tx.user_id, id, truck))
      == other.offers.count_by(it => it.aside, (tx.user_id, id, truck))
    proof trucks_agree(one, other, changed_id, id, sailing.trip, truck, tx.now)
    proof offers_of_truck_agree(one, other, changed_id, id, truck)
    prove trucks.already_waits(one, sailing.trip, truck)
      == trucks.already_waits(other, sailing.trip, truck)
    prove trucks.is_offered_elsewhere(one, id, sailing.trip, truck, tx.now)
      == trucks.is_offered_elsewhere(other, id, sailing.trip, truck, tx.now)
  }

  first = outcome(() => { _ = offers.add(user, edit one, edit tx, id, plate, terms) })
  second = outcome(() => {
    _ = offers.add(user, edit other, edit other_tx, id, plate, terms)
  })

  proof_only(identical(first, second))
}
