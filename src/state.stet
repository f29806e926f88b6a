// What the server saves, and the rules that it follows. Rows are held in memory, and each change is
// synced to a log on disk before the reply is sent.
import server/members
import server/private_rows { Private }
import server/saved_state
import server/store
import ./offer { Offer, OfferIndexes }
import ./roles { Role }
import ./rules
import ./sailing { Limit, Sailing, SailingIndexes }

// A form shows the message that follows each `where`.
pub type UserName = Text
  where not it.is_blank() and it.char_count() <= 100, "Enter a name of up to 100 characters."

pub type State {
  // By user id. Only officers are shown email addresses too.
  pub names: store.Table<Text, UserName> = store.Table(),
  pub sailings: store.Table<Text, Sailing, store.InMemory, SailingIndexes> = store.Table(),

  // Each offer's owner is its dispatcher. One that's withdrawn is removed.
  pub offers: store.Table<Text, Private<Offer>, store.InMemory, OfferIndexes> = store.Table(),

  // By user id, for each dispatcher who used to be an officer: the sailings that were open then.
  pub former_officers: store.Table<Text, List<Text>> = store.Table(),

  // By sailing id. Everyone may see a sailing's row, so its limit is kept apart from that.
  pub limits: store.Table<Text, Limit> = store.Table(),
}

pub State is store.Tables

pub fn State.saw_prices(self, user_id: Str, sailing_id: Str) -> Bool {
  @former_officers.get(user_id) is some(sailing_ids) and sailing_ids.has(sailing_id)
}

pub const database = saved_state.Database<State>.new()

// Users sign in with an email address that they've shown is theirs. Their session is in a cookie.
pub const store_options: saved_state.Options = saved_state.Options {
  members: members.Options {
    token_transport: :cookie,
    names: :confirmed_emails,
    top_role: Role.admin.rank(),  // So that an admin who leaves can be removed by another.
  },
}

pub State is saved_state.Stored {
  keeps_members = true
  keeps_jobs = true
  staff_role = Role.officer.rank()  // The lowest rank for an export that takes `Staff`.

  // This runs after every change, whichever mutation, job or sign-up made it. If a rule is broken,
  // nothing is saved. `proved require` says that no change can break the rule before it. This only
  // lists the rules, and rules.stet has what each one tests.
  fn rules(before: State, after: State, edit tx: saved_state.Tx) {
    // A new table won't compile until it's listed here.
    State { names: _, sailings: _, offers: _, former_officers: _, limits: _ } = after

    // ## People
    tx.guard_rule(
      "only an officer can set someone else's name",
      rules.only_officers_name_others(before, after, tx),
    )

    tx.guard_rule(
      "only an officer changes the record of a former one",
      rules.only_officers_record_former_ones(before, after, tx),
    )

    // ## Sailings
    kept_by_officers = tx.keeps_rule(
      "only an officer posts or changes a sailing",
      rules.only_officers_change_sailings(before, after, tx),
    )
    proved require kept_by_officers

    kept_trips = tx.keeps_rule(
      "a sailing's route, times and note never change",
      rules.trips_stay(before, after),
    )
    proved require kept_trips

    kept_decisions = tx.keeps_rule(
      "a sailing only changes while it's open",
      rules.sailings_change_only_while_open(before, after, tx.now),
    )
    proved require kept_decisions

    kept_one_posting = tx.keeps_rule(
      "a boat isn't posted while it's taking offers",
      rules.boats_are_posted_once_at_a_time(before, after),
    )
    proved require kept_one_posting

    // ## Offers
    kept_in_time = tx.keeps_rule(
      "offers only change while their sailing is open",
      rules.offers_change_only_while_open(before, after, tx.now),
    )
    proved require kept_in_time

    kept_accepted =
      tx.keeps_rule("an accepted offer never changes", rules.accepted_offers_stay(before, after))
    proved require kept_accepted

    kept_own_offers = tx.keeps_rule(
      "only its dispatcher makes, changes or withdraws an offer, and only an officer sets it aside or puts it back",
      rules.offers_are_their_dispatchers_own(before, after, tx),
    )
    proved require kept_own_offers

    kept_sealed = tx.keeps_rule(
      "a former officer doesn't offer on a sailing whose prices they could see",
      rules.former_officers_stay_out(before, after),
    )
    proved require kept_sealed

    kept_revisions = tx.keeps_rule(
      "a changed offer is for the same truck, and has a new revision",
      rules.changed_offers_get_a_new_revision(before, after),
    )
    proved require kept_revisions

    // ## Trucks on offer
    kept_one_offer = tx.keeps_rule(
      "a truck is on offer once on a sailing",
      rules.trucks_are_offered_once(before, after),
    )
    proved require kept_one_offer

    kept_waiting = tx.keeps_rule(
      "a truck that already waits isn't offered on an overlapping posting",
      rules.waiting_trucks_are_not_offered(before, after),
    )
    proved require kept_waiting

    kept_apart = tx.keeps_rule(
      "a truck that's on offer isn't offered on an overlapping posting",
      rules.trucks_are_not_offered_elsewhere(before, after, tx.now),
    )
    proved require kept_apart

    kept_latest = tx.keeps_rule(
      "a new offer leaves its dispatcher no other of that truck on an open posting that overlaps",
      rules.new_offers_leave_no_older_one(before, after, tx.now),
    )
    proved require kept_latest

    // ## Accepted sets
    kept_parts = tx.keeps_rule("a part set stays accepted", rules.part_sets_stay(before, after))
    proved require kept_parts

    kept_cheapest = tx.keeps_rule(
      "an accepted set is the cheapest that's enough, or else the best part set",
      rules.accepted_sets_are_as_proposed(before, after),
    )
    proved require kept_cheapest

    kept_impartial = tx.keeps_rule(
      "nobody accepts their own offer",
      rules.nobody_accepts_their_own_offer(before, after, tx),
    )
    proved require kept_impartial

    // This is the harm that the rules about boats and trucks are there to prevent. It depends on a
    // boat's whole history, so it's checked on every change, and not proved.
    tx.guard_rule(
      "no truck is accepted twice on postings that overlap",
      rules.trucks_wait_once(before, after),
    )

    // ## Limits
    kept_limits = tx.keeps_rule(
      "only an officer changes a limit, on an open sailing",
      rules.only_officers_change_open_limits(before, after, tx),
    )
    proved require kept_limits

    kept_spending = tx.keeps_rule(
      "what's accepted on a posting costs no more than its limit",
      rules.limits_are_kept(before, after),
    )
    proved require kept_spending
  }
}
