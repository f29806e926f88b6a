// What the rules in state.stet test about offers. These functions look inside everyone's offers, so
// main.stet lets nothing but `State.rules` call them.
import server/private_rows { Private }
import server/saved_state { Tx }
import ./offer { Offer }
import ./roles { Role }
import ./state { State }

fn unsealed(stored: Private<Offer>) -> Offer {
  stored.read(private_rows.read_as(stored.owner)) else panic("that's its owner")
}

pub fn offers_change_only_while_open(before: State, after: State, now: Moment) -> Bool {
  after.offers.all_changes(before.offers, (_, old_row, new_row) => {
    is_on_open_sailing(after, old_row, now) and is_on_open_sailing(after, new_row, now)
  })
}

fn is_on_open_sailing(db: State, row: Private<Offer>?, now: Moment) -> Bool {
  stored = row else return true
  db.sailings.get(unsealed(stored).sailing_id) is some(sailing) and sailing.is_open(now)
}

pub fn offers_are_their_dispatchers_own(before: State, after: State, tx: Tx) -> Bool {
  after.offers.all_changes(before.offers, (_, old_row, new_row) => {
    is_own = (old_row?.owner else tx.user_id) == tx.user_id
      and (new_row?.owner else tx.user_id) == tx.user_id
    is_own and (new_row is none or tx.role < Role.officer.rank())
  })
}

pub fn changed_offers_get_a_new_revision(before: State, after: State) -> Bool {
  after.offers.all_changes(before.offers, (_, old_row, new_row) => {
    was = unsealed(old_row else return true)
    now = unsealed(new_row else return true)
    (now.sailing_id, now.plate) == (was.sailing_id, was.plate) and now.revision > was.revision
  })
}
