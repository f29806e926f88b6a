// The proofs are about one call at a time. These play a whole sailing twice on the real server,
// with one price changed, and compare every byte that a rival is sent.
import server/scenarios { anonymous, wait }
import server/two_worlds
import ./helpers {
  Market, accept_set, call_off, change_offer, offer_truck, own_offer, put_back, set_aside, terms_of,
  usual_market, withdraw_offer,
}
import ./main { play }
import ./offers

type Sequel =
  | stays_open
  | set_aside
  | put_back
  | withdrawn
  | called_off
  | lapsed
  | called_off_and_posted_again

// Ann changes ANN 1. At €77 it's in the proposed set and BO 1 isn't, and at €8,888 it's the
// reverse.
test "a dispatcher can't tell what a rival changed a price to, whatever comes next" with scenarios {
  set_time_limit(5m)
  sequel = each(Sequel.all)
  two_worlds.run(play, worlds => {
    market = usual_market()
    change_secretly(edit worlds, market, "ANN 1", terms_of(25, 77), terms_of(25, 8_888))
    bid_against(market)
    match sequel {
      :stays_open => {}
      :set_aside => {
        set_aside(market, "ANN 1")
        _ = offer_truck(market.bo, market.sailing, "ANN 1", 25, 500)
      }
      :put_back => for plate in ["ANN 1", "BO 1"] {
        set_aside(market, plate)
        put_back(market, plate)
      }
      :withdrawn => {
        withdraw_offer(market.ann, market.sailing, "ANN 1")
        _ = offer_truck(market.bo, market.sailing, "ANN 1", 25, 500)
      }
      :called_off => call_off(market)
      :lapsed => wait(301m)
      :called_off_and_posted_again => {
        call_off(market)
        again = market.post_again()
        _ = offer_truck(market.bo, again.sailing, "ANN 1", 25, 500)
      }
    }
  })
}

// ANN 2 and BO 1 wait in both worlds. The price that differs is one that's paid, or one that lost.
test "a boat that's posted again doesn't tell what a rival asked the first time" with scenarios {
  set_time_limit(5m)
  (plate, low, high) = each(
    ("ANN 2", terms_of(17, 77), terms_of(17, 199)),
    ("ANN 1", terms_of(25, 251), terms_of(25, 8_888)),
  )

  two_worlds.run(play, worlds => {
    market = usual_market()
    change_secretly(edit worlds, market, plate, low, high)
    accept_set(market, market.proposal())
    again = market.post_again()
    _ = offer_truck(market.ann, again.sailing, "ANN 1", 25, 300)
    expect offer_truck(market.bo, again.sailing, "ANN 2", 17, 100) fails _
    _ = offer_truck(market.bo, again.sailing, "BO 2", 12, 330)
    change_offer(market.bo, again.sailing, "BO 2", terms_of(12, 100))
  })
}

fn change_secretly(
  edit worlds: two_worlds.Worlds,
  market: Market,
  plate: Str,
  low: Terms,
  high: Terms,
) {
  seen = own_offer(market.ann, market.sailing, plate)
  reply = worlds.secretly_either(
    owner: market.ann,
    outsiders: [copy market.bo, anonymous()],
    () => market.ann.post_call(Server.offers.change(seen.id, Edit.of(seen.terms, low))),
    () => market.ann.post_call(Server.offers.change(seen.id, Edit.of(seen.terms, high))),
  )

  expect reply.status() == 200
}

// Bo tries what might find Ann's price while the sailing is open.
fn bid_against(market: Market) {
  (bo, sailing) = (copy market.bo, copy market.sailing)
  expect offer_truck(bo, sailing, "ANN 1", 25, 77) fails _
  change_offer(bo, sailing, "BO 1", terms_of(15, 205))
  _ = offer_truck(bo, sailing, "BO 3", 25, 500)
  withdraw_offer(bo, sailing, "BO 3")
  _ = bo.send(Server.board.for_dispatcher())
  _ = bo.send(Server.history.own_offers())
}
