// Offering a truck again replaces its dispatcher's offers of it that were set aside.
import test_tabs { css }
import server/scenarios { kill, start, wait }
import ./helpers {
  Market, accept_set, bid_of, close, column, figures, mistaken_market, offer_by_form, offer_truck,
  post_at, put_back, refusal_of, set_aside, withdraw_offer,
}
import ./main { play }
import ./offers

const is_gone = "That offer has been withdrawn."

fn plates_on(market: Market) -> List<Text> { market.review().offers.map(offer => offer.plate) }

test "a truck that was offered again and withdrawn isn't held back at its old price"
    with scenarios, test_tabs {
  play(() => {
    market = mistaken_market()
    (first, depot) = (bid_of(market, "BO 1"), market.open_for(market.bo))
    offer_by_form(depot, "bo-1", "17", "300")
    expect depot.texts(css(".offers .plate")) == ["BO 2", "BO-1"]
    expect depot.texts(css(".offers .terms")) == ["12 m for €330", "17 m for €300"]
    office = market.open_for(market.officer)
    expect column(office, 1) == ["ANN 1", "ANN 2", "BO-1", "BO 2"]
    expect (column(office, 4)[2], column(office, 5)[2]) == ("17 m", "€300")

    depot.click("Withdraw BO-1")
    expect refusal_of(market, first) == is_gone
    kill()
    start([])
    expect refusal_of(market, first) == is_gone
    accept_set(market, market.proposal())
    wait(1m)
    expect market.proposed_plates() == ["ANN 1", "ANN 2"]
    expect figures(office) == ["€450", "2", "42 m", "12 m"]
    expect figures(market.bo.open_tab("/my-offers")) == ["€0", "0", "0"]
  })
}

test "if the second offer is set aside too, only that one can be put back" with scenarios {
  play(() => {
    market = mistaken_market()
    first = bid_of(market, "BO 1")
    _ = offer_truck(market.bo, market.sailing, "bo-1", 17, 300)
    set_aside(market, "BO-1")
    expect refusal_of(market, first) == is_gone
    put_back(market, "BO-1")
    expect plates_on(market) == ["ANN 1", "ANN 2", "BO 2", "BO-1"]
  })
}

test "an offer on an overlapping posting replaces one that's set aside" with scenarios {
  play(() => {
    market = mistaken_market()
    (first, delayed) = (bid_of(market, "BO 1"), post_at(market, "15:00", "18:30"))
    _ = offer_truck(market.bo, delayed.sailing, "BO 1", 17, 300)
    withdraw_offer(market.bo, delayed.sailing, "BO 1")
    expect plates_on(market) == ["ANN 1", "ANN 2", "BO 2"] and refusal_of(market, first) == is_gone
  })
}

test "a sailing that has closed keeps the offer that was set aside" with scenarios {
  play(() => {
    market = mistaken_market()
    close(market, each(:accepted, :called_off, :departed))
    _ = offer_truck(market.bo, post_at(market, "15:00", "18:30").sailing, "BO 1", 17, 300)
    expect market.review().offers.filter(it => it.placing is :set_aside).map(it => it.plate)
      == ["BO 1"]
  })
}

type Meanwhile = next_boat | rival | refused

test "an offer for the next boat, a rival's and one that's refused replace nothing" with scenarios {
  play(() => {
    (market, meanwhile) = (mistaken_market(), each(Meanwhile.all))
    if meanwhile is :next_boat {
      _ = offer_truck(market.bo, post_at(market, "18:30", "22:00").sailing, "BO 1", 17, 300)
    } else {
      _ = offer_truck(market.ann, market.sailing, "BO 1", 17, 300)
      if meanwhile is :refused {
        expect offer_truck(market.bo, market.sailing, "BO 1", 17, 300) fails e
          and e.message.contains("Someone else")
      }

      withdraw_offer(market.ann, market.sailing, "BO 1")
    }

    put_back(market, "BO 1")
    expect market.proposed_plates() == ["ANN 2", "BO 1"] and market.proposal().total == 410.00
  })
}

test "an offer that's replaced doesn't count toward a dispatcher's fifty" with scenarios {
  play(() => {
    market = mistaken_market()
    delayed = post_at(market, "15:00", "18:30")
    _ = offer_truck(market.bo, delayed.sailing, "BO 3", 17, 300)
    set_aside(delayed, "BO 3")
    for number in 3..=50 {
      _ = offer_truck(market.bo, market.sailing, "T{number}", 17, 200)
    }

    // Replacing an offer on another posting makes no room on this one.
    expect offer_truck(market.bo, market.sailing, "BO 3", 17, 300) fails e
      and e.message.contains("up to 50")
    expect plates_on(delayed) == ["BO 3"]
    _ = offer_truck(market.bo, market.sailing, "BO 1", 17, 300)
    expect market.bo.send(Server.offers.on_sailing(market.sailing)).size == 50
  })
}
