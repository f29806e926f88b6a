import tasks
import test_tabs { css }
import server/scenarios
import ./helpers {
  Market, accept_set, bid_of, change_offer, column, figures, offer_truck, post_sailing, terms_of,
  usual_market,
}
import ./main { play }
import ./offers
import ./people { id_of }

test "an offer that's set aside is left out, and its dispatcher sees why"
    with scenarios, test_tabs {
  play(() => {
    market = usual_market()
    (seen, office) = (market.proposal(), market.open_for(market.officer))
    office.click("Set aside BO 1")
    office.type("Reason", "It's 19 m long")
    office.click("Set it aside")
    expect figures(office) == ["€450", "2", "42 m", "12 m"]
    expect column(office, 1) == ["ANN 1", "ANN 2", "BO 2", "BO 1"]
    expect office.texts(css("tbody .badge")) == ["Proposed", "Proposed", "Set aside"]
    expect accept_set(market, seen) fails e and e.message.contains("no longer on offer")

    depot = market.open_for(market.bo)
    expect depot.texts(css(".offers .badge")) == ["Set aside", "On offer"]
    expect depot.is_visible("It's 19 m long") and not depot.is_visible("Change BO 1")
    expect change_offer(market.bo, market.sailing, "BO 1", terms_of(19, 210)) fails e
      and e.message.contains("set aside")
    depot.click("Remove BO 1")
    expect depot.texts(css(".offers .plate")) == ["BO 2"]
  })
}

test "a truck that's set aside doesn't count toward the meters on offer" with scenarios, test_tabs {
  play(() => {
    market = usual_market()
    for plate in ["ANN 1", "ANN 2"] { helpers.set_aside(market, plate) }

    office = market.open_for(market.officer)
    expect office.texts(css("figcaption span")) == ["30 m needed", "3 m short"]
    expect office.is_visible("The offers fall short by 3 m")
  })
}

test "setting a rival's false offer aside lets the truck's own dispatcher offer it" with scenarios {
  play(() => {
    market = usual_market()
    setting_aside = Server.vetting.set_aside(Seen.of(bid_of(market, "BO 1")), "Not yours")
    expect market.ann.send(setting_aside) fails e and e.kind is :forbidden
    market.officer.send(setting_aside)
    expect market.officer.send(setting_aside) fails e
      and e.message.contains("already been set aside")
    _ = offer_truck(market.ann, market.sailing, "BO 1", 15, 100)
    expect market.proposal().total == 300.00
  })
}

test "an offer isn't set aside if it has been corrected, or accepted" with scenarios {
  play(() => {
    market = usual_market()
    stale = Server.vetting.set_aside(Seen.of(bid_of(market, "BO 1")), "It's 19 m long")
    change_offer(market.bo, market.sailing, "BO 1", terms_of(19, 210))
    expect market.officer.send(stale) fails e and e.code == "changed_elsewhere"

    accept_set(market, market.proposal())
    expect helpers.set_aside(market, "BO 1", "Late") fails e
      and e.message.contains("already been accepted")
  })
}

test "someone who stops being a dispatcher loses just their open offers" with scenarios {
  play(() => {
    market = usual_market()
    decided = Market { ..market, sailing: post_sailing(market.officer, 10) }
    _ = offer_truck(market.bo, decided.sailing, "BO 1", 15, 100)
    accept_set(decided, decided.proposal())

    bo_id = id_of(market.officer, "bo")
    market.officer.send(Server.people.set_role(bo_id, :dispatcher))
    market.officer.send(Server.people.set_disabled(bo_id, false))
    expect market.proposed_plates() == ["ANN 2", "BO 1"]

    market.officer.send(
      each(Server.people.set_disabled(bo_id, true), Server.people.set_role(bo_id, :officer))
    )
    expect market.proposed_plates() == ["ANN 1", "ANN 2"] and decided.proposed_plates() == ["BO 1"]
  })
}

test "an offer that's made as its dispatcher is disabled or promoted doesn't stand" with scenarios {
  play(() => {
    market = usual_market()
    bo_id = id_of(market.officer, "bo")
    removing =
      each(Server.people.set_disabled(bo_id, true), Server.people.set_role(bo_id, :officer))
    racers = [
      market.officer.new_call(removing),
      market.bo.new_call(Server.offers.add(market.sailing, "BO 3", terms_of(30, 1))),
    ]
    first = each(0..2)
    simulate(only: [], () => {
      replies = tasks.map_index(2, i => racers[(first + i) % 2].send())
      expect replies[first].status() == 200
      expect market.proposed_plates() == ["ANN 1", "ANN 2"]
    })
  })
}
