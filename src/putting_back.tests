// An officer puts back an offer that was set aside.
import calls { Seen }
import tasks
import test_tabs { css }
import server/scenarios { checkpoint, kill, start, wait }
import ./account { signed_in }
import ./decisions
import ./helpers {
  Closing, Market, accept_set, bid_of, change_offer, close, column, empty_market, figures, mail_to,
  mistaken_market, offer_truck, own_offer, post_at, put_back, refusal_of, set_aside, set_limit,
  status_of, terms_of, three_people, usual_market, withdraw_offer,
}
import ./main { play }
import ./offers
import ./people { id_of, invited }
import ./sailing { Limit }
import ./vetting

test "a set that was shown before an offer was put back is refused" with scenarios {
  play(() => {
    market = usual_market()
    with_it = market.proposal()
    set_aside(market, "BO 1")
    without_it = market.proposal()
    put_back(Market { ..market, officer: invited("olga", :officer).0 }, "BO 1")
    expect accept_set(market, without_it) fails e and e.message.contains("has replaced that set")
    expect accept_set(market, with_it) fails e and e.message.contains("has been changed")
    expect status_of(market) is :open and market.proposed_plates() == ["ANN 2", "BO 1"]
  })
}

test "an offer that's put back keeps its place in ties" with scenarios {
  play(() => {
    market = empty_market()
    _ = offer_truck(market.ann, market.sailing, "AN 1", 17, 200)
    _ = offer_truck(market.bo, market.sailing, "BO 1", 17, 200)
    (plate, meanwhile) = each(("AN 1", "BO 1"), ("BO 1", "AN 1"))
    set_aside(market, plate)
    expect market.proposed_plates() == [meanwhile]
    put_back(market, plate)
    expect market.proposed_plates() == ["AN 1"]
  })
}

test "an offer is put back after a part set, and proposed if it fits the limit" with scenarios {
  play(() => {
    limit: Limit = each(700.00, 689.99)
    market = empty_market(60, limit)
    _ = offer_truck(market.ann, market.sailing, "AN 1", 17, 200)
    _ = offer_truck(market.bo, market.sailing, "BO 1", 17, 250)
    _ = offer_truck(market.bo, market.sailing, "BO 2", 26, 240)
    set_aside(market, "BO 2")
    expect market.proposed_plates() == ["AN 1", "BO 1"]
    accept_set(market, market.proposal())
    expect refusal_of(market, bid_of(market, "BO 1")).contains("already been accepted")

    put_back(market, "BO 2")
    expect own_offer(market.bo, market.sailing, "BO 2").fate is :standing
    if limit == 700.00 {
      expect market.proposed_plates() == ["BO 2"] and market.proposal().excess == 0
      accept_set(market, market.proposal())
      expect status_of(market) is :accepted and market.review().so_far.total == 690.00
    } else {
      expect market.review().verdict is :open(:partial(:over_limit(overrun), none))
        and overrun.over == 0.01
    }
  })
}

test "a dispatcher can't put an offer back, and one that they've removed is gone" with scenarios {
  play(() => {
    market = mistaken_market()
    bid = bid_of(market, "BO 1")
    for dispatcher in [copy market.bo, copy market.ann] {
      expect dispatcher.send(Server.vetting.put_back(Seen.of(bid))) fails e and e.kind is :forbidden
    }

    expect own_offer(market.bo, market.sailing, "BO 1").fate is :set_aside
    withdraw_offer(market.bo, market.sailing, "BO 1")
    expect refusal_of(market, bid) == "That offer has been withdrawn."
  })
}

test "an offer isn't put back once its sailing has closed" with scenarios {
  play(() => {
    market = mistaken_market()
    (closing, why) = each(
      (Closing.accepted, "A set has already been accepted for this sailing."),
      (Closing.called_off, "The offers for this sailing have been called off."),
      (Closing.departed, "This sailing has already departed."),
    )

    close(market, closing)
    expect refusal_of(market, bid_of(market, "BO 1")) == why
  })
}

test "an offer can be changed and set aside again, and put back after a restart" with scenarios {
  play(() => {
    market = mistaken_market()
    (bo, sailing) = (copy market.bo, copy market.sailing)
    put_back(market, "BO 1")
    change_offer(bo, sailing, "BO 1", terms_of(15, 300))
    expect market.proposed_plates() == ["ANN 1", "ANN 2"]
    set_aside(market, "BO 1", "Wrong length")
    expect own_offer(bo, sailing, "BO 1").set_aside == "Wrong length"

    kill()
    start([])
    put_back(market, "BO 1")
    back = own_offer(bo, sailing, "BO 1")
    expect back.fate is :standing and back.terms == terms_of(15, 300) and back.set_aside is none
    withdraw_offer(bo, sailing, "BO 1")
    expect market.review().offers.map(it => it.plate) == ["ANN 1", "ANN 2", "BO 2"]
  })
}

test "a press that arrives late doesn't undo a newer decision" with scenarios {
  play(() => {
    market = mistaken_market()
    stale = bid_of(market, "BO 1")
    put_back(market, "BO 1")
    expect refusal_of(market, stale) == "That offer has already been put back."
    expect market.officer.send(Server.vetting.set_aside(Seen.of(stale), "Not booked")) fails e
      and e.code == "changed_elsewhere"

    set_aside(market, "BO 1", "Wrong length")
    expect market.officer.send(Server.vetting.put_back(Seen.of(stale))) fails e
      and e.code == "changed_elsewhere"
  })
}

test "an offer isn't put back while its truck has another offer, or waits" with scenarios {
  play(() => {
    market = mistaken_market()
    bid = bid_of(market, "BO 1")
    (other, why) = if each(true, false) {
      (copy market, "BO 1 has another offer on this sailing. Set that one aside first.")
    } else {
      (post_at(market, "15:00", "18:30"), "BO 1 is already on offer on an overlapping posting.")
    }

    _ = offer_truck(market.ann, other.sailing, "BO-1", 15, 1)
    expect refusal_of(market, bid) == why
    set_aside(other, "BO-1")
    put_back(market, "BO 1")
    expect market.proposed_plates() == ["ANN 2", "BO 1"]

    // Only the other offer fits this limit, so it's accepted as a part set.
    set_aside(market, "BO 1")
    put_back(other, "BO-1")
    set_limit(other, 1.00)
    accept_set(other, other.proposal())
    expect refusal_of(market, bid_of(market, "BO 1"))
      == "BO 1 is already waiting for the next boat."
  })
}

test "a truck that both waits and is on offer is refused because it waits" with scenarios {
  play(() => {
    first = post_at(three_people(), "14:00", "16:00")
    (second, third) = (post_at(first, "15:00", "18:00"), post_at(first, "17:00", "20:00"))
    _ = offer_truck(second.ann, second.sailing, "BO 1", 17, 200)
    set_aside(second, "BO 1")
    _ = offer_truck(first.bo, first.sailing, "BO 1", 17, 200)
    accept_set(first, first.proposal())
    _ = offer_truck(third.bo, third.sailing, "BO 1", 17, 200)

    expect refusal_of(second, bid_of(second, "BO 1"))
      == "BO 1 is already waiting for the next boat."
    expect offer_truck(second.bo, second.sailing, "BO 1", 17, 200) fails e
      and e.message == "This truck is already waiting for the next boat."
      and e.field == "plate"
  })
}

test "a disabled dispatcher's offer is only put back once they're enabled" with scenarios {
  play(() => {
    market = if each(true, false) { mistaken_market() } else { usual_market() }
    bo_id = id_of(market.officer, "bo")
    market.officer.send(Server.people.set_disabled(bo_id, true))
    expect refusal_of(market, bid_of(market, "BO 1")).contains("has been disabled")
    market.officer.send(Server.people.set_disabled(bo_id, false))
    put_back(market, "BO 1")
    expect signed_in("bo").send(Server.offers.on_sailing(market.sailing)).map(it => it.fate)
      == [:standing, :set_aside]
  })
}

test "an offer isn't put back for someone who could see the sailing's prices" with scenarios {
  play(() => {
    market = usual_market()
    (bo_id, bid) = (id_of(market.officer, "bo"), bid_of(market, "BO 1"))
    market.officer.send(Server.people.set_role(bo_id, each(:officer, :admin)))
    expect refusal_of(market, bid).contains("is now an officer")
    expect refusal_of(Market { ..market, officer: market.bo }, bid).contains("is now an officer")
    market.officer.send(Server.people.set_role(bo_id, :dispatcher))
    expect refusal_of(market, bid).contains("could see its prices")
  })
}

// ## At the same time

test "two officers who put an offer back at once make it stand once" with scenarios {
  play(() => {
    market = mistaken_market()
    putting_back = Server.vetting.put_back(Seen.of(bid_of(market, "BO 1")))
    racers = [copy market.officer, invited("olga", :officer).0].map(it => it.new_call(putting_back))
    simulate(only: [], () => {
      expect tasks.map_index(2, i => racers[i].send().status()).sorted() == [200, 400]
      expect market.proposed_plates() == ["ANN 2", "BO 1"] and market.review().offers.size == 4
    })
  })
}

test "putting an offer back races with removing it, offering its truck and accepting"
    with scenarios {
  play(() => {
    market = mistaken_market()
    (officer, bo, sailing) = (copy market.officer, copy market.bo, copy market.sailing)
    rivals = [
      bo.new_call(Server.offers.withdraw(Seen.of(own_offer(bo, sailing, "BO 1")))),
      bo.new_call(Server.offers.add(sailing, "BO 1", terms_of(15, 900))),
      officer.new_call(Server.decisions.accept(sailing, Seen.of(market.proposal()))),
    ]
    putting_back = officer.new_call(Server.vetting.put_back(Seen.of(bid_of(market, "BO 1"))))
    (racers, first) = ([putting_back, copy rivals[each(0..3)]], each(0..2))
    simulate(only: [], () => {
      statuses = tasks.map_index(2, i => racers[(first + i) % 2].send().status())
      expect statuses.count(status => status == 200) == 1 and statuses.all(status => status < 500)
      expect market.proposed_plates()
        == if statuses[first] == 200 { ["ANN 2", "BO 1"] } else { ["ANN 1", "ANN 2"] }
    })
  })
}

test "an offer that's put back as its dispatcher is disabled or promoted doesn't stand"
    with scenarios {
  play(() => {
    market = mistaken_market()
    bo_id = id_of(market.officer, "bo")
    removing =
      each(Server.people.set_disabled(bo_id, true), Server.people.set_role(bo_id, :officer))
    racers = [
      market.officer.new_call(removing),
      market.officer.new_call(Server.vetting.put_back(Seen.of(bid_of(market, "BO 1")))),
    ]
    first = each(0..2)
    simulate(only: [], () => {
      replies = tasks.map_index(2, i => racers[(first + i) % 2].send())
      expect replies[first].status() == 200
      expect market.proposed_plates() == ["ANN 1", "ANN 2"]
    })
  })
}

// ## Through the page

const may_come_back = "An officer may put it back unless you remove it."

test "a second officer puts an offer back, and every open screen follows"
    with scenarios, test_tabs {
  play(() => {
    (market, (olga, _)) = (mistaken_market(), invited("olga", :officer))
    (first, second) = (market.open_for(market.officer), market.open_for(olga))
    (depot, since) = (market.open_for(market.bo), checkpoint())
    expect figures(second) == ["€450", "2", "42 m", "12 m"]
    expect column(second, 8) == ["Set aside", "Set aside", "Set aside", "Put back"]
    expect depot.texts(css(".offers small")) == ["Not booked", may_come_back]

    second.click("Put back BO 1")
    expect second.is_visible("BO 1 is on offer again.")
    wait(1m)
    for office in [copy first, copy second] {
      expect figures(office) == ["€410", "2", "32 m", "2 m"]
      expect column(office, 1) == ["ANN 2", "BO 1", "ANN 1", "BO 2"]
      expect column(office, 2) == ["Proposed", "Proposed", "", ""]
      expect column(office, 8) == ["Set aside", "Set aside", "Set aside", "Set aside"]
    }

    expect depot.texts(css(".offers .badge")) == ["On offer", "On offer"]
    expect depot.texts(css(".offers .terms")) == ["15 m for €210", "12 m for €330"]
    expect depot.count(css(".offers small")) == 0
    expect mail_to("bo", since).is_empty() and mail_to("ann", since).is_empty()

    second.click("Accept this set")
    second.click("Accept")
    wait(1m)
    expect mail_to("bo", since)
      .has("BO 1 waits for the boat on 1 Mar at 18:30 UTC. You're owed €210.00.")
  })
}

test "a dispatcher changes and withdraws an offer that comes and goes" with scenarios, test_tabs {
  play(() => {
    market = mistaken_market()
    (office, depot) = (market.open_for(market.officer), market.open_for(market.bo))
    office.click("Put back BO 1")
    wait(5s)
    depot.click("Change BO 1")
    depot.type("New price (€)", "300")
    depot.click("Save")
    wait(5s)
    expect figures(office) == ["€450", "2", "42 m", "12 m"]

    // The form that's open as it's set aside doesn't come back with it.
    depot.click("Change BO 1")
    set_aside(market, "BO 1", "Wrong length")
    wait(5s)
    expect depot.texts(css(".offers small")) == ["Wrong length", may_come_back]
    office.click("Put back BO 1")
    wait(5s)
    expect depot.texts(css(".offers .terms")) == ["15 m for €300", "12 m for €330"]
    depot.click("Withdraw BO 1")
    expect depot.texts(css(".offers .plate")) == ["BO 2"]
  })
}

test "an officer is shown why an offer can't be put back" with scenarios, test_tabs {
  play(() => {
    market = mistaken_market()
    _ = offer_truck(market.ann, market.sailing, "BO 1", 19, 210)
    office = market.open_for(market.officer)
    office.click("Put back BO 1")
    expect office.has_text(css("body"), "BO 1 has another offer on this sailing.")
    expect office.count("Put back BO 1") == 1
  })
}

test "once a sailing closes, no screen speaks of putting an offer back" with scenarios, test_tabs {
  set_time_limit(2m)
  play(() => {
    market = mistaken_market()
    (office, depot) = (market.open_for(market.officer), market.open_for(market.bo))
    close(market, each(Closing.all))
    wait(5s)
    expect office.is_visible("Not booked") and office.count(css("tbody button")) == 0
    expect depot.texts(css(".offers small")) == ["Not booked"]
  })
}
