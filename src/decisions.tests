import tasks
import test_tabs { css }
import server/scenarios { kill, start, wait }
import ./account { joined }
import ./helpers {
  Market, accept_set, change_offer, column, figures, offer_truck, own_offer, status_of, terms_of,
  usual_market, withdraw_offer,
}
import ./main { play }
import ./offers
import ./people { invited }
import ./truck_set { add_up }

test "an accepted set is final, and lasts through a restart" with scenarios {
  play(() => {
    market = usual_market()
    proposal = market.proposal()
    accept_set(market, proposal)
    kill()
    start([])

    (ann, sailing, message) = (copy market.ann, copy market.sailing, "already been accepted")
    expect status_of(market) is :accepted and market.proposed_plates() == ["ANN 2", "BO 1"]
    expect ann.send(Server.offers.on_sailing(sailing)).map(it => it.fate) == [:not_taken, :waits]
    expect accept_set(market, proposal) fails e and e.message.contains(message)
    expect withdraw_offer(ann, sailing, "ANN 2") fails e and e.message.contains(message)
    expect change_offer(ann, sailing, "ANN 2", terms_of(17, 900)) fails e
      and e.message.contains(message)
    expect offer_truck(ann, sailing, "ANN 3", 30, 1) fails e and e.message.contains(message)
  })
}

test "a set with a withdrawn offer is refused, even if the truck is offered again" with scenarios {
  play(() => {
    market = usual_market()
    seen = market.proposal()
    withdraw_offer(market.bo, market.sailing, "BO 1")
    expect accept_set(market, seen) fails e and e.message.contains("no longer on offer")
    _ = offer_truck(market.bo, market.sailing, "BO 1", 15, 210)
    expect accept_set(market, seen) fails e and e.message.contains("no longer on offer")
    expect status_of(market) is :open
  })
}

test "a set with a changed offer is refused, even if it's changed back" with scenarios {
  play(() => {
    market = usual_market()
    seen = market.proposal()
    change_offer(
      market.bo,
      market.sailing,
      "BO 1",
      each(terms_of(15, 211), terms_of(15, 1), terms_of(16, 210)),
    )
    expect accept_set(market, seen) fails e and e.message.contains("has been changed")
    change_offer(market.bo, market.sailing, "BO 1", terms_of(15, 210))
    expect accept_set(market, seen) fails e and e.message.contains("has been changed")
  })
}

test "a cheaper offer stops an acceptance, and a change outside the set doesn't" with scenarios {
  play(() => {
    market = usual_market()
    seen = market.proposal()
    _ = offer_truck(market.bo, market.sailing, "BO 3", 13, 209)
    expect accept_set(market, seen) fails e and e.message.contains("has replaced that set")

    change_offer(market.bo, market.sailing, "BO 3", terms_of(13, 500))
    withdraw_offer(market.ann, market.sailing, "ANN 1")
    accept_set(market, seen)
  })
}

test "a made-up set is refused, and so is a dispatcher or a late officer" with scenarios {
  play(() => {
    market = usual_market()
    seen = market.proposal()
    first = copy seen.held[0]
    for held in [List.filled(0, first), List.filled(1, first), List.filled(2, first)] {
      expect accept_set(market, add_up(held, 30)) fails e and e.kind is :invalid
    }

    expect market.ann.send(Server.decisions.accept(market.sailing, Seen.of(seen))) fails e
      and e.kind is :forbidden
    wait(5h)
    expect accept_set(market, seen) fails e and e.message.contains("departed")
  })
}

test "of two acceptances and a withdrawal at once, exactly one succeeds" with scenarios {
  play(() => {
    (market, (other, _)) = (usual_market(), invited("olga", :officer))
    accepting = Server.decisions.accept(market.sailing, Seen.of(market.proposal()))
    withdrawing = Server.offers.withdraw(Seen.of(own_offer(market.bo, market.sailing, "BO 1")))
    racers = [
      market.officer.new_call(accepting),
      other.new_call(accepting),
      market.bo.new_call(withdrawing),
    ]
    first = each(0..3)
    simulate(only: [], () => {
      replies = tasks.map_index(3, i => racers[(first + i) % 3].send())
      expect replies.count(reply => reply.status() == 200) == 1
      bos = market.bo.send(Server.offers.on_sailing(market.sailing)).map(it => it.fate)
      expect bos == if status_of(market) is :accepted { [:waits, :not_taken] } else { [:standing] }
    })
  })
}

test "an acceptance is saved once, even if the server crashes or its disk fails" with scenarios {
  play(() => {
    market = usual_market()
    accepting = Server.decisions.accept(market.sailing, Seen.of(market.proposal()))
    same_call = market.officer.with_header("idempotency-key", "k1")
    _ = simulate(() => same_call.post_call(accepting))
    same_call.send(accepting)
    expect status_of(market) is :accepted and market.proposed_plates() == ["ANN 2", "BO 1"]
  })
}

// ## Through the page

test "the officer accepts, and each dispatcher sees which trucks wait" with scenarios, test_tabs {
  play(() => {
    (market, cy) = (usual_market(), joined("cy"))
    _ = offer_truck(market.ann, market.sailing, "ANN 3", 13, 215)
    change_offer(market.bo, market.sailing, "BO 1", terms_of(15, 216))
    (office, anns, bos, cys) = (
      market.open_for(market.officer),
      market.open_for(market.ann),
      market.open_for(market.bo),
      market.open_for(cy),
    )
    expect anns.texts(css(".offers .badge")) == ["On offer", "On offer", "On offer"]

    office.click("Accept this set")
    expect office.is_visible("Hold back 2 trucks for €415?")
    office.click("Accept")
    expect office.is_visible("These trucks wait for the next boat")
    expect office.is_visible("Accepted by Admin on Mar 1, 9:00 AM.")
    expect figures(office) == ["€415", "2", "30 m", "0 m"]
      and not office.is_visible("Accept this set")
    expect column(office, 1) == ["ANN 2", "ANN 3", "ANN 1", "BO 1", "BO 2"]
    expect column(office, 2) == ["Waits", "Waits", "Not taken", "Not taken", "Not taken"]

    wait(5s)
    expect anns.is_visible("ANN 2 and ANN 3 will wait for the next boat")
    expect anns.is_visible("It leaves on Mar 1, 6:30 PM. You're owed €415.")
    expect anns.texts(css(".offers .badge")) == ["Not taken", "Waits", "Waits"]
    expect not anns.is_visible("Withdraw ANN 2") and not anns.is_visible("Offer to wait")
    expect bos.is_visible("None of your trucks was chosen to wait")
    expect cys.is_visible("You offered no trucks on this sailing.")
  })
}

test "a set that changes behind the officer's question isn't accepted" with scenarios, test_tabs {
  play(() => {
    market = usual_market()
    office = market.open_for(market.officer)
    office.click("Accept this set")
    change_offer(market.bo, market.sailing, "BO 1", terms_of(15, 9_000))
    wait(5s)
    office.click("Accept")
    expect office.has_text(css("body"), "has changed since") and status_of(market) is :open

    office.click("Accept this set")
    expect office.is_visible("Hold back 2 trucks for €450?")
    office.click("Accept")
    expect status_of(market) is :accepted and market.proposed_plates() == ["ANN 1", "ANN 2"]
  })
}

test "an acceptance that a withdrawal overtakes is refused, and explained"
    with scenarios, test_tabs {
  play(() => {
    market = usual_market()
    office = market.open_for(market.officer)
    office.click("Accept this set")
    office.set_network(:late_request(2s))
    office.click("Accept")
    withdraw_offer(market.bo, market.sailing, "BO 1")
    wait(10s)
    expect office.has_text(css("body"), "a truck in that set is no longer on offer")
    expect status_of(market) is :open and figures(office) == ["€450", "2", "42 m", "12 m"]
  })
}

test "an acceptance whose reply is lost still shows as made" with scenarios, test_tabs {
  play(() => {
    market = usual_market()
    office = market.open_for(market.officer)
    office.click("Accept this set")
    office.set_network(:lost_reply(1))
    office.click("Accept")
    wait(45s)
    expect office.is_visible("These trucks wait for the next boat")
    expect not office.has_text(css("body"), "already been accepted")
  })
}

// ## The other ways that a sailing can go

test "changing the meters changes the set, and stops the old one" with scenarios, test_tabs {
  play(() => {
    market = usual_market()
    (seen, office) = (market.proposal(), market.open_for(market.officer))
    office.click("Change the meters")
    office.type("Meters of lane to free", "24")
    office.click("Save")
    expect figures(office) == ["€250", "1", "25 m", "1 m"]
    expect accept_set(market, seen) fails e and e.message.contains("has replaced that set")

    stale = Server.decisions.change_need(market.sailing, Edit.of(30, 40))
    expect market.officer.send(stale) fails e and e.code == "changed_elsewhere"
    expect market.ann.send(stale) fails e and e.kind is :forbidden
    office.click("Accept this set")
    office.click("Accept")
    expect market.officer.send(stale) fails e and e.message.contains("already been accepted")
  })
}

test "calling off the offers holds back no truck" with scenarios, test_tabs {
  play(() => {
    market = usual_market()
    (seen, office) = (market.proposal(), market.open_for(market.officer))
    expect helpers.call_off(Market { ..market, officer: market.ann }) fails e
      and e.kind is :forbidden

    office.click("Call off the offers")
    office.click("Take no offers")
    expect office.is_visible("No set was accepted") and office.is_visible("Offers called off")
    expect column(office, 2).all(text => text == "Not taken")
    expect accept_set(market, seen) fails e and e.message.contains("called off")
    expect market.open_for(market.ann).texts(css(".offers .badge")) == ["Not taken", "Not taken"]
  })
}

test "a screen that's left open shows that the sailing has departed" with scenarios, test_tabs {
  play(() => {
    market = usual_market()
    wait(299m)
    (office, depot) = (market.open_for(market.officer), market.open_for(market.ann))
    expect office.is_visible("Accept this set") and depot.is_visible("Offer to wait")
    wait(90s)
    expect office.is_visible("No set was accepted") and not office.is_visible("Change the meters")
    expect depot.is_visible("Departed") and not depot.is_visible("Offer to wait")
  })
}

test "the printout for the ramp lists the trucks that wait, with no prices"
    with scenarios, test_tabs {
  play(() => {
    market = usual_market()
    accept_set(market, market.proposal())
    office = market.open_for(market.officer)
    office.set_printing(true)
    expect office.texts(css(".ramp-list li")) == ["ANN 2, 17 m, ann", "BO 1, 15 m, bo"].map(
      truck => "{truck}, for the boat on Mar 1, 6:30 PM"
    )
    expect not office.screen().contains("€")
  })
}
