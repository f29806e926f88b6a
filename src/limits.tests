// A posting's spending limit, and the part sets that it leads to.
import calls { Edit, Seen }
import tasks
import test_tabs { BrowserTab, css }
import server/scenarios { checkpoint, wait }
import ./account { signed_in }
import ./decisions
import ./helpers {
  Ending, Market, accept_set, change_offer, check_bo_is_held, close_early, column, dear_market,
  empty_market, figures, fill_in_posting, mail_to, offer_truck, set_limit, set_need, status_of,
  terms_of, withdraw_offer,
}
import ./main { play }
import ./offer { Terms }
import ./offers
import ./people { invited }
import ./sailing { Limit }

// It takes all four trucks to free 60 m. For €500, the most is BO 1 and BO 2.
fn four_truck_market(limit: Limit?) -> Market {
  market = empty_market(60, limit)
  _ = offer_truck(market.ann, market.sailing, "AN 1", 20, 260)
  _ = offer_truck(market.bo, market.sailing, "BO 1", 17, 250)
  _ = offer_truck(market.bo, market.sailing, "BO 2", 17, 250)
  _ = offer_truck(market.ann, market.sailing, "AN 2", 17, 250)
  market
}

test "a dear truck is left on offer until it fits what's left of the limit" with scenarios {
  play(() => {
    (market, since) = (dear_market(1_000.00), checkpoint())
    :open(:partial(:over_limit(overrun), some(part))) = market.review().verdict else never
    expect overrun.over == 89_400.00 and part.total == 400.00 and part.missing == 1
    expect market.proposed_plates() == ["AN 1", "AN 2"]
    accept_set(market, part)
    wait(1m)
    expect market.bo.send(Server.offers.on_sailing(market.sailing))[0].fate is :standing
    expect mail_to("bo", since).is_empty() and market.review().verdict is :open(:partial(_, none))

    change_offer(market.bo, market.sailing, "BO 1", Terms { meters: 17, price: 600.01 })
    :open(:partial(:over_limit(by_a_cent), none)) = market.review().verdict else never
    expect by_a_cent.over == 0.01
    change_offer(market.bo, market.sailing, "BO 1", terms_of(17, 600))
    expect market.proposed_plates() == ["BO 1"]
    accept_set(market, market.proposal())
    expect status_of(market) is :accepted and market.review().so_far.total == 1_000.00
  })
}

test "the part set frees the most that the limit allows" with scenarios {
  play(() => {
    market = four_truck_market(249.99)
    expect market.review().verdict is :open(:partial(_, none)) and market.proposed_plates() == []
    set_limit(market, 499.99)
    expect market.proposed_plates() == ["AN 1"]
    set_limit(market, 500.00)
    expect market.proposed_plates() == ["BO 1", "BO 2"]
    set_limit(market, 510.00)
    expect market.proposed_plates() == ["AN 1", "BO 1"]

    ample: List<Limit?> = [1_010.00, none, 1_000_000.00]
    for limit in ample {
      set_limit(market, limit)
      expect market.proposed_plates().size == 4 and market.proposal().excess == 11
    }
  })
}

test "a limit isn't changed by a dispatcher, over another's change or once it's closed"
    with scenarios {
  play(() => {
    market = four_truck_market(500.00)
    removing = Server.decisions.change_limit(market.sailing, Edit<Limit?>.of(500.00, none))
    expect market.ann.send(removing) fails e and e.kind is :forbidden
    set_limit(market, 1_010.00)
    expect market.officer.send(removing) fails e and e.code == "changed_elsewhere"
    accept_set(market, market.proposal())
    expect set_limit(market, none) fails e and e.message.contains("already been accepted")
  })
}

type Upset = changed_back | withdrawn | new_limit | now_enough | other_meters

test "whatever stops a set stops a part set, and so does its becoming enough" with scenarios {
  play(() => {
    market = four_truck_market(500.00)
    seen = market.proposal()
    match each(Upset.all) {
      :changed_back => for euros in [251, 250] {
        change_offer(market.bo, market.sailing, "BO 1", terms_of(17, euros))
      }
      :withdrawn => withdraw_offer(market.bo, market.sailing, "BO 2")
      :new_limit => set_limit(market, 510.00)
      :now_enough => set_need(market, 34)
      :other_meters => set_need(market, 59)
    }

    expect accept_set(market, seen) fails e and e.message.contains("Nothing was accepted")
    expect market.review().sets.is_empty()
  })
}

test "a set that was enough isn't accepted as a part, but outlasts a limit that it fits"
    with scenarios {
  play(() => {
    market = four_truck_market(500.00)
    part = market.proposal()
    set_need(market, 34)
    enough = market.proposal()
    set_need(market, 60)
    expect enough.held == part.held
    expect accept_set(market, enough) fails e and e.message.contains("has replaced that set")
    set_limit(market, 509.99)
    accept_set(market, part)
  })
}

test "of two officers who accept a part set and one who lowers the limit, one succeeds"
    with scenarios {
  play(() => {
    (market, (olga, _)) = (four_truck_market(500.00), invited("olga", :officer))
    accepting = Server.decisions.accept(market.sailing, Seen.of(market.proposal()))
    lowering = Server.decisions.change_limit(market.sailing, Edit<Limit?>.of(500.00, 499.99))
    racers = [market.officer.new_call(accepting), olga.new_call(accepting), olga.new_call(lowering)]
    (first, count) = (each(0..3), each(2, 3))
    simulate(only: [], () => {
      replies = tasks.map_index(count, i => racers[(first + i) % count].send())
      expect replies.count(reply => reply.status() == 200) == 1
      review = market.review()
      expect review.so_far.total == if review.limit == 500.00 { 500.00 } else { 0.00 }
    })
  })
}

test "what's accepted holds the limit and the meters up, and other offers keep their place"
    with scenarios {
  play(() => {
    market = four_truck_market(500.00)
    accept_set(market, market.proposal())
    _ = offer_truck(market.ann, market.sailing, "AN 3", 17, 250)
    check_bo_is_held(market, ["BO 1", "BO 2"])
    expect set_limit(market, 499.99) fails e
      and e.message == "€500.00 is already owed, so the limit can't be less than that."
    expect set_need(market, 34) fails e and e.message.contains("already been freed")

    set_need(market, 35)
    set_limit(market, none)
    expect market.proposed_plates() == ["AN 2"]
    expect market.proposal().total == 250.00 and market.proposal().excess == 16
  })
}

// ## Through the page

const out_of_range = "Enter a limit from 0.01 to 1,000,000."

fn enter_limit(office: BrowserTab, typed: Str) {
  office.type("Limit (€)", typed)
  office.click("Save")
}

test "a limit is given when posting, and then changed, removed and set" with scenarios, test_tabs {
  play(() => {
    office = signed_in("admin").open_tab("/")
    fill_in_posting(office, "14:00", "18:30")
    for typed in ["0", "1000000.01"] {
      office.type("Spending limit (€, optional)", typed)
      office.click("Post to the board")
      expect office.is_visible(out_of_range)
    }

    office.type("Spending limit (€, optional)", "1000000")
    office.click("Post to the board")
    expect office.texts(css(".limit span")) == ["Spending limit: €1,000,000"]

    office.click("Change the limit")
    for typed in ["0", "1000000.01"] {
      enter_limit(office, typed)
      expect office.is_visible(out_of_range)
    }

    enter_limit(office, "")
    expect office.texts(css(".limit span")) == ["No spending limit"]
    office.click("Set a limit")
    enter_limit(office, "0.01")
    expect office.texts(css(".limit span")) == ["Spending limit: €0.01"]
  })
}

test "the officer's screen and board say how far a set is over the limit"
    with scenarios, test_tabs {
  play(() => {
    market = dear_market(1_000.00)
    (office, board) = (market.open_for(market.officer), market.officer.open_tab("/"))
    expect board.texts(css(".line > *")) == ["€89,400 over the limit", "3 offers"]
    expect office.is_visible("The cheapest set is €89,400 over the limit")
    expect office.is_visible("Freeing 35 m would cost €90,400.")
    expect office.is_visible("This part set frees 34 m, and 1 m will still be missing.")
    expect office.texts(css(".truck b")) == ["AN 1", "AN 2"]
    office.click("Accept this set")
    office.click("Accept")

    wait(5s)
    expect board.texts(css(".line > *"))
      == ["€89,400 over the limit", "1 offer", "2 trucks wait for €400"]
    expect office.texts(css(".limit span")) == ["Spending limit: €1,000, with €600 left"]
    expect office.is_visible("No truck fits the limit, so there's nothing to accept.")
      and not office.is_visible("Accept this set")
    expect column(office, 2) == ["Waits", "Waits", ""]
    office.click("Change the limit")
    enter_limit(office, "399.99")
    expect office.is_visible("€400.00 is already owed, so the limit can't be less than that.")
  })
}

test "after an early close, the part set is still owed and counted" with scenarios, test_tabs {
  play(() => {
    market = four_truck_market(500.00)
    accept_set(market, market.proposal())
    close_early(market, each(Ending.all))
    expect market.open_for(market.bo).texts(css(".result h2, .result h2 + p")) == [
      "BO 1 and BO 2 will wait for the next boat",
      "It leaves on Mar 1, 6:30 PM. You're owed €500.",
    ]
    anns = market.open_for(market.ann)
    expect anns.is_visible("None of your trucks was chosen to wait")
    expect anns.texts(css(".offers .badge")) == ["Not taken", "Not taken"]

    office = market.officer.open_tab("/history")
    expect [2, 4, 5, 6, 7].flat_map(number => column(office, number))
      == ["Partly freed", "60 m", "34 m", "2", "€500"]
    expect figures(office) == ["€500", "2", "34 m"] and market.review().limit == 500.00
  })
}
