// An officer can accept a set that frees only part of the meters, and the sailing stays open.
import calls { Edit, Seen }
import test_tabs { css }
import server/scenarios { checkpoint, wait }
import ./account { joined }
import ./decisions
import ./helpers {
  Ending, Market, accept_set, check_bo_is_held, close_early, column, empty_market, figures, mail_to,
  offer_truck, post_at, printout, status_of, subjects_to,
}
import ./main { play }
import ./people { invited }
import ./sailings

// Sixty meters are needed, and 34 are on offer.
fn short_market() -> Market {
  market = empty_market(60)
  _ = offer_truck(market.ann, market.sailing, "AN 1", 17, 200)
  _ = offer_truck(market.bo, market.sailing, "BO 1", 17, 250)
  market
}

fn offer_the_rest(market: Market) {
  _ = offer_truck(market.bo, market.sailing, "BO 2", 19, 300)
  _ = offer_truck(market.ann, market.sailing, "AN 2", 10, 150)
  _ = offer_truck(market.ann, market.sailing, "AN 3", 18, 400)
}

test "offers that fall short are accepted, and a later set closes the sailing"
    with scenarios, test_tabs {
  play(() => {
    (market, (olga, _)) = (short_market(), invited("olga", :officer))
    office = market.open_for(market.officer)
    expect office.is_visible("The offers fall short by 26 m")
    expect office.is_visible("This part set frees 34 m, and 26 m will still be missing.")
    expect figures(office) == ["€450", "2", "34 m", "26 m"]
    office.click("Accept this set")
    expect office.is_visible("Hold back 2 trucks for €450?")
    expect office.has_text(css("dialog"), "26 m will still be missing, so offers stay open.")
    office.click("Accept")
    expect status_of(market) is :open and office.is_visible("There's nothing to accept.")
    expect office.is_visible("0 m of the 26 m are on offer.")
    expect figures(office) == ["€450", "2", "34 m", "26 m"]
    expect column(office, 2) == ["Waits", "Waits"] and not office.is_visible("Set aside AN 1")

    wait(10m)
    offer_the_rest(market)
    wait(5s)
    expect market.proposed_plates() == ["BO 2", "AN 2"]
    expect office.is_visible("No other combination of these offers frees 26 m for less.")
    expect figures(office) == ["€450", "2", "29 m", "3 m", "€450", "2", "34 m", "26 m"]
    accept_set(Market { ..market, officer: olga }, market.proposal())
    wait(5s)
    expect status_of(market) is :accepted and figures(office) == ["€900", "4", "63 m", "3 m"]
    expect office.texts(css(".sets small"))
      == ["Accepted by Admin on Mar 1, 9:00 AM.", "Accepted by olga on Mar 1, 9:10 AM."]
    expect office.texts(css(".sets b")) == ["34 m for €450", "29 m for €450"]
    expect office.has_text(css(".sets li:last-child"), "BO 2 and AN 2")

    office.click("History")
    expect [2, 4, 5, 6, 7].flat_map(number => column(office, number))
      == ["Decided", "60 m", "63 m", "4", "€900"]
  })
}

test "each set is mailed once, and only the last says which trucks sail" with scenarios {
  play(() => {
    (market, first) = (short_market(), checkpoint())
    accept_set(market, market.proposal())
    wait(1m)
    waits = "waits for the boat on 1 Mar at 18:30 UTC. You're owed"
    (heading, link) =
      ("Hirtshals → Larvik, 1 Mar at 14:00 UTC", "https://app.example/sailings/{market.sailing}")
    expect mail_to("ann", first) == [heading, "AN 1 {waits} €200.00.", link]
    expect mail_to("bo", first) == [heading, "BO 1 {waits} €250.00.", link]

    offer_the_rest(market)
    second = checkpoint()
    accept_set(market, market.proposal())
    wait(1m)
    expect mail_to("ann", second)
      == [heading, "AN 2 {waits} €150.00.", "AN 3 wasn't chosen, and keeps its booking.", link]
    expect mail_to("bo", second) == [heading, "BO 2 {waits} €300.00.", link]
  })
}

test "the last mail doesn't seem to take back the first" with scenarios {
  play(() => {
    (market, cy) = (short_market(), joined("cy"))
    accept_set(market, market.proposal())
    wait(1m)
    _ = offer_truck(market.ann, market.sailing, "AN 2", 26, 400)
    _ = offer_truck(cy, market.sailing, "CY 1", 26, 300)
    since = checkpoint()
    accept_set(market, market.proposal())
    wait(1m)
    expect subjects_to("ann", since) == ["Your other offer wasn't taken"]
    expect mail_to("bo", since).is_empty()
  })
}

test "a part set that becomes enough behind the officer's question isn't accepted"
    with scenarios, test_tabs {
  play(() => {
    market = short_market()
    office = market.open_for(market.officer)
    office.click("Accept this set")
    _ = market.officer.send(Server.decisions.change_need(market.sailing, Edit.of(60, 34)))
    wait(5s)
    office.click("Accept")
    expect office.has_text(css("body"), "has changed since") and market.review().sets.is_empty()
  })
}

test "a part set's trucks wait at once on every screen, and the rest is still wanted"
    with scenarios, test_tabs {
  play(() => {
    market = short_market()
    anns = market.open_for(market.ann)
    accept_set(market, market.proposal())
    wait(5s)
    expect anns.is_visible("AN 1 will wait for the next boat") and anns.is_visible("Offer to wait")
    expect anns.texts(css(".facts .need")) == ["26 m of 60 m"]
    expect anns.texts(css(".offers .badge")) == ["Waits"] and anns.count(css(".offers button")) == 0
    anns.click("My offers")
    expect figures(anns) == ["€200", "1", "0"]
    anns.click("Board")
    expect anns.texts(css(".need strong")) == ["26 m"]
    expect anns.texts(css(".line small")) == ["Name your price, 1 already waiting"]

    office = market.officer.open_tab("/")
    expect office.texts(css(".line .badge")) == ["26 m short"]
    expect office.texts(css(".line small")) == ["0 offers", "2 trucks wait for €450"]
    expect market.open_for(market.officer).is_visible("Print for the ramp")

    delayed = post_at(market, "15:00", "18:30")
    expect delayed.open_for(market.bo).is_visible("BO 1 will wait for the next boat")
    for posting in [market, delayed] {
      expect printout(posting) == ["AN 1, 17 m, ann", "BO 1, 17 m, bo"].map(
        truck => "{truck}, for the boat on Mar 1, 6:30 PM"
      )
    }
  })
}

test "an accepted offer is final, though its sailing is open" with scenarios {
  play(() => {
    market = short_market()
    seen = market.proposal()
    accept_set(market, seen)
    expect accept_set(market, seen) fails e and e.message.contains("has already been accepted")
    check_bo_is_held(market, ["BO 1"])
  })
}

test "the meters that an officer changes are the total, and stay above what's freed"
    with scenarios, test_tabs {
  play(() => {
    market = short_market()
    accept_set(market, market.proposal())
    office = market.open_for(market.officer)
    office.click("Change the meters")
    expect office.value("Meters of lane to free") == "60"
    expect office.is_visible("That's the total, including the 34 m already freed.")
    office.type("Meters of lane to free", "34")
    office.click("Save")
    expect office.is_visible("34 m have already been freed, so the total has to be more than that.")
    office.type("Meters of lane to free", "35")
    office.click("Save")
    expect office.texts(css(".facts .need")) == ["1 m of 35 m"]
  })
}

test "a sailing that closes early is partly freed, and takes no more" with scenarios, test_tabs {
  play(() => {
    (market, ending) = (short_market(), each(Ending.all))
    accept_set(market, market.proposal())
    _ = offer_truck(market.ann, market.sailing, "AN 2", 10, 150)
    seen = market.proposal()
    close_early(market, ending)
    expect accept_set(market, seen) fails e
      and e.message.contains(if ending is :departed { "departed" } else { "called off" })

    office = market.open_for(market.officer)
    expect office.is_visible("Partly freed")
      and office.is_visible("These trucks wait for the next boat")
    expect figures(office) == ["€450", "2", "34 m", "26 m"]
    expect column(office, 2) == ["Waits", "Waits", "Not taken"]
    expect not office.screen().contains("nothing is owed")
    office.click("Board")
    expect office.texts(css(".line > *")) == ["Partly freed", "2 trucks wait for €450"]
    expect market.ann.open_tab("/").texts(css(".line > *")) == ["1 truck waits", "AN 1"]
  })
}

test "a part set that's accepted behind the question stops a call-off" with scenarios {
  play(() => {
    market = short_market()
    notice = market.officer.send(Server.sailings.one(market.sailing))
    accept_set(market, market.proposal())
    expect market.officer.send(Server.decisions.call_off(Seen.of(notice))) fails e
      and e.code == "changed_elsewhere"
  })
}

test "the question goes when another officer accepts, and isn't left for the next set"
    with scenarios, test_tabs {
  play(() => {
    market = short_market()
    office = market.open_for(market.officer)
    office.click("Accept this set")
    accept_set(market, market.proposal())
    wait(5s)
    _ = offer_truck(market.bo, market.sailing, "BO 2", 19, 9_000)
    wait(5s)
    expect office.count(css("dialog[open]")) == 0 and office.is_visible("Accept this set")
    expect office.has_text(css("body"), "before you could answer “Hold back 2 trucks for €450?”")
    expect market.review().so_far.total == 450.00 and market.proposed_plates() == ["BO 2"]
  })
}
