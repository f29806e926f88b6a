// An officer can accept a set that frees only part of the meters, and the sailing stays open.
import calls { Edit }
import test_tabs { css }
import server/scenarios { checkpoint, wait }
import ./account { joined, signed_in }
import ./decisions { accept_set, status_of }
import ./desk { Market, column, figures }
import ./main { play }
import ./offers { offer_truck }
import ./people { invited }
import ./result_mail { mail_to, subject_to }
import ./sailings { post_sailing }

// Sixty meters are needed, and 34 are on offer.
fn short_market() -> Market {
  (officer, ann, bo) = (signed_in("admin"), joined("ann"), joined("bo"))
  sailing = post_sailing(officer, 60)
  _ = offer_truck(ann, sailing, "AN 1", 17, 200)
  _ = offer_truck(bo, sailing, "BO 1", 17, 250)
  Market { officer, ann, bo, sailing }
}

fn offer_the_rest(market: Market) {
  _ = offer_truck(market.bo, market.sailing, "BO 2", 19, 300)
  _ = offer_truck(market.ann, market.sailing, "AN 2", 10, 150)
  _ = offer_truck(market.ann, market.sailing, "AN 3", 18, 400)
}

test "offers that fall short are accepted, and a later set closes the sailing"
    with scenarios, test_tabs {
  play(() => {
    (market, (olga, _)) = (short_market(), invited("olga", :officer))
    office = market.open_for(market.officer)
    expect office.is_visible("The offers fall short by 26 m")
    expect office.is_visible("This part set frees 34 m, and 26 m will still be missing.")
    expect figures(office) == ["€450", "2", "34 m", "26 m"]
    office.click("Accept this set")
    expect office.is_visible("Hold back 2 trucks for €450?")
    expect office.has_text(css("dialog"), "26 m will still be missing, so offers stay open.")
    office.click("Accept")
    expect status_of(market) is :open and office.is_visible("There's nothing to accept.")
    expect office.is_visible("0 m of the 26 m are on offer.")
    expect figures(office) == ["€450", "2", "34 m", "26 m"]
    expect column(office, 2) == ["Waits", "Waits"] and not office.is_visible("Set aside AN 1")

    wait(10m)
    offer_the_rest(market)
    wait(5s)
    expect market.proposed_plates() == ["BO 2", "AN 2"]
    expect office.is_visible("No other combination of these offers frees 26 m for less.")
    expect figures(office) == ["€450", "2", "29 m", "3 m", "€450", "2", "34 m", "26 m"]
    accept_set(Market { ..market, officer: olga }, market.proposal())
    wait(5s)
    expect status_of(market) is :accepted and figures(office) == ["€900", "4", "63 m", "3 m"]
    expect office.texts(css(".sets small"))
      == ["Accepted by Admin on Mar 1, 9:00 AM.", "Accepted by olga on Mar 1, 9:10 AM."]
    expect office.texts(css(".sets b")) == ["34 m for €450", "29 m for €450"]
    expect office.has_text(css(".sets li:last-child"), "BO 2 and AN 2")

    office.click("History")
    expect [2, 4, 5, 6, 7].flat_map(number => column(office, number))
      == ["Decided", "60 m", "63 m", "4", "€900"]
  })
}

test "each set is mailed once, and only the last says which trucks sail" with scenarios {
  play(() => {
    (market, first) = (short_market(), checkpoint())
    accept_set(market, market.proposal())
    wait(1m)
    waits = "waits for the boat on 1 Mar at 18:30 UTC. You're owed"
    (heading, link) =
      ("Hirtshals → Larvik, 1 Mar at 14:00 UTC", "https://app.example/sailings/{market.sailing}")
    expect mail_to("ann", first) == [heading, "AN 1 {waits} €200.00.", link]
    expect mail_to("bo", first) == [heading, "BO 1 {waits} €250.00.", link]

    offer_the_rest(market)
    second = checkpoint()
    accept_set(market, market.proposal())
    wait(1m)
    expect mail_to("ann", second)
      == [heading, "AN 2 {waits} €150.00.", "AN 3 wasn't chosen, and keeps its booking.", link]
    expect mail_to("bo", second) == [heading, "BO 2 {waits} €300.00.", link]
  })
}

test "the last mail doesn't seem to take back the first" with scenarios {
  play(() => {
    (market, cy) = (short_market(), joined("cy"))
    accept_set(market, market.proposal())
    wait(1m)
    _ = offer_truck(market.ann, market.sailing, "AN 2", 26, 400)
    _ = offer_truck(cy, market.sailing, "CY 1", 26, 300)
    since = checkpoint()
    accept_set(market, market.proposal())
    wait(1m)
    expect subject_to("ann", since) == "Your other offer wasn't taken"
    expect mail_to("bo", since).is_empty()
  })
}

test "a part set that becomes enough behind the officer's question isn't accepted"
    with scenarios, test_tabs {
  play(() => {
    market = short_market()
    office = market.open_for(market.officer)
    office.click("Accept this set")
    _ = market.officer.send(Server.decisions.change_need(market.sailing, Edit.of(60, 34)))
    wait(5s)
    office.click("Accept")
    expect office.has_text(css("body"), "has changed since") and market.review().sets.is_empty()
  })
}
