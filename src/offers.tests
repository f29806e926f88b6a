import test_tabs { css }
import server/scenarios { anonymous, kill, start, wait }
import ./account { joined, signed_in }
import ./helpers {
  accept_set, change_offer, empty_market, offer_by_form, offer_truck, own_offer, post_at,
  post_sailing, put_back, set_aside, terms_of, withdraw_offer,
}
import ./main { play }

test "a dispatcher offers trucks, changes one and withdraws another" with scenarios {
  play(() => {
    (ann, sailing) = (joined("ann"), post_sailing(signed_in("admin"), 30))
    _ = offer_truck(ann, sailing, " ab 123 ", 17, 200)
    _ = offer_truck(ann, sailing, "CD 456", 12, 150)
    change_offer(ann, sailing, "AB 123", terms_of(18, 250))
    withdraw_offer(ann, sailing, "CD 456")
    expect ann.send(Server.offers.on_sailing(sailing)).map(it => it.terms) == [terms_of(18, 250)]
  })
}

test "a truck is on offer once on a sailing, however its plate is written" with scenarios {
  play(() => {
    (ann, bo, officer) = (joined("ann"), joined("bo"), signed_in("admin"))
    (sailing, other) = (post_sailing(officer, 30), post_sailing(officer, 30))
    _ = offer_truck(ann, sailing, "AB 123", 17, 200)
    expect offer_truck(ann, sailing, "ab-123", 17, 90) fails e
      and e.message.contains("You've already")
    expect offer_truck(bo, sailing, "AB123", 17, 90) fails e and e.message.contains("Someone else")
    expect offer_truck(bo, sailing, "--", 17, 90) fails e
      and e.message.contains("letters or digits")
    _ = offer_truck(ann, other, "AB 123", 17, 200)
    withdraw_offer(ann, sailing, "AB 123")
    _ = offer_truck(bo, sailing, "AB 123", 17, 90)
  })
}

test "a truck isn't counted twice because its plate was typed on another keyboard" with scenarios {
  play(() => {
    (ann, bo, sailing) = (joined("ann"), joined("bo"), post_sailing(signed_in("admin"), 30))
    _ = offer_truck(ann, sailing, "CA 1234 AB", 17, 200)
    plate: Plate = each(
      "\u{421}\u{410} 1234 \u{410}\u{412}",  // Cyrillic, as in Bulgaria
      "ＣＡ１２３４ＡＢ",
      "CA 1234 AB\u{3164}",  // an invisible letter
    )
    expect offer_truck(bo, sailing, plate, 17, 200) fails e and e.message.contains("Someone else")

    // This one would be drawn backward, as CA 1234 AB.
    _ = offer_truck(bo, sailing, "\u{202e}BA 4321 AC", 17, 200)
    expect bo.send(Server.offers.on_sailing(sailing)).map(it => it.plate) == ["BA 4321 AC"]
  })
}

test "nobody can see, change or withdraw a rival's offer" with scenarios {
  play(() => {
    (ann, bo, officer) = (joined("ann"), joined("bo"), signed_in("admin"))
    sailing = post_sailing(officer, 30)
    _ = offer_truck(ann, sailing, "AB 123", 17, 200)
    seen = own_offer(ann, sailing, "AB 123")
    changing = Server.offers.change(seen.id, Edit.of(seen.terms, terms_of(17, 1)))

    expect bo.send(Server.offers.on_sailing(sailing)).is_empty()
    expect bo.send(changing) fails e and e.kind is :not_found
    expect bo.send(Server.offers.withdraw(Seen.of(seen))) fails e and e.kind is :not_found
    expect officer.send(changing) fails e and e.kind is :forbidden
    expect officer.send(Server.offers.withdraw(Seen.of(seen))) fails e and e.kind is :not_found
    expect offer_truck(officer, sailing, "CD 456", 17, 199) fails e and e.kind is :forbidden
    expect offer_truck(anonymous(), sailing, "CD 456", 17, 199) fails e and e.kind is :signed_out
  })
}

test "offers close when the sailing departs" with scenarios {
  play(() => {
    (ann, sailing) = (joined("ann"), post_sailing(signed_in("admin"), 30))
    _ = offer_truck(ann, sailing, "AB 123", 17, 200)
    wait(5h)
    expect offer_truck(ann, sailing, "CD 456", 17, 200) fails e and e.message.contains("departed")
    expect change_offer(ann, sailing, "AB 123", terms_of(17, 1)) fails e
      and e.message.contains("departed")
    expect withdraw_offer(ann, sailing, "AB 123") fails e and e.message.contains("departed")
  })
}

test "a dispatcher can offer fifty trucks on a sailing, and no more" with scenarios {
  play(() => {
    (ann, sailing) = (joined("ann"), post_sailing(signed_in("admin"), 30))
    for number in 1..=50 { _ = offer_truck(ann, sailing, "T{number}", 17, 200) }
    expect offer_truck(ann, sailing, "T51", 17, 200) fails e and e.message.contains("up to 50")
    _ = offer_truck(joined("bo"), sailing, "T51", 17, 200)
  })
}

test "accepted trucks count toward the fifty, which is checked before whether a truck is free"
    with scenarios {
  play(() => {
    market = empty_market(1_000)
    (bo, sailing) = (copy market.bo, copy market.sailing)
    for number in 1..=50 { _ = offer_truck(bo, sailing, "BO {number}", 17, 200) }
    accept_set(market, market.proposal())
    expect market.review().so_far.total == 10_000.00 and market.review().remaining == 150

    for plate in ["BO 51", "BO 1"] {
      expect offer_truck(bo, sailing, plate, 17, 200) fails e
        and e.message == "You can offer up to 50 trucks on one sailing."
    }

    expect offer_truck(bo, sailing, "--", 17, 200) fails e
      and e.message == "A plate has letters or digits in it."
  })
}

test "an offer that's sent again after a restart is saved once" with scenarios {
  play(() => {
    (ann, sailing) = (joined("ann"), post_sailing(signed_in("admin"), 30))
    same_call = ann.with_header("idempotency-key", "k1")
    id = offer_truck(same_call, sailing, "AB 123", 17, 200)
    kill()
    start([])
    expect offer_truck(same_call, sailing, "AB 123", 17, 200) == id
    expect ann.send(Server.offers.on_sailing(sailing)).size == 1
  })
}

// ## Through the page

test "a dispatcher reads the trip, and manages their offers" with scenarios, test_tabs {
  play(() => {
    _ = post_sailing(signed_in("admin"), 30)
    tab = joined("ann").open_tab("/")
    tab.click("Hirtshals → Larvik")
    expect tab.texts(css(".facts dd"))
      == ["Mar 1, 2:00 PM", "Mar 1, 6:30 PM", "4h 30m", "30 m", "UTC"]

    offer_by_form(tab, "ab 123", "17", "199.50")
    offer_by_form(tab, "CD 456", "12", "1200")
    expect tab.texts(css(".offers .plate")) == ["AB 123", "CD 456"] and tab.value("Plate") == ""
    expect tab.texts(css(".offers .terms")) == ["17 m for €199.50", "12 m for €1,200"]

    tab.click("Change CD 456")
    tab.type("New price (€)", "120")
    tab.click("Save")
    tab.click("Withdraw AB 123")
    expect tab.texts(css(".offers .terms")) == ["12 m for €120"]
    expect tab.is_visible("AB 123 is no longer on offer.")
  })
}

test "a length or a price that doesn't fit is explained" with scenarios, test_tabs {
  play(() => {
    tab = joined("ann").open_tab("/sailings/{post_sailing(signed_in("admin"), 30)}")
    offer_by_form(tab, "AB 123", "170", "0")
    expect tab.is_visible("Enter whole meters, from 1 to 60.")
    expect tab.is_visible("Enter a price from 0.01 to 100,000.")
    offer_by_form(tab, "AB 123", "16.5", "200")
    expect tab.count(css(".offers li")) == 0 and tab.value("Length (m)") == "16.5"
  })
}

test "a truck is offered once, whatever the network does" with scenarios, test_tabs {
  play(() => {
    tab = joined("ann").open_tab("/sailings/{post_sailing(signed_in("admin"), 30)}")
    tab.set_network(each(:lost_request(1), :lost_reply(1), :repeat(5s)))
    offer_by_form(tab, "AB 123", "17", "200")
    wait(45s)
    expect tab.texts(css(".offers .plate")) == ["AB 123"] and tab.value("Plate") == ""
  })
}

test "a truck that was offered before is suggested, with its latest length"
    with scenarios, test_tabs {
  play(() => {
    (ann, officer) = (joined("ann"), signed_in("admin"))
    [first, second, third] = List.filled_by(3, _ => post_sailing(officer, 30)) else never
    _ = offer_truck(ann, second, "AB 123", 17, 200)
    _ = offer_truck(ann, first, "AB 123", 19, 200)
    _ = offer_truck(ann, first, "CD 456", 12, 200)
    _ = offer_truck(ann, third, "AB 777", 12, 200)
    _ = offer_truck(joined("bo"), first, "AB 999", 12, 200)

    tab = ann.open_tab("/sailings/{third}")
    tab.type("Plate", "ab")
    expect tab.texts(css("[role=option]")) == ["AB 123 · 19 m"]
    tab.click("AB 123 · 19 m")
    tab.type("Price (€)", "180")
    tab.click("Offer to wait")
    expect tab.texts(css(".offers .terms")) == ["12 m for €200", "19 m for €180"]

    offer_by_form(tab, "ab-123", "19", "170")
    expect tab.is_visible("You've already offered this truck. Change that offer instead.")
  })
}

test "a length isn't suggested from an offer while that's set aside" with scenarios, test_tabs {
  play(() => {
    first = empty_market()
    (second, third) = (post_at(first, "18:30", "22:00"), post_at(first, "22:00", "23:30"))
    _ = offer_truck(first.bo, first.sailing, "BO 1", 17, 200)
    _ = offer_truck(second.bo, second.sailing, "BO 1", 19, 200)
    set_aside(second, "BO 1")
    tab = third.open_for(third.bo)
    tab.type("Plate", "bo")
    expect tab.texts(css("[role=option]")) == ["BO 1 · 17 m"]

    put_back(second, "BO 1")
    wait(5s)
    expect tab.texts(css("[role=option]")) == ["BO 1 · 19 m"]
  })
}
