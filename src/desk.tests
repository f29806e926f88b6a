import test_tabs { BrowserTab, css }
import server/scenarios { wait }
import ./account { signed_in }
import ./helpers {
  Market, accept_set, change_offer, column, empty_market, figures, offer_truck, post_sailing,
  set_aside, terms_of, usual_market, withdraw_offer,
}
import ./main { play }
import ./people { invited }

test "only an officer can review a sailing's offers" with scenarios {
  play(() => {
    market = usual_market()
    expect market.proposed_plates() == ["ANN 2", "BO 1"]
    expect market.ann.send(Server.desk.review(market.sailing)) fails e and e.kind is :forbidden
  })
}

test "another sailing's offers don't count" with scenarios {
  play(() => {
    market = usual_market()
    _ = offer_truck(market.bo, post_sailing(market.officer, 30), "BO 9", 30, 1)
    expect market.proposed_plates() == ["ANN 2", "BO 1"]
  })
}

test "matching a price doesn't take its place, and a change goes to the back" with scenarios {
  play(() => {
    market = usual_market()
    _ = offer_truck(market.bo, market.sailing, "BO 3", 17, 200)
    change_offer(market.bo, market.sailing, "BO 1", terms_of(15, 200))
    expect market.proposed_plates() == ["ANN 2", "BO 3"]

    change_offer(market.ann, market.sailing, "ANN 2", terms_of(17, 200))
    expect market.proposed_plates() == ["ANN 2", "BO 3"]
    change_offer(market.ann, market.sailing, "ANN 2", terms_of(18, 200))
    expect market.proposed_plates() == ["BO 1", "BO 3"]
  })
}

// ## Through the page

// A piece of the drawing is as wide as this many meters.
fn drawn_meters(tab: BrowserTab, selector: Str) -> Text {
  style = tab.attribute(css(selector), "style") else ""
  Text(style.replace("flex-grow:", "").replace(";", "").trim())
}

test "the officer sees the cheapest set, drawn to scale, and every offer"
    with scenarios, test_tabs {
  play(() => {
    market = usual_market()
    tab = market.open_for(market.officer)
    expect figures(tab) == ["€410", "2", "32 m", "2 m"]
    expect tab.texts(css(".truck b")) == ["ANN 2", "BO 1"]
    expect tab.texts(css("figcaption span")) == ["30 m needed", "2 m excess"]
    pieces = [".truck:first-child", ".truck:last-child", ".needed", ".excess"]
    expect pieces.map(piece => drawn_meters(tab, piece)) == ["17", "15", "30", "2"]

    expect column(tab, 1) == ["ANN 2", "BO 1", "ANN 1", "BO 2"]
    expect column(tab, 2) == ["Proposed", "Proposed", "", ""]
    expect column(tab, 3) == ["ann", "bo", "ann", "bo"].map(name => "{name} {name}@example.com")
    expect column(tab, 4) == ["17 m", "15 m", "25 m", "12 m"]
    expect column(tab, 5) == ["€200", "€210", "€250", "€330"]
    expect column(tab, 6) == ["€11.76", "€14.00", "€10.00", "€27.50"]
  })
}

test "the list opens by status and then price per meter, with no numbers in its headings"
    with scenarios, test_tabs {
  play(() => {
    market = empty_market(30)
    _ = offer_truck(market.ann, market.sailing, "WAITS", 10, 900)
    accept_set(market, market.proposal())
    prices = [("A", 500), ("B", 110), ("C", 300), ("D", 95), ("E", 300), ("F", 80), ("G", 70)]
    for (plate, euros) in prices { _ = offer_truck(market.bo, market.sailing, plate, 10, euros) }
    for plate in ["F", "G"] { set_aside(market, plate) }

    tab = market.open_for(market.officer)
    opening = "D B WAITS C E A G F"
    expect column(tab, 1).join(" ") == opening
    expect tab.texts(css("thead th")).join(", ")
      == "Truck, Status, Dispatcher, Length, Price, Per meter, Offered, Actions"

    // Under a heading that the officer picks, a tie goes by which was offered first.
    for order in ["WAITS A B C D E F G", "WAITS A B C D E F G", opening] {
      tab.click(css("th button", text: "Length"))
      expect column(tab, 1).join(" ") == order
    }
  })
}

test "the officer's screen follows the offers, down to none" with scenarios, test_tabs {
  play(() => {
    market = usual_market()
    tab = market.open_for(market.officer)
    change_offer(market.ann, market.sailing, "ANN 1", terms_of(30, 400))
    wait(5s)
    expect figures(tab) == ["€400", "1", "30 m", "0 m"] and tab.is_visible("An exact fit")

    for plate in ["ANN 1", "ANN 2"] { withdraw_offer(market.ann, market.sailing, plate) }
    wait(5s)
    expect tab.is_visible("The offers fall short by 3 m") and drawn_meters(tab, ".gap") == "3"
    expect tab.is_visible("27 m of the 30 m are on offer.")

    for plate in ["BO 1", "BO 2"] { withdraw_offer(market.bo, market.sailing, plate) }
    wait(5s)
    expect tab.is_visible("The offers fall short by 30 m") and tab.is_visible("0 offers")
  })
}

test "an officer can tell two dispatchers of one name apart" with scenarios, test_tabs {
  play(() => {
    (ann, stranger) = (invited("ann", called: "Ann").0, invited("stranger", called: "Ann").0)
    officer = signed_in("admin")
    market = Market { officer, ann, bo: stranger, sailing: post_sailing(officer, 17) }
    _ = offer_truck(ann, market.sailing, "AN 1", 17, 200)
    _ = offer_truck(stranger, market.sailing, "AN 2", 17, 300)
    tab = market.open_for(officer)
    both: List<Text> = ["Ann ann@example.com", "Ann stranger@example.com"]
    expect column(tab, 1) == ["AN 1", "AN 2"] and column(tab, 3) == both
    tab.type("Search offers", "stranger")
    wait(1s)
    expect column(tab, 1) == ["AN 2"]

    accept_set(market, market.proposal())
    tab.type("Search offers", "")
    wait(5s)
    expect column(tab, 2) == ["Waits", "Not taken"] and column(tab, 3) == both
    tab.set_printing(true)
    expect tab.screen().contains("AN 1, 17 m, Ann") and not tab.screen().contains("@")
  })
}

type Account = Int where 0 <= it <= 2
type Owners = List<Account> where 2 <= it.size <= 6

test "each offer is listed with its own account's address" (
  owners: Owners,
  is_called_ann: [Bool; 3],
) with scenarios, test_tabs {
  set_time_limit(5m)
  play(() => {
    officer = signed_in("admin")
    sailing = post_sailing(officer, 17)
    names = is_called_ann.map(is_ann => Text(if is_ann { "Ann" } else { "Bo" }))
    accounts = List.filled_by(3, i => invited("firm{i}", called: names[i]))
    for i, owner in owners {
      _ = offer_truck(accounts[owner].0, sailing, "T{i}", 17, 100 + i)
    }

    expect column(officer.open_tab("/sailings/{sailing}"), 3)
      == owners.map(owner => "{names[owner]} firm{owner}@example.com")
  })
}
