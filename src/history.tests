import test_tabs { css }
import server/scenarios { wait }
import ./account { joined, signed_in }
import ./helpers {
  Market, accept_set, at, column, figures, offer_truck, usual_market, usual_posting,
}
import ./main { play }
import ./posting { Posting }

// Adds a sailing to a port of its own that needs 10 m, with an offer of one of Ann's trucks.
fn another_sailing(market: Market, departs: Str, euros: Int) -> Market {
  posting = Posting { ..usual_posting(10), destination: "Port {euros}", time: at(departs) }
  another = market.post(posting)
  _ = offer_truck(another.ann, another.sailing, "ANN 9", 12, euros)
  another
}

test "the totals count just what was accepted" with scenarios, test_tabs {
  play(() => {
    market = usual_market()
    second = another_sailing(market, "15:00", 95)
    for decided in [copy market, second] { accept_set(decided, decided.proposal()) }
    _ = another_sailing(market, "10:00", 1_000)  // This one lapses.
    _ = another_sailing(market, "16:00", 2_000)  // This one is still open.
    wait(2h)

    office = market.officer.open_tab("/")
    office.click("History")
    expect figures(office) == ["€505", "3", "44 m"]
    expect column(office, 2) == ["Decided", "Decided", "Departed"]
    expect column(office, 3)
      == ["3:00 PM", "2:00 PM", "10:00 AM"].map(time => "Mar 1, 2027, {time}")
    expect column(office, 4) == ["10 m", "30 m", "10 m"]
      and column(office, 5) == ["12 m", "32 m", "0 m"]
    expect column(office, 6) == ["1", "2", "0"] and column(office, 7) == ["€95", "€410", "€0"]

    depot = market.ann.open_tab("/")
    depot.click("My offers")
    expect figures(depot) == ["€295", "2", "1"]
    expect column(depot, 1) == ["ANN 9", "ANN 9", "ANN 1", "ANN 2", "ANN 9"]
    expect column(depot, 2) == ["On offer", "Waits", "Not taken", "Waits", "Not taken"]
    expect column(depot, 5) == ["12 m", "12 m", "25 m", "17 m", "12 m"]
    expect column(depot, 6) == ["€2,000", "€95", "€250", "€200", "€1,000"]
  })
}

test "both screens start empty, and a dispatcher can't open the officers'"
    with scenarios, test_tabs {
  play(() => {
    expect figures(signed_in("admin").open_tab("/history")) == ["€0", "0", "0 m"]
    ann = joined("ann")
    depot = ann.open_tab("/my-offers")
    expect figures(depot) == ["€0", "0", "0"] and not depot.is_visible("History")
    expect depot.has_text(css("main"), "Pick a sailing on the board to offer a truck.")
    expect ann.send(Server.history.closed_sailings()) fails e and e.kind is :forbidden
  })
}
