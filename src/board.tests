import test_tabs { css }
import server/scenarios
import ./helpers { Market, accept_set, offer_truck, post_sailing, set_aside, usual_market }
import ./main { play }

test "the board tells each person how every sailing stands" with scenarios, test_tabs {
  play(() => {
    decided = usual_market()
    accept_set(decided, decided.proposal())
    (officer, ann, bo) = (copy decided.officer, copy decided.ann, copy decided.bo)

    covered = post_sailing(officer, 20)
    _ = offer_truck(ann, covered, "ANN 1", 25, 275)
    _ = offer_truck(ann, covered, "ANN 2", 17, 200)

    short = Market { ..decided, sailing: post_sailing(officer, 50) }
    _ = offer_truck(bo, short.sailing, "BO 1", 15, 210)
    _ = offer_truck(bo, short.sailing, "BO 2", 12, 330)
    set_aside(short, "BO 2")

    office = officer.open_tab("/")
    expect office.texts(css(".need strong")) == ["20 m", "50 m", "30 m"]
    expect office.texts(css(".line .badge")) == ["Ready to accept", "35 m short", "Decided"]
    expect office.texts(css(".line small"))
      == ["€275, from 2 offers", "1 offer", "2 trucks wait for €410"]

    anns = ann.open_tab("/")
    expect anns.texts(css(".line .badge")) == ["Open", "Open", "1 truck waits"]
    expect anns.texts(css(".line small")) == ["2 trucks on offer", "Name your price", "ANN 2"]
    expect bo.open_tab("/").texts(css(".line small"))
      == ["Name your price", "1 truck on offer, 1 set aside", "BO 1"]
    expect ann.send(Server.board.for_officer()) fails e and e.kind is :forbidden
  })
}
