import server/scenarios { TestClient }
import ./account { joined, signed_in }
import ./main { play }
import ./offers { change_offer, offer_truck, terms_of }
import ./plan { Proposal }
import ./sailings { post_sailing }

pub data Market { officer: TestClient, ann: TestClient, bo: TestClient, sailing: Text }

// Thirty meters are needed. The cheapest set is ANN 2 and BO 1, which frees 32 m for €410, although
// ANN 1 asks the least per meter.
pub fn usual_market() -> Market {
  (officer, ann, bo) = (signed_in("admin"), joined("ann"), joined("bo"))
  sailing = post_sailing(officer, 30)
  _ = offer_truck(ann, sailing, "ANN 1", 25, 250)
  _ = offer_truck(ann, sailing, "ANN 2", 17, 200)
  _ = offer_truck(bo, sailing, "BO 1", 15, 210)
  _ = offer_truck(bo, sailing, "BO 2", 12, 330)
  Market { officer, ann, bo, sailing }
}

pub fn Market.review(self) -> Review { @officer.send(Server.desk.review(@sailing)) }

pub fn Market.proposal(self) -> Proposal {
  :covered(proposal) = @review().plan else panic("the offers fall short")
  copy proposal
}

pub fn Market.proposed_plates(self) -> List<Text> {
  held = @proposal().held
  @review().offers.filter(offer => held.any(bid => bid.id == offer.id)).map(offer => offer.plate)
}

test "only an officer can review a sailing's offers" with scenarios {
  play(() => {
    market = usual_market()
    expect market.proposed_plates() == ["ANN 2", "BO 1"]
    expect market.ann.send(Server.desk.review(market.sailing)) fails e and e.kind is :forbidden
  })
}

test "another sailing's offers don't count" with scenarios {
  play(() => {
    market = usual_market()
    _ = offer_truck(market.bo, post_sailing(market.officer, 30), "BO 9", 30, 1)
    expect market.proposed_plates() == ["ANN 2", "BO 1"]
  })
}

test "matching a price doesn't take its place, and a change goes to the back" with scenarios {
  play(() => {
    market = usual_market()
    _ = offer_truck(market.bo, market.sailing, "BO 3", 17, 200)
    change_offer(market.bo, market.sailing, "BO 1", terms_of(15, 200))
    expect market.proposed_plates() == ["ANN 2", "BO 3"]

    change_offer(market.ann, market.sailing, "ANN 2", terms_of(17, 200))
    expect market.proposed_plates() == ["ANN 2", "BO 3"]
    change_offer(market.ann, market.sailing, "ANN 2", terms_of(18, 200))
    expect market.proposed_plates() == ["BO 1", "BO 3"]
  })
}
