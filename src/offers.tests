import server/scenarios { TestClient, anonymous, kill, start, wait }
import ../share/money { Money }
import ./account { joined, signed_in }
import ./main { play }
import ./sailings { post_sailing }

pub fn terms_of(meters: Int, euros: Int) -> Terms {
  Terms { meters, price: Money.units(euros * 100) }
}

// Returns the offer's id.
pub fn offer_truck(
  dispatcher: TestClient,
  sailing: Str,
  plate: Plate,
  meters: Int,
  euros: Int,
) -> Text {
  dispatcher.send(Server.offers.add(sailing, plate, terms_of(meters, euros)))
}

pub fn own_offer(dispatcher: TestClient, sailing: Str, plate: Str) -> OwnOffer {
  offers = dispatcher.send(Server.offers.on_sailing(sailing))
  copy (offers.first_where(it => it.plate == plate) else panic("that truck isn't listed"))
}

pub fn change_offer(dispatcher: TestClient, sailing: Str, plate: Str, terms: Terms) {
  seen = own_offer(dispatcher, sailing, plate)
  _ = dispatcher.send(Server.offers.change(seen.id, Edit.of(seen.terms, terms)))
}

pub fn withdraw_offer(dispatcher: TestClient, sailing: Str, plate: Str) {
  dispatcher.send(Server.offers.withdraw(Seen.of(own_offer(dispatcher, sailing, plate))))
}

test "a dispatcher offers trucks, changes one and withdraws another" with scenarios {
  play(() => {
    (ann, sailing) = (joined("ann"), post_sailing(signed_in("admin"), 30))
    _ = offer_truck(ann, sailing, " ab 123 ", 17, 200)
    _ = offer_truck(ann, sailing, "CD 456", 12, 150)
    change_offer(ann, sailing, "AB 123", terms_of(18, 250))
    withdraw_offer(ann, sailing, "CD 456")
    expect ann.send(Server.offers.on_sailing(sailing)).map(it => it.terms) == [terms_of(18, 250)]
  })
}

test "a truck is on offer once on a sailing, however its plate is written" with scenarios {
  play(() => {
    (ann, bo, officer) = (joined("ann"), joined("bo"), signed_in("admin"))
    (sailing, other) = (post_sailing(officer, 30), post_sailing(officer, 30))
    _ = offer_truck(ann, sailing, "AB 123", 17, 200)
    expect offer_truck(ann, sailing, "ab-123", 17, 90) fails e
      and e.message.contains("You've already")
    expect offer_truck(bo, sailing, "AB123", 17, 90) fails e and e.message.contains("Someone else")
    expect offer_truck(bo, sailing, "--", 17, 90) fails e
      and e.message.contains("letters or digits")
    _ = offer_truck(ann, other, "AB 123", 17, 200)
    withdraw_offer(ann, sailing, "AB 123")
    _ = offer_truck(bo, sailing, "AB 123", 17, 90)
  })
}

test "nobody can see, change or withdraw a rival's offer" with scenarios {
  play(() => {
    (ann, bo, officer) = (joined("ann"), joined("bo"), signed_in("admin"))
    sailing = post_sailing(officer, 30)
    _ = offer_truck(ann, sailing, "AB 123", 17, 200)
    seen = own_offer(ann, sailing, "AB 123")
    changing = Server.offers.change(seen.id, Edit.of(seen.terms, terms_of(17, 1)))

    expect bo.send(Server.offers.on_sailing(sailing)).is_empty()
    expect bo.send(changing) fails e and e.kind is :not_found
    expect bo.send(Server.offers.withdraw(Seen.of(seen))) fails e and e.kind is :not_found
    expect officer.send(changing) fails e and e.kind is :forbidden
    expect officer.send(Server.offers.withdraw(Seen.of(seen))) fails e and e.kind is :not_found
    expect offer_truck(officer, sailing, "CD 456", 17, 199) fails e and e.kind is :forbidden
    expect offer_truck(anonymous(), sailing, "CD 456", 17, 199) fails e and e.kind is :signed_out
  })
}

test "offers close when the sailing departs" with scenarios {
  play(() => {
    (ann, sailing) = (joined("ann"), post_sailing(signed_in("admin"), 30))
    _ = offer_truck(ann, sailing, "AB 123", 17, 200)
    wait(5h)
    expect offer_truck(ann, sailing, "CD 456", 17, 200) fails e and e.message.contains("departed")
    expect change_offer(ann, sailing, "AB 123", terms_of(17, 1)) fails e
      and e.message.contains("departed")
    expect withdraw_offer(ann, sailing, "AB 123") fails e and e.message.contains("departed")
  })
}

test "a dispatcher can offer fifty trucks on a sailing, and no more" with scenarios {
  play(() => {
    (ann, sailing) = (joined("ann"), post_sailing(signed_in("admin"), 30))
    for number in 1..=50 { _ = offer_truck(ann, sailing, "T{number}", 17, 200) }
    expect offer_truck(ann, sailing, "T51", 17, 200) fails e and e.message.contains("up to 50")
    _ = offer_truck(joined("bo"), sailing, "T51", 17, 200)
  })
}

test "an offer that's sent again after a restart is saved once" with scenarios {
  play(() => {
    (ann, sailing) = (joined("ann"), post_sailing(signed_in("admin"), 30))
    same_call = ann.with_header("idempotency-key", "k1")
    id = offer_truck(same_call, sailing, "AB 123", 17, 200)
    kill()
    start([])
    expect offer_truck(same_call, sailing, "AB 123", 17, 200) == id
    expect ann.send(Server.offers.on_sailing(sailing)).size == 1
  })
}
