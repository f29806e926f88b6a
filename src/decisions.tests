import tasks
import server/scenarios { kill, start, wait }
import ./desk { Market, usual_market }
import ./main { play }
import ./offers { change_offer, offer_truck, own_offer, terms_of, withdraw_offer }
import ./people { invited }
import ./plan { proposal_of }
import ./sailing { Status }
import ./sailings

pub fn accept_set(market: Market, proposal: Proposal) {
  market.officer.send(Server.decisions.accept(market.sailing, Seen.of(proposal)))
}

pub fn status_of(market: Market) -> Status {
  market.ann.send(Server.sailings.one(market.sailing)).status
}

test "an accepted set is final, and lasts through a restart" with scenarios {
  play(() => {
    market = usual_market()
    proposal = market.proposal()
    accept_set(market, proposal)
    kill()
    start([])

    (ann, sailing, message) = (copy market.ann, copy market.sailing, "already been accepted")
    expect status_of(market) is :accepted and market.proposed_plates() == ["ANN 2", "BO 1"]
    expect ann.send(Server.offers.on_sailing(sailing)).map(it => it.fate) == [:not_taken, :waits]
    expect accept_set(market, proposal) fails e and e.message.contains(message)
    expect withdraw_offer(ann, sailing, "ANN 2") fails e and e.message.contains(message)
    expect change_offer(ann, sailing, "ANN 2", terms_of(17, 900)) fails e
      and e.message.contains(message)
    expect offer_truck(ann, sailing, "ANN 3", 30, 1) fails e and e.message.contains(message)
  })
}

test "a set with a withdrawn offer is refused, even if the truck is offered again" with scenarios {
  play(() => {
    market = usual_market()
    seen = market.proposal()
    withdraw_offer(market.bo, market.sailing, "BO 1")
    expect accept_set(market, seen) fails e and e.message.contains("no longer on offer")
    _ = offer_truck(market.bo, market.sailing, "BO 1", 15, 210)
    expect accept_set(market, seen) fails e and e.message.contains("no longer on offer")
    expect status_of(market) is :open
  })
}

test "a set with a changed offer is refused, even if it's changed back" with scenarios {
  play(() => {
    market = usual_market()
    seen = market.proposal()
    change_offer(
      market.bo,
      market.sailing,
      "BO 1",
      each(terms_of(15, 211), terms_of(15, 1), terms_of(16, 210)),
    )
    expect accept_set(market, seen) fails e and e.message.contains("has been changed")
    change_offer(market.bo, market.sailing, "BO 1", terms_of(15, 210))
    expect accept_set(market, seen) fails e and e.message.contains("has been changed")
  })
}

test "a cheaper offer stops an acceptance, and a change outside the set doesn't" with scenarios {
  play(() => {
    market = usual_market()
    seen = market.proposal()
    _ = offer_truck(market.bo, market.sailing, "BO 3", 13, 209)
    expect accept_set(market, seen) fails e and e.message.contains("has replaced that set")

    change_offer(market.bo, market.sailing, "BO 3", terms_of(13, 500))
    withdraw_offer(market.ann, market.sailing, "ANN 1")
    accept_set(market, seen)
  })
}

test "a made-up set is refused, and so is a dispatcher or a late officer" with scenarios {
  play(() => {
    market = usual_market()
    seen = market.proposal()
    first = copy seen.held[0]
    for held in [List.filled(0, first), List.filled(1, first), List.filled(2, first)] {
      expect accept_set(market, proposal_of(held, 30)) fails e and e.kind is :invalid
    }

    expect market.ann.send(Server.decisions.accept(market.sailing, Seen.of(seen))) fails e
      and e.kind is :forbidden
    wait(5h)
    expect accept_set(market, seen) fails e and e.message.contains("departed")
  })
}

test "of two acceptances and a withdrawal at once, exactly one succeeds" with scenarios {
  play(() => {
    (market, (other, _)) = (usual_market(), invited("olga", :officer))
    accepting = Server.decisions.accept(market.sailing, Seen.of(market.proposal()))
    withdrawing = Server.offers.withdraw(Seen.of(own_offer(market.bo, market.sailing, "BO 1")))
    racers = [
      market.officer.new_call(accepting),
      other.new_call(accepting),
      market.bo.new_call(withdrawing),
    ]
    first = each(0..3)
    simulate(only: [], () => {
      replies = tasks.map_index(3, i => racers[(first + i) % 3].send())
      expect replies.count(reply => reply.status() == 200) == 1
      bos = market.bo.send(Server.offers.on_sailing(market.sailing)).map(it => it.fate)
      expect bos == if status_of(market) is :accepted { [:waits, :not_taken] } else { [:standing] }
    })
  })
}

test "an acceptance is saved once, even if the server crashes or its disk fails" with scenarios {
  play(() => {
    market = usual_market()
    accepting = Server.decisions.accept(market.sailing, Seen.of(market.proposal()))
    same_call = market.officer.with_header("idempotency-key", "k1")
    _ = simulate(() => same_call.post_call(accepting))
    same_call.send(accepting)
    expect status_of(market) is :accepted and market.proposed_plates() == ["ANN 2", "BO 1"]
  })
}
