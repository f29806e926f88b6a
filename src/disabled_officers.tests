// The server learns who is calling when a request begins, and the caller chooses when it ends.
import calls { Edit, Seen }
import tasks
import server/scenarios { Call, Reply, TestClient, served_routes, wait }
import ./account { signed_in }
import ./board
import ./decisions
import ./desk
import ./helpers { Market, bid_of, empty_market, offer_truck, usual_market, usual_posting }
import ./history
import ./main { play }
import ./people { id_of, invited }
import ./sailing { Limit }
import ./sailings
import ./vetting

// Sends a request that takes two seconds, and does something else halfway through.
fn held_open(request: Call, meanwhile: fn()) -> Reply {
  replies = tasks.map_index(2, i => {
    if i == 0 { return some(request.send()) }
    wait(1s)
    meanwhile()
    none
  })

  copy replies[0] else never
}

test "an officer who is disabled during a request isn't shown what's offered afterward"
    with scenarios {
  play(() => {
    ((cy, cy_id), first) = (invited("cy", :officer), empty_market())
    slow = cy.with_slow_body(2s)
    request = each(
      slow.new_call(Server.board.for_officer()),
      slow.new_call(Server.desk.review(first.sailing)),
      slow.new_call(Server.history.closed_sailings()),
      slow.new_call(Server.people.list()),
    )
    reply = held_open(request, () => {
      first.officer.send(Server.people.set_disabled(cy_id, true))
      _ = offer_truck(first.ann, first.sailing, "AN 1", 17, 4_321)
    })

    expect reply.status() == 401 and not reply.contains("4321")
    first.officer.send(Server.people.set_disabled(cy_id, false))
    expect signed_in("cy").send(Server.desk.review(first.sailing)).offers[0].bid.price == 4_321.00
  })
}

fn officers_requests(caller: TestClient, market: Market) -> List<Call> {
  (sailing, bid) = (copy market.sailing, Seen.of(bid_of(market, "BO 1")))
  (notice, bo_id) = (market.officer.send(Server.sailings.one(sailing)), id_of(market.officer, "bo"))
  [
    caller.new_call(Server.board.for_officer()),
    caller.new_call(Server.decisions.accept(sailing, Seen.of(market.proposal()))),
    caller.new_call(Server.decisions.change_need(sailing, Edit.of(30, 40))),
    caller.new_call(Server.decisions.change_limit(sailing, Edit<Limit?>.of(none, 1.00))),
    caller.new_call(Server.decisions.call_off(Seen.of(notice))),
    caller.new_call(Server.desk.review(sailing)),
    caller.new_call(Server.history.closed_sailings()),
    caller.new_call(Server.people.list()),
    caller.new_call(Server.people.invite("Di", "di@example.com", :dispatcher)),
    caller.new_call(Server.people.withdraw(bo_id)),
    caller.new_call(Server.people.set_role(bo_id, :officer)),
    caller.new_call(Server.people.set_disabled(bo_id, true)),
    caller.new_call(Server.sailings.post("UTC", usual_posting(17))),
    caller.new_call(Server.vetting.set_aside(bid, "Not booked")),
    caller.new_call(Server.vetting.put_back(bid)),
  ]
}

test "no export for officers answers someone who has stopped being one since the request began"
    with scenarios {
  set_time_limit(2m)
  play(() => {
    (market, (cy, cy_id)) = (usual_market(), invited("cy", each(:officer, :admin)))
    requests = officers_requests(cy.with_slow_body(2s), market)

    // If this fails, add the new export to the list above.
    exports =
      served_routes().map(route => copy route.1).filter(path => path.starts_with("/_calls/"))
    for_officers = exports.filter(
      path => copy path != "/_calls/sign_out" and market.bo.post(path, "\{\}").status() == 403
    )
    expect requests.map(request => copy request.path) == for_officers

    (leaving, status) = each(
      (Server.people.set_disabled(cy_id, true), 401),
      (Server.people.set_role(cy_id, :dispatcher), 403),
    )

    reply = held_open(requests[each(0..requests.size)], () => market.officer.send(leaving))
    expect reply.status() == status
  })
}
