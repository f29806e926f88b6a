// The server learns who is calling when a request begins, and the caller chooses when it ends.
import tasks
import server/scenarios { Call, Reply, wait }
import ./account { signed_in }
import ./board
import ./desk
import ./history
import ./main { play }
import ./offers { offer_truck }
import ./overlaps { first_posting }
import ./people { invited }

// Sends a request that takes two seconds, and does something else halfway through.
fn held_open(request: Call, meanwhile: fn()) -> Reply {
  replies = tasks.map_index(2, i => {
    if i == 0 { return some(request.send()) }
    wait(1s)
    meanwhile()
    none
  })

  copy replies[0] else never
}

test "an officer who is disabled during a request isn't shown what's offered afterward"
    with scenarios {
  play(() => {
    ((cy, cy_id), first) = (invited("cy", :officer), first_posting())
    slow = cy.with_slow_body(2s)
    request = each(
      slow.new_call(Server.board.for_officer()),
      slow.new_call(Server.desk.review(first.sailing)),
      slow.new_call(Server.history.closed_sailings()),
      slow.new_call(Server.people.list()),
    )
    reply = held_open(request, () => {
      first.officer.send(Server.people.set_disabled(cy_id, true))
      _ = offer_truck(first.ann, first.sailing, "AN 1", 17, 4_321)
    })

    expect reply.status() == 401 and not reply.contains("4321")
    first.officer.send(Server.people.set_disabled(cy_id, false))
    expect signed_in("cy").send(Server.desk.review(first.sailing)).offers[0].bid.price == 4_321.00
  })
}
