// An officer sees every price, and still knows them after being made a dispatcher.
import test_tabs
import server/scenarios { kill, start }
import ./account { signed_in }
import ./desk
import ./helpers { empty_market, offer_by_form, offer_truck, post_at, post_sailing, withdraw_offer }
import ./main { play }
import ./people { invited }
import ./roles { Role }

const was_officer = "You were an officer while this sailing was open, and could see its prices. You can offer on later postings."

test "a former officer can't undercut the prices that they saw" with scenarios, test_tabs {
  play(() => {
    ((cy, cy_id), first) = (invited("cy", each(:officer, :admin)), empty_market())
    _ = offer_truck(first.ann, first.sailing, "AN 1", 17, 200)
    first.officer.send(Server.people.set_role(cy_id, :dispatcher))
    cys = first.open_for(cy)
    offer_by_form(cys, "CY 1", "17", "199.99")
    expect first.proposed_plates() == ["AN 1"] and cys.is_visible(was_officer)

    kill()
    start([])
    expect offer_truck(cy, first.sailing, "CY 1", 17, 199) fails e and e.message == was_officer
    _ = offer_truck(cy, post_at(first, "18:30", "22:00").sailing, "CY 1", 17, 199)
  })
}

type Step = post | give_role(Role) | give_role_while_disabled(Role) | restart
type Steps = List<Step> where 8 <= it.size <= 12

// This doesn't go by roles. It asks the server for the prices after each step, and remembers.
test "a dispatcher can offer just where they never could see the prices" (steps: Steps)
    with scenarios {
  set_time_limit(5m)
  play(() => {
    (admin, (first_session, cy_id)) = (signed_in("admin"), invited("cy"))
    var cy = first_session, sailings = List<Text>(), seen = Set<Text>()
    sailings.push(post_sailing(admin, 17))
    for step in steps {
      match step {
        :post => sailings.push(post_sailing(admin, 17))
        :give_role(role) => admin.send(Server.people.set_role(cy_id, role))
        :give_role_while_disabled(role) => {
          admin.send(Server.people.set_disabled(cy_id, true))
          admin.send(Server.people.set_role(cy_id, role))
          admin.send(Server.people.set_disabled(cy_id, false))
          cy = signed_in("cy")
        }
        :restart => {
          kill()
          start([])
        }
      }

      for sailing in sailings {
        if cy.post_call(Server.desk.review(sailing)).status() == 200 { seen.add(sailing) }
        if seen.has(sailing) {
          expect offer_truck(cy, sailing, "CY 1", 17, 199) fails e and e.kind is :forbidden
        } else {
          _ = offer_truck(cy, sailing, "CY 1", 17, 199)
          withdraw_offer(cy, sailing, "CY 1")
        }
      }
    }
  })
}
