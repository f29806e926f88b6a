// An officer sees every price, and still knows them after being made a dispatcher.
import test_tabs
import server/scenarios { kill, start }
import ./main { play }
import ./offers { offer_by_form, offer_truck }
import ./overlaps { first_posting, post_at }
import ./people { invited }

const was_officer = "You were an officer while this sailing was open, and could see its prices. You can offer on later postings."

test "a former officer can't undercut the prices that they saw" with scenarios, test_tabs {
  play(() => {
    ((cy, cy_id), first) = (invited("cy", each(:officer, :admin)), first_posting())
    _ = offer_truck(first.ann, first.sailing, "AN 1", 17, 200)
    first.officer.send(Server.people.set_role(cy_id, :dispatcher))
    cys = first.open_for(cy)
    offer_by_form(cys, "CY 1", "17", "199.99")
    expect first.proposed_plates() == ["AN 1"] and cys.is_visible(was_officer)

    kill()
    start([])
    expect offer_truck(cy, first.sailing, "CY 1", 17, 199) fails e and e.message == was_officer
    _ = offer_truck(cy, post_at(first, "18:30", "22:00").sailing, "CY 1", 17, 199)
  })
}
