import tasks
import test_tabs { css, open_blank_tab }
import server/scenarios { anonymous, wait }
import ./account { joined, sign_in_by_form, signed_in }
import ./helpers {
  accept_set, at, fill_in_posting, offer_truck, post_sailing, usual_market, usual_posting,
}
import ./main { play }
import ./people { invited }

test "a posted sailing is shown to everyone in the port's own time" with scenarios, test_tabs {
  play(() => {
    (office, depot) = (open_blank_tab(), joined("ann").open_tab("/"))
    expect depot.is_visible("No sailing is taking offers")
      and not depot.is_visible("Post a sailing")
    depot.visit("/post")
    expect depot.is_visible("Only a loading officer can post a sailing.")
    depot.click("Board")
    office.set_time_zone("Europe/Oslo")
    office.visit("/")
    sign_in_by_form(office, "admin", "a-password")
    fill_in_posting(office, "14:00", "18:30")
    office.click("Post to the board")

    wait(5s)
    expect depot.texts(css(".sailing h3")) == ["Hirtshals → Larvik"]
    expect depot.texts(css(".sailing .departs strong")) == ["2:00 PM"]
    expect depot.texts(css(".route small")) == ["Next boat Mar 1, 6:30 PM · 4h 30m wait"]
    expect depot.texts(css(".need strong")) == ["40 m"]
    expect "{first_departure()}" == "2027-03-01T13:00:00.000Z"
  })
}

fn first_departure() -> Moment {
  signed_in("admin").send(Server.sailings.board())[0].trip.departs
}

test "times that make no sense are explained, and what was typed stays" with scenarios, test_tabs {
  play(() => {
    office = signed_in("admin").open_tab("/")
    fill_in_posting(office, "08:00", "18:30")
    office.click("Post to the board")
    expect office.is_visible("That time has already passed.")
    office.type("Departure time", "18:30")
    office.click("Post to the board")
    expect office.is_visible("The next boat has to leave after this one.")
    expect office.value("From") == "Hirtshals"
  })
}

test "the board is in order of departure, and keeps a sailing until its next boat" with scenarios {
  play(() => {
    officer = signed_in("admin")
    later = post_sailing(officer, 30)
    early = Posting { ..usual_posting(20), time: at("11:00"), next_time: at("23:00") }
    earlier = officer.send(Server.sailings.post("UTC", early))
    expect officer.send(Server.sailings.board()).map(it => it.id) == [copy earlier, later]
    wait(10h)
    expect officer.send(Server.sailings.board()).map(it => it.id) == [earlier]
  })
}

test "a dispatcher can't post a sailing, and a visitor can't see one" with scenarios {
  play(() => {
    expect post_sailing(joined("ann"), 30) fails e and e.kind is :forbidden
    expect anonymous().send(Server.sailings.board()) fails e and e.kind is :signed_out
  })
}

test "a boat that's posted again can't pay for the same room twice" with scenarios {
  play(() => {
    market = usual_market()
    again = Server.sailings.post("UTC", Posting { ..usual_posting(12), origin: "hirtshals" })
    expect market.officer.send(again) fails e and e.message.contains("already on the board")

    accept_set(market, market.proposal())
    second_round = market.officer.send(again)
    expect offer_truck(market.bo, second_round, "BO-1", 15, 210) fails e
      and e.message.contains("already waiting")
    _ = offer_truck(market.bo, second_round, "BO 2", 12, 330)
    _ = offer_truck(market.bo, post_sailing(market.officer, 12), "BO 1", 15, 210)
  })
}

test "a boat isn't on the board twice because of a stray space" with scenarios {
  play(() => {
    (officer, posting) = (signed_in("admin"), Posting { ..usual_posting(30), origin: "St Malo" })
    _ = officer.send(Server.sailings.post("UTC", posting))
    again = Server.sailings.post("UTC", Posting { ..posting, origin: "St  Malo" })
    expect officer.send(again) fails e and e.message.contains("already on the board")
  })
}

test "of two officers who post the same boat at once, just one succeeds" with scenarios {
  play(() => {
    officers = [signed_in("admin"), invited("olga", :officer).0]
    racers = officers.map(it => it.new_call(Server.sailings.post("UTC", usual_posting(30))))
    simulate(only: [], () => {
      replies = tasks.map_index(2, i => racers[i].send())
      expect replies.map(reply => reply.status()).sorted() == [200, 400]
      expect officers[0].send(Server.sailings.board()).size == 1
    })
  })
}
