import calls { Edit }
import server/access_test { Customer }
import server/request_search
import server/scenarios { anonymous }
import server/two_worlds
import ./account { joined, signed_in }
import ./board
import ./decisions
import ./desk
import ./helpers {
  Market, accept_set, change_offer, offer_truck, post_sailing, put_back, set_aside, terms_of,
  usual_market, usual_posting, withdraw_offer,
}
import ./main { play }
import ./offers
import ./people { invited }
import ./posting { Posting }
import ./sailing { Limit }
import ./sailings
import ./waiting

// This fails if a user can see or change what's another's, or use what's only for staff. It finds
// each export by itself, and what the app is meant to share is listed here.
test "each route keeps users apart" with scenarios {
  set_time_limit(5m)
  access_test.run(play, set_up_users, [
    :shared("/_calls/account/join"),
    :shared("/_calls/reset/*"),
    :shared("/_calls/sailings/board"),
    :shared("/_calls/sailings/one"),
    :shared_input("/_calls/offers/*", "sailing_id"),
    :shared_input("/_calls/waiting/own", "sailing_id"),
  ])
}

// The test above lets a `:shared` route send anything. This one plays a scene twice, changing only
// a secret, and fails if any route then sends an outsider something different. Copy it for each
// thing that your app hides, such as a private title or a bid.
test "only staff can tell what a member's email address is" with scenarios {
  set_time_limit(5m)
  two_worlds.run(play, worlds => {
    (admin, (bo, _)) = (signed_in("admin"), invited("bo"))
    _ = worlds.secretly_either(
      owner: admin,
      outsiders: [bo, anonymous()],
      () => admin.post_call(Server.people.invite("Ann", "ann@example.com", :dispatcher)),
      () => admin.post_call(Server.people.invite("Ann", "amy@example.com", :dispatcher)),
    )
  })
}

test "a dispatcher isn't sent the address of a rival who has made offers" with scenarios {
  play(() => {
    market = usual_market()
    if each(false, true) { accept_set(market, market.proposal()) }
    (bo, sailing) = (copy market.bo, copy market.sailing)
    replies = [
      bo.post_call(Server.desk.review(sailing)),
      bo.post_call(Server.board.for_dispatcher()),
      bo.post_call(Server.sailings.one(sailing)),
      bo.post_call(Server.offers.on_sailing(sailing)),
      bo.post_call(Server.offers.add(sailing, "ANN 2", terms_of(17, 1))),
      bo.post_call(Server.waiting.own(sailing)),
    ]
    expect not replies.any(reply => reply.contains("ann@"))
  })
}

// In one world Ann's truck pushes Bo's out of the proposed set, and in the other it doesn't.
test "nothing that a dispatcher reads or does tells them a rival's price" with scenarios {
  set_time_limit(5m)
  two_worlds.run(play, worlds => {
    market = usual_market()
    _ = worlds.secretly_either(
      owner: market.ann,
      outsiders: [copy market.bo, anonymous()],
      () => market.ann.post_call(Server.offers.add(market.sailing, "ANN 3", terms_of(15, 77))),
      () => market.ann.post_call(Server.offers.add(market.sailing, "ANN 3", terms_of(15, 8_888))),
    )

    change_offer(market.bo, market.sailing, "BO 1", terms_of(15, 205))
    expect offer_truck(market.bo, market.sailing, "ANN 3", 15, 77) fails _
    withdraw_offer(market.bo, market.sailing, "BO 2")
  })
}

// The same trucks wait in both worlds, for different totals.
test "a dispatcher can't tell what a rival was paid" with scenarios {
  set_time_limit(5m)
  two_worlds.run(play, worlds => {
    market = usual_market()
    _ = worlds.secretly_either(
      owner: market.ann,
      outsiders: [copy market.bo, anonymous()],
      () => market.ann.post_call(Server.offers.add(market.sailing, "ANN 3", terms_of(15, 150))),
      () => market.ann.post_call(Server.offers.add(market.sailing, "ANN 3", terms_of(15, 160))),
    )

    accept_set(market, market.proposal())
  })
}

test "no request breaks a rule" (seed: request_search.Seed) with scenarios {
  set_time_limit(5m)
  request_search.run(play, seed, set_up_and_put_back)
}

// The search needs this example. The first test above finds its own, and given this one, it
// wouldn't try `set_aside` as another user.
fn set_up_and_put_back(name: Str) -> Customer {
  customer = set_up_users(name)
  (officer, user) = (copy customer.staff[0], copy customer.people[0])
  market = Market { officer, ann: user, bo: user, sailing: post_sailing(officer, 30) }
  _ = offer_truck(user, market.sailing, "BO 1", 17, 200)
  set_aside(market, "BO 1")
  put_back(market, "BO 1")
  customer
}

const only_for_officers: List<Text> = [
  "/_calls/board/for_officer",
  "/_calls/decisions/*",
  "/_calls/desk/*",
  "/_calls/history/closed_sailings",
  "/_calls/people/*",
  "/_calls/sailings/post",
  "/_calls/vetting/*",
]

// List what a lower role may use after `except`, so that a route that's added later is refused too.
const only_for_admins = """
  /_calls/people/* except /_calls/people/list /_calls/people/invite /_calls/people/withdraw
  /_calls/people/set_disabled
  """

// This is called for each of two users, on one server. If the test can't make an export work, it
// prints a line to add here, and a release waits for that.
fn set_up_users(name: Str) -> Customer {
  (user, signed_out, admin) = (joined(name), joined("old-{name}"), signed_in("admin"))
  expect signed_out.post("/_calls/sign_out", "").status() == 204
  ((clerk, _), (leaver, leaver_id)) =
    (invited("clerk-{name}", :officer), invited("left-{name}", :officer))
  sailing = post_sailing(clerk, 30)
  _ = offer_truck(user, sailing, "{name} 1", 17, 200)
  _ = offer_truck(user, sailing, "{name} 3", 12, 150)
  _ = offer_truck(user, sailing, "{name} 4", 12, 150)
  open = Market { officer: clerk, ann: user, bo: user, sailing }
  set_aside(open, "{name} 3".upper_ascii())
  change_offer(user, sailing, "{name} 4".upper_ascii(), terms_of(13, 160))
  withdraw_offer(user, sailing, "{name} 4".upper_ascii())
  (promoted, promoted_id) = invited("promoted-{name}")
  _ = offer_truck(promoted, sailing, "{name} 5", 12, 150)
  admin.send(Server.people.set_role(promoted_id, :officer))
  admin.send(Server.people.set_role(promoted_id, :dispatcher))
  partial = Market { ..open, sailing: post_sailing(clerk, 30) }
  _ = offer_truck(user, partial.sailing, "{name} 6", 17, 200)
  _ = clerk.send(Server.decisions.change_need(partial.sailing, Edit.of(30, 40)))
  _ = clerk.send(Server.decisions.change_limit(partial.sailing, Edit<Limit?>.of(none, 250.00)))
  limited = Posting { ..usual_posting(10), origin: "Port {name}", limit: 500.00 }
  decided = open.post(limited)
  _ = offer_truck(user, decided.sailing, "{name} 2", 17, 200)
  for market in [partial, copy decided] { accept_set(market, market.proposal()) }
  _ = user.send(Server.waiting.own(decided.sailing))
  Customer {
    people: [user],
    staff: [copy admin, copy clerk],  // They may see every user's data.
    staff_only: only_for_officers,
    refused: [(signed_out, "/_calls/account/me"), (clerk, only_for_admins)],
    leavers: [(leaver, admin.new_call(Server.people.set_disabled(leaver_id, true)))],
  }
}
