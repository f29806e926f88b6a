// Only officers may learn anything of a limit, and no printout has it.
import calls { Edit }
import test_tabs { BrowserTab, css }
import server/scenarios { anonymous, checkpoint, wait }
import server/two_worlds
import ./decisions
import ./helpers {
  Market, accept_set, change_offer, dear_market, mail_to, offer_truck, put_back, set_aside,
  set_limit, terms_of, withdraw_offer,
}
import ./main { play }
import ./sailing { Limit }

// With €1,000 or €700 the part set is AN 1 and AN 2. With no limit, BO 1 is proposed too.
test "a dispatcher is sent the same replies whatever the limit is" with scenarios {
  set_time_limit(5m)
  is_accepted = each(false, true)
  other: Limit? = if is_accepted { 700.00 } else { none }
  two_worlds.run(play, worlds => {
    market = dear_market(none)
    (officer, sailing) = (copy market.officer, copy market.sailing)
    reply = worlds.secretly_either(
      owner: officer,
      outsiders: [copy market.ann, copy market.bo, anonymous()],
      () => officer.post_call(
        Server.decisions.change_limit(sailing, Edit<Limit?>.of(none, 1_000.00))
      ),
      () => officer.post_call(Server.decisions.change_limit(sailing, Edit<Limit?>.of(none, other))),
    )

    expect reply.status() == 200
    if is_accepted { accept_set(market, market.proposal()) }

    // After that, this price fits what's left of only one of the limits.
    change_offer(market.bo, sailing, "BO 1", terms_of(17, 500))
    set_aside(market, "BO 1")
    put_back(market, "BO 1")
    _ = offer_truck(market.ann, sailing, "AN 3", 17, 2_000)
    withdraw_offer(market.ann, sailing, "AN 3")
  })
}

fn printed(tab: BrowserTab) -> Text {
  tab.set_printing(true)
  sheet = tab.screen()
  tab.set_printing(false)
  sheet
}

// The sailing and the board, on both dispatchers' screens and on the officer's printer.
fn sheets_and_screens(market: Market) -> List<Text> {
  var seen = List<Text>()
  for person in [copy market.ann, copy market.bo, copy market.officer] {
    tab = market.open_for(person)
    is_officer = tab.is_visible("History")
    seen.push(if is_officer { printed(tab) } else { tab.screen() })
    tab.click("Board")
    seen.push(if is_officer { printed(tab) } else { tab.screen() })
    tab.close()
  }

  seen
}

test "no dispatcher's screen or mail, and no printout, depends on the limit"
    with scenarios, test_tabs {
  set_time_limit(5m)
  (limit, other): (Limit, Limit) = each((1_000.00, 700.00), (700.00, 1_000.00))
  play(() => {
    (market, since) = (dear_market(limit), checkpoint())
    before = sheets_and_screens(market)
    set_limit(market, none)
    expect sheets_and_screens(market) == before

    set_limit(market, limit)
    accept_set(market, market.proposal())
    wait(1m)
    waits = "waits for the boat on 1 Mar at 18:30 UTC. You're owed €200.00."
    expect mail_to("bo", since).is_empty()
      and mail_to("ann", since) == [
        "Hirtshals → Larvik, 1 Mar at 14:00 UTC",
        "AN 1 {waits}",
        "AN 2 {waits}",
        "https://app.example/sailings/{market.sailing}",
      ]

    after = sheets_and_screens(market)
    expect after[4].contains("AN 2, 17 m, ann") and not after[4].contains("€")
    set_limit(market, other)
    expect sheets_and_screens(market) == after
  })
}

test "the limit isn't printed from the forms that set it" with scenarios, test_tabs {
  play(() => {
    market = dear_market(777.00)
    office = market.open_for(market.officer)
    office.click("Change the limit")
    expect office.is_visible("Limit (€)")
    office.set_printing(true)
    expect not office.is_visible("Limit (€)") and not office.screen().contains("777")
    office.visit("/post")
    expect office.is_visible("From") and not office.is_visible("Spending limit (€, optional)")
  })
}

test "printing while the question is open gives neither the set nor its price"
    with scenarios, test_tabs {
  play(() => {
    market = dear_market(777.00)
    office = market.open_for(market.officer)
    office.click("Accept this set")
    office.set_printing(true)
    expect not office.is_visible("Hold back 2 trucks for €400?")
    expect office.is_visible("Hirtshals → Larvik") and office.is_visible("Mar 1, 6:30 PM")
    expect not ["€", "2 trucks", "missing"].any(words => office.screen().contains(words))

    office.set_printing(false)
    expect office.is_visible("Hold back 2 trucks for €400?")
    office.click("Accept")
    expect market.review().sets.map(set => (copy set.plates, set.total))
      == [(["AN 1", "AN 2"], 400.00)]
  })
}

// What's behind a dialog can't be pressed, which doesn't show on paper.
fn printed_behind_dialog(tab: BrowserTab) -> Text { printed(tab).replace(", disabled]", "]") }

// The sailing has a part set, a proposed set, and an offer that's set aside.
fn busy_market() -> Market {
  market = dear_market(777.00)
  accept_set(market, market.proposal())
  for plate in ["BO 2", "BO 3"] { _ = offer_truck(market.bo, market.sailing, plate, 17, 300) }
  set_aside(market, "BO 3")
  market
}

// This finds the buttons by itself, so it covers a dialog that's added later.
test "whichever button an officer has pressed, the printout is the usual one"
    with scenarios, test_tabs {
  set_time_limit(5m)
  play(() => {
    market = busy_market()
    office = market.open_for(market.officer)
    usual = printed(office)
    expect usual.contains("AN 2, 17 m, ann") and not usual.contains("€")
    labels =
      office.texts(css("main button:not([aria-label], th *)")) + ["Set aside BO 2", "Put back BO 3"]
    office.click(labels[each(0..labels.size)])
    on_screen = office.screen()
    expect printed_behind_dialog(office) == usual and office.screen() == on_screen
  })
}

test "a refusal that names an amount isn't printed" with scenarios, test_tabs {
  play(() => {
    market = busy_market()
    office = market.open_for(market.officer)
    usual = printed(office)
    office.click("Change the limit")
    office.type("Limit (€)", "399")
    office.click("Save")
    expect office.screen().contains("€400.00 is already owed")
      and printed_behind_dialog(office) == usual
    expect office.value("Limit (€)") == "399"
  })
}
