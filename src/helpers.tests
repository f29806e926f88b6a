// What the tests of more than one file share. Accounts come from account.tests and people.tests.
// Every scene starts on Monday 2027-03-01, just after 09:00 UTC.
import calls { Edit, Seen }
import test_tabs { BrowserTab, css }
import time
import server/scenarios { Checkpoint, TestClient, kill, last_as_reply, start, wait }
import ../share/money { Money }
import ./account { joined, signed_in }
import ./bid { Bid }
import ./decisions
import ./desk { Placing, Review }
import ./offer { Plate, Reason, Terms }
import ./offers { OwnOffer }
import ./people { id_of }
import ./posting { Posting }
import ./sailing { Limit, Need, Port, Status }
import ./sailings
import ./truck_set { TruckSet }
import ./vetting

// ## Setting up

// Three people, and the sailing that the helpers act on.
pub data Market { officer: TestClient, ann: TestClient, bo: TestClient, sailing: Text }

// The admin and two dispatchers, before anything is posted.
pub fn three_people() -> Market {
  Market { officer: signed_in("admin"), ann: joined("ann"), bo: joined("bo"), sailing: "" }
}

// The usual posting, with no offers yet.
pub fn empty_market(need: Need = 17, limit: Limit? = none) -> Market {
  three_people().post(Posting { ..usual_posting(need), limit })
}

// Thirty meters are needed. The cheapest set is ANN 2 and BO 1, which frees 32 m for €410, although
// ANN 1 asks the least per meter.
pub fn usual_market() -> Market {
  market = empty_market(30)
  _ = offer_truck(market.ann, market.sailing, "ANN 1", 25, 250)
  _ = offer_truck(market.ann, market.sailing, "ANN 2", 17, 200)
  _ = offer_truck(market.bo, market.sailing, "BO 1", 15, 210)
  _ = offer_truck(market.bo, market.sailing, "BO 2", 12, 330)
  market
}

// The usual market, with BO 1 set aside. ANN 1 and ANN 2 are then proposed, for €450.
pub fn mistaken_market() -> Market {
  market = usual_market()
  set_aside(market, "BO 1")
  market
}

// Two cheap trucks leave 1 m of the 35, and the third asks €90,000.
pub fn dear_market(limit: Limit?) -> Market {
  market = empty_market(35, limit)
  _ = offer_truck(market.ann, market.sailing, "AN 1", 17, 200)
  _ = offer_truck(market.ann, market.sailing, "AN 2", 17, 200)
  _ = offer_truck(market.bo, market.sailing, "BO 1", 17, 90_000)
  market
}

// ## Posting

// A sailing at 14:00 today, with the next boat at 18:30.
pub fn usual_posting(need: Need) -> Posting {
  today = time.Date.parse("2027-03-01") else never
  Posting {
    origin: "Hirtshals",
    destination: "Larvik",
    date: today,
    time: at("14:00"),
    next_date: today,
    next_time: at("18:30"),
    need,
  }
}

pub fn at(text: Str) -> time.TimeOfDay { time.TimeOfDay.parse(text) else panic("not a time") }

// Each of these leaves a minute after the one before, for a port of its own, so none overlap.
pub fn post_sailing(officer: TestClient, need: Need) -> Text {
  minute = officer.send(Server.sailings.board()).size
  destination: Port = if minute == 0 { "Larvik" } else { "Port {minute}" }
  posting = Posting { ..usual_posting(need), destination, time: at("14:{minute.zero_pad(2)}") }
  officer.send(Server.sailings.post("UTC", posting))
}

// Gives the same people on a new sailing.
pub fn Market.post(self, posting: Posting) -> Market {
  Market { ..self, sailing: @officer.send(Server.sailings.post("UTC", posting)) }
}

// The new sailing needs 17 m.
pub fn post_at(market: Market, departs: Str, next_boat: Str, to: Port = "Larvik") -> Market {
  market.post(Posting {
    ..usual_posting(17),
    destination: to,
    time: at(departs),
    next_time: at(next_boat),
  })
}

// Posts the usual boat once more, for another twelve meters.
pub fn Market.post_again(self) -> Market { @post(usual_posting(12)) }

// ## What a dispatcher does

pub fn terms_of(meters: Int, euros: Int) -> Terms {
  Terms { meters, price: Money.units(euros * 100) }
}

// Returns the offer's id.
pub fn offer_truck(
  dispatcher: TestClient,
  sailing: Str,
  plate: Plate,
  meters: Int,
  euros: Int,
) -> Text {
  dispatcher.send(Server.offers.add(sailing, plate, terms_of(meters, euros)))
}

pub fn own_offer(dispatcher: TestClient, sailing: Str, plate: Str) -> OwnOffer {
  offers = dispatcher.send(Server.offers.on_sailing(sailing))
  copy (offers.first_where(it => it.plate == plate) else panic("that truck isn't listed"))
}

pub fn change_offer(dispatcher: TestClient, sailing: Str, plate: Str, terms: Terms) {
  seen = own_offer(dispatcher, sailing, plate)
  _ = dispatcher.send(Server.offers.change(seen.id, Edit.of(seen.terms, terms)))
}

pub fn withdraw_offer(dispatcher: TestClient, sailing: Str, plate: Str) {
  dispatcher.send(Server.offers.withdraw(Seen.of(own_offer(dispatcher, sailing, plate))))
}

pub fn status_of(market: Market) -> Status {
  market.ann.send(Server.sailings.one(market.sailing)).status
}

// ## What an officer sees

pub fn Market.review(self) -> Review { @officer.send(Server.desk.review(@sailing)) }

pub fn Market.proposal(self) -> TruckSet {
  :open(proposed) = @review().verdict else panic("the sailing is closed")
  proposed.proposal() else panic("no set is proposed")
}

// Once the sailing has closed, these are the ones that were accepted.
pub fn Market.proposed_plates(self) -> List<Text> {
  seen = @review()
  placing: Placing = if seen.verdict is :open(_) { :proposed } else { :waits }
  seen.offers.filter(offer => offer.placing == placing).map(offer => offer.plate)
}

pub fn bid_of(market: Market, plate: Str) -> Bid {
  offers = market.review().offers
  copy (offers.first_where(it => it.plate == plate) else panic("that truck isn't listed")).bid
}

// ## What an officer decides

pub fn accept_set(market: Market, proposal: TruckSet) {
  market.officer.send(Server.decisions.accept(market.sailing, Seen.of(proposal)))
}

// Bo offers a truck of 17 m for €210, and it's accepted.
pub fn hold_back(market: Market, plate: Plate) {
  _ = offer_truck(market.bo, market.sailing, plate, 17, 210)
  accept_set(market, market.proposal())
}

// BO 1 and the other trucks of Bo's in `waiting` have been accepted, for 34 m of an open sailing.
pub fn check_bo_is_held(market: Market, waiting: [Text]) {
  (officer, bo, sailing) = (copy market.officer, copy market.bo, copy market.sailing)
  accepted = "That offer has already been accepted, and its truck waits."
  expect change_offer(bo, sailing, "BO 1", terms_of(17, 900)) fails e and e.message == accepted
  expect withdraw_offer(bo, sailing, "BO 1") fails e and e.message == accepted
  expect set_aside(market, "BO 1", "Late") fails e and e.message == accepted
  for id in [copy sailing, post_at(market, "15:00", "18:30").sailing] {
    expect offer_truck(bo, id, "BO 1", 17, 250) fails e and e.message.contains("already waiting")
  }

  bo_id = id_of(officer, "bo")
  _ = offer_truck(bo, sailing, "BO 9", 5, 900)
  officer.send(
    each(Server.people.set_disabled(bo_id, true), Server.people.set_role(bo_id, :officer))
  )
  review = market.review()
  bos = review.offers.filter(offer => offer.dispatcher == "bo")
  expect bos.filter(offer => offer.placing is :waits).map(offer => offer.plate) == waiting
  expect bos.filter(offer => offer.reason is not none).map(offer => offer.plate) == ["BO 9"]
  expect review.waiting.filter(it => it.dispatcher == "bo").map(it => it.plate) == waiting
}

pub fn set_limit(market: Market, limit: Limit?) {
  change = Edit.of(market.review().limit, limit)
  saved = market.officer.send(Server.decisions.change_limit(market.sailing, change))
  expect saved == limit
}

pub fn set_need(market: Market, need: Need) {
  change = Edit.of(Need.of(market.review().need) else never, need)
  _ = market.officer.send(Server.decisions.change_need(market.sailing, change))
}

pub fn set_aside(market: Market, plate: Str, reason: Reason = "Not booked") {
  market.officer.send(Server.vetting.set_aside(Seen.of(bid_of(market, plate)), reason))
}

pub fn put_back(market: Market, plate: Str) {
  market.officer.send(Server.vetting.put_back(Seen.of(bid_of(market, plate))))
}

// Returns why an offer isn't put back, having checked that the refusal changed nothing.
pub fn refusal_of(market: Market, bid: Bid) -> Text {
  before = market.review()
  market.officer.send(Server.vetting.put_back(Seen.of(bid))) catch refusal {
    expect market.review() == before
    return refusal.message
  }

  panic("it was put back")
}

pub fn call_off(market: Market) {
  notice = market.officer.send(Server.sailings.one(market.sailing))
  market.officer.send(Server.decisions.call_off(Seen.of(notice)))
}

pub type Closing = accepted | called_off | departed

pub fn close(market: Market, closing: Closing) {
  match closing {
    :accepted => accept_set(market, market.proposal())
    :called_off => call_off(market)
    :departed => wait(301m)
  }
}

// ## Through the page

pub fn Market.open_for(self, person: TestClient) -> BrowserTab {
  person.open_tab("/sailings/{@sailing}")
}

pub fn fill_in_posting(tab: BrowserTab, departs: Str, next_boat: Str) {
  tab.click("Post a sailing")
  tab.type("From", "Hirtshals")
  tab.type("To", "Larvik")
  tab.type("Departure time", departs)
  tab.type("Next boat's time", next_boat)
  tab.type("Meters of lane to free", "40")
}

pub fn offer_by_form(tab: BrowserTab, plate: Str, meters: Str, price: Str) {
  tab.type("Plate", plate)
  tab.type("Length (m)", meters)
  tab.type("Price (€)", price)
  tab.click("Offer to wait")
}

pub type Ending = called_off | departed

// Closes a sailing that has a part set, and restarts the server.
pub fn close_early(market: Market, ending: Ending) {
  if ending is :departed {
    wait(301m)
  } else {
    office = market.open_for(market.officer)
    office.click("Call off the offers")
    expect office.has_text(css("dialog"), "The trucks that were accepted still wait")
    office.click("Take no more offers")
    office.close()
  }

  expect status_of(market) is :partly_freed
  kill()
  start([])
}

pub fn figures(tab: BrowserTab) -> List<Text> { tab.texts(css(".stats dd")) }

pub fn column(tab: BrowserTab, number: Int) -> List<Text> {
  tab.texts(css("tbody tr > :nth-child({number})"))
}

pub fn printout(market: Market) -> List<Text> {
  office = market.open_for(market.officer)
  office.set_printing(true)
  expect not office.screen().contains("€")
  lines = office.texts(css(".ramp-list li"))
  office.close()
  lines
}

// ## Mail

pub fn mail_to(name: Str, since: Checkpoint) -> List<Text> {
  sent = since.outgoing_calls("MAIL {name}@example.com")
  if sent.is_empty() { return [] }
  expect sent.size == 1
  last_as_reply(sent).body.lines().filter(line => not line.is_blank()).map(line => Text(line))
}

pub fn subjects_to(name: Str, since: Checkpoint) -> List<Text> {
  since.outgoing_calls("MAIL {name}@example.com").map(mail => mail.header("subject"))
}
