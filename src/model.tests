// Runs generated steps on the real server and on a plain model, which is written from SPEC.md and
// NOTES.md and shares no code with it. The proved rules would let a server refuse too much, and say
// nothing of ties or mail, so this checks every answer exactly.
import calls { Edit, Seen }
import server/scenarios { Reply, TestClient, checkpoint, kill, start, wait }
import ../share/money { Money }
import ./account { joined, signed_in }
import ./bid { Bid }
import ./board
import ./decisions
import ./desk
import ./helpers { at, offer_truck, put_back, set_aside, terms_of, usual_posting }
import ./main { play }
import ./offer { Fate }
import ./offers
import ./plan { Plan }
import ./posting { Posting }
import ./sailing { Limit }
import ./sailings
import ./truck_set { TruckSet }
import ./vetting
import ./waiting

// With so few of each, steps often meet on one truck, and sets often tie.
type Pick = Int where 0 <= it <= 1
type Truck = Int where 0 <= it <= 6
type Amount = Int where 1 <= it <= 3
type Total = Int where 1 <= it <= 7

// The middle boat overlaps both of the others. The last is the first's next boat.
type Boat = Int where 0 <= it <= 2
data Hours { departs: Int, next_boat: Int }

const timetable: List<Hours> = [
  Hours { departs: 14, next_boat: 16 },
  Hours { departs: 15, next_boat: 18 },
  Hours { departs: 16, next_boat: 17 },
]

fn overlap(one: Int, other: Int) -> Bool {
  timetable[one].departs < timetable[other].next_boat
    and timetable[other].departs < timetable[one].next_boat
}

// A step is on the latest posting of its boat.
data Step { boat: Boat, action: Action }
type Steps = List<Step> where 20 <= it.size <= 30

data Opening { need: Total, limit: Total? }

type Action =
  | post(need: Total, limit: Total?)
  | offer(who: Pick, truck: Truck, meters: Amount, euros: Amount)
  | change(truck: Truck, meters: Amount, euros: Amount)
  | withdraw(truck: Truck)
  | set_aside(truck: Truck)
  | put_back(which: Truck)
  | change_need(Total)
  | change_limit(Total?)
  | look
  | accept_what_was_seen
  | call_off
  | restart

data Entry {
  id: Text,
  who: Int,
  truck: Int,
  meters: Int,
  euros: Int,
  version: Int = 1,
  is_set_aside: Bool = false,
  waits: Bool = false,
}

// The offers are in the order in which they were made or last changed. `seen` is the set that the
// officer last looked at, as the server sent it and as the model had it, and the meters that
// remained then. `limit` is in euros, and `accepted` has the ids of the trucks that wait, in order.
data Round {
  id: Text,
  boat: Int,
  need: Int,
  limit: Int?,
  is_open: Bool = true,
  accepted: List<Text> = [],
  offers: List<Entry> = [],
  seen: (TruckSet, List<Entry>, Int)? = none,
}

fn meters_in(set: [Entry]) -> Int { set.sum(entry => entry.meters) }
fn euros_in(set: [Entry]) -> Int { set.sum(entry => entry.euros) }

fn as_limit(euros: Int?) -> Limit? { Limit.of(Money.units(100 * try euros)) }

fn Round.held(self) -> List<Entry> {
  @accepted.flat_map(id => @offers.filter(entry => entry.id == id))
}

fn Round.standing(self) -> List<Entry> {
  @offers.filter(entry => not entry.is_set_aside and not entry.waits)
}

fn Round.remaining(self) -> Int { @need - meters_in(@held()) }

// How far the posting would be over its limit with this set too.
fn Round.overrun(self, set: [Entry]) -> Int {
  limit = @limit else return 0
  max(0, euros_in(@held()) + euros_in(set) - limit)
}

// Counting upward meets a set before any that has a later offer, and `min_by` takes the first.
fn Round.every_set(self) -> List<List<Entry>> {
  standing = @standing()
  List.filled_by(1 << standing.size, mask => {
    var set = List<Entry>()
    for i, entry in standing {
      if (mask >> i) % 2 == 1 { set.push(entry) }
    }

    set
  })
}

fn Round.cheapest(self) -> List<Entry>? {
  copy @every_set().filter(set => meters_in(set) >= @remaining()).min_by(set => euros_in(set))
}

// This is empty if there's nothing to accept.
fn Round.proposed(self) -> List<Entry> {
  if @cheapest() is some(enough) and @overrun(enough) == 0 { return enough }
  fitting = @every_set().filter(set => @overrun(set) == 0)
  copy fitting.min_by(set => (-meters_in(set), euros_in(set))) else never
}

fn Round.fate_of(self, entry: Entry) -> Fate {
  if entry.is_set_aside { return :set_aside }
  if entry.waits { return :waits }
  if @is_open { :standing } else { :not_taken }
}

fn Round.latest_of(self, truck: Int) -> Int? {
  @offers.find_last_where(entry => entry.truck == truck)
}

const names: List<Text> = ["ann", "bo"]

// `letters` has, for each mail that's due, its dispatcher, its subject and its lines about trucks.
data World {
  officer: TestClient,
  dispatchers: List<TestClient>,
  rounds: List<Round> = [],
  letters: List<(Int, Text, List<Text>)> = [],
}

// A refusal has to be one with a reason, and not a rule of the store that was broken.
fn is_saved(reply: Reply) -> Bool {
  expect reply.status() == 200 or reply.status() == 400
  reply.status() == 200
}

fn World.post(edit self, boat: Int, need: Int, limit: Int?) {
  is_allowed = not @rounds.any(round => round.boat == boat and round.is_open)
  Hours { departs, next_boat } = timetable[boat]
  posting = Posting {
    ..usual_posting(need),
    limit: as_limit(limit),
    time: at("{departs}:00"),
    next_time: at("{next_boat}:00"),
  }

  id = @officer.send(Server.sailings.post("UTC", posting)) catch refusal {
    expect not is_allowed and refusal.kind is :invalid
    return
  }

  expect is_allowed
  @rounds.push(Round { id, boat, need, limit })
}

fn World.is_on_offer(self, boat: Int, truck: Int) -> Bool {
  @rounds.any(other => {
    other.is_open
      and overlap(other.boat, boat)
      and other.standing().any(entry => entry.truck == truck)
  })
}

fn World.offer(edit self, index: Int, who: Int, truck: Int, meters: Int, euros: Int) {
  round = copy @rounds[index]
  is_waiting = @waiting_for(round.boat).any(entry => entry.truck == truck)
  is_allowed = round.is_open and not @is_on_offer(round.boat, truck) and not is_waiting
  id = offer_truck(@dispatchers[who], round.id, "T{truck}", meters, euros) catch refusal {
    expect not is_allowed and refusal.kind is :invalid
    if round.is_open {
      expect refusal.message.contains(if is_waiting { "already waiting" } else { "offer" })
    }

    return
  }

  expect is_allowed
  for edit other in @rounds {
    if other.is_open and overlap(other.boat, round.boat) {
      other.offers.retain(
        entry => not (entry.is_set_aside and (entry.who, entry.truck) == (who, truck))
      )
    }
  }

  @rounds[index].offers.push(Entry { id, who, truck, meters, euros })
}

fn World.change(edit self, index: Int, truck: Int, meters: Int, euros: Int) {
  edit round = @rounds[index]
  i = round.latest_of(truck) else return
  entry = copy round.offers[i]
  terms = Edit.of(terms_of(entry.meters, entry.euros), terms_of(meters, euros))
  is_allowed = round.fate_of(entry) is :standing
  expect is_saved(@dispatchers[entry.who].post_call(Server.offers.change(entry.id, terms)))
    == is_allowed
  if is_allowed and (meters, euros) != (entry.meters, entry.euros) {
    round.offers.remove(i)
    round.offers.push(Entry { ..entry, meters, euros, version: entry.version + 1 })
  }
}

fn World.withdraw(edit self, index: Int, truck: Int) {
  edit round = @rounds[index]
  i = round.latest_of(truck) else return
  dispatcher = copy @dispatchers[round.offers[i].who]
  own = dispatcher.send(Server.offers.on_sailing(round.id))
  seen = own.first_where(it => it.id == round.offers[i].id) else never
  is_allowed = round.is_open and not round.offers[i].waits
  expect is_saved(dispatcher.post_call(Server.offers.withdraw(Seen.of(seen)))) == is_allowed
  if is_allowed { round.offers.remove(i) }
}

fn World.set_aside(edit self, index: Int, truck: Int) {
  edit round = @rounds[index]
  i = round.latest_of(truck) else return
  is_allowed = round.fate_of(round.offers[i]) is :standing
  setting_aside = Server.vetting.set_aside(Seen.of(bid_of(round.offers[i])), "Not booked")
  expect is_saved(@officer.post_call(setting_aside)) == is_allowed
  if is_allowed { round.offers[i].is_set_aside = true }
}

// `which` picks one of the offers that are set aside, or any offer if none is.
fn World.put_back(edit self, index: Int, which: Int) {
  round = copy @rounds[index]
  aside = round.offers.filter(entry => entry.is_set_aside)
  choices = if aside.is_empty() { round.offers } else { aside }
  if choices.is_empty() { return }
  entry = choices[which % choices.size]
  is_allowed = round.is_open
    and entry.is_set_aside
    and not @is_on_offer(round.boat, entry.truck)
    and not @waiting_for(round.boat).any(other => other.truck == entry.truck)
  expect is_saved(@officer.post_call(Server.vetting.put_back(Seen.of(bid_of(entry))))) == is_allowed
  if not is_allowed { return }

  i = round.offers.find(entry) else never
  @rounds[index].offers[i] = Entry { ..entry, is_set_aside: false, version: entry.version + 1 }
}

fn bid_of(entry: Entry) -> Bid {
  terms = terms_of(entry.meters, entry.euros)
  Bid { id: entry.id, revision: entry.version, meters: terms.meters, price: terms.price }
}

fn World.look(edit self, index: Int) {
  edit round = @rounds[index]
  :open(plan) = @officer.send(Server.desk.review(round.id)).verdict else return
  round.seen = (plan.proposal() else return, round.proposed(), round.remaining())
}

fn World.accept(edit self, index: Int) {
  if @rounds[index].seen is none { @look(index) }
  edit round = @rounds[index]
  (proposal, set, remaining) = round.seen.take() else return
  is_allowed = round.is_open and round.remaining() == remaining and round.proposed() == set
  expect is_saved(@officer.post_call(Server.decisions.accept(round.id, Seen.of(proposal))))
    == is_allowed
  if not is_allowed { return }

  round.is_open = meters_in(set) < remaining
  told = (if round.is_open { set } else { round.standing() }).map(entry => copy entry.id)
  round.accepted += set.map(entry => copy entry.id)
  for edit entry in round.offers {
    if set.any(held => held.id == entry.id) { entry.waits = true }
  }

  @expect_letters(index, told)
}

// `told` has the ids of the offers that the letters are about.
fn World.expect_letters(edit self, index: Int, told: [Text]) {
  round = copy @rounds[index]
  next_boat = "1 Mar at {timetable[round.boat].next_boat}:00 UTC"
  for who in 0..names.size {
    own = round.offers.filter(entry => entry.who == who and told.has(entry.id))
    subject: Text = if own.any(entry => entry.waits) {
      "Hold back for the next ferry"
    } else if @waiting_for(round.boat).any(entry => entry.who == who) {
      "Your other offer wasn't taken"
    } else {
      "Your offer wasn't taken"
    }

    lines = own.map(entry => if entry.waits {
      "T{entry.truck} waits for the boat on {next_boat}. You're owed €{entry.euros}.00."
    } else {
      "T{entry.truck} wasn't chosen, and keeps its booking."
    })

    if not lines.is_empty() { @letters.push((who, subject, lines.sorted())) }
  }
}

fn World.take_step(edit self, step: Step) {
  index = @rounds.find_last_where(round => round.boat == step.boat) else never
  round = copy @rounds[index]
  match step.action {
    :post(need, limit) => @post(step.boat, need, limit.map(euros => Int(euros)))
    :offer(who, truck, meters, euros) => @offer(index, who, truck, meters, euros)
    :change(truck, meters, euros) => @change(index, truck, meters, euros)
    :withdraw(truck) => @withdraw(index, truck)
    :set_aside(truck) => @set_aside(index, truck)
    :put_back(which) => @put_back(index, which)
    :look => @look(index)
    :accept_what_was_seen => @accept(index)
    :change_need(need) => {
      changing = Server.decisions.change_need(round.id, Edit.of(round.need, need))
      is_allowed = round.is_open and need > meters_in(round.held())
      expect is_saved(@officer.post_call(changing)) == is_allowed
      if is_allowed { @rounds[index].need = need }
    }
    :change_limit(total) => {
      changed = Round { ..round, limit: total.map(euros => Int(euros)) }
      limit = Edit.of(as_limit(round.limit), as_limit(changed.limit))
      is_allowed = round.is_open and changed.overrun([]) == 0
      expect is_saved(@officer.post_call(Server.decisions.change_limit(round.id, limit)))
        == is_allowed
      if is_allowed { @rounds[index] = changed }
    }
    :call_off => {
      notice = @officer.send(Server.sailings.one(round.id))
      expect is_saved(@officer.post_call(Server.decisions.call_off(Seen.of(notice))))
        == round.is_open
      @rounds[index].is_open = false
    }
    :restart => {
      kill()
      start([])
    }
  }
}

// Gives the trucks that were held back on any posting that overlaps this boat's.
fn World.waiting_for(self, boat: Int) -> List<Entry> {
  postings = @rounds.filter(round => overlap(round.boat, boat))
  postings.flat_map(round => round.held())
}

fn plates_of(entries: [Entry]) -> List<Text> { entries.map(entry => "T{entry.truck}") }

fn World.check_board(self) {
  for who, dispatcher in @dispatchers {
    lines = dispatcher.send(Server.board.for_dispatcher())
    for round in @rounds {
      shown = lines.filter(line => line.sailing_id == round.id).flat_map(line => copy line.waiting)
      plates = plates_of(@waiting_for(round.boat).filter(entry => entry.who == who))

      // A truck can wait on both of the middle boat's neighbors, and it's still one truck.
      var trucks = List<Text>()
      for plate in plates {
        if not trucks.has(plate) { trucks.push(plate) }
      }

      expect shown == trucks
    }
  }
}

fn World.check(self, round: Round) {
  for who, dispatcher in @dispatchers {
    own = round.offers.filter(entry => entry.who == who).sorted_by(entry => entry.id[..])
    shown = dispatcher.send(Server.offers.on_sailing(round.id))
    expect shown.map(it => (copy it.id, it.terms, it.fate)) == own.map(
      entry => (copy entry.id, terms_of(entry.meters, entry.euros), round.fate_of(entry))
    )

    trucks = dispatcher.send(Server.waiting.own(round.id))
    expect trucks.map(it => copy it.plate)
      == plates_of(@waiting_for(round.boat).filter(entry => entry.who == who))
  }

  review = @officer.send(Server.desk.review(round.id))
  expect review.waiting.map(it => copy it.plate) == plates_of(@waiting_for(round.boat))
  held = round.held()
  for entry in held {
    expect review.waiting.count(it => it.plate == "T{entry.truck}") == 1
  }

  expect review.so_far.held == held.map(bid_of) and review.limit == as_limit(round.limit)
  expect review.sets.flat_map(set => copy set.plates) == plates_of(held)
  expect review.sets.sum(set => set.total.units) == 100 * euros_in(held) and round.overrun([]) == 0
  match review.verdict {
    :open(plan) => {
      expect round.is_open
      expect @dispatchers[0].send(Server.sailings.one(round.id)).remaining == round.remaining()
      round.check_plan(plan)
    }
    :accepted => expect not round.is_open and round.remaining() <= 0
    :partly_freed => expect not round.is_open and round.remaining() > 0 and not held.is_empty()
    :nothing_accepted => expect not round.is_open and held.is_empty()
  }
}

fn Round.check_plan(self, plan: Plan) {
  (set, proposal) = (@proposed(), plan.proposal())
  expect proposal?.held == if set.is_empty() { none } else { some(set.map(bid_of)) }
  match plan {
    :covered(_) => expect meters_in(set) >= @remaining()
    :partial(:short(shortfall), _) =>
      expect @cheapest() is none and shortfall.missing == @remaining() - meters_in(@standing())
    :partial(:over_limit(overrun), _) =>
      expect overrun.over == as_limit(@overrun(@cheapest() else never))
  }

  if plan is :partial(_, some(part)) { expect part.missing == @remaining() - meters_in(set) }
}

test "the server agrees with a plain model" (openings: [Opening; 3], steps: Steps) with scenarios {
  set_time_limit(5m)
  play(() => {
    var world = World { officer: signed_in("admin"), dispatchers: names.map(name => joined(name)) }
    since = checkpoint()
    for boat, first_truck in [0, 3, 0] {
      world.post(boat, openings[boat].need, openings[boat].limit.map(euros => Int(euros)))

      // Each posting starts with an offer to put back, and they're all for one truck.
      world.offer(boat, boat % 2, 6, 2, 2)
      world.set_aside(boat, 6)
      for truck in first_truck..first_truck + 3 { world.offer(boat, truck % 2, truck, 2, 2) }
    }

    for step in steps {
      wait(1s)  // so that its mail is sent, and no two offers have the same time
      world.take_step(step)
      for round in world.rounds { world.check(round) }
      world.check_board()
    }

    wait(8h)  // Every boat has left by then.
    for edit round in world.rounds { round.is_open = false }
    for round in world.rounds { world.check(round) }
    for who, name in names {
      mails = since.outgoing_calls("MAIL {name}@example.com")
      sent = mails.map(
        mail => mail.body.lines()
          .filter(line => line.starts_with("T"))
          .map(line => Text(line))
          .sorted()
      )
      due = world.letters.filter(letter => letter.0 == who)
      expect sent == due.map(letter => copy letter.2)
      expect mails.map(mail => mail.header("subject")) == due.map(letter => copy letter.1)
    }
  })
}

// The steps above seldom meet on one truck often enough to offer it again. These all do.
type Move = offer(who: Pick, euros: Amount) | withdraw | put_back
type Moves = List<(Boat, Move)> where 12 <= it.size <= 16

test "only a dispatcher's latest terms for a truck can come to stand" (moves: Moves)
    with scenarios {
  set_time_limit(5m)
  play(() => {
    var world = World { officer: signed_in("admin"), dispatchers: names.map(name => joined(name)) }
    for boat in 0..timetable.size { world.post(boat, 7, none) }
    for (boat, move) in moves {
      wait(1s)
      match move {
        :offer(who, euros) => {
          world.offer(boat, who, 0, 2, euros)
          world.set_aside(boat, 0)
        }
        :withdraw => world.withdraw(boat, 0)
        :put_back => world.put_back(boat, 0)
      }

      for round in world.rounds { world.check(round) }
    }
  })
}
