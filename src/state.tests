// These tests break each rule in `State.rules` on purpose. The mutations never do, so nothing else
// would notice if a rule were weakened or removed.
import ./access
import ./helpers { terms_of }
import ./offer { Plate }
import ./sailing { Acceptance, Need, PartSet, Trip }

const departs = Moment.epoch() + 5h

const trip = Trip {
  origin: "Hirtshals",
  destination: "Larvik",
  departs,
  next_boat: departs + 4h,
  zone: "UTC",
  note: "",
}

// Every truck is 17 m long.
fn offer_of(plate: Plate, euros: Int = 100, sailing_id: Str = "ferry", revision: Int = 1) -> Offer {
  Offer { sailing_id, plate, terms: terms_of(17, euros), revision, offered_at: Moment.epoch() }
}

// Thirty meters are needed, and three trucks of 17 m are on offer.
fn sample_state() -> State {
  var sample = State {}
  sample.sailings.insert("ferry", Sailing { trip, need: 30 })
  sample.offers.insert("a", Private("ann", offer_of("A")))
  sample.offers.insert("b", Private("bo", offer_of("B", euros: 200)))
  sample.offers.insert("c", Private("bo", offer_of("C", euros: 300)))
  sample
}

// Returns the rule that this edit breaks, or "". Olga is the only officer.
fn broken_by(
  user_id: Str,
  now: Moment = Moment.epoch(),
  before: State = sample_state(),
  make_edit: fn(edit State),
) -> Text {
  role: Role = if user_id == "olga" { :officer } else { :dispatcher }
  var after = copy before, tx = saved_state.fake_tx(user_id, now, role.rank())
  make_edit(edit after)
  saved_state.run_rules(before, after, edit tx)
  tx.broken_rule.map(error => "{error.text()}") else ""
}

fn accept(edit db: State, offer_ids: List<Text>) {
  acceptance = Acceptance { offer_ids, officer_id: "olga", at: Moment.epoch() }
  db.sailings.put("ferry", Sailing { trip, need: 30, outcome: :accepted(acceptance) })
}

test "only an officer can set someone else's name" {
  expect broken_by(each("ann", "olga"), db => db.names.put("ann", "Ann")) == ""
  expect broken_by("bo", db => db.names.put("ann", "Ann")).contains("someone else's name")
}

test "only an officer posts or changes a sailing" {
  (id, posted) = each(("ferry", trip), ("new", Trip { ..trip, departs: departs + 1h }))
  sailing = Sailing { trip: posted, need: 12 }
  expect broken_by("olga", db => db.sailings.put(id, sailing)) == ""
  expect broken_by("ann", db => db.sailings.put(id, sailing)).contains("only an officer")
}

test "a sailing's route, times and note never change" {
  longer_wait = Sailing { trip: Trip { ..trip, next_boat: departs + 24h }, need: 30 }
  expect broken_by("olga", db => db.sailings.put("ferry", longer_wait)).contains("never change")
  expect broken_by("olga", db => db.sailings.remove("ferry")).contains("never change")
}

test "offers only change while their sailing is open" {
  expect broken_by("ann", departs - 1ms, db => db.offers.remove("a")) == ""
  expect broken_by("ann", departs, db => db.offers.remove("a")).contains("is open")
  late = Private("ann", offer_of("D", euros: 1))
  expect broken_by("ann", departs, db => db.offers.put("d", late)).contains("is open")
}

test "only its dispatcher makes, changes or withdraws an offer" {
  (id, other) = (each("a", "d"), each("bo", "olga"))
  anns = Private("ann", offer_of(id.upper_ascii(), euros: 1, revision: 2))
  expect broken_by("ann", db => db.offers.put(id, anns)) == ""
  expect broken_by(other, db => db.offers.put(id, anns)).contains("only its dispatcher")
  expect broken_by(other, db => db.offers.remove("a")).contains("only its dispatcher")
  taken_over = Private("bo", offer_of("A", euros: 1, revision: 2))
  expect broken_by("bo", db => db.offers.put("a", taken_over)).contains("only its dispatcher")
  expect broken_by("olga", db => db.offers.put("d", Private("olga", offer_of("D", euros: 1))))
    .contains("only its dispatcher")
}

test "a changed offer is for the same truck, and has a new revision" {
  changed = Private("ann", each(offer_of("A", euros: 999), offer_of("Z", revision: 2)))
  expect broken_by("ann", db => db.offers.put("a", changed)).contains("new revision")
}

test "a sailing only changes while it's open" {
  expect broken_by("olga", departs, db => accept(edit db, ["a", "b"])).contains("while it's open")

  var decided = sample_state()
  accept(edit decided, ["a", "b"])
  reopened = Sailing { trip, need: 30 }
  expect broken_by("olga", before: decided, db => db.sailings.put("ferry", reopened))
    .contains("while it's open")
  expect broken_by("ann", before: decided, db => db.offers.remove("a")).contains("is open")
}

test "an accepted set that closes a sailing is the cheapest that the standing offers make" {
  expect broken_by("olga", db => accept(edit db, ["a", "b"])) == ""
  ids = each("a", "a c", "a a", "a b c", "a withdrawn").words().list().map(id => Text(id))
  expect broken_by("olga", db => accept(edit db, ids)).contains("the cheapest")
}

test "an accepted set has no offer that's set aside, or that's for another sailing" {
  cheap = Offer { ..offer_of("D"), terms: terms_of(30, 1), offered_at: departs - 1h }
  not_standing =
    each(Offer { ..cheap, set_aside: "Not booked" }, Offer { ..cheap, sailing_id: "other" })
  var before = sample_state()
  before.offers.insert("d", Private("cy", not_standing))
  expect broken_by("olga", before: before, db => accept(edit db, ["d"])).contains("the cheapest")
  expect broken_by("olga", before: before, db => accept(edit db, ["a", "b"])) == ""
}

test "nobody accepts their own offer" {
  var before = sample_state()
  before.offers.put("a", Private("olga", offer_of("A")))
  expect broken_by("olga", before: before, db => accept(edit db, ["a", "b"]))
    .contains("their own offer")

  // `decisions.accept` refuses first, with words of its own.
  tx = saved_state.fake_tx("olga", Moment.epoch(), Role.officer.rank())
  expect access.check_none_is_own(before, tx, ["b", "a"]) fails e
    and e.message.contains("another officer")
  expect access.check_none_is_own(before, tx, ["b", "c"]) succeeds
}

test "a sailing lapses by itself, but only if it has departed with no decision" {
  lapsed = Sailing { trip, need: 30, outcome: :lapsed }
  expect broken_by("", departs, db => db.sailings.put("ferry", lapsed)) == ""
  expect broken_by("", departs - 1ms, db => db.sailings.put("ferry", lapsed)) != ""

  var decided = sample_state()
  accept(edit decided, ["a", "b"])
  expect broken_by("", departs, decided, db => db.sailings.put("ferry", lapsed)) != ""
}

test "only an officer sets an offer aside, and they change nothing else in it" {
  standing = offer_of("A")
  aside = Offer { ..standing, set_aside: "Not booked" }
  expect broken_by("olga", db => db.offers.put("a", Private("ann", aside))) == ""
  expect broken_by(each("ann", "bo"), db => db.offers.put("a", Private("ann", aside))) != ""
  cheaper = Offer { ..aside, terms: terms_of(17, 1), revision: 2 }
  expect broken_by("olga", db => db.offers.put("a", Private("ann", cheaper))) != ""

  var before = sample_state()
  before.offers.put("a", Private("ann", aside))
  expect broken_by("ann", before: before, db => db.offers.put("a", Private("ann", standing))) != ""
}

// The same boat as `trip`, as another officer might enter it.
const same_boat = Trip { ..trip, origin: "HIRTSHALS ", next_boat: departs + 1m, note: "Again" }

fn other_boat() -> Trip {
  each(
    Trip { ..trip, origin: "Frederikshavn" },
    Trip { ..trip, destination: "Kristiansand" },
    Trip { ..trip, origin: "Larvik", destination: "Hirtshals" },
    Trip { ..trip, departs: departs - 1m },
    Trip { ..trip, departs: departs + 1m },
  )
}

fn overlapping_trip() -> Trip {
  each(
    same_boat,
    Trip { ..trip, departs: departs - 1h, next_boat: departs + 1m },
    Trip { ..trip, departs: trip.next_boat - 1m, next_boat: departs + 9h },
  )
}

fn trip_apart() -> Trip {
  each(
    Trip { ..trip, origin: "Frederikshavn" },
    Trip { ..trip, destination: "Kristiansand" },
    Trip { ..trip, origin: "Larvik", destination: "Hirtshals" },
    Trip { ..trip, departs: departs - 1h, next_boat: departs },
    Trip { ..trip, departs: trip.next_boat, next_boat: departs + 9h },
  )
}

fn post(edit db: State, id: Str, posted: Trip) {
  db.sailings.insert(id, Sailing { trip: posted, need: 12 })
}

test "a boat isn't posted while it's taking offers" {
  (again, other) = (each(trip, same_boat), other_boat())
  expect broken_by("olga", db => post(edit db, "again", again)).contains("taking offers")
  expect broken_by("olga", db => post(edit db, "other", other)) == ""
  expect broken_by("olga", before: State {}, db => {
    post(edit db, "one", trip)
    post(edit db, "two", again)
  }).contains("taking offers")

  var accepted = sample_state(), called_off = sample_state()
  accept(edit accepted, ["a", "b"])
  called_off.sailings.put("ferry", Sailing { trip, need: 30, outcome: :called_off })
  for decided in [accepted, called_off] {
    expect broken_by("olga", before: decided, db => post(edit db, "again", again)) == ""
  }
}

test "a truck that already waits isn't offered on an overlapping posting" {
  var before = sample_state()
  accept(edit before, ["a", "b"])
  before.sailings.insert("second", Sailing { trip, need: 12, outcome: :called_off })
  post(edit before, "third", overlapping_trip())
  post(edit before, "other", trip_apart())

  // It makes no difference who offers it, or how they write its plate.
  (who, plate) = (each("ann", "cy"), each("A", "-a-"))
  expect broken_by_offer(before, who, "third", plate).contains("already waits")
  expect broken_by_offer(before, who, "other", plate) == ""
  expect broken_by_offer(before, who, "third", "C") == ""
}

fn broken_by_offer(before: State, who: Str, sailing_id: Str, plate: Plate) -> Text {
  broken_by(
    who,
    before: before,
    db => db.offers.insert("d", Private(who, offer_of(plate, sailing_id: sailing_id))),
  )
}

test "a truck is on offer once on open postings that overlap" {
  var before = sample_state()
  post(edit before, "other", trip_apart())
  post(edit before, "overlapping", overlapping_trip())
  (who, plate) = (each("ann", "cy"), each("A", "-a-"))
  (sailing_id, rule) = each(("ferry", "on offer once"), ("overlapping", "that's on offer"))
  expect broken_by_offer(before, who, sailing_id, plate).contains(rule)
  expect broken_by_offer(before, who, "other", plate) == ""

  before.offers.put("a", Private("bo", Offer { ..offer_of("A"), set_aside: "Not booked" }))
  expect broken_by_offer(before, who, sailing_id, plate) == ""
}

test "a new offer leaves its dispatcher no other of that truck on an open posting that overlaps" {
  var before = sample_state()
  post(edit before, "other", trip_apart())
  post(edit before, "overlapping", overlapping_trip())
  before.offers.put("a", Private("ann", Offer { ..offer_of("A"), set_aside: "Not booked" }))

  (sailing_id, plate) = (each("ferry", "overlapping"), each("A", "-a-"))
  expect broken_by_offer(before, "ann", sailing_id, plate).contains("no other of that truck")
  expect broken_by_offer(before, "ann", sailing_id, "D") == ""
  expect broken_by_offer(before, "ann", "other", plate) == ""
  expect broken_by("ann", before: before, db => {
    db.offers.remove("a")
    db.offers.insert("d", Private("ann", offer_of(plate, sailing_id: sailing_id)))
  }) == ""

  before.sailings.put("ferry", Sailing { trip, need: 30, outcome: :called_off })
  expect broken_by_offer(before, "ann", "overlapping", plate) == ""
}

// No change that keeps the other rules gets to this state, so the test puts it together by hand.
test "no truck is accepted twice on postings that overlap" {
  var before = sample_state()
  accept(edit before, ["a", "b"])
  (overlapping, apart) = (overlapping_trip(), trip_apart())
  (plate, posted, expected) = each(
    ("a", overlapping, "no truck is accepted twice on postings that overlap"),
    ("C", overlapping, ""),
    ("A", apart, ""),
  )

  post(edit before, "second", posted)
  before.offers.insert("d", Private("cy", offer_of(plate, sailing_id: "second")))
  acceptance = Acceptance { offer_ids: ["d"], officer_id: "olga", at: Moment.epoch() }
  decided = Sailing { trip: posted, need: 12, outcome: :accepted(acceptance) }
  expect broken_by("olga", before: before, db => db.sailings.put("second", decided)) == expected
}

test "a former officer doesn't offer on a sailing whose prices they could see" {
  var before = sample_state()
  post(edit before, "later", Trip { ..trip, departs: departs + 1h })
  before.former_officers.insert("ann", ["ferry"])
  expect broken_by_offer(before, "ann", "ferry", "D").contains("former officer")
  expect broken_by_offer(before, "ann", "later", "D") == ""
  expect broken_by_offer(before, "cy", "ferry", "D") == ""

  cheaper = Private("ann", offer_of("A", euros: 1, revision: 2))
  expect broken_by("ann", before: before, db => db.offers.put("a", cheaper))
    .contains("former officer")
  expect broken_by("ann", before: before, db => db.offers.remove("a")) == ""
  expect broken_by("ann", before: before, db => db.former_officers.remove("ann"))
    .contains("the record")
}

// ## Part sets

fn part_of(offer_ids: List<Text>, meters: Need) -> PartSet {
  PartSet { acceptance: Acceptance { offer_ids, officer_id: "olga", at: Moment.epoch() }, meters }
}

// A was accepted as a part of 60 m.
fn partly_freed() -> State {
  var sample = sample_state()
  sample.sailings.put("ferry", Sailing { trip, need: 60, parts: [part_of(["a"], 17)] })
  sample
}

test "a part set stays accepted, and a sailing isn't posted with one" {
  parts = each(List<PartSet>(), [part_of(["b"], 17)], [part_of(["a"], 16)])
  rewritten = Sailing { trip, need: 60, parts }
  expect broken_by("olga", before: partly_freed(), db => db.sailings.put("ferry", rewritten))
    .contains("stays accepted")

  posted = Sailing { trip: Trip { ..trip, origin: "Oslo" }, need: 60, parts: [part_of(["b"], 17)] }
  expect broken_by("olga", db => db.sailings.put("new", posted)).contains("while it's open")
}

test "a sailing with a part set can be given new meters, be called off or lapse" {
  before = partly_freed()
  open = before.sailings.get("ferry") else never
  (who, now, changed) = each(
    ("olga", departs - 1h, Sailing { ..open, need: 18 }),
    ("olga", departs - 1h, Sailing { ..open, outcome: :called_off }),
    ("", departs, Sailing { ..open, outcome: :lapsed }),
  )

  expect broken_by(who, now, before, db => db.sailings.put("ferry", changed)) == ""
  expect changed.holds("a") and changed.status(departs) is :partly_freed
}

test "an accepted offer never changes, though its sailing is open" {
  (before, rule) = (partly_freed(), "an accepted offer never changes")
  dearer = Private("ann", offer_of("A", euros: 999, revision: 2))
  aside = Private("ann", Offer { ..offer_of("A"), set_aside: "Not booked" })
  expect broken_by("ann", before: before, db => db.offers.put("a", dearer)) == rule
  expect broken_by("ann", before: before, db => db.offers.remove("a")) == rule
  expect broken_by("olga", before: before, db => db.offers.put("a", aside)) == rule
  expect broken_by("bo", before: before, db => db.offers.remove("b")) == ""
}

fn accept_part(edit db: State, part: PartSet) {
  _ = db.sailings.update("ferry", sailing => {
    sailing = Sailing { ..sailing, parts: sailing.parts + [part] }
  })
}

test "a part set is the best one, with its own meters, and has no offer that was accepted" {
  before = partly_freed()
  expect broken_by("olga", before: before, db => accept_part(edit db, part_of(["b", "c"], 34)))
    == ""
  wrong = each(part_of(["b"], 17), part_of(["b", "c"], 33), part_of(["a", "b"], 34), part_of([], 1))
  expect broken_by("olga", before: before, db => accept_part(edit db, wrong)).contains("best part")

  // These two are enough for 30 m, so they'd have to close the sailing.
  expect broken_by("olga", db => accept_part(edit db, part_of(["a", "b"], 29)))
    .contains("best part")
}

test "nobody accepts their own offer in a part set, but may accept others once theirs waits" {
  (id, rule) = each(("a", ""), ("b", "nobody accepts their own offer"))
  var before = partly_freed()
  before.offers.put(id, Private("olga", offer_of(id.upper_ascii())))
  expect broken_by("olga", before: before, db => accept_part(edit db, part_of(["b", "c"], 34)))
    == rule
}

test "no truck is accepted in two sets of one posting" {
  var before = partly_freed()
  before.offers.put("b", Private("bo", offer_of("-a-", euros: 200)))
  expect broken_by("olga", before: before, db => accept_part(edit db, part_of(["b", "c"], 34)))
    .contains("accepted twice")
}

// ## Limits

test "only an officer changes a limit, on an open sailing" {
  (before, rule) = (sample_state(), "only an officer changes a limit, on an open sailing")
  var limited = copy before
  limited.limits.put("ferry", 500.00)
  expect broken_by("olga", db => db.limits.put("ferry", 1.00)) == ""
  expect broken_by("ann", db => db.limits.put("ferry", 1.00)) == rule
  expect broken_by("ann", before: limited, db => db.limits.remove("ferry")) == rule
  expect broken_by("olga", departs, limited, db => db.limits.remove("ferry")) == rule
  expect broken_by("olga", db => db.limits.put("unposted", 1.00)) == rule
}

test "what's accepted on a posting costs no more than its limit" {
  (before, rule) = (partly_freed(), "costs no more than its limit")
  expect broken_by("olga", before: before, db => db.limits.put("ferry", 100.00)) == ""
  expect broken_by("olga", before: before, db => db.limits.put("ferry", 99.99)).contains(rule)
  expect broken_by("olga", before: before, db => {
    accept_part(edit db, part_of(["b", "c"], 34))
    db.limits.put("ferry", 599.99)
  }).contains(rule)

  // The rule about the proposed set refuses this too, so this one is asked by itself.
  var limited = sample_state()
  limited.limits.put("ferry", 299.99)
  var overspent = copy limited
  accept(edit overspent, ["a", "b"])
  expect not rules.limits_are_kept(limited, overspent)
  expect broken_by("olga", before: limited, db => accept_part(edit db, part_of(["a"], 17))) == ""
}

// ## Putting an offer back

// Ann's offer "d" on this sailing has been set aside.
fn with_one_aside(sample: State, sailing_id: Str, plate: Plate) -> State {
  var db = copy sample
  aside = Offer { ..offer_of(plate, sailing_id: sailing_id), set_aside: "Not booked" }
  db.offers.insert("d", Private("ann", aside))
  db
}

fn broken_by_putting_back(db: State, sailing_id: Str, plate: Plate) -> Text {
  back = Private("ann", offer_of(plate, sailing_id: sailing_id, revision: 2))
  broken_by("olga", before: with_one_aside(db, sailing_id, plate), it => it.offers.put("d", back))
}

test "only an officer puts an offer back, and only while its sailing is open" {
  before = with_one_aside(sample_state(), "ferry", "D")
  back = Private("ann", offer_of("D", revision: 2))
  expect broken_by("olga", departs - 1ms, before, db => db.offers.put("d", back)) == ""
  expect broken_by(each("ann", "bo"), before: before, db => db.offers.put("d", back))
    .contains("puts it back")
  expect broken_by("olga", departs, before, db => db.offers.put("d", back)).contains("is open")

  var decided = sample_state()
  accept(edit decided, ["a", "b"])
  expect broken_by_putting_back(decided, "ferry", "D").contains("is open")
}

test "an offer that's put back gets a new revision, and nothing else in it changes" {
  before = with_one_aside(sample_state(), "ferry", "D")
  back = offer_of("D", revision: 2)
  wrong = each(
    Private("bo", back),
    Private("olga", back),
    Private("ann", Offer { ..back, plate: "E" }),
    Private("ann", Offer { ..back, terms: terms_of(18, 100) }),
    Private("ann", Offer { ..back, terms: terms_of(17, 99) }),
    Private("ann", Offer { ..back, offered_at: departs - 1h }),
    Private("ann", Offer { ..back, revision: 1 }),
  )

  expect broken_by("olga", before: before, db => db.offers.put("d", wrong)).contains("puts it back")
}

test "an offer isn't put back while its truck is on offer or waits" {
  var before = sample_state()
  post(edit before, "overlapping", overlapping_trip())
  post(edit before, "other", trip_apart())
  expect broken_by_putting_back(before, "ferry", "-a-").contains("on offer once")
  expect broken_by_putting_back(before, "overlapping", "-a-").contains("that's on offer")
  expect broken_by_putting_back(before, "other", "-a-") == ""

  accept(edit before, ["a", "b"])
  expect broken_by_putting_back(before, "overlapping", "-a-").contains("already waits")
  expect broken_by_putting_back(before, "overlapping", "C") == ""
}

test "a former officer's offer isn't put back on a sailing whose prices they could see" {
  var before = sample_state()
  before.former_officers.insert("ann", ["ferry"])
  expect broken_by_putting_back(before, "ferry", "D").contains("former officer")
}
