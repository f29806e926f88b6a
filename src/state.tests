// These tests break each rule in `State.rules` on purpose. The mutations never do, so nothing else
// would notice if a rule were weakened or removed.
import ./sailing { Trip }

const departs = Moment.epoch() + 5h

const trip = Trip {
  origin: "Hirtshals",
  destination: "Larvik",
  departs,
  next_boat: departs + 4h,
  zone: "UTC",
  note: "",
}

fn sample_state() -> State {
  var sample = State {}
  sample.sailings.insert("ferry", Sailing { trip, need: 30 })
  sample
}

// Returns the rule that this edit of the sample breaks, or "". Olga is the only officer.
fn broken_by(user_id: Str, make_edit: fn(edit State)) -> Text {
  role: Role = if user_id == "olga" { :officer } else { :dispatcher }
  before = sample_state()
  var after = copy before, tx = saved_state.fake_tx(user_id, Moment.epoch(), role.rank())
  make_edit(edit after)
  saved_state.run_rules(before, after, edit tx)
  tx.broken_rule.map(error => "{error.text()}") else ""
}

test "only an officer can set someone else's name" {
  expect broken_by(each("ann", "olga"), db => db.names.put("ann", "Ann")) == ""
  expect broken_by("bo", db => db.names.put("ann", "Ann")).contains("someone else's name")
}

test "only an officer posts or changes a sailing" {
  (id, sailing) = (each("ferry", "new"), Sailing { trip, need: 12 })
  expect broken_by("olga", db => db.sailings.put(id, sailing)) == ""
  expect broken_by("ann", db => db.sailings.put(id, sailing)).contains("only an officer")
}

test "a sailing's route, times and note never change" {
  longer_wait = Sailing { trip: Trip { ..trip, next_boat: departs + 24h }, need: 30 }
  expect broken_by("olga", db => db.sailings.put("ferry", longer_wait)).contains("never change")
  expect broken_by("olga", db => db.sailings.remove("ferry")).contains("never change")
}
