// Earlier releases saved rows that today's rules refuse. These scenes start the server on those.
import json { Json }
import test_tabs { css }
import time
import server/jobs
import server/members
import server/private_rows { Private }
import server/rules
import server/saved_state
import server/scenarios { checkpoint, main_host, start, wait }
import server/store
import ./account { joined, signed_in }
import ./helpers {
  Market, accept_set, bid_of, column, figures, mail_to, subjects_to, offer_truck, refusal_of,
  set_aside, set_limit, status_of, terms_of,
}
import ./main { play_with }
import ./offer { Offer, OfferIndexes, Plate }
import ./people { invited }
import ./sailing { Acceptance, Need, Outcome, Trip }
import ./state { UserName, store_options }

// A sailing, from before part sets.
data OldSailing { trip: Trip, need: Need, outcome: Outcome? = none }

// The tables that those releases had, with no rules.
type OldState {
  names: store.Table<Text, UserName> = store.Table(),
  sailings: store.Table<Text, OldSailing> = store.Table(),
  offers: store.Table<Text, Private<Offer>, store.InMemory, OfferIndexes> = store.Table(),
}

OldState is store.Tables

OldState is saved_state.Stored {
  keeps_members = true
  keeps_jobs = true

  fn rules(_before: OldState, _after: OldState, edit _tx: saved_state.Tx) {}
}

const old_database = saved_state.Database<OldState>.new()

// A posting from Hirtshals to Larvik, with its hours after the scene starts. Each offer is Bo's,
// and has a price in euros. If the posting was accepted, so were all of them.
data OldPosting {
  departs: Int,
  next_boat: Int,
  need: Need = 17,
  offers: List<(Plate, Int)>,
  lengths: List<Int>? = none,  // Without these, each truck is 17 m long.
  set_aside: Plate? = none,
  is_accepted: Bool = false,
  is_called_off: Bool = false,
}

fn OldState.add(edit self, sailing_id: Str, posting: OldPosting, dispatcher_id: Str) {
  at = time.parse("2027-03-01T09:00:00Z") else never
  var offer_ids = List<Text>()
  for i, (plate, euros) in posting.offers {
    terms = terms_of(if posting.lengths is some(lengths) { lengths[i] } else { 17 }, euros)
    var offer = Offer { sailing_id, plate, terms, offered_at: at }
    if posting.set_aside == plate { offer.set_aside = "Not booked" }
    @offers.insert("{sailing_id}-{i}", Private(dispatcher_id, offer))
    offer_ids.push("{sailing_id}-{i}")
  }

  (departs, next_boat) = (at + 1h * posting.departs, at + 1h * posting.next_boat)
  trip = Trip {
    origin: "Hirtshals",
    destination: "Larvik",
    departs,
    next_boat,
    zone: "UTC",
    note: "",
  }

  var sailing = OldSailing { trip, need: posting.need }
  if posting.is_called_off { sailing.outcome = :called_off }
  if posting.is_accepted {
    sailing.outcome = :accepted(Acceptance { offer_ids, officer_id: "", at })
  }

  @sailings.insert(sailing_id, sailing)
}

// A letter to Bo, in the form that's in the queue. The first release had no `lines`.
data OldLetter {
  dispatcher_id: Text = "",
  sailing_id: Text,
  subject: Text,
  text: Text,
  lines: List<OldLine>? = none,
  useful_until: Moment = time.parse("2027-03-01T18:00:00Z") else never,
}

data OldLine { text: Text, sails: Text? = none }

OldLetter is Json { is_saved = true }
OldLine is Json

data OldLetters {}

OldLetters is jobs.Queue {
  name = "results"
  Value = OldLetter
}

// Call this before the server starts. The postings' ids are "old0", "old1" and so on.
fn save(postings: [OldPosting], letters: [OldLetter] = []) {
  main_host().run_function(() => {
    with saved_state.Store = old_database.open(store_options) {
      old_database.change(rules.no_caller(), (db, tx) => {
        bo = members.add_account(edit tx, "bo@example.com", members.no_password(), old_database)
        for i, posting in postings { db.add("old{i}", posting, bo.id) }
        for letter in letters {
          OldLetters {}.add(edit tx, bo.id, OldLetter { ..letter, dispatcher_id: bo.id })
        }
      })

      old_database.close()
    } catch e {
      expect "{e}" == ""
    }
  })
}

// Starts the server on these postings, and gives the scene the last of them.
fn play_on(postings: [OldPosting], scene: fn(Market)) {
  play_with(false, () => {
    save(postings)
    start([])
    (officer, ann, (bo, _)) = (signed_in("admin"), joined("ann"), invited("bo"))
    scene(Market { officer, ann, bo, sailing: "old{postings.size - 1}" })
  })
}

const cyrillic: Plate = "\u{421}\u{410} 1234 \u{410}\u{412}"

test "a set with one truck under two spellings is refused until one is set aside"
    with scenarios, test_tabs {
  offers: List<(Plate, Int)> = [("CA 1234 AB", 210), (cyrillic, 210), ("BO 1", 400)]
  play_on([OldPosting { departs: 5, next_boat: 9, need: 34, offers }], market => {
    office = market.open_for(market.officer)
    expect figures(office) == ["€420", "2", "34 m", "0 m"]
    office.click("Accept this set")
    office.click("Accept")
    expect office.has_text(
      css("body"),
      "Nothing was accepted: CA 1234 AB is in that set twice. Set one of its offers aside.",
    )
    expect status_of(market) is :open

    office.click("Set aside {cyrillic}")
    office.type("Reason", "Offered twice")
    office.click("Set it aside")
    expect figures(office) == ["€610", "2", "34 m", "0 m"]
    office.click("Accept this set")
    office.click("Accept")
    expect status_of(market) is :accepted
  })
}

test "a truck that was paid twice stays, isn't paid again, and stops no other"
    with scenarios, test_tabs {
  postings = [
    OldPosting { departs: 5, next_boat: 9, offers: [("BO 1", 210)], is_accepted: true },
    OldPosting { departs: 6, next_boat: 9, offers: [("BO 1", 210)], is_accepted: true },
    OldPosting { departs: 7, next_boat: 9, offers: [("BO-1", 210), ("AN 1", 250)] },
  ]
  play_on(postings, third => {
    expect accept_set(third, third.proposal()) fails e
      and e.message
        == "Nothing was accepted: BO-1 already waits on an overlapping posting. Set its offer aside."
    set_aside(third, "BO-1", "It waits")
    accept_set(third, third.proposal())
    expect figures(third.officer.open_tab("/history")) == ["€670", "3", "51 m"]
    expect third.open_for(third.bo).texts(css(".result h2, .result h2 + p")) == [
      "BO 1 and AN 1 will wait for the next boat",
      "It leaves on Mar 1, 6:00 PM. You're owed €670.",
    ]
  })
}

test "a part set doesn't pay a truck that an earlier one held under another spelling"
    with scenarios {
  offers: List<(Plate, Int)> = [("CA 1234 AB", 210), (cyrillic, 210)]
  play_on([OldPosting { departs: 5, next_boat: 9, need: 60, offers }], market => {
    expect accept_set(market, market.proposal()) fails e and e.message.contains("in that set twice")
    set_limit(market, 210.00)
    accept_set(market, market.proposal())
    set_limit(market, none)
    expect accept_set(market, market.proposal()) fails e
      and e.message
        == "Nothing was accepted: {cyrillic} already waits on this posting. Set its offer aside."
  })
}

test "sailings from before part sets are as they were, and an open one takes a part set"
    with scenarios, test_tabs {
  postings = [
    OldPosting {
      departs: 1,
      next_boat: 2,
      need: 30,
      offers: [("BO 1", 210), ("BO 2", 220)],
      is_accepted: true,
    },
    OldPosting { departs: 3, next_boat: 4, offers: [("BO 3", 230)], is_called_off: true },
    OldPosting { departs: 5, next_boat: 9, need: 60, offers: [("BO 4", 240), ("BO 5", 250)] },
  ]
  play_on(postings, short => {
    office = short.officer.open_tab("/history")
    expect column(office, 2) == ["Offers called off", "Decided"]
    expect figures(office) == ["€430", "2", "34 m"]
    office.visit("/sailings/old0")
    expect figures(office) == ["€430", "2", "34 m", "4 m"]
      and column(office, 2) == ["Waits", "Waits"]
    office.visit("/sailings/old1")
    expect office.is_visible("No set was accepted") and column(office, 2) == ["Not taken"]

    office.visit("/sailings/old2")
    expect office.is_visible("No spending limit")
      and office.is_visible("The offers fall short by 26 m")
    office.click("Accept this set")
    office.click("Accept")
    expect status_of(short) is :open and column(office, 2) == ["Waits", "Waits"]
  })
}

test "an offer that an earlier release set aside can be put back" with scenarios, test_tabs {
  posting = OldPosting {
    departs: 5,
    next_boat: 9,
    need: 30,
    offers: [("AN 1", 250), ("AN 2", 200), ("BO 1", 210), ("BO 2", 330)],
    lengths: [25, 17, 15, 12],
    set_aside: "BO 1",
  }

  play_on([posting], market => {
    expect market.proposed_plates() == ["AN 1", "AN 2"]
    office = market.open_for(market.officer)
    office.click("Put back BO 1")
    expect market.proposed_plates() == ["AN 2", "BO 1"]
    expect figures(office) == ["€410", "2", "32 m", "2 m"]
  })
}

test "a truck that an earlier release let its dispatcher repeat stands once, until both are replaced"
    with scenarios {
  offers: List<(Plate, Int)> = [("BO 1", 210), ("BO-1", 300)]
  play_on([OldPosting { departs: 5, next_boat: 9, offers, set_aside: "BO 1" }], market => {
    expect refusal_of(market, bid_of(market, "BO 1")).contains("has another offer")
    set_aside(market, "BO-1")
    _ = offer_truck(market.bo, market.sailing, "BO1", 17, 400)
    expect market.review().offers.map(it => it.plate) == ["BO1"]
  })
}

test "a plate that was saved with a line break is accepted, and mailed on one line" with scenarios {
  play_on([OldPosting { departs: 5, next_boat: 9, offers: [("A\nB 2", 210)] }], market => {
    since = checkpoint()
    accept_set(market, market.proposal())
    wait(1m)
    expect mail_to("bo", since)[1]
      == "A B 2 waits for the boat on 1 Mar at 18:00 UTC. You're owed €210.00."
  })
}

// BO 1 waits on the first posting, which overlaps the second and not the third.
test "a letter that an earlier release queued is sent, and allows for a truck that waits"
    with scenarios {
  postings = [
    OldPosting { departs: 5, next_boat: 9, offers: [("BO 1", 210)], is_accepted: true },
    OldPosting { departs: 6, next_boat: 9, offers: [] },
    OldPosting { departs: 9, next_boat: 12, offers: [] },
  ]
  (not_taken, other) = ("Your offer wasn't taken", "Your other offer wasn't taken")
  lines = ["BO 1", "BO 2"].map(plate => OldLine { text: "{plate} sails.\n", sails: Text(plate) })
  usual = OldLetter { sailing_id: "old1", subject: not_taken, text: "Heading\n\n", lines }
  (letter, subject, body): (OldLetter, Text, List<Text>) = each(
    (usual, other, ["Heading", "BO 2 sails."]),
    (
      OldLetter { ..usual, sailing_id: "old2" },
      not_taken,
      ["Heading", "BO 1 sails.", "BO 2 sails."],
    ),
    (OldLetter { ..usual, subject: other }, other, ["Heading", "BO 2 sails."]),
    (OldLetter { ..usual, text: "All of it\n", lines: none }, other, ["All of it"]),
  )

  play_with(false, () => {
    save(postings, [letter])
    since = checkpoint()
    start([])
    wait(1m)
    expect subjects_to("bo", since) == [subject]
    expect mail_to("bo", since) == body + ["https://app.example/sailings/{letter.sailing_id}"]
  })
}

// A plate is one of three trucks', in one of two spellings.
data Spelling { truck: Few, is_cyrillic: Bool }
type Few = Int where 1 <= it <= 3
type Spellings = List<Spelling> where 1 <= it.size <= 2
data Drawn { departs: Few, hours: Few, trucks: Spellings }
type Earlier = List<Drawn> where it.size <= 2

fn Spelling.plate(self) -> Plate {
  if @is_cyrillic { "\u{422} {@truck}" } else { "T{@truck}" }
}

fn Drawn.posting(self, is_accepted: Bool) -> OldPosting {
  OldPosting {
    departs: @departs,
    next_boat: @departs + @hours,
    need: 17 * @trucks.size,
    offers: @trucks.map(it => (it.plate(), 100)),
    is_accepted,
  }
}

test "whatever was saved, a set is refused just if it would pay a truck again" (
  earlier: Earlier,
  last: Drawn,
) with scenarios {
  set_time_limit(5m)
  rivals = earlier.filter(it => {
    it.departs < last.departs + last.hours and last.departs < it.departs + it.hours
  })

  paid = rivals.flat_map(it => copy it.trucks) + last.trucks
  repeated = last.trucks.filter(one => paid.count(other => other.truck == one.truck) > 1)
  play_on(earlier.map(it => it.posting(true)) + [last.posting(false)], market => {
    if repeated.is_empty() { return accept_set(market, market.proposal()) }
    expect accept_set(market, market.proposal()) fails e
      and e.kind is :invalid
      and repeated.any(it => e.message.contains(it.plate()))
    expect status_of(market) is :open
  })
}
