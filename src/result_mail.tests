import time
import server/scenarios { Checkpoint, checkpoint, kill, set_peer, start, wait }
import ./account { joined }
import ./helpers {
  Market, accept_set, at, empty_market, hold_back, mail_to, offer_truck, post_at, set_aside,
  subjects_to, three_people, usual_market, usual_posting,
}
import ./main { play }
import ./posting { Posting }
import ./sailings

// Gives what someone was mailed about a truck, in the order that it was sent.
fn lines_about(plate: Str, name: Str, since: Checkpoint) -> List<Text> {
  since.outgoing_calls("MAIL {name}@example.com").flat_map(mail => {
    mail.body.lines().filter(line => line.starts_with("{plate} ")).map(line => Text(line))
  })
}

test "each dispatcher is mailed about their own trucks, and nobody else's" with scenarios {
  play(() => {
    (market, cy, _) = (usual_market(), joined("cy"), joined("di"))
    _ = offer_truck(cy, market.sailing, "CY 1", 20, 900)
    set_aside(market, "BO 2")
    since = checkpoint()
    accept_set(market, market.proposal())
    wait(1m)

    (heading, link) =
      ("Hirtshals → Larvik, 1 Mar at 14:00 UTC", "https://app.example/sailings/{market.sailing}")
    expect mail_to("ann", since) == [
      heading,
      "ANN 1 wasn't chosen, and keeps its booking.",
      "ANN 2 waits for the boat on 1 Mar at 18:30 UTC. You're owed €200.00.",
      link,
    ]
    expect mail_to("cy", since) == [heading, "CY 1 wasn't chosen, and keeps its booking.", link]
    expect mail_to("di", since).is_empty()
    expect not mail_to("bo", since).any(line => line.contains("BO 2"))
    expect subjects_to("ann", since) == ["Hold back for the next ferry"]
    expect subjects_to("cy", since) == ["Your offer wasn't taken"]
  })
}

test "a time that comes twice is the first, and the mail names each time's zone" with scenarios {
  play(() => {
    (people, day) = (three_people(), time.Date.parse("2027-10-31") else never)
    posting = Posting {
      ..usual_posting(17),
      date: day,
      time: at("02:30"),
      next_date: day,
      next_time: at("03:30"),
    }

    market = Market {
      ..people,
      sailing: people.officer.send(Server.sailings.post("Europe/Oslo", posting)),
    }

    trip = market.bo.send(Server.sailings.one(market.sailing)).trip
    expect "{trip.departs}" == "2027-10-31T00:30:00.000Z" and trip.next_boat - trip.departs == 2h

    since = checkpoint()
    _ = offer_truck(market.bo, market.sailing, "BO 1", 17, 200)
    accept_set(market, market.proposal())
    wait(1m)
    expect mail_to("bo", since) == [
      "Hirtshals → Larvik, 31 Oct at 02:30 CEST",
      "BO 1 waits for the boat on 31 Oct at 03:30 CET. You're owed €200.00.",
      "https://app.example/sailings/{market.sailing}",
    ]
  })
}

test "a line break in a plate is saved as a space, so it can't begin a line of the mail"
    with scenarios {
  play(() => {
    (market, since) = (empty_market(), checkpoint())
    hold_back(market, "A\nB 2")
    wait(1m)
    expect market.proposed_plates() == ["A B 2"]
    expect mail_to("bo", since)[1]
      == "A B 2 waits for the boat on 1 Mar at 18:30 UTC. You're owed €210.00."
  })
}

test "a letter waits for a relay that's down" with scenarios {
  play(() => {
    market = usual_market()
    set_peer("smtp", :down)
    accept_set(market, market.proposal())
    wait(5m)
    since = checkpoint()
    set_peer("smtp", :ok)
    wait(15m)
    expect mail_to("bo", since)
      .has("BO 1 waits for the boat on 1 Mar at 18:30 UTC. You're owed €210.00.")
  })
}

test "a letter isn't sent once the next boat has left" with scenarios {
  play(() => {
    market = usual_market()
    set_peer("smtp", :down)
    accept_set(market, market.proposal())
    wait(10h)
    since = checkpoint()
    set_peer("smtp", :ok)
    wait(1h)
    expect mail_to("bo", since).is_empty()
  })
}

test "a late letter doesn't say that a truck sails once it has been held back" with scenarios {
  play(() => {
    market = usual_market()
    set_peer("smtp", :down)
    accept_set(market, market.proposal())
    wait(10m)
    since = checkpoint()
    set_peer("smtp", :ok)
    again = market.post_again()
    _ = offer_truck(market.bo, again.sailing, "BO 2", 12, 330)
    accept_set(again, again.proposal())
    wait(30m)

    expect lines_about("BO 2", "bo", since)
      == ["BO 2 waits for the boat on 1 Mar at 18:30 UTC. You're owed €330.00."]
    expect lines_about("BO 1", "bo", since)
      == ["BO 1 waits for the boat on 1 Mar at 18:30 UTC. You're owed €210.00."]
    expect lines_about("ANN 1", "ann", since) == ["ANN 1 wasn't chosen, and keeps its booking."]
  })
}

test "a late letter leaves out a truck that a delayed ferry has held back" with scenarios {
  play(() => {
    first = empty_market()
    set_peer("smtp", :down)
    _ = offer_truck(first.bo, first.sailing, "BO 2", 17, 300)
    hold_back(first, "BO 1")
    hold_back(post_at(first, "15:00", "18:30"), "BO 2")
    wait(10m)
    since = checkpoint()
    set_peer("smtp", :ok)
    wait(30m)

    for plate in ["BO 1", "BO 2"] {
      expect lines_about(plate, "bo", since)
        == ["{plate} waits for the boat on 1 Mar at 18:30 UTC. You're owed €210.00."]
    }
  })
}

test "a subject doesn't seem to take back a truck that waits on an overlapping posting"
    with scenarios {
  play(() => {
    (first, di) = (empty_market(), joined("di"))
    hold_back(first, "BO 1")
    wait(1m)
    (departs, next_boat, subject) = each(
      ("15:00", "18:30", "Your other offer wasn't taken"),
      ("18:30", "22:00", "Your offer wasn't taken"),
    )

    (second, since) = (post_at(first, departs, next_boat), checkpoint())
    _ = offer_truck(second.bo, second.sailing, "BO 2", 17, 500)
    _ = offer_truck(di, second.sailing, "DI 1", 17, 400)
    _ = offer_truck(second.ann, second.sailing, "AN 1", 17, 100)
    accept_set(second, second.proposal())
    wait(1m)
    expect subjects_to("bo", since) == [subject]
      and subjects_to("di", since) == ["Your offer wasn't taken"]
    expect mail_to("bo", since) == [
      "Hirtshals → Larvik, 1 Mar at {departs} UTC",
      "BO 2 wasn't chosen, and keeps its booking.",
      "https://app.example/sailings/{second.sailing}",
    ]
  })
}

test "a late letter's subject allows for a truck that has been held back since" with scenarios {
  play(() => {
    first = empty_market()
    set_peer("smtp", :down)
    _ = offer_truck(first.ann, first.sailing, "AN 1", 17, 300)
    hold_back(first, "BO 1")
    hold_back(Market { ..post_at(first, "15:00", "18:30"), bo: first.ann }, "AN 2")
    wait(10m)
    since = checkpoint()
    set_peer("smtp", :ok)
    wait(30m)
    expect subjects_to("ann", since).sorted()
      == ["Hold back for the next ferry", "Your other offer wasn't taken"]
  })
}

test "letters outlast a restart, and get their subjects as they go" with scenarios {
  play(() => {
    (first, cy) = (empty_market(), joined("cy"))
    set_peer("smtp", :down)
    _ = offer_truck(first.bo, first.sailing, "BO 1", 17, 200)
    _ = offer_truck(first.ann, first.sailing, "AN 1", 17, 300)
    _ = offer_truck(cy, first.sailing, "CY 1", 17, 400)
    accept_set(first, first.proposal())
    delayed = post_at(first, "15:00", "18:30")
    _ = offer_truck(delayed.ann, delayed.sailing, "AN 2", 17, 200)
    accept_set(delayed, delayed.proposal())

    kill()
    since = checkpoint()
    set_peer("smtp", :ok)
    start([])
    wait(30m)
    expect subjects_to("bo", since) == ["Hold back for the next ferry"]
    expect subjects_to("ann", since).sorted()
      == ["Hold back for the next ferry", "Your other offer wasn't taken"]
    expect subjects_to("cy", since) == ["Your offer wasn't taken"]
  })
}

// One posting of a boat: how the relay behaves, who offers the trucks that are left, and how long
// it is until the next posting.
type Relay = up | down | slow
type Minutes = Int where 0 <= it <= 12
data Round { relay: Relay, is_anns: Bool, minutes: Minutes }
type Rounds = List<Round> where 2 <= it.size <= 3

test "whatever the relay does, the last word on a truck is true" (rounds: Rounds) with scenarios {
  set_time_limit(5m)
  play(() => {
    (people, since) = (three_people(), checkpoint())

    // Each posting holds back the first truck that's left, so the last truck always sails.
    for number, round in rounds {
      set_peer("smtp", match round.relay {
        :up => :ok
        :down => :down
        :slow => :slow(5s)
      })

      market = people.post_again()
      dispatcher = if round.is_anns { market.ann } else { market.bo }
      for truck in number..=rounds.size {
        _ = offer_truck(dispatcher, market.sailing, "T{truck}", 12, 1)
      }

      accept_set(market, market.proposal())
      wait(1m * round.minutes)
    }

    set_peer("smtp", :ok)
    wait(1h)
    for number, round in rounds {
      name = if round.is_anns { "ann" } else { "bo" }
      expect lines_about("T{number}", name, since).last()?.contains("waits") == true

      // A letter is sent again if the relay goes down before it confirms. So this counts the
      // letters by their links, of which each posting has its own.
      links = since.outgoing_calls("MAIL {name}@example.com")
        .filter(mail => mail.body.contains("T{rounds.size} wasn't chosen"))
        .map(mail => Text(mail.body.cut_text("https:").1 else ""))
      expect Set.of(links).size == rounds.count(other => other.is_anns == round.is_anns)
    }
  })
}

// Each posting overlaps the others, and holds back one truck of whoever wins it.
test "once a dispatcher is told to hold back, no later subject says that nothing of theirs was taken"
    with scenarios {
  set_time_limit(5m)
  (winners, outage) = (List.filled_by(3, _ => each("ann", "bo")), each(0..=2))
  play(() => {
    (first, since) = (empty_market(), checkpoint())
    for number, winner in winners {
      // The letters of an outage are tried again later, so a newer one can overtake them.
      set_peer("smtp", if number < outage { :down } else { :ok })
      market = if number == 0 { copy first } else { post_at(first, "14:{number}0", "18:30") }
      for (name, dispatcher) in [("ann", copy market.ann), ("bo", copy market.bo)] {
        _ = offer_truck(
          dispatcher,
          market.sailing,
          "{name} {number}",
          17,
          if name == winner { 1 } else { 2 },
        )
      }

      accept_set(market, market.proposal())
      wait(10m)
    }

    wait(1h)
    for name in ["ann", "bo"] {
      subjects = subjects_to(name, since)
      if subjects.find("Hold back for the next ferry") is some(told) {
        expect not subjects[told..].has("Your offer wasn't taken")
      } else {
        expect not winners.has(name) and Set.of(subjects) == Set.of(["Your offer wasn't taken"])
      }
    }
  })
}
