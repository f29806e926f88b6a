// A ferry that's delayed is posted again with a later time, and the two postings then overlap.
import tasks
import test_tabs { css }
import time
import server/scenarios { wait }
import ./helpers {
  accept_set, at, call_off, empty_market, figures, hold_back, offer_by_form, offer_truck, post_at,
  printout, set_aside, terms_of, three_people, usual_posting, withdraw_offer,
}
import ./main { play }
import ./offers
import ./posting { Posting }

const waits = "This truck is already waiting for the next boat."

test "a delayed ferry doesn't pay a truck twice" with scenarios, test_tabs {
  play(() => {
    first = empty_market()
    hold_back(first, "BO 1")
    delayed = post_at(first, "15:00", "18:30")
    bos = delayed.open_for(delayed.bo)
    offer_by_form(bos, "bo-1", "17", "210")
    expect bos.is_visible(waits) and bos.is_visible("BO 1 will wait for the next boat")

    _ = offer_truck(delayed.ann, delayed.sailing, "AN 1", 17, 250)
    accept_set(delayed, delayed.proposal())
    expect figures(first.officer.open_tab("/history")) == ["€460", "2", "34 m"]
    for posting in [first, delayed] {
      expect printout(posting) == [
        "BO 1, 17 m, bo, for the boat on Mar 1, 6:30 PM",
        "AN 1, 17 m, ann, for the boat on Mar 1, 6:30 PM",
      ]
    }
  })
}

test "a truck that waits can be offered on its next boat, or another route"
    with scenarios, test_tabs {
  play(() => {
    first = empty_market()
    hold_back(first, "BO 1")
    for posting in [post_at(first, "18:29", "22:00"), post_at(first, "10:00", "14:01")] {
      expect offer_truck(first.bo, posting.sailing, "BO 1", 17, 210) fails e and e.message == waits
    }

    apart = [
      post_at(first, "18:30", "22:00"),
      post_at(first, "11:00", "14:00"),
      post_at(first, "15:00", "18:30", to: "Bergen"),
    ]
    for posting in apart {
      _ = offer_truck(first.bo, posting.sailing, "BO 1", 17, 210)
      expect printout(posting).is_empty()
    }
  })
}

test "a wait of several days overlaps the postings on each of them" with scenarios {
  play(() => {
    first = empty_market()
    friday = time.Date.parse("2027-03-05") else never
    long = first.post(Posting { ..usual_posting(17), time: at("15:00"), next_date: friday })
    last = first.post(Posting { ..usual_posting(17), date: friday, next_date: friday })
    hold_back(long, "BO 1")
    for sailing in [copy first.sailing, copy last.sailing] {
      expect offer_truck(first.bo, sailing, "BO 1", 17, 210) fails e and e.message == waits
    }
  })
}

type Release = withdrawn | set_aside | called_off | passed_over | departed

test "a truck is on offer on one of two overlapping postings at a time" with scenarios {
  play(() => {
    first = empty_market()
    second = post_at(first, "15:00", "18:30")
    _ = offer_truck(first.bo, first.sailing, "BO 1", 17, 210)
    for dispatcher in [copy first.bo, copy first.ann] {
      expect offer_truck(dispatcher, second.sailing, "bo-1", 17, 210) fails e
        and e.message == "This truck is already on offer on an overlapping posting."
    }

    match each(Release.all) {
      :withdrawn => withdraw_offer(first.bo, first.sailing, "BO 1")
      :set_aside => set_aside(first, "BO 1", "Late")
      :called_off => call_off(first)
      :passed_over => {
        _ = offer_truck(first.ann, first.sailing, "AN 1", 17, 200)
        accept_set(first, first.proposal())
      }
      :departed => wait(5h)
    }

    _ = offer_truck(first.bo, second.sailing, "BO 1", 17, 210)
    accept_set(second, second.proposal())
  })
}

test "of two offers of a truck at once on overlapping postings, just one stands" with scenarios {
  play(() => {
    first = empty_market()
    second = post_at(first, "15:00", "18:30")
    racers = [
      first.ann.new_call(Server.offers.add(first.sailing, "BO 1", terms_of(17, 210))),
      first.bo.new_call(Server.offers.add(second.sailing, "BO 1", terms_of(17, 210))),
    ]
    simulate(only: [], () => {
      replies = tasks.map_index(2, i => racers[i].send())
      expect replies.map(reply => reply.status()).sorted() == [200, 400]
    })
  })
}

test "two postings don't overlap just because each overlaps a third" with scenarios, test_tabs {
  play(() => {
    first = post_at(three_people(), "14:00", "16:00")
    (second, third) = (post_at(first, "15:00", "18:00"), post_at(first, "17:00", "20:00"))
    hold_back(first, "BO 1")
    expect offer_truck(first.bo, second.sailing, "BO 1", 17, 210) fails e and e.message == waits
    hold_back(third, "BO 1")
    _ = offer_truck(first.ann, second.sailing, "AN 1", 17, 250)
    accept_set(second, second.proposal())

    expect printout(second) == [
      "BO 1, 17 m, bo, for the boat on Mar 1, 4:00 PM",
      "AN 1, 17 m, ann, for the boat on Mar 1, 6:00 PM",
      "BO 1, 17 m, bo, for the boat on Mar 1, 8:00 PM",
    ]
    expect printout(first) == printout(second)[..2] and printout(third) == printout(second)[1..]
    expect first.bo.open_tab("/").texts(css(".line .badge")) == List.filled(3, "1 truck waits")
    expect second.open_for(first.officer).texts(css("p.alert")) == [
      "Held back on an overlapping posting, for the boat on Mar 1, 4:00 PM: BO 1.",
      "Held back on an overlapping posting, for the boat on Mar 1, 8:00 PM: BO 1.",
    ]
  })
}
