import test_tabs { css }
import server/scenarios
import ./helpers { Market, accept_set, at, call_off, offer_truck, usual_market, usual_posting }
import ./main { play }
import ./posting { Posting }

// ANN 2 and BO 1 wait from the first posting of a boat, and BO 2 from the second.
fn two_postings() -> (Market, Market) {
  first = usual_market()
  accept_set(first, first.proposal())
  second = first.post_again()
  _ = offer_truck(second.ann, second.sailing, "ANN 1", 25, 400)
  _ = offer_truck(second.bo, second.sailing, "BO 2", 12, 330)
  accept_set(second, second.proposal())
  (first, second)
}

test "a dispatcher isn't told that no truck waits, when one does from another posting"
    with scenarios, test_tabs {
  play(() => {
    (first, second) = two_postings()
    expect first.ann.open_tab("/").texts(css(".line small")) == ["ANN 2", "ANN 2"]
    for posting in [first, second] {
      anns = posting.open_for(posting.ann)
      expect anns.texts(css(".result h2")) == ["ANN 2 will wait for the next boat"]
      bos = posting.open_for(posting.bo)
      expect bos.texts(css(".result h2")) == ["BO 1 and BO 2 will wait for the next boat"]
      expect bos.is_visible("It leaves on Mar 1, 6:30 PM. You're owed €540.")
    }
  })
}

test "the printout for the ramp has the trucks of every posting" with scenarios, test_tabs {
  play(() => {
    (first, second) = two_postings()
    office = first.open_for(first.officer)
    office.set_printing(true)
    for posting in [first, second] {
      office.visit("/sailings/{posting.sailing}")
      expect office.texts(css(".ramp-list li"))
        == ["ANN 2, 17 m, ann", "BO 1, 15 m, bo", "BO 2, 12 m, bo"].map(
          truck => "{truck}, for the boat on Mar 1, 6:30 PM"
        )
      expect not office.screen().contains("€")
    }
  })
}

test "a posting that's open or called off still tells of the trucks that wait"
    with scenarios, test_tabs {
  play(() => {
    first = usual_market()
    accept_set(first, first.proposal())
    second = first.post_again()
    board = second.bo.open_tab("/")
    expect board.texts(css(".line small")) == ["Name your price, 1 already waiting", "BO 1"]
    expect second.open_for(second.bo).is_visible("BO 1 will wait for the next boat")

    call_off(second)
    board.reload()
    expect board.texts(css(".line small")) == ["BO 1", "BO 1"]
    expect second.open_for(second.officer).is_visible(
      "Held back on an overlapping posting, for the boat on Mar 1, 6:30 PM: ANN 2 and BO 1."
    )
  })
}

test "each truck is told the next boat that its own posting named" with scenarios, test_tabs {
  play(() => {
    first = usual_market()
    accept_set(first, first.proposal())
    second = first.post(Posting { ..usual_posting(12), next_time: at("22:00") })
    _ = offer_truck(second.bo, second.sailing, "BO 2", 12, 330)
    accept_set(second, second.proposal())
    expect second.open_for(second.bo).texts(css(".result h2, .result h2 + p")) == [
      "BO 1 will wait for the next boat",
      "It leaves on Mar 1, 6:30 PM. You're owed €210.",
      "BO 2 will wait for the next boat",
      "It leaves on Mar 1, 10:00 PM. You're owed €330.",
    ]
  })
}
