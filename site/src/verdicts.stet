// The card at the top of an officer's desk, for each way that a sailing can stand.
import calls
import icons { Icon }
import widgets/dialog
import ../../src/decisions
import ../../src/desk { AcceptedSet, Review }
import ../../src/plan { Proposal, Shortfall }
import ../../src/sailings { Notice }
import ./lane { Lane }
import ./parts { price_text }
import ./trip_text

pub view ProposedSet(notice: Notice, review: Review, proposal: Proposal) {
  // If the set changes while the officer is looking, their next press is stopped and explained.
  live decision = calls.deciding_on(proposal)

  <header class="row">
    <hgroup>
      <h2>"The cheapest set"</h2>
      <p>"No other combination of these offers frees {review.need} m for less."</p>
    </hgroup>
    <button
      class="primary end"
      on.click={
        trucks = proposal.held.size.with_noun("truck", "trucks")
        is_sure = await dialog.confirm(
          "Hold back {trucks} for {price_text(proposal.total)}?",
          detail: "Offers close, and the dispatchers are told. This can't be undone.",
          accept: "Accept",
        )

        if is_sure { await Server.decisions.accept(notice.id, @decision.seen) }
      }
    >
      <Icon name={icons.check}/>
      "Accept this set"
    </button>
  </header>
  <HeldTrucks review={review} proposal={proposal}/>
}

pub view Accepted(notice: Notice, review: Review, set: AcceptedSet) {
  <header class="row">
    <hgroup>
      <h2>"These trucks wait for the next boat"</h2>
      <p>"Accepted by {set.officer} on {trip_text.day_and_clock(notice.trip, set.at)}."</p>
    </hgroup>
    <button class="end screen-only" on.click={Window.print()}>
      <Icon name={icons.printer}/>"Print for the ramp"
    </button>
  </header>
  <HeldTrucks review={review} proposal={set.proposal}/>
}

view HeldTrucks(review: Review, proposal: Proposal) {
  <Lane trucks={review.offers.filter(offer => offer.placing is :held)} need={review.need}/>
  <dl class="stats screen-only">
    <div><dt>"Compensation"</dt><dd>{price_text(proposal.total)}</dd></div>
    <div><dt>"Trucks"</dt><dd>"{proposal.held.size}"</dd></div>
    <div><dt>"Lane freed"</dt><dd>"{proposal.freed} m"</dd></div>
    <div><dt>"Excess"</dt><dd>"{proposal.excess} m"</dd></div>
  </dl>
}

pub view FallsShort(review: Review, shortfall: Shortfall) {
  <hgroup>
    <h2>"The offers fall short by {shortfall.missing} m"</h2>
    <p>"{shortfall.offered} m of the {review.need} m are on offer."</p>
  </hgroup>
  <Lane trucks={review.offers.filter(offer => offer.placing is not :set_aside)} need={review.need}/>
}

pub view NothingAccepted() {
  <hgroup>
    <h2>"No set was accepted"</h2>
    <p>"This posting held back no truck, and nothing is owed for it."</p>
  </hgroup>
}
