// The cards at the top of an officer's desk, for each way that a sailing can stand.
import calls
import icons { Icon }
import widgets/dialog
import ../../src/accepted { AcceptedSet }
import ../../src/decisions
import ../../src/desk { Review }
import ../../src/plan { Obstacle, Plan }
import ../../src/sailings { Notice }
import ../../src/truck_set { TruckSet }
import ./lane { Lane }
import ./parts { PlateList, price_text }
import ./trip_text

pub view ProposedSet(notice: Notice, review: Review, plan: Plan) {
  trucks = review.offers.filter(offer => offer.placing is :proposed)

  // This is `Plan.proposal`, which the page can't call, since a type's methods stay on the server.
  proposal = match plan {
    :covered(set) => some(set)
    :partial(_, part) => part
  }

  <header class="row">
    <hgroup>
      match plan {
        :covered(_) => {
          <h2>"The cheapest set"</h2>
          <p>"No other combination of these offers frees {review.remaining} m for less."</p>
        }
        :partial(obstacle, part) => <PartHeading review={review} obstacle={obstacle} part={part}/>
      }
    </hgroup>
    if proposal is some(set) {
      <AcceptButton notice={notice} proposal={set}/>
    }
  </header>
  <Lane trucks={trucks} need={review.remaining}/>
  if proposal is some(set) { <Figures set={set}/> }
}

view PartHeading(review: Review, obstacle: Obstacle, part: TruckSet?) {
  match obstacle {
    :short(shortfall) => {
      <h2>"The offers fall short by {shortfall.missing} m"</h2>
      <p>"{shortfall.offered} m of the {review.remaining} m are on offer."</p>
    }
    :over_limit(overrun) => {
      <h2>"The cheapest set is {price_text(overrun.over)} over the limit"</h2>
      <p>"Freeing {review.remaining} m would cost {price_text(overrun.enough.total)}."</p>
    }
  }
  if part is some(set) {
    <p>"This part set frees {set.freed} m, and {set.missing} m will still be missing."</p>
  } else if review.offers.any(offer => offer.placing is :spare) {
    <p>"No truck fits the limit, so there's nothing to accept."</p>
  } else {
    <p>"There's nothing to accept."</p>
  }
}

view AcceptButton(notice: Notice, proposal: TruckSet) {
  // If the set changes while the officer is looking, their next press is stopped and explained.
  live decision = calls.deciding_on(proposal)

  <button
    class="primary end"
    on.click={
      trucks = proposal.held.size.with_noun("truck", "trucks")
      sequel: Text = if proposal.missing == 0 {
        "Offers close, and the dispatchers are told."
      } else {
        "{proposal.missing} m will still be missing, so offers stay open. These trucks' dispatchers are told."
      }

      is_sure = await dialog.confirm(
        "Hold back {trucks} for {price_text(proposal.total)}?",
        detail: "{sequel} This can't be undone.",
        accept: "Accept",
      )

      if is_sure { await Server.decisions.accept(notice.id, @decision.seen) }
    }
  >
    <Icon name={icons.check}/>
    "Accept this set"
  </button>
}

pub view Accepted(notice: Notice, review: Review) {
  // One set that was enough needs no list, since the drawing and the figures are all its own.
  is_one_set = review.verdict is :accepted and review.sets.size == 1

  <header class="row">
    <hgroup>
      <h2>"These trucks wait for the next boat"</h2>
      if is_one_set { <p>{accepted_text(notice, review.sets[0])}</p> }
    </hgroup>
    <button class="end screen-only" on.click={Window.print()}>
      <Icon name={icons.printer}/>"Print for the ramp"
    </button>
  </header>
  <Lane trucks={review.offers.filter(offer => offer.placing is :waits)} need={review.need}/>
  <Figures set={review.so_far}/>
  if not is_one_set {
    <ul class="list sets screen-only">
      for i, set in review.sets key i {
        <li>
          <div><PlateList plates={set.plates}/><small>{accepted_text(notice, set)}</small></div>
          <b>"{set.freed} m for {price_text(set.total)}"</b>
        </li>
      }
    </ul>
  }
}

fn accepted_text(notice: Notice, set: AcceptedSet) -> Text {
  "Accepted by {set.officer} on {trip_text.day_and_clock(notice.trip, set.at)}."
}

view Figures(set: TruckSet) {
  <dl class="stats screen-only">
    <div><dt>"Compensation"</dt><dd>{price_text(set.total)}</dd></div>
    <div><dt>"Trucks"</dt><dd>"{set.held.size}"</dd></div>
    <div><dt>"Lane freed"</dt><dd>"{set.freed} m"</dd></div>
    if set.missing > 0 {
      <div><dt>"Still missing"</dt><dd>"{set.missing} m"</dd></div>
    } else {
      <div><dt>"Excess"</dt><dd>"{set.excess} m"</dd></div>
    }
  </dl>
}

pub view NothingAccepted() {
  <hgroup>
    <h2>"No set was accepted"</h2>
    <p>"This posting held back no truck, and nothing is owed for it."</p>
  </hgroup>
}
