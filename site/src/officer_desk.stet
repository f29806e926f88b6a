// An officer's side of a sailing: the proposed set, the accepted ones, and every offer.
import ../../src/desk
import ../../src/sailings { Notice }
import ./offer_table { OfferTable }
import ./ramp_list { RampList }
import ./spending_limit { SpendingLimit }
import ./verdicts { Accepted, NothingAccepted, ProposedSet }

pub view OfficerDesk(notice: Notice) {
  live loaded = Server.desk.review(notice.id)

  if @loaded is some(review) {
    <SpendingLimit sailing_id={notice.id} review={review}/>
    // What's proposed depends on the limit, so it isn't printed.
    if review.verdict is :open(plan) {
      <div class="card stack screen-only">
        <ProposedSet notice={notice} review={review} plan={plan}/>
      </div>
    }
    if review.verdict is :nothing_accepted {
      <div class="card stack"><NothingAccepted/></div>
    } else if not review.sets.is_empty() {
      <div class="card stack"><Accepted notice={notice} review={review}/></div>
    }
    <RampList notice={notice} trucks={review.waiting}/>
    <OfferTable offers={review.offers} is_open={review.verdict is :open(_)}/>
  } else {
    <div class="skeleton" style.height="20rem"></div>
  }
}
