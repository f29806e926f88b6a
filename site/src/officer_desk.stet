// An officer's side of a sailing: the proposed set, and every offer.
import ../../src/desk
import ../../src/sailings { Notice }
import ./offer_table { OfferTable }
import ./ramp_list { RampList }
import ./verdicts { Accepted, FallsShort, NothingAccepted, ProposedSet }

pub view OfficerDesk(notice: Notice) {
  live loaded = Server.desk.review(notice.id)

  if @loaded is some(review) {
    <div class="card stack">
      match review.verdict {
        :open(:covered(proposal)) => <ProposedSet
          notice={notice}
          review={review}
          proposal={proposal}
        />
        :open(:short(shortfall)) => <FallsShort review={review} shortfall={shortfall}/>
        :accepted(set) => <Accepted notice={notice} review={review} set={set}/>
        :nothing_accepted => <NothingAccepted/>
      }
      <RampList notice={notice} trucks={review.waiting}/>
    </div>
    <OfferTable offers={review.offers} is_open={review.verdict is :open(_)}/>
  } else {
    <div class="skeleton" style.height="20rem"></div>
  }
}
