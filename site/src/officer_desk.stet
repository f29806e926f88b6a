// An officer's side of a sailing: the proposed set, and every offer.
import ../../src/desk { Review }
import ../../src/plan { Proposal, Shortfall }
import ../../src/sailings { Notice }
import ./lane { Lane }
import ./offer_table { OfferTable }
import ./parts { price_text }

pub view OfficerDesk(notice: Notice) {
  live loaded = Server.desk.review(notice.id)

  if @loaded is some(review) {
    <div class="card stack verdict">
      match review.verdict {
        :open(:covered(proposal)) | :accepted(desk.AcceptedSet { proposal, .. }) => <ProposedSet
          review={review}
          proposal={proposal}
        />
        :open(:short(shortfall)) => <FallsShort review={review} shortfall={shortfall}/>
        :nothing_accepted => <h2>"No set was accepted"</h2>
      }
    </div>
    <OfferTable offers={review.offers}/>
  } else {
    <div class="skeleton" style.height="20rem"></div>
  }
}

view ProposedSet(review: Review, proposal: Proposal) {
  <hgroup>
    <h2>"The cheapest set"</h2>
    <p>"No other combination of these offers frees {review.need} m for less."</p>
  </hgroup>
  <Lane trucks={review.offers.filter(offer => offer.is_held)} need={review.need}/>
  <dl class="stats">
    <div><dt>"Compensation"</dt><dd>{price_text(proposal.total)}</dd></div>
    <div><dt>"Trucks"</dt><dd>"{proposal.held.size}"</dd></div>
    <div><dt>"Lane freed"</dt><dd>"{proposal.freed} m"</dd></div>
    <div><dt>"Excess"</dt><dd>"{proposal.excess} m"</dd></div>
  </dl>
}

view FallsShort(review: Review, shortfall: Shortfall) {
  <hgroup>
    <h2>"The offers fall short by {shortfall.missing} m"</h2>
    <p>"{shortfall.offered} m of the {review.need} m are on offer."</p>
  </hgroup>
  <Lane trucks={review.offers} need={review.need}/>
}
