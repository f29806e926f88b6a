// A dispatcher's side of a sailing.
import calls
import icons { Icon }
import widgets/toasts
import ../../src/offers { OwnOffer }
import ../../src/sailings { Notice }
import ./offer_forms { NewOfferForm, OfferEditor }
import ./parts { PlateTag, price_text }

pub view OwnOffers(notice: Notice, offers: List<OwnOffer>) {
  <div class="with-side">
    <div class="stack">
      <h2>"Your trucks"</h2>
      if offers.is_empty() {
        <div class="empty">
          <Icon name={icons.truck}/>
          if notice.status is :open {
            <p>"Could one of your trucks take the next boat? Name your price for waiting."</p>
          } else {
            <p>"You offered no trucks on this sailing."</p>
          }
        </div>
      }
      <ul class="list offers">
        for offer in offers {
          <OfferRow offer={offer} is_open={notice.status is :open}/>
        }
      </ul>
    </div>
    if notice.status is :open { <NewOfferForm sailing_id={notice.id}/> }
  </div>
}

view OfferRow(offer: OwnOffer, is_open: Bool) {
  live decision = calls.deciding_on(offer)
  var is_editing = false

  <li tabindex="-1">
    <PlateTag plate={offer.plate}/>
    if @is_editing {
      <OfferEditor offer={offer} on.close={@is_editing = false}/>
    } else {
      <p class="terms">"{offer.terms.meters} m for " <b>{price_text(offer.terms.price)}</b></p>
      if is_open {
        <button class="small" aria-label="Change {offer.plate}" on.click={@is_editing = true}>
          "Change"
        </button>
        <button
          class="small"
          aria-label="Withdraw {offer.plate}"
          on.click={
            await Server.offers.withdraw(@decision.seen)
            toasts.show("{offer.plate} is no longer on offer.")
          }
        >
          "Withdraw"
        </button>
      }
    }
  </li>
}
