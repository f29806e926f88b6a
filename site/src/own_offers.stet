// A dispatcher's side of a sailing.
import calls
import icons { Icon }
import locale
import widgets/toasts
import ../../share/money { Money }
import ../../src/offers { OwnOffer }
import ../../src/sailings { Notice }
import ./offer_forms { NewOfferForm, OfferEditor }
import ./parts { FateBadge, PlateTag, price_text }
import ./trip_text

pub view OwnOffers(notice: Notice, offers: List<OwnOffer>) {
  if notice.status is not :open and not offers.is_empty() {
    <Result notice={notice} offers={offers}/>
  }
  <div class.with-side={notice.status is :open}>
    <div class="card stack">
      <h2>"Your trucks"</h2>
      if offers.is_empty() {
        <div class="empty">
          <Icon name={icons.truck}/>
          if notice.status is :open {
            <p>"Could one of your trucks take the next boat? Name your price for waiting."</p>
          } else {
            <p>"You offered no trucks on this sailing."</p>
          }
        </div>
      }
      <ul class="list offers">
        for offer in offers {
          <OfferRow offer={offer} is_open={notice.status is :open}/>
        }
      </ul>
    </div>
    if notice.status is :open {
      on_offer = offers.filter(offer => offer.fate is :standing).map(offer => offer.plate)
      <NewOfferForm sailing_id={notice.id} on_offer={on_offer}/>
    }
  </div>
}

view Result(notice: Notice, offers: List<OwnOffer>) {
  waiting = offers.filter(offer => offer.fate is :waits)

  <div class="alert result" class.success={not waiting.is_empty()} role="status">
    if waiting.is_empty() {
      <h2>"None of your trucks was chosen to wait"</h2>
    } else {
      plates = locale.list(waiting.map(offer => offer.plate))
      owed = Money.units(waiting.sum(offer => offer.terms.price.units))
      <hgroup>
        <h2>"{plates} will wait for the next boat"</h2>
        <p>
          "It leaves on {trip_text.day_and_clock(notice.trip, notice.trip.next_boat)}. You're owed {price_text(owed)}."
        </p>
      </hgroup>
    }
  </div>
}

view OfferRow(offer: OwnOffer, is_open: Bool) {
  live decision = calls.deciding_on(offer)
  var is_editing = false

  <li tabindex="-1">
    <PlateTag plate={offer.plate}/>
    if @is_editing and offer.fate is :standing {
      <OfferEditor offer={offer} on.close={@is_editing = false}/>
    } else {
      <div class="details">
        <p class="terms">"{offer.terms.meters} m for " <b>{price_text(offer.terms.price)}</b></p>
        if offer.set_aside is some(reason) { <small class="reason">{reason}</small> }
      </div>
      <FateBadge fate={offer.fate}/>
      if offer.fate is :standing {
        <button class="small" aria-label="Change {offer.plate}" on.click={@is_editing = true}>
          "Change"
        </button>
      }
      if is_open {
        verb = if offer.fate is :standing { "Withdraw" } else { "Remove" }
        <button
          class="small"
          aria-label="{verb} {offer.plate}"
          on.click={
            await Server.offers.withdraw(@decision.seen)
            toasts.show("{offer.plate} is no longer on offer.")
          }
        >
          {verb}
        </button>
      }
    }
  </li>
}
