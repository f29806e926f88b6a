// A dispatcher's side of a sailing.
import calls
import icons { Icon }
import widgets/toasts
import ../../share/money { Money }
import ../../src/offers { OwnOffer }
import ../../src/sailings { Notice }
import ../../src/waiting { OwnTruck }
import ./offer_forms { NewOfferForm, OfferEditor }
import ./parts { FateBadge, PlateList, PlateTag, price_text }
import ./trip_text

// `offers` are on this posting, and `waiting` is for every posting that overlaps it.
pub view OwnOffers(notice: Notice, offers: List<OwnOffer>, waiting: List<OwnTruck>) {
  if not waiting.is_empty() {
    <WaitingTrucks notice={notice} waiting={waiting}/>
  } else if notice.status is not :open and not offers.is_empty() {
    <div class="alert result" role="status"><h2>"None of your trucks was chosen to wait"</h2></div>
  }
  <div class.with-side={notice.status is :open}>
    <div class="card stack">
      <h2>"Your trucks"</h2>
      if offers.is_empty() {
        <div class="empty">
          <Icon name={icons.truck}/>
          if notice.status is :open {
            <p>"Could one of your trucks take the next boat? Name your price for waiting."</p>
          } else if waiting.is_empty() {
            <p>"You offered no trucks on this sailing."</p>
          } else {
            <p>"You offered no more trucks on this posting."</p>
          }
        </div>
      }
      <ul class="list offers">
        for offer in offers {
          // A row starts over when it's set aside, or a form that was open would come back with it.
          <OfferRow offer={offer} is_open={notice.status is :open} key={offer.fate is :set_aside}/>
        }
      </ul>
    </div>
    if notice.status is :open {
      offered = offers.filter(offer => offer.fate is :standing | :waits).map(offer => offer.plate)
      <NewOfferForm sailing_id={notice.id} on_offer={offered}/>
    }
  </div>
}

// Each posting names its own next boat, and those may differ.
view WaitingTrucks(notice: Notice, waiting: List<OwnTruck>) {
  for next_boat in Set.of(waiting.map(truck => truck.hold.next_boat)) key next_boat {
    trucks = waiting.filter(truck => truck.hold.next_boat == next_boat)
    owed = Money.units(trucks.sum(truck => truck.price.units))

    <div class="alert result success" role="status">
      <hgroup>
        <h2>
          <PlateList plates={trucks.map(truck => truck.plate)}/>" will wait for the next boat"
        </h2>
        <p>
          "It leaves on {trip_text.day_and_clock(notice.trip, next_boat)}. You're owed {price_text(owed)}."
        </p>
        if trucks.any(truck => truck.hold.sailing_id != notice.id) {
          <p>"That covers every posting on this route whose wait overlaps this one's."</p>
        }
      </hgroup>
    </div>
  }
}

view OfferRow(offer: OwnOffer, is_open: Bool) {
  live decision = calls.deciding_on(offer)
  var is_editing = false

  <li tabindex="-1">
    <PlateTag plate={offer.plate}/>
    if @is_editing and offer.fate is :standing {
      <OfferEditor offer={offer} on.close={@is_editing = false}/>
    } else {
      <div class="details">
        <p class="terms">"{offer.terms.meters} m for " <b>{price_text(offer.terms.price)}</b></p>
        if offer.set_aside is some(reason) { <small class="reason">{reason}</small> }
        if is_open and offer.fate is :set_aside {
          <small class="reason">"An officer may put it back unless you remove it."</small>
        }
      </div>
      <FateBadge fate={offer.fate}/>
      if offer.fate is :standing {
        <button class="small" aria-label="Change {offer.plate}" on.click={@is_editing = true}>
          "Change"
        </button>
      }
      if is_open and offer.fate is not :waits {
        verb = if offer.fate is :standing { "Withdraw" } else { "Remove" }
        <button
          class="small"
          aria-label="{verb} {offer.plate}"
          on.click={
            await Server.offers.withdraw(@decision.seen)
            toasts.show("{offer.plate} is no longer on offer.")
          }
        >
          {verb}
        </button>
      }
    }
  </li>
}
