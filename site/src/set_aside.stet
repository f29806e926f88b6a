// The buttons with which an officer takes an offer out of the running, and puts it back.
import calls
import widgets/dialog
import widgets/toasts
import ../../src/desk { ListedOffer }
import ../../src/vetting
import ./layout { Field }
import ./parts { PlateText }

pub view SetAsideButton(offer: ListedOffer) {
  live decision = calls.deciding_on(offer.bid)
  var is_asking = false

  <button class="small" aria-label="Set aside {offer.plate}" on.click={@is_asking = true}>
    "Set aside"
  </button>
  if @is_asking {
    <dialog.Dialog aria-label="Set an offer aside" class="set-aside" on.close={@is_asking = false}>
      <form on.submit={await Server.vetting.set_aside(@decision.seen, form)}>
        <h2>"Set " <PlateText plate={offer.plate}/> " aside?"</h2>
        <p class="muted">
          "It's left out of the cheapest set. Its dispatcher sees your reason, and can offer the truck again."
        </p>
        <Field
          label="Reason"
          name="reason"
          placeholder="Not booked on this sailing"
          required
          autofocus
        />
        <footer>
          <button class="danger">"Set it aside"</button>
          <button type="button" on.click={@is_asking = false}>"Cancel"</button>
        </footer>
      </form>
    </dialog.Dialog>
  }
}

pub view PutBackButton(offer: ListedOffer) {
  live decision = calls.deciding_on(offer.bid)

  <button
    class="small"
    aria-label="Put back {offer.plate}"
    on.click={
      await Server.vetting.put_back(@decision.seen)
      toasts.show("{offer.plate} is on offer again.")
    }
  >
    "Put back"
  </button>
}
