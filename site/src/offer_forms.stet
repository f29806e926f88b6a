// The forms on which a dispatcher offers a truck, and changes an offer.
import editing { Draft }
import icons { Icon }
import text_search
import widgets/combobox { Combobox }
import ../../share/money { currency_sign }
import ../../src/offer { Terms }
import ../../src/offers { KnownTruck, OwnOffer }
import ./layout { Field }
import ./parts { PlateText }

pub view NewOfferForm(sailing_id: Text, on_offer: List<Text>) {
  var draft = Draft<Terms>.blank()
  var plate = ""
  live known = Server.offers.known_trucks()
  live suggestions = (@known else []).filter(truck => {
    not on_offer.has(truck.plate) and text_search.contains(truck.plate, @plate)
  })

  fn fill_in(truck: KnownTruck) {
    @plate = truck.plate
    @draft.meters.set(truck.meters)
  }

  <form
    class="card"
    edits={edit @draft}
    key={sailing_id}
    on.submit={
      _ = await Server.offers.add(sailing_id, form)
      form.reset()
      @plate = ""
    }
  >
    <h2>"Offer a truck"</h2>
    <div>
      <label>
        "Plate"
        <Combobox
          name="plate"
          required
          text={@plate}
          options={@suggestions}
          on.input={@plate = value}
          on.pick={fill_in(value)}
        >
          view row(truck) {
            <span><PlateText plate={truck.plate}/>" · {truck.meters} m"</span>
          }
        </Combobox>
      </label>
    </div>
    <TermsFields terms={edit @draft}/>
    <button class="primary">"Offer to wait"</button>
    <p class="sealed muted">
      <Icon name={icons.lock}/>
      <span>
        "Only loading officers see your price. If the truck is chosen, it waits, and you're owed just what you asked. Until then you can change or withdraw the offer."
      </span>
    </p>
  </form>
}

pub view OfferEditor(offer: OwnOffer, on.close) {
  var draft = Draft.of(offer.terms)

  <form
    class="editor"
    edits={edit @draft}
    key={offer.id}
    on.submit={
      await Server.offers.change(offer.id, form)
      on.close()
    }
  >
    <TermsFields terms={edit @draft} is_change/>
    <footer>
      <button class="primary">"Save"</button>
      <button type="button" on.click={on.close()}>"Cancel"</button>
    </footer>
  </form>
}

view TermsFields(edit terms: Draft<Terms>, is_change: Bool = false) {
  (length, price) = if is_change { ("New length", "New price") } else { ("Length", "Price") }

  <div class="pair">
    <Field label="{length} (m)" value={edit @terms.meters} inputmode="numeric" required/>
    <Field
      label="{price} ({currency_sign})"
      value={edit @terms.price}
      inputmode="decimal"
      required
    />
  </div>
}
