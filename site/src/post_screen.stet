// Where an officer posts an overbooked sailing.
import locale
import router
import ../../share/money { currency_sign }
import ../../src/account
import ../../src/sailings
import ./layout { Field, Shell }

view PostScreen() at "/post" in Shell {
  live me = await Server.account.me()

  <title>"Post a sailing"</title>
  if @me.is_officer { <PostForm/> } else { <h1>"Only a loading officer can post a sailing."</h1> }
}

view PostForm() {
  var zone_name = locale.zone_name() else "UTC"
  var today = locale.local_date(Clock.now())

  <hgroup>
    <h1>"Post a sailing"</h1>
    <p>
      "Dispatchers put a price on this trip, so only the meters and the limit can be changed afterward."
    </p>
  </hgroup>

  // allow(unchecked-edit): The form only adds, and its dates start at today.
  <form
    class="card form-card"
    on.submit={
      id = await Server.sailings.post(@zone_name, form)
      router.push("/sailings/{id}")
    }
  >
    <div class="pair">
      <Field label="From" name="origin" required autofocus/>
      <Field label="To" name="destination" required/>
      <Field label="Departure date" name="date" type="date" value={@today} required/>
      <Field label="Departure time" name="time" type="time" required/>
      <Field label="Next boat's date" name="next_date" type="date" value={@today} required/>
      <Field label="Next boat's time" name="next_time" type="time" required/>
    </div>
    <small class="muted">"Times are in {@zone_name}. Offers close at the departure time."</small>
    <Field label="Meters of lane to free" name="need" inputmode="numeric" required/>
    <div class="screen-only">
      <Field label="Spending limit ({currency_sign}, optional)" name="limit" inputmode="decimal"/>
      <small class="muted">"Only officers see it."</small>
    </div>
    <div>
      <label>
        "Note to dispatchers (optional)"
        <textarea name="note" placeholder="Where to park, reefer plugs, meal vouchers…"></textarea>
      </label>
    </div>
    <footer>
      <button class="primary">"Post to the board"</button>
      <button type="button" on.click={router.push("/")}>"Cancel"</button>
    </footer>
  </form>
}
