// A sailing's spending limit, and the form that changes it. No printout may have either.
import editing { Draft }
import widgets/dialog
import ../../share/money { Money, currency_sign }
import ../../src/decisions
import ../../src/desk { Review }
import ../../src/sailing { Limit }
import ./layout { Field }
import ./parts { price_text }

pub view SpendingLimit(sailing_id: Text, review: Review) {
  var is_editing = false

  is_open = review.verdict is :open(_)

  if review.limit is none and not is_open { return }
  <div class="row limit screen-only">
    <span>
      if review.limit is some(limit) {
        "Spending limit: " <b>{price_text(limit)}</b>
        if is_open and not review.sets.is_empty() {
          ", with {price_text(Money.units(limit.units - review.so_far.total.units))} left"
        }
      } else {
        "No spending limit"
      }
    </span>
    if is_open {
      <button class="small" on.click={@is_editing = true}>
        if review.limit is none { "Set a limit" } else { "Change the limit" }
      </button>
    }
  </div>
  if @is_editing and is_open {
    <LimitEditor sailing_id={sailing_id} limit={review.limit} on.close={@is_editing = false}/>
  }
}

view LimitEditor(sailing_id: Text, limit: Limit?, on.close) {
  var draft = Draft.of(limit)

  <dialog.Dialog aria-label="Spending limit" on.close={on.close()}>
    <form
      edits={edit @draft}
      key={sailing_id}
      on.submit={
        await Server.decisions.change_limit(sailing_id, form)
        on.close()
      }
    >
      <h2>"How much may be spent?"</h2>
      <Field label="Limit ({currency_sign})" value={edit @draft} inputmode="decimal" autofocus/>
      <p class="muted">
        "It covers everything accepted on this posting, and only officers see it. Leave it blank for no limit."
      </p>
      <footer>
        <button class="primary">"Save"</button>
        <button type="button" on.click={on.close()}>"Cancel"</button>
      </footer>
    </form>
  </dialog.Dialog>
}
