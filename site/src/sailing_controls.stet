// What else an officer can do with an open sailing.
import calls
import editing { Draft }
import icons { Icon }
import widgets/dialog
import ../../src/decisions
import ../../src/sailings { Notice }
import ./layout { Field }

pub view SailingControls(notice: Notice) {
  live decision = calls.deciding_on(notice)
  var is_editing = false

  <div class="row controls screen-only">
    <button class="small" on.click={@is_editing = true}>
      <Icon name={icons.ruler}/>"Change the meters"
    </button>
    <button
      class="small"
      on.click={
        (action_name, effect) = if notice.remaining < notice.need {
          ("Take no more offers", "The trucks that were accepted still wait, and are still owed.")
        } else {
          ("Take no offers", "This posting holds back no truck, and nothing is owed for it.")
        }

        is_sure = await dialog.confirm(
          "{action_name} for this sailing?",
          detail: "{effect} This can't be undone.",
          accept: action_name,
          is_destructive: true,
        )

        if is_sure { await Server.decisions.call_off(@decision.seen) }
      }
    >
      <Icon name={icons.ban}/>
      "Call off the offers"
    </button>
  </div>
  if @is_editing {
    <NeedEditor notice={notice} on.close={@is_editing = false}/>
  }
}

view NeedEditor(notice: Notice, on.close) {
  var draft = Draft.of(notice.need)

  <dialog.Dialog aria-label="Change the meters" on.close={on.close()}>
    <form
      edits={edit @draft}
      key={notice.id}
      on.submit={
        await Server.decisions.change_need(notice.id, form)
        on.close()
      }
    >
      <h2>"Has the load changed?"</h2>
      <Field
        label="Meters of lane to free"
        value={edit @draft}
        inputmode="numeric"
        required
        autofocus
      />
      if notice.remaining < notice.need {
        <p>"That's the total, including the {notice.need - notice.remaining} m already freed."</p>
      }
      <p class="muted">"The offers stand, and the cheapest set is worked out again."</p>
      <footer>
        <button class="primary">"Save"</button>
        <button type="button" on.click={on.close()}>"Cancel"</button>
      </footer>
    </form>
  </dialog.Dialog>
}
