// The line on a sailing's card that says how it stands for the reader. The cards share one request.
import ../../src/board
import ../../src/plan { Plan }
import ../../src/sailings { Notice }
import ./parts { PlateList, StatusBadge, price_text }

pub view OfficerLine(notice: Notice) {
  live lines = Server.board.for_officer()

  line = @lines?.first_where(it => it.sailing_id == notice.id) else return

  if line.verdict is :open(plan) {
    <PlanLine plan={plan} offers={line.offer_count.with_noun("offer", "offers")}/>
  } else {
    <StatusBadge status={notice.status}/>
  }
  if not line.so_far.held.is_empty() {
    trucks = line.so_far.held.size.with_noun("truck waits", "trucks wait")
    <small>"{trucks} for {price_text(line.so_far.total)}"</small>
  }
}

// A plan depends on the limit, so it isn't printed.
view PlanLine(plan: Plan, offers: Text) {
  match plan {
    :covered(proposal) => {
      <span class="badge primary screen-only">"Ready to accept"</span>
      <small class="screen-only">"{price_text(proposal.total)}, from {offers}"</small>
    }
    :partial(obstacle, _) => {
      <span class="badge warning screen-only">
        match obstacle {
          :short(shortfall) => "{shortfall.missing} m short"
          :over_limit(overrun) => "{price_text(overrun.over)} over the limit"
        }
      </span>
      <small class="screen-only">{offers}</small>
    }
  }
}

pub view DispatcherLine(notice: Notice) {
  live lines = Server.board.for_dispatcher()

  loaded = @lines else return
  line = loaded.first_where(it => it.sailing_id == notice.id)
    else board.DispatcherLine { sailing_id: notice.id }

  if notice.status is :open {
    <StatusBadge status={:open}/>
    <small>
      if line.standing == 0 {
        "Name your price"
      } else {
        "{line.standing.with_noun("truck", "trucks")} on offer"
      }
      if line.set_aside > 0 { ", {line.set_aside} set aside" }
      if not line.waiting.is_empty() { ", {line.waiting.size} already waiting" }
    </small>
  } else if not line.waiting.is_empty() {
    <span class="badge success">{line.waiting.size.with_noun("truck waits", "trucks wait")}</span>
    <small><PlateList plates={line.waiting}/></small>
  } else {
    <StatusBadge status={notice.status}/>
    <small>"None of your trucks waits"</small>
  }
}
