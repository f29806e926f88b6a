// One sailing. Everyone sees the trip, and what's below it depends on who they are.
import icons { Icon }
import widgets/relative_time { RelativeTime }
import ../../src/account
import ../../src/offers
import ../../src/sailings { Notice }
import ../../src/waiting
import ./layout { Shell }
import ./officer_desk { OfficerDesk }
import ./own_offers { OwnOffers }
import ./parts { StatusBadge }
import ./sailing_controls { SailingControls }
import ./trip_text

view SailingScreen(id: Text) at "/sailings/{id}" in Shell {
  live me = await Server.account.me()
  live notice = await Server.sailings.one(id)
  live own = await Server.offers.on_sailing(id)
  live own_trucks = await Server.waiting.own(id)

  <title>{trip_text.route(@notice.trip)}</title>
  <TripBanner notice={@notice}>
    if @me.is_officer and @notice.status is :open { <SailingControls notice={@notice}/> }
  </TripBanner>
  if @me.is_officer {
    <OfficerDesk notice={@notice}/>
  } else {
    <OwnOffers notice={@notice} offers={@own} waiting={@own_trucks}/>
  }
}

view TripBanner(notice: Notice, children: view()) {
  trip = notice.trip

  <div class="banner">
    <div class="heading">
      <h1>{trip_text.route(trip)}</h1>
      if notice.status is :open {
        <p class="closing">"Offers close " <RelativeTime at={trip.departs}/></p>
      } else {
        <StatusBadge status={notice.status}/>
      }
    </div>
    <dl class="facts">
      <div><dt>"Departs"</dt><dd>{trip_text.day_and_clock(trip, trip.departs)}</dd></div>
      <div><dt>"Next boat"</dt><dd>{trip_text.day_and_clock(trip, trip.next_boat)}</dd></div>
      <div><dt>"Wait"</dt><dd>{trip_text.wait(trip)}</dd></div>
      if notice.status is :open and notice.remaining < notice.need {
        <div>
          <dt>"Still to free"</dt>
          <dd class="need">"{notice.remaining} m " <small>"of {notice.need} m"</small></dd>
        </div>
      } else {
        <div><dt>"Lane to free"</dt><dd class="need">"{notice.need} m"</dd></div>
      }
      <div class="zone"><dt>"Times are local to"</dt><dd>{trip.zone}</dd></div>
    </dl>
    if not trip.note.is_blank() {
      <p class="note"><Icon name={icons.info}/><span>{trip.note}</span></p>
    }
    children()
  </div>
}
