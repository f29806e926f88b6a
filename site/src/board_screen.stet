// The first screen lists the overbooked sailings, as a departure board would.
import icons { Icon }
import ../../src/account
import ../../src/sailings { Notice }
import ./layout { Shell }
import ./trip_text

view BoardScreen() at "/" in Shell {
  live me = await Server.account.me()
  live board = await Server.sailings.board()

  <title>"Overbooked sailings"</title>
  <header>
    <h1>"Overbooked sailings"</h1>
    if @me.is_officer {
      <a class="button primary" href="/post"><Icon name={icons.plus}/>"Post a sailing"</a>
    }
  </header>
  if @board.is_empty() {
    <div class="empty">
      <Icon name={icons.ship}/>
      <h2>"No sailing is overbooked"</h2>
      <p>"When an officer posts one, it appears here at once."</p>
    </div>
  }
  <ul class="board">
    for notice in @board { <SailingCard notice={notice}/> }
  </ul>
}

view SailingCard(notice: Notice) {
  trip = notice.trip

  <li class="sailing">
    <p class="departs">
      <strong>{trip_text.clock(trip, trip.departs)}</strong>
      <small>{trip_text.day(trip, trip.departs)}</small>
    </p>
    <div class="route">
      <h3><a href="/sailings/{notice.id}">{trip_text.route(trip)}</a></h3>
      <small>
        "Next boat {trip_text.day_and_clock(trip, trip.next_boat)} · {trip_text.wait(trip)} wait"
      </small>
    </div>
    <p class="need"><strong>"{notice.need} m"</strong><small>"to free"</small></p>
  </li>
}
