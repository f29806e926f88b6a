// The first screen lists the overbooked sailings, as a departure board would.
import icons { Icon }
import ../../src/account
import ../../src/sailings { Notice }
import ./board_lines { DispatcherLine, OfficerLine }
import ./layout { Shell }
import ./trip_text

view BoardScreen() at "/" in Shell {
  live me = await Server.account.me()
  live board = await Server.sailings.board()
  live open = @board.filter(notice => notice.status is :open)
  live closed = @board.filter(notice => notice.status is not :open)

  <title>"Overbooked sailings"</title>
  <header>
    <hgroup>
      <h1>"Overbooked sailings"</h1>
      if @me.is_officer {
        <p>"Open a sailing to see the cheapest way to free its deck."</p>
      } else {
        <p>"Get paid to let a truck take the next ferry."</p>
      }
    </hgroup>
    if @me.is_officer {
      <a class="button primary" href="/post"><Icon name={icons.plus}/>"Post a sailing"</a>
    }
  </header>
  if @open.is_empty() {
    <div class="empty">
      <Icon name={icons.ship}/>
      <h2>"No sailing is taking offers"</h2>
      <p>"When an officer posts one, it appears here at once."</p>
    </div>
  }
  <ul class="board">
    for notice in @open {
      <SailingCard notice={notice} is_officer={@me.is_officer}/>
    }
  </ul>
  if not @closed.is_empty() {
    <h2>"Closed"</h2>
    <ul class="board closed">
      for notice in @closed {
        <SailingCard notice={notice} is_officer={@me.is_officer}/>
      }
    </ul>
  }
}

view SailingCard(notice: Notice, is_officer: Bool) {
  trip = notice.trip

  <li class="sailing">
    <p class="departs">
      <strong>{trip_text.clock(trip, trip.departs)}</strong>
      <small>{trip_text.day(trip, trip.departs)}</small>
    </p>
    <div class="route">
      <h3><a href="/sailings/{notice.id}">{trip_text.route(trip)}</a></h3>
      <small>
        "Next boat {trip_text.day_and_clock(trip, trip.next_boat)} · {trip_text.wait(trip)} wait"
      </small>
    </div>
    <div class="line">
      if is_officer { <OfficerLine notice={notice}/> } else { <DispatcherLine notice={notice}/> }
    </div>
    <p class="need">
      if notice.status is :open and notice.remaining < notice.need {
        <strong>"{notice.remaining} m"</strong><small>"still to free"</small>
      } else {
        <strong>"{notice.need} m"</strong><small>"to free"</small>
      }
    </p>
  </li>
}
