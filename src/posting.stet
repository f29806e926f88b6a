// The form on which an officer posts a sailing, and how it's read.
import calls
import time
import tzdata
import zone { LocalTime, Zone }
import ./sailing { Limit, Need, Note, Port, Trip }
import ./spelling { reading_key }

// The dates and times are what the port's own clock shows.
pub data Posting {
  origin: Port,
  destination: Port,
  date: time.Date,
  time: time.TimeOfDay,
  next_date: time.Date,
  next_time: time.TimeOfDay,
  need: Need,
  limit: Limit? = none,
  note: Note = "",
}

// A date that's further off than this is a slip, and would sit on the board for years.
const a_year = 8_784h

// Fails with a message at the field that's wrong.
pub fn Posting.to_trip(self, zone_name: Str, now: Moment) -> Trip {
  if reading_key(@origin) == reading_key(@destination) {
    fail calls.invalid("That's the port that it leaves from.", field: "destination")
  }

  port_zone = tzdata.load(zone_name) else fail calls.invalid("Your time zone isn't known here.")
  departs = moment_of(port_zone, LocalTime { date: @date, time: @time }, "time")
  next_boat = moment_of(port_zone, LocalTime { date: @next_date, time: @next_time }, "next_time")
  if departs <= now {
    fail calls.invalid("That time has already passed.", field: "time")
  }

  if departs > now + a_year {
    fail calls.invalid("That's over a year away.", field: "date")
  }

  if next_boat <= departs {
    fail calls.invalid("The next boat has to leave after this one.", field: "next_time")
  }

  if next_boat > now + a_year {
    fail calls.invalid("That's over a year away.", field: "next_date")
  }

  Trip {
    origin: @origin,
    destination: @destination,
    departs,
    next_boat,
    zone: zone_name,
    note: @note,
  }
}

// When the clocks go back, an hour comes twice, and this takes the first.
fn moment_of(port_zone: Zone, local: LocalTime, field: Str) -> Moment {
  match port_zone.to_moment(local) {
    :unique(moment) | :ambiguous(moment, _) => moment
    :skipped(_, _) => fail calls.invalid("The clocks skip that time.", field: field)
  }
}
