// How a trip is put in words. Its times are always those at the port, wherever the reader is.
import locale
import ../../share/wording
import ../../src/sailing { Trip }

pub fn route(trip: Trip) -> Text { wording.route(trip.origin, trip.destination) }

pub fn clock(trip: Trip, at: Moment) -> Text { locale.moment_time(at, zone: trip.zone) }

pub fn day(trip: Trip, at: Moment) -> Text { locale.moment_date(at, :month_and_day, trip.zone) }

pub fn day_and_clock(trip: Trip, at: Moment) -> Text { "{day(trip, at)}, {clock(trip, at)}" }

pub fn wait(trip: Trip) -> Text { locale.duration(trip.next_boat - trip.departs) }
