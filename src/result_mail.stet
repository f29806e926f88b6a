// The mail that tells a dispatcher which of their trucks wait, since they may not be watching the
// board when the officer accepts.
import json { Json }
import smtp
import tzdata
import server/backend { Tx }
import server/jobs
import server/mail
import ../share/money { currency_sign }
import ../share/wording { route }
import ./mail_settings { Mailer }
import ./offer { OfferRow, plate_key }
import ./sailing { Sailing }
import ./spelling { on_one_line }
import ./state { database, State }
import ./trucks { already_waits }
import ./waiting { holds_on }

// A letter is written as the set is accepted, so that sending it needs no access to the offers.
// It's saved until it has gone, so the queue may hold letters that an earlier release wrote.
data Letter {
  dispatcher_id: Text,
  sailing_id: Text,
  subject: Text,           // as it was written, and `subject_now` has the one to send
  heading: Text,           // the route and the departure
  lines: List<Line> = [],  // one for each truck
  useful_until: Moment,
}

// `sails` is the truck's plate, if the line says that it keeps its booking.
data Line { text: Text, sails: Text? = none }

// The first release had no lines, and saved the whole letter as "text", where the heading now is.
Letter is Json {
  is_saved = true
  heading as "text"
}

Line is Json

data Letters {}

Letters is jobs.Queue {
  name = "results"
  Value = Letter
}

const hold_back_subject = "Hold back for the next ferry"
const other_not_taken_subject = "Your other offer wasn't taken"

// `subject_now` knows a letter in which no truck waits by these very words, since that works for
// the letters of every release. If you change them, have it still recognize the ones in the queue.
const not_taken_subject = "Your offer wasn't taken"

// Call this in the change that accepts a set, with the sailing as it was and as it has been saved.
// After a part set the other offers still stand, so there's nothing to say about those yet.
pub fn queue_letters(
  edit tx: Tx,
  sailing_id: Str,
  earlier: Sailing,
  sailing: Sailing,
  rows: [OfferRow],
) {
  var by_dispatcher = Map<Text, List<OfferRow>>()
  for row in rows {
    if row.is_undecided_on(earlier) and row.fate(sailing, tx.now) is not :standing {
      by_dispatcher.get_or_insert(row.dispatcher_id, []).push(row)
    }
  }

  trip = sailing.trip
  for dispatcher_id, own in by_dispatcher {
    is_waiting = own.any(row => sailing.holds(row.id))
    Letters {}.add(edit tx, dispatcher_id, Letter {
      dispatcher_id,
      sailing_id,
      subject: if is_waiting { hold_back_subject } else { not_taken_subject },
      heading: "{route(trip.origin, trip.destination)}, {port_time(trip.departs, trip.zone)}\n\n",
      lines: own.map(row => line_about(row, sailing)),
      useful_until: trip.next_boat,
    })
  }
}

fn line_about(row: OfferRow, sailing: Sailing) -> Line {
  // An earlier release could save a plate with a line break.
  (plate, trip) = (on_one_line(row.offer.plate), sailing.trip)
  if not sailing.holds(row.id) {
    return Line { text: "{plate} wasn't chosen, and keeps its booking.\n", sails: plate }
  }

  next_boat = port_time(trip.next_boat, trip.zone)
  owed = "{currency_sign}{row.offer.terms.price}"
  Line { text: "{plate} waits for the boat on {next_boat}. You're owed {owed}.\n" }
}

// A letter can be delayed until after an overlapping posting has held back one of its trucks.
// This leaves that truck out, and returns none if that was all there was to say.
fn Letter.text_now(self, db: State) -> Text? {
  if @lines.is_empty() { return @heading }  // The first release's letters have it all in there.

  sailing = @sailing(db)
  still_true = @lines.filter(line => {
    not already_waits(db, sailing.trip, plate_key(line.sails else return true))
  })

  if still_true.is_empty() { return none }
  @heading + still_true.map(line => copy line.text).join("")
}

// A subject mustn't seem to take back a letter about a truck that waits. That letter may have been
// written after this one and have overtaken it, so this is decided as it's sent.
fn Letter.subject_now(self, db: State) -> Text {
  if @subject != not_taken_subject { return @subject }
  holds = holds_on(db, @sailing(db).trip)
  has_waiting_truck = holds.any(hold => db.offers.get(hold.offer_id)?.owner == @dispatcher_id)
  if has_waiting_truck { other_not_taken_subject } else { not_taken_subject }
}

fn Letter.sailing(self, db: State) -> Sailing {
  db.sailings.get(@sailing_id) else panic("a sailing is never removed")
}

fn port_time(at: Moment, zone_name: Str) -> Text {
  port_zone = tzdata.load(zone_name) else panic("a sailing is only posted in a known zone")
  port_zone.format("%-d %b at %H:%M %Z", at)
}

// Sends the letters until the server stops. account_mail logs what's wrong with the settings.
pub fn send_letters() {
  (mailer, site_url) = (mail_settings.mailer(), mail_settings.site_url()) catch _ { return }

  // Otherwise a letter that was true as it set out could be overtaken by the one that corrects it.
  in_turn = jobs.Options { max_concurrent_per_owner: 1 }
  Letters {}.run_calls(database, :one_peer, job => send(mailer, site_url, job), options: in_turn)
}

// If this fails, it's called again later.
fn send(mailer: Mailer, site_url: Href, job: jobs.Job<Letter>) {
  letter = job.value
  if Clock.now() > letter.useful_until { return }
  db = database.state()
  (subject, text) = (letter.subject_now(db), letter.text_now(db) else return)
  member = database.members().get(letter.dispatcher_id) else return
  address = smtp.Address.parse_international(member.name) else return
  link: Href = "{site_url}/sailings/{letter.sailing_id}"
  message = smtp.Mail {
    sender: smtp.Mailbox { name: "", address: mailer.sender },
    to: [smtp.Mailbox { name: "", address }],
    subject,
    text: "{text}\n{link}\n",
  }

  // A later try can only say less, so no harm is done if a mailbox hides it as a repeat.
  jobs.require_sent(mail.try_send_smtp(mailer.relay, job.idempotency_key, message))
}
