// The mail that tells a dispatcher which of their trucks wait, since they may not be watching the
// board when the officer accepts.
import json { Json }
import smtp
import tzdata
import server/backend { Tx }
import server/jobs
import server/mail
import ../share/money { currency_sign }
import ../share/wording { route }
import ./mail_settings { Mailer }
import ./offer { OfferRow }
import ./sailing { Sailing }
import ./state { database }

// A letter is written as the set is accepted, so that sending it needs no access to the offers.
data Letter {
  dispatcher_id: Text,
  sailing_id: Text,
  subject: Text,
  text: Text,
  useful_until: Moment,
}

Letter is Json { is_saved = true }

data Letters {}

Letters is jobs.Queue {
  name = "results"
  Value = Letter
}

// Call this in the change that accepts a set, with the sailing as it has been saved.
pub fn queue_letters(edit tx: Tx, sailing_id: Str, sailing: Sailing, rows: [OfferRow]) {
  var by_dispatcher = Map<Text, List<OfferRow>>()
  for row in rows {
    if row.offer.stands() { by_dispatcher.get_or_insert(row.dispatcher_id, []).push(row) }
  }

  for dispatcher_id, own in by_dispatcher {
    is_waiting = own.any(row => sailing.holds(row.id))
    Letters {}.add(edit tx, dispatcher_id, Letter {
      dispatcher_id,
      sailing_id,
      subject: if is_waiting { "Hold back for the next ferry" } else { "Your offer wasn't taken" },
      text: letter_text(sailing, own),
      useful_until: sailing.trip.next_boat,
    })
  }
}

fn letter_text(sailing: Sailing, own: [OfferRow]) -> Text {
  trip = sailing.trip
  var text = "{route(trip.origin, trip.destination)}, {port_time(trip.departs, trip.zone)}\n\n"
  for row in own {
    if sailing.holds(row.id) {
      text.add("{row.offer.plate} waits for the boat on {port_time(trip.next_boat, trip.zone)}. ")
      text.add("You're owed {currency_sign}{row.offer.terms.price}.\n")
    } else {
      text.add("{row.offer.plate} wasn't chosen, and keeps its booking.\n")
    }
  }

  text
}

fn port_time(at: Moment, zone_name: Str) -> Text {
  port_zone = tzdata.load(zone_name) else panic("a sailing is only posted in a known zone")
  port_zone.format("%-d %b at %H:%M %Z", at)
}

// Sends the letters until the server stops. account_mail logs what's wrong with the settings.
pub fn send_letters() {
  (mailer, site_url) = (mail_settings.mailer(), mail_settings.site_url()) catch _ { return }
  Letters {}.run_calls(database, :one_peer, job => send(mailer, site_url, job))
}

// If this fails, it's called again later.
fn send(mailer: Mailer, site_url: Href, job: jobs.Job<Letter>) {
  letter = job.value
  if Clock.now() > letter.useful_until { return }
  member = database.members().get(letter.dispatcher_id) else return
  address = smtp.Address.parse_international(member.name) else return
  link: Href = "{site_url}/sailings/{letter.sailing_id}"
  message = smtp.Mail {
    sender: smtp.Mailbox { name: "", address: mailer.sender },
    to: [smtp.Mailbox { name: "", address }],
    subject: letter.subject,
    text: "{letter.text}\n{link}\n",
  }

  jobs.require_sent(mail.try_send_smtp(mailer.relay, job.idempotency_key, message))
}
