// An overbooked sailing, as it's saved.
import server/store
import ../share/money { Money }
import ./meaning
import ./spelling { reading_key }

pub type Port = Text
  where not it.is_blank() and it.char_count() <= 40, "Enter a port, in up to 40 characters."

pub type Note = Text where it.char_count() <= 300, "Keep the note to 300 characters."
pub type Need = Int where 1 <= it <= 1_000, "Enter whole meters, from 1 to 1,000."

// The most that may be spent on one posting.
pub type Limit = Money where 0.01 <= it <= 1_000_000.00, "Enter a limit from 0.01 to 1,000,000."

// What a dispatcher puts a price on. `zone` names the time zone of the port, as in "Europe/Oslo".
pub data Trip {
  origin: Port,
  destination: Port,
  departs: Moment,
  next_boat: Moment,
  zone: Text,
  note: Note,
} where departs < next_boat

// A boat can be posted again, as when it needs still more room after a set has been accepted.
pub fn Trip.is_same_boat(self, other: Trip) -> Bool {
  @departs == other.departs and @has_same_route(other)
}

// A delayed ferry's postings overlap, and so can those of two real boats. A posting overlaps
// itself, but not its next boat, and two that overlap a third needn't overlap each other.
pub fn Trip.overlaps(self, other: Trip) -> Bool {
  // They have one route, and at some moment a truck would be waiting for both.
  claim result
    == (reading_key(@origin) == reading_key(other.origin)
      and reading_key(@destination) == reading_key(other.destination)
      and (@departs <= other.departs < @next_boat or other.departs <= @departs < other.next_boat))

  @departs < other.next_boat and other.departs < @next_boat and @has_same_route(other)
}

fn Trip.has_same_route(self, other: Trip) -> Bool {
  reading_key(@origin) == reading_key(other.origin)
    and reading_key(@destination) == reading_key(other.destination)
}

// The prices stay in the offers, which are private, and can't change once they've been accepted.
pub data Acceptance { offer_ids: List<Text>, officer_id: Text, at: Moment }

// An accepted set that left the sailing open. Its meters are kept here, so that a dispatcher can be
// told what remains without a look at anyone's offers.
pub data PartSet { acceptance: Acceptance, meters: Need }

pub type Outcome = accepted(Acceptance) | called_off | lapsed

// `need` is how many meters of lane have to be freed in all. `outcome` is what closed the sailing.
pub data Sailing { trip: Trip, need: Need, outcome: Outcome? = none, parts: List<PartSet> = [] }
  where parts.sum(part => part.meters) < need

pub fn Sailing.freed_by_parts(self) -> Int { @parts.sum(part => part.meters) }

// The meters that a set has to free to close the sailing.
pub fn Sailing.remaining(self) -> Need { @need - @freed_by_parts() }

// What anyone may know of the outcome. A sailing has lapsed if it departed while it was open. If it
// lapsed or was called off after a part set, it's partly freed.
pub type Status = open | accepted | partly_freed | called_off | lapsed

pub fn Sailing.status(self, now: Moment) -> Status {
  claim (result is :open) == (@outcome is none and now < @trip.departs)
  claim if result is :called_off | :lapsed { @held_ids().is_empty() }

  match @outcome {
    none if now < @trip.departs => :open
    some(:accepted(_)) => :accepted
    _ if not @parts.is_empty() => :partly_freed
    some(:called_off) => :called_off
    none | some(:lapsed) => :lapsed
  }
}

pub fn Sailing.is_open(self, now: Moment) -> Bool { @status(now) is :open }

pub fn Sailing.is_due_to_lapse(self, now: Moment) -> Bool {
  @outcome is none and now >= @trip.departs
}

// Every accepted set, with the earliest first.
pub fn Sailing.acceptances(self) -> List<Acceptance> {
  var sets = @parts.map(part => copy part.acceptance)
  if @outcome is some(:accepted(acceptance)) { sets.push(acceptance) }
  sets
}

// The offers in those sets, in the same order.
pub fn Sailing.held_ids(self) -> List<Text> {
  claim result == meaning.accepted_ids(self)
  claim every id: Text { result.has(id) == meaning.is_in_a_set_of(self, id) }

  @parts.flat_map(part => copy part.acceptance.offer_ids) + @closing_ids()
}

fn Sailing.closing_ids(self) -> [Text] {
  if @outcome is some(:accepted(acceptance)) { acceptance.offer_ids } else { [] }
}

pub fn Sailing.holds(self, offer_id: Str) -> Bool {
  claim result == meaning.is_in_a_set_of(self, offer_id)

  @parts.any(part => part.acceptance.offer_ids.has(offer_id)) or @closing_ids().has(offer_id)
}

// Few waits are longer than this. It only affects how fast overlapping postings are found.
pub const long_wait = 24h

pub data SailingIndexes {
  departs: store.Index<Moment>,
  next_boat: store.Index<Moment>,
  long_wait_ends: store.Index<Moment>,
  lapses: store.Due,
}

pub SailingIndexes is store.Indexes<Text, Sailing> {
  fn add_keys(edit self, _id: Text, sailing: Sailing) {
    Trip { departs, next_boat, .. } = sailing.trip
    @departs.add(departs)
    @next_boat.add(next_boat)
    if departs + long_wait < next_boat { @long_wait_ends.add(next_boat) }
    if sailing.outcome is none { @lapses.add(departs) }
  }
}
