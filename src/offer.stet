// A dispatcher's offer to hold back one truck, as it's saved.
import server/private_rows { Private }
import server/store
import ./bid { Bid, Length, Price }
import ./meaning
import ./sailing { Sailing }
import ./spelling { reading_key }

pub type Plate = Text
  where not it.is_blank() and it.char_count() <= 16, "Enter a plate of up to 16 characters."

pub type Reason = Text
  where not it.is_blank() and it.char_count() <= 120, "Give a reason, in up to 120 characters."

pub data Terms { meters: Length, price: Price }

// `revision` goes up, and `offered_at` starts over, whenever the terms change. `revision` also goes
// up when the offer is put back, so that no decision from before then applies to it.
pub data Offer {
  sailing_id: Text,
  plate: Plate,
  terms: Terms,
  revision: Int = 1,
  offered_at: Moment,
  set_aside: Reason? = none,  // why an officer has taken it out of the running
}

pub fn Offer.is_set_aside(self) -> Bool { @set_aside is not none }

// What has become of an offer. It *stands* while it's undecided and its sailing is open. This then
// doesn't tell whether it's in the proposed set, since a dispatcher could find a rival's price by
// trying their own.
pub type Fate = standing | waits | not_taken | set_aside

// An offer that has been read, with its key and its owner.
pub data OfferRow { id: Text, dispatcher_id: Text, offer: Offer }

// Whether it has been neither set aside nor accepted. Only its sailing records an acceptance.
pub fn OfferRow.is_undecided_on(self, sailing: Sailing) -> Bool {
  not @offer.is_set_aside() and not sailing.holds(@id)
}

// Gives the undecided offers, with the earliest first, which is how a tie is settled.
pub fn bids_in_order(rows: [OfferRow], sailing: Sailing) -> List<Bid> {
  claim are_undecided_bids(result, rows, sailing)

  rows
    .filter(row => row.is_undecided_on(sailing))
    .sorted_by(row => row.offer.offered_at)
    .map(row => row.bid())
}

// There's one bid for each undecided offer, and no others.
pub spec fn are_undecided_bids(bids: [Bid], rows: [OfferRow], sailing: Sailing) -> Bool {
  every bid in bids {
    rows.any(row => is_bid_of(bid, row)) and not meaning.is_in_a_set_of(sailing, bid.id)
  }
    and every row in rows {
      if row.offer.set_aside is none and not meaning.is_in_a_set_of(sailing, row.id) {
        bids.any(bid => is_bid_of(bid, row))
      }
    }
    and if rows.all_distinct(row => row.id) { bids.all_distinct(bid => bid.id) }
}

spec fn is_bid_of(bid: Bid, row: OfferRow) -> Bool {
  Offer { terms, revision, set_aside, .. } = row.offer
  set_aside is none
    and bid == Bid { id: row.id, revision, meters: terms.meters, price: terms.price }
}

pub fn OfferRow.fate(self, sailing: Sailing, now: Moment) -> Fate {
  claim (result is :waits) == meaning.is_in_a_set_of(sailing, @id)
  claim result is :waits
    or (result is :standing)
      == (@offer.set_aside is none and sailing.outcome is none and now < sailing.trip.departs)
  claim result is :waits or (result is :set_aside) == (@offer.set_aside is not none)

  if sailing.holds(@id) { return :waits }
  if @offer.is_set_aside() { return :set_aside }
  if sailing.is_open(now) { :standing } else { :not_taken }
}

pub fn OfferRow.bid(self) -> Bid {
  Bid { id: @id, revision: @offer.revision, meters: @offer.terms.meters, price: @offer.terms.price }
}

// Two plates are the same truck's if they read the same.
pub fn plate_key(plate: Str) -> Text { reading_key(plate) }

expect plate_key("AB 12-345") == "ab12345" and plate_key("gö·x\u{200b}1") == "göx1"

// Any code can search an index, so no price goes in one.
pub data OfferIndexes {
  sailing: store.Index<Text>,
  owner: store.Index<Text>,
  dispatcher: store.Index<(Text, Text)>,   // the dispatcher and the sailing
  truck: store.Index<(Text, Text)>,        // the sailing and the plate's key, unless it's set aside
  aside: store.Index<(Text, Text, Text)>,  // the dispatcher too, for an offer that's set aside
}

pub OfferIndexes is store.Indexes<Text, Private<Offer>> {
  fn add_keys(edit self, _id: Text, stored: Private<Offer>) {
    offer = stored.read_for_index(@sailing)
    @sailing.add(offer.sailing_id)
    @owner.add(stored.owner)
    @dispatcher.add((stored.owner, offer.sailing_id))

    // `State.rules` keeps a truck from being on offer twice. A unique key would also keep the store
    // from opening, if a release took two saved plates for one truck that an earlier one hadn't.
    if offer.is_set_aside() {
      @aside.add((stored.owner, offer.sailing_id, plate_key(offer.plate)))
    } else {
      @truck.add((offer.sailing_id, plate_key(offer.plate)))
    }
  }
}
