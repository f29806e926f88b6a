// The trucks that wait for a boat, from every posting that overlaps this one.
import ../../src/sailings { Notice }
import ../../src/waiting { RampTruck }
import ./parts { PlateList, PlateText }
import ./trip_text

pub view RampList(notice: Notice, trucks: List<RampTruck>) {
  if trucks.is_empty() { return }

  others = trucks.filter(truck => truck.hold.sailing_id != notice.id)

  for next_boat, held in others.group_by(truck => truck.hold.next_boat) key next_boat {
    boat = trip_text.day_and_clock(notice.trip, next_boat)

    <p class="alert">
      <span>
        "Held back on an overlapping posting, for the boat on {boat}: "
        <PlateList plates={held.map(truck => truck.plate)}/>"."
      </span>
    </p>
  }

  // Drivers can see a sheet at the ramp, so a printout has this list in place of any price.
  <ol class="print-only ramp-list">
    for truck in trucks key truck.hold.offer_id {
      boat = trip_text.day_and_clock(notice.trip, truck.hold.next_boat)
      <li>
        <PlateText plate={truck.plate}/>
        ", {truck.meters} m, {truck.dispatcher}, for the boat on {boat}"
      </li>
    }
  </ol>
}
