// The trucks that wait for a boat, from all of its postings.
import locale
import ../../src/sailings { Notice }
import ../../src/waiting { RampTruck }

pub view RampList(notice: Notice, trucks: List<RampTruck>) {
  if trucks.is_empty() { return }

  others = trucks.filter(truck => truck.hold.sailing_id != notice.id).map(truck => truck.plate)

  if not others.is_empty() {
    <p class="alert">"Held back on another posting of this boat: {locale.list(others)}."</p>
  }

  // Drivers can see a sheet at the ramp, so a printout has this list in place of any price.
  <ol class="print-only ramp-list">
    for truck in trucks key truck.hold.offer_id {
      <li>"{truck.plate}, {truck.meters} m, {truck.dispatcher}"</li>
    }
  </ol>
}
