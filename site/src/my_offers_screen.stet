// Every offer that a dispatcher has made and not withdrawn, and what they've earned by waiting.
import locale
import extra/data_table { DataTable, FilterOption }
import ../../share/money { Money }
import ../../src/history { PastOffer }
import ../../src/offer { Fate }
import ./layout { Shell }
import ./parts { FateBadge, PlateTag, fate_label, price_text }

view MyOffersScreen() at "/my-offers" in Shell {
  live offers = await Server.history.own_offers()
  live chosen = @offers.filter(offer => offer.fate is :waits)
  live fates = Fate.all.map(fate => FilterOption { value: fate.name, label: fate_label(fate) })
  live columns = [
    data_table.column("plate", "Truck"),
    data_table.column("fate", "Outcome", options: @fates, cell_class: "card-top"),
    data_table.column("route", "Sailing", cell_class: "wrap"),
    data_table.column("departs", "Departure"),
    data_table.column("meters", "Length"),
    data_table.column("price", "Price"),
  ]
  live table = data_table.table(@offers, offer => offer.id, @columns, default_sort: "-departs")

  <title>"My offers"</title>
  <h1>"My offers"</h1>
  <dl class="stats">
    <div>
      <dt>"Earned by waiting"</dt>
      <dd>{price_text(Money.units(@chosen.sum(offer => offer.price.units)))}</dd>
    </div>
    <div><dt>"Offers accepted"</dt><dd>"{@chosen.size}"</dd></div>
    <div><dt>"On offer now"</dt><dd>"{@offers.count(offer => offer.fate is :standing)}"</dd></div>
  </dl>
  <DataTable table={@table} label="My offers" empty="Pick a sailing on the board to offer a truck.">
    view cell(offer, field) { <Cell offer={offer} field={field}/> }
  </DataTable>
}

view Cell(offer: PastOffer, field: Str) {
  match field {
    "plate" => <PlateTag plate={offer.plate}/>
    "fate" => <FateBadge fate={offer.fate}/>
    "route" => <a class="row-link" href="/sailings/{offer.sailing_id}">{offer.route}</a>
    "departs" => "{locale.date_time(offer.departs, zone: offer.zone)}"
    "meters" => "{offer.meters} m"
    else => "{price_text(offer.price)}"
  }
}
