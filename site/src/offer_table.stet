// Every offer on a sailing, for its officer.
import extra/data_table
import widgets/relative_time { RelativeTime }
import ../../src/desk { ListedOffer }
import ./parts { FateBadge, PlateTag, cents_text, price_text }

pub view OfferTable(offers: List<ListedOffer>, is_open: Bool) {
  live columns = [
    data_table.column("plate", "Truck"),
    data_table.column("is_held", "Status", cell_class: "card-top", searchable: false),
    data_table.column("dispatcher", "Dispatcher", cell_class: "wrap"),
    data_table.column("meters", "Length"),
    data_table.column("price", "Price"),
    data_table.column("per_meter", "Per meter"),
    data_table.column("offered_at", "Offered", cell_class: "wide-only", searchable: false),
  ]
  live table =
    data_table.table(offers, offer => offer.id, @columns, default_sort: "-is_held,per_meter")

  <div class="stack">
    <div class="row">
      <h2>{offers.size.with_noun("offer", "offers")}</h2>
      <div class="end">
        <data_table.Search table={@table} label="Search offers"/>
      </div>
    </div>
    <data_table.Table
      table={@table}
      label="Offers"
      empty={
        if is_open { "Offers appear here as they're made." } else { "Nobody offered a truck." }
      }
    >
      view cell(offer, field) { <Cell offer={offer} field={field} is_open={is_open}/> }
    </data_table.Table>
    if @table.page_count > 1 { <data_table.Footer table={@table}/> }
  </div>
}

view Cell(offer: ListedOffer, field: Str, is_open: Bool) {
  match field {
    "plate" => <PlateTag plate={offer.plate}/>
    "is_held" => if not is_open {
      <FateBadge fate={if offer.is_held { :waits } else { :not_taken }}/>
    } else if offer.is_held {
      <span class="badge primary">"Proposed"</span>
    }
    "dispatcher" => "{offer.dispatcher}"
    "meters" => "{offer.meters} m"
    "price" => "{price_text(offer.price)}"
    "per_meter" => "{cents_text(offer.per_meter)}"
    else => <RelativeTime at={offer.offered_at} is_past/>
  }
}
