// Every offer on a sailing, for its officer.
import extra/data_table
import widgets/relative_time { RelativeTime }
import ../../src/desk { ListedOffer }
import ./parts { FateBadge, PlateTag, cents_text, price_text }
import ./set_aside { PutBackButton, SetAsideButton }

pub view OfferTable(offers: List<ListedOffer>, is_open: Bool) {
  live columns = [
    data_table.column("plate", "Truck"),
    data_table.column("placing", "Status", cell_class: "card-top", searchable: false),
    data_table.column("dispatcher", "Dispatcher", cell_class: "wrap", also_shows: ["email"]),
    data_table.column("bid.meters", "Length"),
    data_table.column("bid.price", "Price"),
    data_table.column("per_meter", "Per meter"),
    data_table.column("offered_at", "Offered", cell_class: "wide-only", searchable: false),
    data_table.actions_column("Actions", width: 104),
  ]

  // A table that sorts by two columns numbers their headings. So it opens sorted by one, on rows
  // that are already in order of the other.
  var query = data_table.Query {}
  live rows = if @query.sort == "" { offers.sorted_by(offer => offer.per_meter) } else { offers }
  live table = data_table.table(
    @rows,
    offer => offer.id,
    @columns,
    @query,
    default_sort: "placing",
    on.query: @query = value,
  )

  <div class="stack screen-only" style.margin-top="0.75rem">
    <div class="row">
      <h2>{offers.size.with_noun("offer", "offers")}</h2>
      <div class="end">
        <data_table.Search table={@table} label="Search offers"/>
      </div>
    </div>
    <data_table.Table
      table={@table}
      label="Offers"
      empty={
        if is_open { "Offers appear here as they're made." } else { "Nobody offered a truck." }
      }
    >
      view cell(offer, field) { <Cell offer={offer} field={field} is_open={is_open}/> }
    </data_table.Table>
    if @table.page_count > 1 { <data_table.Footer table={@table}/> }
  </div>
}

view Cell(offer: ListedOffer, field: Str, is_open: Bool) {
  match field {
    "plate" => <PlateTag plate={offer.plate}/>
    "placing" => <PlacingBadge offer={offer} is_open={is_open}/>
    "dispatcher" => {
      "{offer.dispatcher} "
      <small class="email">{offer.email else ""}</small>
    }
    "bid.meters" => "{offer.bid.meters} m"
    "bid.price" => "{price_text(offer.bid.price)}"
    "per_meter" => "{cents_text(offer.per_meter)}"
    "offered_at" => <RelativeTime at={offer.offered_at} is_past/>
    else => if is_open {
      match offer.placing {
        :proposed | :spare => <SetAsideButton offer={offer}/>
        :set_aside => <PutBackButton offer={offer}/>
        :waits => {}
      }
    }
  }
}

view PlacingBadge(offer: ListedOffer, is_open: Bool) {
  match offer.placing {
    :proposed => <span class="badge primary">"Proposed"</span>
    :waits => <FateBadge fate={:waits}/>
    :spare => if not is_open { <FateBadge fate={:not_taken}/> }
    :set_aside => {
      <FateBadge fate={:set_aside}/>
      <small class="reason">{offer.reason else ""}</small>
    }
  }
}
