// Every sailing that has closed, and what it cost, for officers.
import locale
import extra/data_table { DataTable, FilterOption }
import ../../share/money { Money }
import ../../src/history { PastSailing }
import ../../src/sailing { Status }
import ./layout { Shell }
import ./parts { StatusBadge, price_text, status_label }

view HistoryScreen() at "/history" in Shell {
  live sailings = await Server.history.closed_sailings()
  live outcomes = Status.all
    .filter(status => status is not :open)
    .map(status => FilterOption { value: status.name, label: status_label(status) })
  live columns = [
    data_table.column("route", "Sailing", cell_class: "wrap"),
    data_table.column("status", "Outcome", options: @outcomes, cell_class: "card-top"),
    data_table.column("departs", "Departure"),
    data_table.column("need", "Needed"),
    data_table.column("freed", "Freed"),
    data_table.column("trucks", "Trucks"),
    data_table.column("total", "Compensation"),
  ]
  live table =
    data_table.table(@sailings, sailing => sailing.id, @columns, default_sort: "-departs")

  <title>"History"</title>
  <h1>"History"</h1>
  <dl class="stats">
    <div>
      <dt>"Compensation in all"</dt>
      <dd>{price_text(Money.units(@sailings.sum(sailing => sailing.total.units)))}</dd>
    </div>
    <div><dt>"Trucks held back"</dt><dd>"{@sailings.sum(sailing => sailing.trucks)}"</dd></div>
    <div>
      <dt>"Lane freed"</dt><dd>"{@sailings.sum(sailing => sailing.freed).with_commas()} m"</dd>
    </div>
  </dl>
  <DataTable
    table={@table}
    label="Closed sailings"
    empty="A sailing is listed here once it closes."
  >
    view cell(sailing, field) { <Cell sailing={sailing} field={field}/> }
  </DataTable>
}

view Cell(sailing: PastSailing, field: Str) {
  match field {
    "route" => <a class="row-link" href="/sailings/{sailing.id}">{sailing.route}</a>
    "status" => <StatusBadge status={sailing.status}/>
    "departs" => "{locale.date_time(sailing.departs, zone: sailing.zone)}"
    "need" => "{sailing.need} m"
    "freed" => "{sailing.freed} m"
    "trucks" => "{sailing.trucks}"
    else => "{price_text(sailing.total)}"
  }
}
