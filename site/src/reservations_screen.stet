// Every reservation there has been, to search and sort. The server sends a page at a time.
import locale
import extra/data_table { FilterOption, Query }
import ../../share/standing { Standing }
import ../../src/lookup
import ./entry_parts { StandingBadge }
import ./layout { Shell }

view ReservationsScreen(
  edit search: Text = "",
  edit filter: Text = "",
  edit sort: Text = "",
  edit page: Int = 1,
  edit page_size: Int = 25,
) at "/reservations" in Shell {
  live query = Query {
    search: @search,
    filter: @filter,
    sort: @sort,
    page: @page,
    page_size: @page_size,
  }

  live found = await Server.lookup.search(Query {
    search: @search,
    filter: @filter,
    sort: @sort,
    page: @page,
    page_size: @page_size,
  })

  live columns = [
    data_table.column("customer", "Customer", cell_class: "wrap"),
    data_table.column(
      "standing",
      "Status",
      options: Standing.all.map(it => FilterOption { value: it.name, label: it.label }),
      cell_class: "card-top",
    ),
    data_table.column("first", "Pickup"),
    data_table.column("last", "Return"),
    data_table.column("car_tag", "Loaner"),
    data_table.column("adviser", "Adviser"),
    data_table.column("repair_order", "Repair order", sortable: false, cell_class: "wide-only"),
    data_table.column("number", "No.", cell_class: "wide-only"),
  ]
  live table = data_table.table(
    @found.rows,
    row => "{row.number}",
    @columns,
    @query,
    default_sort: "-number",
    server_total: @found.total,
    is_loading: @found.query != @query,
    on.query: (@search, @filter, @sort, @page, @page_size) = value.parts(),
  )

  <title>"Reservations"</title>
  <hgroup>
    <h1>"Reservations"</h1><p>"Search by customer, vehicle, repair order, loaner or adviser."</p>
  </hgroup>
  <data_table.DataTable
    table={@table}
    label="Reservations"
    empty="Nobody has reserved a loaner yet."
  >
    view cell(row, field) {
      match field {
        "customer" => <a class="row-link" href="/reservations/{row.number}">{row.customer}</a>
        "standing" => <StandingBadge standing={row.standing}/>
        "first" => "{locale.date(row.first)}"
        "last" => "{locale.date(row.last)}"
        "car_tag" => if not row.car_tag.is_empty() { <span class="tag">{row.car_tag}</span> }
        "number" => "#{row.number}"
        else => "{@table.cell_text(row, field)}"
      }
    }
  </data_table.DataTable>
}
