// The standbys, oldest first. The server sends a page at a time.
import extra/data_table { Query }
import ../../src/standby_lookup
import ./layout { Shell }
import ./standby_parts { StandbyStatus }

view StandbysScreen(
  edit search: Text = "",
  edit page: Int = 1,
  edit page_size: Int = 25,
) at "/standbys" in Shell {
  live query = Query { search: @search, page: @page, page_size: @page_size }
  live found = await Server.standby_lookup.search(Query {
    search: @search,
    page: @page,
    page_size: @page_size,
  })

  // Their order is their place in line, so it can't be changed.
  live columns = [
    data_table.column("customer", "Customer", sortable: false, cell_class: "wrap"),
    data_table.column("stay", "Dates", sortable: false),
    data_table.column("lacking", "Status", sortable: false, cell_class: "wrap"),
    data_table.column("adviser", "Adviser", sortable: false),
  ]
  live table = data_table.table(
    @found.rows,
    row => "{row.id}",
    @columns,
    @query,
    server_total: @found.total,
    is_loading: @found.query != @query,
    on.query: (@search, @page, @page_size) = (value.search, value.page, value.page_size),
  )

  <title>"Standby"</title>
  <hgroup>
    <h1>"Standby"</h1>
    <p>
      "Who is waiting for dates that are full, oldest first. A search also finds those that have ended."
    </p>
  </hgroup>
  <data_table.DataTable table={@table} label="Standbys" empty="Nobody is on standby.">
    view cell(row, field) {
      match field {
        "customer" => <a class="row-link" href="/standbys/{row.id}">{row.customer.name}</a>
        "stay" => "{row.stay.label()}"
        "lacking" => <StandbyStatus entry={row}/>
        else => "{row.adviser}"
      }
    }
  </data_table.DataTable>
}
