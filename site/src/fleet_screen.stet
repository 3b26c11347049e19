// The list of loaners, and where each one is.
import fields
import time { Date }
import extra/data_table
import ../../share/dates
import ../../src/department
import ../../src/fleet { Loaner }
import ./fleet_forms { AddCarDialog, CarMenu }
import ./layout { Shell }
import ../../src/account

data CarRow { id: Text, tag: Text, model: Text, plate: Text, place: Text, detail: Text }

CarRow is fields.Fields

view FleetScreen() at "/fleet" in Shell {
  live me = await Server.account.me()
  live today = await Server.department.today()
  live loaners = await Server.fleet.list()
  live columns = [
    data_table.column("tag", "Tag"),
    data_table.column("model", "Car"),
    data_table.column("plate", "Plate"),
    data_table.column("place", "Status", filter: true),
    data_table.column("detail", "Details", sortable: false, cell_class: "wrap"),
    data_table.actions_column("Actions"),
  ]
  live table =
    data_table.table(@loaners.map(loaner => CarRow(loaner, @today)), row => row.id, @columns)
  var is_adding = false

  <title>"Fleet"</title>
  <header>
    <hgroup>
      <h1>"Fleet"</h1>
      <p>
        "{@loaners.count(it => it.status is :in_service).with_noun("loaner", "loaners")} in service"
      </p>
    </hgroup>
    if @me.is_manager {
      <button class="primary" on.click={@is_adding = true}>"Add a loaner"</button>
    }
  </header>
  <data_table.DataTable table={@table} label="Loaners" empty="No loaners have been listed yet.">
    view cell(row, field) {
      match field {
        "tag" => <span class="tag">{row.tag}</span>
        "place" => <span class="status {tone(row.place)}">{row.place}</span>
        "actions" => if @me.is_manager
            and @loaners.first_where(it => it.id == row.id) is some(loaner) {
          <CarMenu loaner={loaner}/>
        }
        else => "{@table.cell_text(row, field)}"
      }
    }
  </data_table.DataTable>
  if @is_adding { <AddCarDialog on.close={@is_adding = false}/> }
}

fn CarRow.new(loaner: Loaner, today: Date) -> CarRow {
  (details, (place, detail)) = (loaner.details, whereabouts(loaner, today))
  CarRow {
    id: loaner.id,
    tag: details.tag,
    model: details.model,
    plate: details.plate,
    place,
    detail,
  }
}

fn whereabouts(loaner: Loaner, today: Date) -> (Text, Text) {
  if loaner.loan is some(loan) {
    return (
      if loan.due < today { "Overdue" } else { "Out" },
      "With {loan.customer}, due {dates.label(loan.due)}",
    )
  }

  match loaner.status {
    :in_service => ("On the lot", "")
    :off_road(some(last)) if last < today =>
      ("Off the road", "Was expected back after {dates.label(last)}")
    :off_road(some(last)) => ("Off the road", "Through {dates.label(last)}")
    :off_road(none) => ("Off the road", "Until further notice")
    :retired => ("Retired", "")
  }
}

table tone(place: Str) -> Literal {
  "On the lot" => "success"
  "Out"        => "primary"
  "Overdue"    => "warning"
  else         => "muted"
}
