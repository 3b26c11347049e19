// What holds of every form that changes a saved value. Add each new one to the list.
import calls { Edit }
import test_tabs { css }
import server/scenarios { TestClient }
import ../share/dates { march, stay }
import ./account
import ./car { Details }
import ./department { Settings }
import ./fleet { Loaner }
import ./lookup { Record }
import ./main { play }
import ./reservation { Customer }
import ./reserving { Contact }
import ./scenes { manager_of, record, set_car_status }
import ./standby_lookup { StandbyRecord }
import ./standing_by

with scenarios, test_tabs

// Each has its address, and the buttons that open it.
const forms: [(Str, [Str])] = [
  ("/fleet", ["Change L1", "Edit"]),
  ("/fleet", ["Change L1", "Change its date"]),
  ("/reservations/1001", ["Edit details"]),
  ("/reservations/1001", ["Change dates for Kim"]),
  ("/reservations/1001", ["Trade dates"]),
  ("/reservations/1001", ["Change adviser"]),
  ("/standbys/1", ["Edit details"]),
  ("/standbys/1", ["Change adviser"]),
  ("/settings", []),
  ("/account", []),
]

fn all_saved(meg: TestClient) -> (List<Loaner>, Record, StandbyRecord, Settings, account.Me) {
  (
    meg.send(Server.fleet.list()),
    record(meg, 1001),
    scenes.standby(meg, 1),
    meg.send(Server.department.settings()),
    meg.send(Server.account.me()),
  )
}

test "a form that's saved just as it opened changes nothing" {
  (address, buttons) = forms[each(0..forms.size)]
  play(() => {
    // Nothing here has its default, so a form that forgets a value changes it.
    meg = manager_of(0)
    meg.send(Server.fleet.add(Details { tag: "L1", model: "Camry", plate: "8KLM204" }))
    set_car_status(meg, "L1", :off_road(march(2)))
    customer = Customer { name: "Kim", vehicle: "Sienna", repair_order: "RO 1" }
    _ = meg.send(Server.reserving.reserve(Contact { customer, phone: "555-0100" }, stay(4, 6)))
    _ = meg.send(Server.standing_by.add(Contact { customer, phone: "555-0101" }, stay(5, 8)))
    chosen = Settings { zone: "Europe/Berlin", open_days: [:tuesday, :sunday] }
    defaults = meg.send(Server.department.settings())
    _ = meg.send(Server.department.change_settings(Edit.of(defaults, chosen)))

    (before, tab) = (all_saved(meg), meg.open_tab(address))
    for button in buttons { tab.click(button) }
    tab.click(css("form:first-of-type footer > button:last-child"))
    expect all_saved(meg) == before
  })
}
