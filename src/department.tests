import test_tabs
import server/scenarios { wait }
import ../share/dates { march }
import ./department
import ./main { play }
import ./scenes { sign_in_by_form, signed_in }

test "the day changes at the dealership's midnight" with scenarios, test_tabs {
  play(() => {
    manager = signed_in("admin")
    tab = manager.open_tab("/settings")
    tab.type("Time zone", "honol")
    tab.click("Pacific/Honolulu")
    tab.click("Sat")
    tab.click("Save")
    expect manager.send(Server.department.settings()).open_days.size == 5

    // It's 09:00 UTC, which is 23:00 the evening before in Honolulu.
    expect manager.send(Server.department.today()) == Date.of(2027, 2, 28)
    tab.close()
    wait(1h)
    expect manager.send(Server.department.today()) == march(1)
  })
}

test "the manager's own time zone is suggested until one is saved" with scenarios, test_tabs {
  play(() => {
    manager = signed_in("admin")
    tab = test_tabs.open_blank_tab()
    tab.set_time_zone("America/New_York")
    tab.visit("/settings")
    sign_in_by_form(tab, "admin", "a-password")
    expect tab.value("Time zone") == "America/New York"
    tab.click("Save")
    expect manager.send(Server.department.settings()).zone == "America/New_York"
  })
}

test "a time zone that doesn't exist is refused" with scenarios {
  play(() => {
    manager = signed_in("admin")
    saved = manager.send(Server.department.settings())
    change = Edit.of(saved, Settings { ..saved, zone: "Mars/Olympus" })
    expect manager.send(Server.department.change_settings(change)) fails e
      and e.message == "Choose a time zone from the list."
  })
}
