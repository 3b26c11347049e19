import test_tabs { css }
import server/scenarios { move_clock, wait }
import ../share/dates { march, stay }
import ./fleet
import ./main { play }
import ./scenes { invited, loaner, manager_of, reserve, set_car_status }

with scenarios

test "a manager adds a loaner and edits it, but can't reuse a tag" with test_tabs {
  play(() => {
    tab = manager_of(1).open_tab("/fleet")
    tab.click("Add a loaner")
    tab.type("Key tag", " l1")
    tab.type("Model and color", "RAV4, red")
    tab.click("Add")
    expect tab.is_visible("Another car already has that tag.")
    tab.type("Key tag", "L2")
    tab.click("Add")

    tab.click("Change L2")
    tab.click("Edit")
    tab.type("License plate", "8KLM204")
    tab.click("Save")
    expect tab.has_text(css("tbody tr", showing: "RAV4, red"), "8KLM204")
    expect tab.is_visible("2 loaners in service")
  })
}

test "a manager takes a car off the road, puts it back, and retires it" with test_tabs {
  play(() => {
    tab = manager_of(2).open_tab("/fleet")
    tab.click("Change L1")
    tab.click("Take off the road")
    tab.type("Last day off the road", "2027-02-28")
    tab.click("Take it off")
    expect tab.is_visible("Sun, Feb 28, 2027 has already passed.")
    tab.type("Last day off the road", "2027-03-03")
    tab.click("Take it off")
    expect tab.texts(css("td .status")) == ["Off the road", "On the lot"]
    expect tab.is_visible("Through Wed, Mar 3") and tab.is_visible("1 loaner in service")

    tab.click("Change L1")
    tab.click("Put back in service")
    tab.click("Change L2")
    tab.click("Retire")
    tab.click("Retire it")
    expect tab.texts(css("td .status")) == ["On the lot", "Retired"]
  })
}

test "the form for a car that's off the road begins with its date" with test_tabs {
  play(() => {
    meg = manager_of(1)
    set_car_status(meg, "L1", :off_road(march(9)))
    tab = meg.open_tab("/fleet")
    tab.click("Change L1")
    tab.click("Change its date")
    expect tab.value("Last day off the road") == "2027-03-09"
  })
}

test "that form names those whom a car that's past its date leaves short" with test_tabs {
  play(() => {
    meg = manager_of(1)
    set_car_status(meg, "L1", :off_road(march(1)))
    _ = (reserve(meg, "Kim", stay(3, 5)), reserve(meg, "Hal", stay(8, 9)))
    move_clock(24h)
    tab = meg.open_tab("/fleet")
    tab.click("Change L1")
    tab.click("Change its date")
    tab.type("Last day off the road", "2027-03-04")
    tab.click("Take it off")
    expect tab.is_visible("L1 is off the road. That leaves Kim without a car.")
  })
}

test "a car that's past its date is shown as late, and may be left with no date" with test_tabs {
  play(() => {
    (meg, (ann, _)) = (manager_of(1), invited("Ann"))
    _ = reserve(ann, "Kim", stay(4, 5))
    set_car_status(meg, "L1", :off_road(march(2)))
    tab = meg.open_tab("/fleet")
    expect tab.is_visible("Through Tue, Mar 2")
    move_clock(48h)
    wait(1m)  // An open screen follows the date once a minute.
    expect tab.is_visible("Was expected back after Tue, Mar 2")

    tab.click("Change L1")
    tab.click("Change its date")
    tab.type("Last day off the road", "")
    tab.click("Take it off")
    expect tab.is_visible("L1 is off the road. That leaves Kim without a car.")
    expect tab.is_visible("Until further notice")
    tab.click("Change L1")
    tab.click("Put back in service")
    expect tab.is_visible("L1 is back in service.")
  })
}

test "that form doesn't undo a date that another manager has just saved" with test_tabs {
  play(() => {
    meg = manager_of(1)
    set_car_status(meg, "L1", :off_road(march(9)))
    tab = meg.open_tab("/fleet")
    tab.click("Change L1")
    tab.click("Change its date")
    tab.type("Last day off the road", "2027-03-10")
    set_car_status(meg, "L1", :off_road(march(20)))
    wait(each(0s, 5s))  // The page has heard of it, or hasn't yet.
    tab.click("Take it off")
    expect loaner(meg, "L1").status == :off_road(march(20))
  })
}

test "an adviser sees the fleet, and can't change it" with test_tabs {
  play(() => {
    (_, (ann, _)) = (manager_of(1), invited("ann"))
    tab = ann.open_tab("/fleet")
    expect tab.is_visible("Camry") and not tab.is_visible(each("Add a loaner", "Change L1"))

    (first, details) = (loaner(ann, "L1"), Details { tag: "L9", model: "Supra" })
    expect ann.send(Server.fleet.add(details)) fails e and e.kind is :forbidden
    expect ann.send(Server.fleet.update(first.id, Edit.of(first.details, details))) fails e
      and e.kind is :forbidden
    expect set_car_status(ann, "L1", :retired) fails e and e.kind is :forbidden
  })
}
