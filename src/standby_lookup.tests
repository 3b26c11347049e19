import test_tabs { css }
import server/scenarios
import ../share/dates { stay }
import ./main { play }
import ./scenes { full_week, priya, stand_by, Team }

with scenarios, test_tabs

test "the reserve form offers a standby only for dates that don't work" {
  play(() => {
    Team { ann, .. } = full_week()
    tab = ann.open_tab("/reserve")
    tab.type("Pickup", "2027-03-08")
    tab.type("Return", "2027-03-09")
    expect not tab.is_visible("Put on standby")
    tab.type("Pickup", "2027-03-05")
    tab.type("Name", "Grace")
    tab.type("Phone", "555")
    tab.type("Their vehicle", "2019 Sienna")
    tab.click("Put on standby")
    expect tab.has_text(css("form"), "Enter a phone number")

    // Enter still means Reserve.
    tab.type("Phone", "555-0142")
    tab.press_in("Phone", "enter")
    expect tab.has_text(css("form"), "Choose other dates.")
    tab.click("Put on standby")
    expect tab.address() == "/standbys/1"
    expect tab.texts(css("hgroup p")) == ["Standby · Lacks Fri, Mar 5 – Sat, Mar 6"]
    expect tab.texts(css(".facts dd"))
      == ["Fri, Mar 5, 2027", "Tue, Mar 9, 2027", "Ann", "2019 Sienna", "555-0142"]
  })
}

test "everyone sees the standbys, oldest first, with the days that they lack" {
  play(() => {
    Team { ann, bo, .. } = full_week()
    tab = bo.open_tab("/standbys")
    expect tab.is_visible("Nobody is on standby.")
    _ = (stand_by(bo, "Hal", stay(5, 6)), stand_by(ann, "Grace", stay(2, 5)))
    _ = scenes.delay(bo, priya, dates.march(3))
    tab.reload()
    expect tab.texts(css("tbody td")) == [
      "Hal",
      "Fri, Mar 5 – Sat, Mar 6",
      "Ready",
      "Bo",
      "Grace",
      "Tue, Mar 2 – Fri, Mar 5",
      "Lacks Tue, Mar 2 – Wed, Mar 3 and Fri, Mar 5",
      "Ann",
    ]

    tab.click("Grace")
    expect tab.texts(css(".history p")) == ["Put on standby for Tue, Mar 2 – Fri, Mar 5"]
    expect not tab.screen().contains("555")
    tab.visit("/standbys/7")
    expect tab.is_visible("There's no such standby.")
  })
}
