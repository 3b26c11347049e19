// How the screens word a pickup day that has passed.
import test_tabs { css }
import server/scenarios
import ../share/dates { march, stay }
import ./main { play }
import ./scenes {
  cards, delay, grace, late_repair, lend, log_call, priya, record, record_return, reserve, Team,
  team_with,
}

with scenarios, test_tabs

test "a customer for whom there was no car isn't blamed for their pickup" {
  play(() => {
    Team { ann, bo, .. } = team_with(1)
    (_, kim) = (lend(bo, "Priya", "L1", stay(1, 1)), reserve(ann, "Kim", stay(3, 5)))
    if each(true, false) { _ = delay(bo, priya, march(10)) } else { _ = record_return(bo, priya) }
    scenarios.move_clock(24h * 5)
    tab = ann.open_tab("/calls")
    expect cards(tab, "to-call") == ["Kim", "Pickup was due on Wed, Mar 3"]
    tab.click("Log call to Kim")
    tab.click("I told them")
    tab.click("Save")

    tab.visit("/reservations/{kim}")
    expect tab.texts(css(".badge")) == ["Pickup passed"]
    expect tab.texts(css(".history p"))[0] == "Spoke to them about the pickup that was due"
  })
}

// The book can't tell why a pickup day passed, so no screen may say.
test "whatever kept a customer from their pickup, every screen says only that it has passed" {
  play(() => {
    Team { meg, ann, bo } = late_repair()
    match each("the car was there", "it came late", "they were told", "it was off the road") {
      "the car was there" => _ = record_return(bo, priya)
      "it came late" => _ = delay(bo, priya, march(2))
      "they were told" => log_call(ann.open_tab("/calls"), "Grace")
      else => {
        _ = record_return(bo, priya)
        scenes.set_car_status(meg, "L1", :off_road(march(2)))
      }
    }

    // By then there's a car for the rest of the stay, or the stay is over.
    day = each(4, 7)
    scenarios.move_clock(24h * (day - 1))
    _ = record_return(bo, priya) catch _ { [] }
    scenes.set_car_status(meg, "L1", :in_service)
    tab = ann.open_tab("/calls")
    if cards(tab, "to-call")[1].starts_with("Good news") { log_call(tab, "Grace") }
    expect tab.is_visible("Pickup was due on Tue, Mar 2")
    log_call(tab, "Grace")
    expect record(ann, grace).history[0].summary == "Spoke to them about the pickup that was due"

    for address in ["/", "/today", "/calls", "/reservations", "/reservations/{grace}"] {
      tab.visit(address)
      shown = tab.screen().lower_ascii()
      expect not ["didn't pick", "not picked", "missed", "no-show"].any(it => shown.contains(it))
      has_badge = address.starts_with("/reservations") or (address == "/today" and day == 4)
      expect tab.is_visible("Pickup passed") == has_badge
    }
  })
}
