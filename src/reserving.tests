import test_tabs { css }
import server/scenarios
import ../share/dates { march, stay }
import ./main { play }
import ./scenes { invited, manager_of, record, set_car_status }

with scenarios

test "a full day is refused, and the nearest dates are offered" {
  play(() => {
    (_, (ann, _)) = (manager_of(1), invited("ann"))
    _ = scenes.reserve(ann, "Kim", stay(3, 4))
    expect scenes.reserve(ann, "Lee", stay(4, 5)) fails e
      and e.message == "No loaner is free on Thu, Mar 4. Choose other dates."
    found = ann.send(Server.availability.check(none, stay(4, 5)))
    expect found.full_days == [march(4)]
    expect found.offers.map(it => it.stay) == [stay(1, 2), stay(5, 6), stay(5, 5)]
  })
}

test "dates that have passed, are years away or are backwards are refused" {
  play(() => {
    manager = manager_of(1)
    kim = scenes.reserve(manager, "Kim", stay(3, 4))
    past = Stay { first: march(1).plus_days(-1) else never, last: march(2) }
    far = Stay { first: march(2), last: march(2).plus_days(3_650) else never }
    for (days, refusal) in [(past, "has already passed"), (far, "more than a year away")] {
      expect scenes.reserve(manager, "Lee", days) fails e and e.message.contains(refusal)
      expect scenes.move(manager, kim, days) fails e and e.message.contains(refusal)
    }

    call = Server.reserving.reserve(scenes.contact("Lee"), stay(8, 9))
    expect manager.post(call.path, call.body.replace("03-09", "03-07"))
      .contains("The return can't be before the pickup.")
  })
}

test "only a customer's own adviser or a manager may move or cancel their reservation" {
  play(() => {
    (manager, (ann, _), (bo, _)) = (manager_of(1), invited("ann"), invited("bo"))
    kim = scenes.reserve(ann, "Kim", stay(3, 4))
    refusal = "Only ann or a manager can change this reservation."
    expect scenes.move(bo, kim, stay(8, 9)) fails e and e.message == refusal
    expect scenes.cancel(bo, kim) fails e and e.message == refusal
    scenes.move(ann, kim, stay(4, 5))
    scenes.move(manager, kim, stay(8, 9))
    expect record(bo, kim).history.map(it => "{it.author}: {it.summary}") == [
      "Service manager: Moved to Mon, Mar 8 – Tue, Mar 9",
      "ann: Moved to Thu, Mar 4 – Fri, Mar 5",
      "ann: Reserved for Wed, Mar 3 – Thu, Mar 4",
    ]
  })
}

test "a move can't take a newer reservation's car, but keeps its place in line" {
  play(() => {
    manager = manager_of(2)
    kim = scenes.reserve(manager, "Kim", stay(3, 4))
    (lee, max) =
      (scenes.reserve(manager, "Lee", stay(8, 9)), scenes.reserve(manager, "Max", stay(8, 9)))
    expect scenes.move(manager, kim, stay(9, 10)) fails e and e.message.contains("Tue, Mar 9")
    scenes.cancel(manager, max)
    expect scenes.move(manager, max, stay(15, 16)) fails e
      and e.message == "This reservation has been canceled."

    scenes.move(manager, kim, stay(9, 10))
    set_car_status(manager, "L1", :retired)
    expect record(manager, kim).entry.standing is :reserved
    expect record(manager, lee).entry.short_days == [march(9)]
  })
}

// ## Through the page

test "the form says that a day is full, and an offer fills in other dates" with test_tabs {
  play(() => {
    _ = scenes.reserve(manager_of(1), "Kim", stay(3, 4))
    tab = invited("ann").0.open_tab("/")
    tab.click("New reservation")
    tab.type("Pickup", "2027-03-04")
    tab.type("Return", "2027-03-05")
    expect tab.is_visible("No loaner is free on Thu, Mar 4.")
    tab.click("Later: Fri, Mar 5 – Sat, Mar 6")
    expect tab.is_visible("A loaner is free for 2 days: Fri, Mar 5 – Sat, Mar 6.")

    tab.type("Name", "Lee")
    tab.type("Phone", "555")
    tab.type("Their vehicle", "2019 Sienna")
    tab.click("Reserve")
    expect tab.has_text(css("form"), "Enter a phone number")
    tab.type("Phone", "555-0142")
    tab.click("Reserve")
    expect tab.address() == "/reservations/1002"
    expect tab.texts(css(".facts dd"))
      == ["Fri, Mar 5, 2027", "Sat, Mar 6, 2027", "ann", "2019 Sienna", "555-0142"]
  })
}

test "the form explains dates that are backwards or have passed" with test_tabs {
  play(() => {
    tab = manager_of(1).open_tab("/reserve")
    tab.type("Name", "Lee")
    tab.type("Phone", "555-0142")
    tab.type("Pickup", "2027-03-04")
    tab.click("Reserve")
    expect tab.has_text(css("form"), "The return can't be before the pickup.")
    tab.type("Pickup", "2027-02-26")
    expect tab.has_text(css(".verdict"), "Fri, Feb 26, 2027 has already passed.")
  })
}

test "an adviser moves a reservation and cancels it, while a colleague only watches"
    with test_tabs {
  play(() => {
    (manager, (ann, _), (bo, _)) = (manager_of(1), invited("ann"), invited("bo"))
    address = "/reservations/{scenes.reserve(ann, "Kim", stay(3, 4))}"
    set_car_status(manager, "L1", :off_road(march(3)))
    (tab, colleague) = (ann.open_tab(address), bo.open_tab(address))
    expect colleague.is_visible("No car on Wed, Mar 3") and colleague.count(css("main button")) == 0
    expect not colleague.is_visible("555-0100")

    tab.click("Later: Thu, Mar 4 – Fri, Mar 5")
    tab.click("Move it")
    expect record(ann, 1001).entry.stay == stay(4, 5) and tab.count(css(".case")) == 0
    tab.click("Change dates for Kim")
    tab.type("Return", "2027-03-09")
    tab.click("Move it")
    expect record(ann, 1001).entry.stay == stay(4, 9)

    tab.click("Cancel reservation")
    tab.click("Cancel it")
    expect scenarios.becomes_true(5s, () => colleague.texts(css(".badge")) == ["Canceled"])
  })
}
