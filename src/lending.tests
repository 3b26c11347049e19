import test_tabs { BrowserTab, css }
import server/scenarios { TestClient, move_clock, wait }
import ../share/dates { march, stay }
import ./main { play }
import ./scenes { full_week, invited, manager_of, record, reserve, set_car_status, Team, team_with }

with scenarios

test "a delay falls on the newest reservation, and a return mends it" {
  play(() => {
    meg = manager_of(2)
    kim = scenes.lend(meg, "Kim", "L1", stay(1, 2))
    (lee, max) = (reserve(meg, "Lee", stay(4, 5)), reserve(meg, "Max", stay(3, 6)))
    expect scenes.delay(meg, kim, march(3)).is_empty()
    expect scenes.delay(meg, kim, march(4)) == ["Max"]
    expect record(meg, max).entry.short_days == [march(4)]
    expect record(meg, lee).entry.standing is :reserved
    expect scenes.record_return(meg, kim) == [Gain { name: "Max", lacking: [] }]
    expect record(meg, max).entry.standing is :reserved
  })
}

test "a delay's line names those whom it left short, but not those who already were" {
  play(() => {
    meg = manager_of(1)
    kim = scenes.lend(meg, "Kim", "L1", stay(1, 1))
    for day, name in ["Lee", "Max", "Joe"] { _ = reserve(meg, name, stay(day + 3, day + 3)) }
    for day in 2..=3 { _ = scenes.delay(meg, kim, march(day)) }
    _ = scenes.delay(meg, kim, march(5))
    expect record(meg, kim).history[..3].map(line => line.summary) == [
      "Now due back Fri, Mar 5, instead of Wed, Mar 3. That left Max (1003), Joe (1004) short",
      "Now due back Wed, Mar 3, instead of Tue, Mar 2. That left Lee (1002) short",
      "Now due back Tue, Mar 2, instead of Mon, Mar 1",
    ]
  })
}

test "an overdue car counts as out on every day, until it has a new date or is back" {
  play(() => {
    meg = manager_of(1)
    (kim, lee) = (scenes.lend(meg, "Kim", "L1", stay(1, 2)), reserve(meg, "Lee", stay(29, 30)))
    wait(24h)
    expect record(meg, kim).entry.standing is :out and record(meg, lee).entry.standing is :reserved
    wait(24h)
    expect record(meg, kim).entry.standing is :overdue
    expect record(meg, lee).entry.short_days == [march(29), march(30)]
      and record(meg, lee).offers.is_empty()
    expect reserve(meg, "Max", stay(15, 15)) fails e and e.message.contains("No loaner is free")
    expect scenes.delay(meg, kim, march(1)) fails e and e.message.contains("has already passed")
    _ = scenes.delay(meg, kim, march(5))
    expect record(meg, lee).entry.standing is :reserved
  })
}

test "a car on the lot isn't handed to someone who would take an earlier customer's day" {
  play(() => {
    meg = manager_of(2)
    (_, lee) = (reserve(meg, "Kim", stay(3, 4)), reserve(meg, "Lee", stay(2, 3)))
    set_car_status(meg, "L2", :off_road(none))
    expect scenes.hand_over(meg, lee, "L1", march(3)) fails e and e.message.contains("Wed, Mar 3")
    expect scenes.hand_over(meg, lee, "L2", march(2)) fails e
      and e.message.contains("L2 isn't on the lot")

    // Lee comes a day early, and takes just the days that are spare.
    scenes.hand_over(meg, lee, "L1", march(2))
    expect record(meg, lee).entry.stay == stay(1, 2)
  })
}

test "a car that's out can't be lent again or retired, and its reservation can't move or end" {
  play(() => {
    meg = manager_of(2)
    (kim, lee) = (scenes.lend(meg, "Kim", "L1", stay(1, 2)), reserve(meg, "Lee", stay(1, 2)))
    expect scenes.hand_over(meg, lee, "L1", march(2)) fails e
      and e.message.contains("L1 isn't on the lot")
    expect set_car_status(meg, "L1", :retired) fails e
      and e.message == "L1 is out with Kim. Record its return first."
    refusal = "This customer already has a car out."
    expect scenes.hand_over(meg, kim, "L2", march(2)) fails e and e.message == refusal
    expect scenes.move(meg, kim, stay(8, 9)) fails e and e.message == refusal
    expect scenes.cancel(meg, kim) fails e and e.message == refusal
    expect scenes.record_return(meg, lee) fails e
      and e.message == "This customer's car hasn't left yet."
    expect scenes.delay(meg, lee, march(9)) fails e
      and e.message == "This customer's car hasn't left yet."
  })
}

test "a colleague may record a return, but not a departure or a delay" {
  play(() => {
    (_, (ann, _), (bo, _)) = (manager_of(1), invited("ann"), invited("bo"))
    kim = reserve(ann, "Kim", stay(1, 4))
    expect scenes.hand_over(bo, kim, "L1", march(4)) fails e and e.kind is :forbidden
    scenes.hand_over(ann, kim, "L1", march(4))
    expect scenes.delay(bo, kim, march(5)) fails e and e.kind is :forbidden
    _ = scenes.record_return(bo, kim)
    expect record(ann, kim).entry.stay == stay(1, 1) and record(ann, kim).history[0].author == "bo"
  })
}

test "a return can be undone that day, unless the car has gone out again" {
  play(() => {
    meg = manager_of(1)
    kim = scenes.lend(meg, "Kim", "L1", stay(1, 2))
    _ = scenes.record_return(meg, kim)
    lee = reserve(meg, "Lee", stay(1, 1))
    expect scenes.undo_return(meg, kim) == ["Lee"]

    _ = scenes.record_return(meg, kim)
    scenes.hand_over(meg, lee, "L1", march(1))
    expect scenes.undo_return(meg, kim) fails e and e.message.contains("has left the lot since")
    _ = scenes.record_return(meg, lee)
    wait(24h)
    expect scenes.undo_return(meg, lee) fails e and e.message.contains("on the same day")
  })
}

test "an undone return says whom it leaves short, and a refused one says why" with test_tabs {
  play(() => {
    Team { ann, bo, .. } = full_week()
    expect scenes.delay(bo, 1001, march(6)) fails e
      and e.message == "The car is already due back that day."
    _ = scenes.record_return(bo, 1001)
    kim = reserve(ann, "Kim", stay(1, 2))
    tab = bo.open_tab("/reservations/1001")
    tab.click("Undo return from Priya")
    expect tab.is_visible("The car is out again. That leaves Kim without a car.")
    expect tab.texts(css(".history p"))[0] == "Undid the return. That left Kim (1002) short"

    _ = scenes.record_return(bo, 1001)
    if each(true, false) {
      scenes.hand_over(ann, kim, "L1", march(2))
      expect scenes.undo_return(bo, 1001) fails e
        and e.message == "That car has left the lot since, so its return can't be undone."
    } else {
      move_clock(24h)
      expect scenes.undo_return(bo, 1001) fails e
        and e.message == "A return can only be undone on the same day."
    }
  })
}

test "an adviser lends a car, sees whom a delay would hurt, and takes the car back" with test_tabs {
  play(() => {
    (meg, (ann, _)) = (manager_of(2), invited("ann"))
    kim = reserve(ann, "Kim", stay(1, 2))
    _ = (scenes.lend(meg, "Joe", "L1", stay(1, 9)), reserve(meg, "Lee", stay(4, 6)))
    tab = ann.open_tab("/reservations/{kim}")
    tab.click("Hand over to Kim")
    expect tab.texts(css(".keys label")) == ["L2 Camry"]
    tab.click("L2 Camry")
    tab.click("Record departure")
    expect tab.texts(css(".badge")) == ["Out"]

    tab.click("Delay for Kim")
    expect tab.value("Now due back") == "2027-03-03" and tab.is_visible("Nobody loses a car.")
    tab.type("Now due back", "2027-03-05")
    tab.type("Reason", "Gearbox on back order")
    expect tab.has_text(css(".verdict li"), "Lee")
    expect tab.texts(css(".verdict small")) == ["Thu, Mar 4 – Fri, Mar 5 · Service manager"]
    tab.click("Record delay")
    expect tab.is_visible("The new date is recorded. That leaves Lee without a car.")
    expect tab.is_visible("Gearbox on back order")

    tab.click("Return from Kim")
    tab.click("Record return")
    expect tab.is_visible("L2 is back. That frees it for Lee.")
    tab.click("Undo return from Kim")
    expect tab.texts(css(".history p")) == [
      "Undid the return. That left Lee (1003) short",
      "Returned L2",
      "Now due back Fri, Mar 5, instead of Tue, Mar 2. That left Lee (1003) short",
      "Left in L2, due back Tue, Mar 2",
      "Reserved for Mon, Mar 1 – Tue, Mar 2",
    ]
  })
}

test "the hand-over form names the days that lack a car before it's sent" with test_tabs {
  play(() => {
    meg = manager_of(2)
    (_, lee) = (reserve(meg, "Kim", stay(3, 4)), reserve(meg, "Lee", stay(2, 5)))
    set_car_status(meg, "L2", :off_road(none))
    tab = meg.open_tab("/reservations/{lee}")
    tab.click("Hand over to Lee")
    expect tab.texts(css(".verdict p")) == ["No loaner is free on Wed, Mar 3 – Thu, Mar 4."]
    tab.type("Due back", "2027-02-28")
    expect tab.has_text(css(".verdict"), "Choose a date from today on")
    tab.type("Due back", "2027-03-02")
    expect tab.texts(css(".verdict p")) == ["A loaner is free for 2 days: Mon, Mar 1 – Tue, Mar 2."]
    tab.click("L1 Camry")
    tab.set_network(each(:ok, :lost_reply(1)))
    tab.click("Record departure")
    wait(45s)
    expect record(meg, lee).entry.stay == stay(1, 2) and tab.count(css("dialog")) == 0
  })
}

test "an open hand-over form follows a move that someone else makes" with test_tabs {
  play(() => {
    meg = manager_of(1)
    tab = meg.open_tab("/reservations/{reserve(meg, "Kim", stay(1, 2))}")
    tab.click("Hand over to Kim")
    scenes.move(meg, 1001, stay(1, 4))
    wait(5s)
    expect tab.value("Due back") == "2027-03-04"
  })
}

// What the open delay form says of this day in March.
fn verdict_on(tab: BrowserTab, day: Int) -> List<Text> {
  tab.type("Now due back", "{march(day)}")
  tab.texts(css(".verdict :is(.success, li)"))
}

test "an overdue car's form, message and line name those whom it leaves short" with test_tabs {
  play(() => {
    Team { ann, bo, .. } = team_with(1)
    priya = scenes.lend(bo, "Priya", "L1", stay(1, 1))
    _ = (reserve(ann, "Kim", stay(3, 5)), reserve(ann, "Hal", stay(8, 9)))
    move_clock(24h)
    tab = bo.open_tab("/reservations/{priya}")
    tab.click("Delay for Priya")
    expect verdict_on(tab, 2) == ["Nobody loses a car."]
    expect verdict_on(tab, 3) == ["Kim Wed, Mar 3 · Ann"]
    expect verdict_on(tab, 10)
      == ["Kim Wed, Mar 3 – Fri, Mar 5 · Ann", "Hal Mon, Mar 8 – Tue, Mar 9 · Ann"]

    tab.click("Record delay")
    expect tab.is_visible("The new date is recorded. That leaves Kim and Hal without a car.")
    expect tab.texts(css(".history p"))[0]
      == "Now due back Wed, Mar 10, instead of Mon, Mar 1. That left Kim (1002), Hal (1003) short"
  })
}

test "an overdue car isn't blamed for someone who would have had none anyway" with test_tabs {
  play(() => {
    Team { meg, ann, bo } = team_with(2)
    priya = scenes.lend(bo, "Priya", "L1", stay(1, 1))
    _ = (reserve(ann, "Kim", stay(2, 5)), reserve(ann, "Hal", stay(2, 5)))
    set_car_status(meg, "L2", :off_road(none))
    move_clock(24h)
    tab = bo.open_tab("/reservations/{priya}")
    tab.click("Delay for Priya")
    expect verdict_on(tab, 2) == ["Kim Tue, Mar 2 · Ann"]
    expect verdict_on(tab, 4) == ["Kim Tue, Mar 2 – Thu, Mar 4 · Ann"]
    tab.click("Record delay")
    expect tab.is_visible("The new date is recorded. That leaves Kim without a car.")
    expect tab.texts(css(".history p"))[0]
      == "Now due back Thu, Mar 4, instead of Mon, Mar 1. That left Kim (1002) short"

    // It's no longer overdue, so the form compares with the date that it has.
    tab.click("Delay for Priya")
    expect verdict_on(tab, 3) == ["Nobody loses a car."]
    expect verdict_on(tab, 5) == ["Kim Tue, Mar 2 – Fri, Mar 5 · Ann"]
  })
}

// Records Priya's return on her page.
fn after_return(user: TestClient, priya: Int) -> BrowserTab {
  tab = user.open_tab("/reservations/{priya}")
  tab.click("Return from Priya")
  tab.click("Record return")
  tab
}

test "a return says which days a customer still lacks" with test_tabs {
  play(() => {
    Team { meg, ann, bo } = team_with(2)
    priya = scenes.lend(bo, "Priya", "L1", stay(1, 4))
    (hal, _) = (reserve(ann, "Hal", stay(5, 8)), reserve(ann, "Kim", stay(3, 8)))
    set_car_status(meg, "L2", :off_road(none))
    if each(true, false) {
      scenes.cancel(ann, hal)
      expect after_return(bo, priya).is_visible("L1 is back. That frees it for Kim.")
    } else {
      expect after_return(bo, priya).is_visible(
        "L1 is back. Kim gains some days, but still has no car on Fri, Mar 5 – Mon, Mar 8."
      )
    }
  })
}

test "a return tells apart those who gain all their days, some of them and none" with test_tabs {
  play(() => {
    meg = manager_of(3)
    priya = scenes.lend(meg, "Priya", "L1", stay(1, 1))
    _ = (reserve(meg, "Hal", stay(3, 3)), reserve(meg, "Ida", stay(5, 6)))
    _ = (reserve(meg, "Kim", stay(2, 5)), reserve(meg, "Lee", stay(6, 7)))
    _ = reserve(meg, "Max", stay(3, 3))
    for tag in ["L2", "L3"] { set_car_status(meg, tag, :off_road(none)) }
    _ = scenes.delay(meg, priya, march(9))
    expect after_return(meg, priya).is_visible(
      "L1 is back. That frees it for Hal and Ida."
        + " Kim gains some days, but still has no car on Wed, Mar 3 and Fri, Mar 5."
        + " Lee gains some days, but still has no car on Sat, Mar 6."
    )
  })
}
