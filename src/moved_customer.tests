// The standby of a customer who has a reservation.
import test_tabs { css }
import server/scenarios { move_clock }
import ../share/dates { march, stay }
import ./main { play }
import ./scenes {
  full_week, kim_on_standby, priya, record, reserve, stand_by, stand_by_for, standby, standbys,
  Team, team_with,
}
import ./standing_by

with scenarios

const kim = 1002
const kims_standby = 1

// Priya is delayed to March 9, so Ann's customer Kim has no car for March 8–9.
fn kim_is_short() -> Team {
  team = full_week()
  expect reserve(team.ann, "Kim", stay(8, 9)) == kim
  expect scenes.delay(team.bo, priya, march(9)) == ["Kim"]
  team
}

test "a moved customer gets their first dates back, which frees the others" {
  play(() => {
    Team { ann, bo, .. } = kim_is_short()
    scenes.move(ann, kim, stay(10, 11), stands_by: true)
    _ = stand_by(bo, "Hal", stay(11, 11))
    _ = scenes.delay(bo, priya, march(6))
    expect standbys(ann) == [("Kim", []), ("Hal", [11])]
    expect record(ann, kim).entry.stay == stay(10, 11)
    if each(true, false) {
      expect scenes.book(ann, kims_standby) == kim and record(ann, kim).entry.stay == stay(8, 9)
      expect record(bo, kim).history.map(it => it.summary) == [
        "Ended the standby for Mon, Mar 8 – Tue, Mar 9: booked",
        "Moved to Mon, Mar 8 – Tue, Mar 9",
        "Put on standby for Mon, Mar 8 – Tue, Mar 9",
        "Moved to Wed, Mar 10 – Thu, Mar 11",
        "Reserved for Mon, Mar 8 – Tue, Mar 9",
      ]
    } else {
      scenes.cancel(ann, kim)
      expect standby(ann, kims_standby).entry.ending == :canceled
    }

    expect standbys(ann) == [("Hal", [])]
    expect standby(bo, kims_standby).history == record(bo, kim).history
  })
}

test "a reservation's standby is only for its own adviser to add, and for other dates that are full" {
  play(() => {
    Team { ann, bo, .. } = kim_is_short()
    expect stand_by_for(bo, kim, stay(3, 4)) fails e and e.kind is :forbidden
    expect stand_by_for(bo, priya, stay(3, 4)) fails e and e.message.contains("has a car out")
    expect stand_by_for(ann, kim, stay(8, 9)) fails e and e.message.contains("already has those")
    expect stand_by_for(ann, kim, stay(10, 11)) fails e and e.message.contains("no need for a")

    // Her own days count as working, though there's no spare car on them.
    scenes.move(ann, kim, stay(10, 11))
    expect stand_by_for(ann, kim, stay(11, 12)) fails e and e.message.contains("no need for a")
    _ = stand_by_for(ann, kim, stay(9, 11))
    expect standbys(ann) == [("Kim", [9])]
  })
}

test "a second standby for the same dates is refused, so the customer keeps their place" {
  play(() => {
    Team { ann, bo, .. } = team_with(1)
    (own, hal) = (reserve(ann, "Kim", stay(3, 5)), reserve(ann, "Hal", stay(8, 9)))
    _ = (stand_by_for(ann, own, stay(8, 9)), stand_by(bo, "Ida", stay(8, 9)))
    before = record(ann, own)
    expect stand_by_for(ann, own, stay(8, 9)) fails e
      and e.message == "They're already on standby for those dates, and keep their place."
    expect record(ann, own) == before
    scenes.cancel(ann, hal)
    expect standbys(ann) == [("Kim", []), ("Ida", [8, 9])]
  })
}

test "a standby that has ended, or shares only one date, doesn't stop a new one" {
  play(() => {
    Team { ann, .. } = kim_is_short()
    for days in [stay(2, 4), stay(2, 5), stay(3, 5)] { _ = stand_by_for(ann, kim, days) }
    scenes.withdraw(ann, 3)
    _ = stand_by_for(ann, kim, stay(3, 5))
    expect standbys(ann) == [("Kim", [3, 4, 5])]
  })
}

test "a move is refused whole if the dates that it gives up can't have a standby" {
  play(() => {
    Team { ann, bo, .. } = kim_is_short()
    if each(true, false) { _ = scenes.record_return(bo, priya) } else { move_clock(24h * 8) }
    expect scenes.move(ann, kim, stay(10, 11), stands_by: true) fails e and e.kind is :invalid
    expect record(ann, kim).entry.stay == stay(8, 9) and standbys(ann).is_empty()
  })
}

test "a standby ends with what happens to its reservation, unless it has already lapsed" {
  (change, has_lapsed) = (each("replace", "cancel", "hand over", "move"), each(false, true))
  play(() => {
    Team { ann, bo, .. } = kim_is_short()
    _ = (stand_by_for(ann, kim, stay(2, 4)), stand_by(bo, "Hal", stay(9, 9)))
    if has_lapsed { move_clock(48h) }
    if change != "replace" { _ = scenes.record_return(bo, priya) }
    match change {
      "replace" => _ = stand_by_for(ann, kim, stay(5, 6))
      "cancel" => scenes.cancel(ann, kim)
      "hand over" => scenes.hand_over(ann, kim, "L1", march(4))
      else => scenes.move(ann, kim, stay(if has_lapsed { 3 } else { 2 }, 4))
    }

    expect standby(bo, kims_standby).entry.ending?.label == match change {
      _ if has_lapsed => "Lapsed"
      "replace" => "Replaced by a newer standby"
      "cancel" => "Reservation canceled"
      "hand over" => "Car handed over"
      else => "Moved to those dates"
    }

    expect standbys(bo).map(it => it.0)
      == if change == "replace" { ["Hal", "Kim"] } else { ["Hal"] }
    expect record(bo, kim).history.count(it => it.summary.starts_with("Ended"))
      == Int(not has_lapsed)
  })
}

test "withdrawing a standby that ended with its reservation is refused, with the reason" {
  change = each("cancel", "hand over", "move")
  play(() => {
    Team { ann, bo, .. } = kim_on_standby()
    _ = scenes.record_return(bo, priya)
    match change {
      "cancel" => scenes.cancel(ann, kim)
      "hand over" => scenes.hand_over(ann, kim, "L1", march(2))
      else => scenes.move(ann, kim, stay(3, 5))
    }

    expect scenes.withdraw(ann, kims_standby) fails e
      and e.message == match change {
        "cancel" => "This standby ended when its reservation was canceled."
        "hand over" => "This standby ended when the customer's car was handed over."
        else => "This standby ended when its reservation was moved to those dates."
      }
  })
}

test "a standby outlasts a move to other dates, which a booking then has to have seen" {
  play(() => {
    Team { meg, ann, bo } = kim_is_short()
    _ = (stand_by_for(ann, kim, stay(2, 4)), scenes.record_return(bo, priya))
    stale = scenes.seen_standby(ann, kims_standby)
    scenes.move(meg, kim, stay(2, 3))
    expect standbys(ann) == [("Kim", [])]
    expect ann.send(Server.standing_by.book(stale)) fails e and e.code == "changed_elsewhere"
  })
}

// ## Through the page

const keeps_first_dates = "Once moved, put them on standby for Mon, Mar 8 – Tue, Mar 9"

test "each way of moving a customer who has no car offers a standby" with test_tabs {
  set_time_limit(5m)
  (way, is_ticked) = (each("form", "offer", "booking"), each(true, false))
  play(() => {
    Team { meg, ann, bo } = kim_is_short()
    if way == "booking" {
      max = reserve(bo, "Max", stay(10, 11))
      _ = stand_by_for(meg, kim, stay(10, 11))
      scenes.cancel(bo, max)
    }

    tab = ann.open_tab(if way == "booking" { "/standbys/1" } else { "/calls" })
    match way {
      "form" => {
        tab.click("Change dates for Kim")
        expect not tab.is_visible("Put on standby")
        tab.click(css("dialog .offer"))
      }
      "offer" => tab.click("Later: Wed, Mar 10 – Thu, Mar 11")
      else => tab.click("Book Kim")
    }

    if is_ticked { tab.click(keeps_first_dates) }
    tab.click(css("dialog .primary"))
    expect record(ann, kim).entry.stay == stay(10, 11) and tab.count(css("dialog")) == 0
    expect standbys(ann) == if is_ticked { [("Kim", [8, 9])] } else { [] }
  })
}

test "the box starts unticked each time that a move's form opens" with test_tabs {
  (opener, closer) =
    each(("Change dates for Kim", "Close"), ("Later: Wed, Mar 10 – Thu, Mar 11", "Not yet"))
  play(() => {
    tab = kim_is_short().ann.open_tab("/calls")
    for _ in 0..2 {
      tab.click(opener)
      expect not tab.is_checked(keeps_first_dates)
      tab.click(keeps_first_dates)
      tab.click(closer)
    }
  })
}

test "none is offered to a customer who has a car, or whose pickup day has passed" with test_tabs {
  play(() => {
    Team { ann, bo, .. } = kim_is_short()
    day = each(1, 8, 9)
    if day == 1 { _ = scenes.record_return(bo, priya) }
    move_clock(24h * (day - 1))
    tab = ann.open_tab("/reservations/{kim}")
    tab.click("Change dates for Kim")
    expect tab.is_visible(keeps_first_dates) == (day == 8)
  })
}

test "the move form offers a standby for dates that don't work, in place of the last"
    with test_tabs {
  play(() => {
    Team { ann, .. } = kim_is_short()
    _ = stand_by_for(ann, kim, stay(2, 3))
    tab = ann.open_tab("/reservations/{kim}")
    tab.click("Change dates for Kim")
    tab.type("Pickup", "2027-03-05")
    expect tab.has_text(css("dialog"), "They're on standby for Tue, Mar 2 – Wed, Mar 3.")
    tab.click("Put on standby")
    expect record(ann, kim).entry.stay == stay(8, 9)
    tab.click("Fri, Mar 5 – Tue, Mar 9")
    expect tab.address() == "/standbys/2"
    expect tab.has_text(css(".facts"), "#1002 · Mon, Mar 8 – Tue, Mar 9")
  })
}
