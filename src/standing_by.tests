import calls { Edit }
import test_tabs { css }
import server/scenarios { move_clock }
import ../share/dates { march, stay }
import ./board
import ./car { Details }
import ./department { Settings }
import ./fleet
import ./main { play }
import ./scenes { full_week, priya, record, stand_by, standby, standbys, Team }

with scenarios

test "a standby holds no car, and is ready once one is spare" {
  play(() => {
    Team { ann, bo, .. } = full_week()
    before = ann.send(Server.board.overview(0))
    grace = stand_by(ann, "Grace", stay(3, 5))
    expect ann.send(Server.board.overview(0)) == before
    expect standbys(bo) == [("Grace", [3, 4, 5])]
    _ = scenes.record_return(bo, priya)
    expect standbys(bo) == [("Grace", [])]
    expect standby(ann, grace).phone == "555-0100" and standby(bo, grace).phone is none
    expect standby(bo, grace).history.map(it => "{it.author}: {it.summary}")
      == ["Ann: Put on standby for Wed, Mar 3 – Fri, Mar 5"]
  })
}

test "a standby is refused for dates that work, have passed or are years away" {
  play(() => {
    Team { ann, .. } = full_week()
    refusals: List<(Stay, Str)> = [
      (
        stay(8, 9),
        "A loaner is free for Mon, Mar 8 – Tue, Mar 9, so there's no need for a standby.",
      ),
      (Stay { first: march(1).plus_days(-1) else never, last: march(2) }, "has already passed"),
      (Stay { first: march(2), last: march(2).plus_days(365) else never }, "more than a year away"),
    ]
    for (days, refusal) in refusals {
      expect stand_by(ann, "Grace", days) fails e and e.message.contains(refusal)
    }

    expect standbys(ann).is_empty()
  })
}

const not_ready = "This standby isn't ready, since one of its days has no car to spare."

test "the oldest standby that can be served is ready, and only a ready one is booked" {
  play(() => {
    Team { ann, bo, .. } = full_week()
    grace = stand_by(ann, "Grace", stay(2, 4))
    (_, ida) = (stand_by(bo, "Hal", stay(4, 5)), stand_by(bo, "Ida", stay(5, 6)))
    _ = scenes.delay(bo, priya, march(3))
    expect standbys(ann) == [("Grace", [2, 3]), ("Hal", []), ("Ida", [5])]
    expect scenes.book(bo, ida) fails e and e.message == not_ready
    _ = scenes.record_return(bo, priya)
    expect standbys(ann) == [("Grace", []), ("Hal", [4]), ("Ida", [])]
    scenes.withdraw(ann, grace)
    expect standbys(ann) == [("Hal", []), ("Ida", [5])]
    expect scenes.book(ann, grace) fails e and e.message == "This standby has been withdrawn."
  })
}

test "a booking joins the back of the line with the standby's adviser, whoever books it" {
  play(() => {
    Team { meg, ann, bo } = full_week()
    grace = stand_by(ann, "Grace", stay(3, 5))
    for tag in ["L2", "L3"] { meg.send(Server.fleet.add(Details { tag, model: "Camry" })) }
    expect scenes.reserve(bo, "Hal", stay(3, 5)) == 1002
    expect scenes.book(meg, grace) == 1003
    expect record(ann, 1003).entry.adviser == "Ann" and record(ann, 1003).phone == "555-0100"
    scenes.set_car_status(meg, "L3", :off_road(none))
    expect record(ann, 1003).entry.short_days == [3, 4, 5].map(march)
    expect record(ann, 1002).entry.standing is :reserved
  })
}

test "a standby is ready on its pickup day, and lapses after it" with test_tabs {
  play(() => {
    Team { ann, bo, .. } = full_week()
    grace = stand_by(ann, "Grace", stay(3, 5))
    move_clock(48h)
    _ = scenes.record_return(bo, priya)
    expect standbys(ann) == [("Grace", [])]
    move_clock(24h)
    expect scenes.book(ann, grace) fails e and e.message.contains("has lapsed")
    expect scenes.withdraw(ann, grace) fails e and e.message.contains("has lapsed")

    tab = ann.open_tab("/standbys")
    expect tab.is_visible("Nobody is on standby.")
    tab.visit("/standbys?search=grace")
    expect tab.texts(css("tbody td")) == ["Grace", "Wed, Mar 3 – Fri, Mar 5", "Lapsed", "Ann"]
    tab.click("Grace")
    expect tab.count(css(".actions button")) == 0
  })
}

test "a lapse is for good, even if a change of time zone brings its day back" {
  play(() => {
    Team { meg, ann, .. } = full_week()
    (grace, _) = (stand_by(ann, "Grace", stay(1, 2)), stand_by(ann, "Hal", stay(2, 2)))
    move_clock(24h)
    saved = meg.send(Server.department.settings())
    _ = meg.send(Server.department.change_settings(Edit.of(saved, Settings {
      ..saved,
      zone: "Pacific/Honolulu",
    })))

    expect meg.send(Server.department.today()) == march(1)
    expect standby(ann, grace).entry.ending == :lapsed and standbys(ann) == [("Hal", [2])]
  })
}

test "an adviser books one standby and withdraws another, from their screens" with test_tabs {
  play(() => {
    Team { ann, bo, .. } = full_week()
    (grace, hal) = (stand_by(ann, "Grace", stay(3, 5)), stand_by(ann, "Hal", stay(5, 6)))
    _ = scenes.record_return(bo, priya)
    expect bo.open_tab("/standbys/{grace}").count(css("main button")) == 0
    tab = ann.open_tab("/standbys/{hal}")
    expect tab.texts(css(".actions button")) == ["Withdraw"]
    tab.click("Withdraw the standby for Hal")
    tab.click("Withdraw it")
    expect tab.texts(css(".badge")) == ["Withdrawn"]

    tab.visit("/standbys/{grace}")
    tab.click("Book Grace")
    tab.click("Book it")
    expect tab.texts(css(".history p"))
      == ["Booked as reservation 1002", "Put on standby for Wed, Mar 3 – Fri, Mar 5"]
    tab.click("#1002")
    expect tab.texts(css(".history p")) == ["Reserved for Wed, Mar 3 – Fri, Mar 5, from standby"]
  })
}
