// What the forms say of a ready standby that would stop being ready.
import test_tabs { BrowserTab, css }
import server/scenarios { wait }
import ../share/dates { march, stay }
import ./board
import ./car { Details }
import ./fleet
import ./main { play }
import ./scenes { full_week, priya, record, record_return, reserve, stand_by, standbys, Team }
import ./standing_by

with scenarios, test_tabs

const about_grace =
  "Grace (Ann) is on standby for Wed, Mar 3 – Fri, Mar 5, and would no longer be ready."

fn warnings(tab: BrowserTab) -> List<Text> { tab.texts(css(".verdict .alert")) }

fn enter_dates(tab: BrowserTab, first: Int, last: Int) {
  tab.type("Pickup", "{march(first)}")
  tab.type("Return", "{march(last)}")
  expect tab.has_text(css(".verdict"), "A loaner is free")
}

test "a reservation may take a ready standby's day, after a warning" {
  play(() => {
    Team { ann, bo, .. } = full_week()
    (grace, _) = (stand_by(ann, "Grace", stay(3, 5)), record_return(bo, priya))
    (calls, tab) = (ann.open_tab("/calls"), bo.open_tab("/reserve"))
    stale = scenes.seen_standby(ann, grace)
    enter_dates(tab, 6, 6)
    expect warnings(tab).is_empty()
    enter_dates(tab, 5, 6)
    expect warnings(tab) == [about_grace]
    tab.type("Name", "Hal")
    tab.type("Phone", "555-0142")
    tab.click("Reserve")
    wait(5s)
    expect standbys(ann) == [("Grace", [5])] and calls.is_visible("There's nobody to call.")

    expect ann.send(Server.standing_by.book(stale)) fails e and e.message.contains("isn't ready")
    expect ann.send(Server.board.overview(0)).entries.map(it => it.number) == [1002]
    scenes.cancel(bo, 1002)
    expect standbys(ann) == [("Grace", [])]
  })
}

test "there's no warning if there are cars for both" {
  play(() => {
    Team { meg, ann, bo } = full_week()
    _ = stand_by(ann, "Grace", stay(3, 5))
    for tag in ["L2", "L3"] { meg.send(Server.fleet.add(Details { tag, model: "Camry" })) }
    tab = bo.open_tab("/reserve")
    enter_dates(tab, 3, 5)
    expect warnings(tab).is_empty()
  })
}

test "a standby that isn't ready gets no warning, and never comes before a reservation" {
  play(() => {
    Team { meg, ann, bo } = full_week()
    (_, tab) = (stand_by(ann, "Grace", stay(6, 8)), bo.open_tab("/reserve"))
    enter_dates(tab, 8, 9)
    expect warnings(tab).is_empty()
    hal = reserve(bo, "Hal", stay(8, 9))
    expect scenes.delay(bo, priya, march(9)) == ["Hal"]
    meg.send(Server.fleet.add(Details { tag: "L2", model: "Camry" }))
    expect record(bo, hal).entry.standing is :reserved and standbys(bo) == [("Grace", [8])]
  })
}

test "the move and hand-over forms warn too" {
  play(() => {
    Team { ann, bo, .. } = full_week()
    (_, hal) = (stand_by(ann, "Grace", stay(3, 5)), reserve(bo, "Hal", stay(8, 9)))
    _ = record_return(bo, priya)
    tab = bo.open_tab("/reservations/{hal}")
    tab.click("Change dates for Hal")
    expect warnings(tab).is_empty()
    enter_dates(tab, 5, 9)
    expect warnings(tab) == [about_grace]
    tab.click("Close")

    tab.click("Hand over to Hal")
    expect warnings(tab) == [about_grace]
    tab.type("Due back", "2027-03-02")
    expect warnings(tab).is_empty()
  })
}

test "so does taking an offer, which may also replace the customer's own standby" {
  play(() => {
    Team { meg, ann, bo } = full_week()
    (kim, max) = (reserve(ann, "Kim", stay(8, 8)), reserve(bo, "Max", stay(9, 16)))
    _ = (stand_by(bo, "Hal", stay(9, 9)), scenes.stand_by_for(ann, kim, stay(16, 16)))
    scenes.cancel(meg, max)
    _ = scenes.delay(bo, priya, march(8))
    tab = ann.open_tab("/")
    tab.click("Later: Tue, Mar 9")
    expect warnings(tab).map(line => line.first_bytes(3)) == ["Hal"]
    tab.click("Once moved, put them on standby for Mon, Mar 8")
    expect warnings(tab).map(line => line.first_bytes(3)) == ["Hal", "Kim"]
  })
}

test "a hand-over ends the customer's own standby, so its form names that, and a move's doesn't" {
  play(() => {
    Team { ann, bo, .. } = full_week()
    grace = reserve(ann, "Grace", stay(8, 9))
    _ = (scenes.stand_by_for(ann, grace, stay(3, 5)), record_return(bo, priya))
    tab = ann.open_tab("/reservations/{grace}")
    tab.click("Change dates for Grace")
    enter_dates(tab, 1, 9)
    expect warnings(tab).is_empty()
    tab.click("Close")
    tab.click("Hand over to Grace")
    expect warnings(tab) == [about_grace]
  })
}
