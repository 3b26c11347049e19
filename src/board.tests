import calls { Edit }
import test_tabs { BrowserTab, css }
import server/scenarios { becomes_true, wait }
import ../share/dates { march, stay, Stay }
import ./department { Settings }
import ./main { play }
import ./sample { busy_week }
import ./scenes { invited, lend, manager_of, reserve, set_car_status }

with scenarios, test_tabs

test "an empty book tells each person what comes first" {
  play(() => {
    (office, desk) = (manager_of(0).open_tab("/"), invited("ann").0.open_tab("/"))
    expect office.is_visible("List your loaners") and office.is_visible("Choose your time zone")
    expect desk.is_visible("Ask your service manager to list them.")
    expect not desk.is_visible("Choose your time zone")
  })
}

test "an open board names whom a colleague's delay leaves short, soonest first" {
  play(() => {
    (meg, (ann, _)) = (manager_of(3), invited("ann"))
    set_car_status(meg, "L3", :retired)
    kim = lend(meg, "Kim", "L1", stay(1, 2))
    _ = (
      reserve(ann, "Lee", stay(3, 6)),
      reserve(ann, "Max", stay(5, 6)),
      reserve(meg, "Noa", stay(3, 3)),
    )
    tab = ann.open_tab("/")
    expect tab.is_visible("Every coming reservation has a car.")

    _ = scenes.delay(meg, kim, march(5))
    expect becomes_true(5s, () => tab.texts(css(".case h3")) == ["Noa", "Max"])
    expect tab.texts(css(".trouble")) == ["No car on Wed, Mar 3", "No car on Fri, Mar 5"]
    expect tab.texts(css(".stats dd")) == ["1", "1", "0", "2"]

    // Noa is the manager's customer, so Ann can only read those dates. Sunday is closed.
    expect tab.texts(css("div.offer span")) == ["Tue, Mar 2", "Mon, Mar 8"]
    expect tab.texts(css("button.offer span"))
      == ["Mon, Mar 1 – Tue, Mar 2", "Mon, Mar 8 – Tue, Mar 9", "Sat, Mar 6"]
    tab.click("Part of the stay: Sat, Mar 6")
    tab.click("Move it")
    expect tab.texts(css(".case h3")) == ["Noa"]
  })
}

test "a board that's left open recounts at midnight, however far off the shortage is" {
  play(() => {
    meg = manager_of(1)
    june = Date.of(2027, 6, 1) else never
    _ = (lend(meg, "Kim", "L1", stay(1, 1)), reserve(meg, "Lee", Stay { first: june, last: june }))
    wait(14h + 55m)
    tab = meg.open_tab("/")
    expect tab.texts(css(".stats dd")) == ["0", "1", "0", "0"]
    wait(7m)
    expect tab.texts(css(".stats dd")) == ["0", "1", "1", "1"]
      and tab.is_visible("No car on Tue, Jun 1")
    expect tab.has_text(css("main"), "A return date from Kim may clear some of these.")
  })
}

fn bar_label(tab: BrowserTab, lane: Int, mark: Str) -> Text? {
  tab.attribute(css(".lane:nth-child({lane + 1}) .bar[data-mark={mark}]"), "aria-label")
}

test "the timeline counts each day, and draws each bar over its own days" {
  play(() => {
    (meg, (ann, _)) = (manager_of(4), invited("ann"))
    _ = lend(meg, "Joe", "L1", stay(1, 1))
    kim = lend(meg, "Kim", "L2", stay(1, 2))
    _ = (reserve(meg, "Lee", stay(3, 10)), reserve(ann, "Max", stay(4, 6)))
    scenes.cancel(meg, reserve(meg, "Noa", stay(7, 8)))
    set_car_status(meg, "L4", :off_road(march(5)))
    _ = scenes.delay(meg, kim, march(4))
    wait(24h)

    tab = ann.open_tab("/")
    expect tab.texts(css(".day b"))[..2] == ["Mar 2", "Mar 3"]
    expect tab.texts(css(".ratio"))[..6] == ["0 / 1", "1 / 1", "2 / 1", "2 / 2", "2 / 3", "1 / 3"]
    expect tab.texts(css(".balance"))[..6]
      == ["1 free", "Full", "1 short", "Full", "1 free", "2 free"]
    expect tab.texts(css(".day.closed b")) == ["Mar 7", "Mar 14"]
    expect tab.texts(css(".who a")) == ["Joe", "Kim", "Lee", "Max"]
    expect bar_label(tab, 1, "overdue") == "Overdue: Tue, Mar 2 – Mon, Mar 15"
    expect bar_label(tab, 2, "out") == "Out: Tue, Mar 2 – Thu, Mar 4"
    expect bar_label(tab, 3, "off_road") == "Off the road: Tue, Mar 2 – Fri, Mar 5"
    expect bar_label(tab, 4, "covered") == "Reserved: Wed, Mar 3 – Wed, Mar 10"
    expect bar_label(tab, 5, "short") == "No car: Thu, Mar 4"
    expect bar_label(tab, 5, "covered") == "Reserved: Fri, Mar 5 – Sat, Mar 6"
    expect tab.attribute(css(".bar[data-mark=short]"), "style")?.contains("4 / span 1") == true

    tab.click("Only my customers")
    expect tab.texts(css(".who a")) == ["Max"] and tab.texts(css(".ratio"))[2] == "2 / 1"
    tab.click("Only my customers")
    tab.click("Next week")
    expect tab.texts(css(".who a")) == ["Joe", "Lee"]
    expect bar_label(tab, 2, "covered") == "Reserved: Tue, Mar 9 – Wed, Mar 10"

    tab.click("Fleet")
    expect tab.texts(css("td .status")) == ["Overdue", "Out", "On the lot", "Off the road"]
    expect tab.is_visible("With Kim, due Thu, Mar 4")
  })
}

test "a car that's out is drawn from today, even if a new time zone puts today before it left" {
  play(() => {
    meg = manager_of(1)
    _ = lend(meg, "Kim", "L1", stay(1, 2))
    saved = meg.send(Server.department.settings())
    change = Edit.of(saved, Settings { ..saved, zone: "Pacific/Honolulu" })
    _ = meg.send(Server.department.change_settings(change))
    expect bar_label(meg.open_tab("/"), 1, "out") == "Out: Sun, Feb 28 – Tue, Mar 2"
  })
}

test "the desk has today's pickups and returns, with the buttons that each person may press" {
  play(() => {
    (_, dana, _) = busy_week()
    tab = dana.open_tab("/today")
    expect tab.texts(css("#leaving a")) == ["Tom Okafor", "Grace Whitfield"]
    expect tab.texts(css("#due a")) == ["Harold Finch", "Mei Tanaka"]
    expect tab.texts(css("#due-later a")) == ["Priya Raman"]
    expect tab.texts(css("#due-later button")) == ["Return"]
    expect not tab.is_visible("Hand over to Tom Okafor")

    tab.click("Hand over to Grace Whitfield")
    tab.click("L4 2026 Prius, gray")
    tab.click("Record departure")
    expect tab.is_visible("The departure is recorded.")
    expect tab.texts(css("#due-later a")) == ["Priya Raman", "Grace Whitfield"]

    // The row leaves its list, and the warning still has to show.
    tab.click("Delay for Mei Tanaka")
    tab.click("Record delay")
    expect tab.is_visible("The new date is recorded. That leaves Sam Delgado without a car.")
  })
}

test "a car that's off the road past its date isn't counted, and the board says why" {
  play(() => {
    meg = manager_of(1)
    set_car_status(meg, "L1", :off_road(march(1)))
    _ = reserve(meg, "Kim", stay(9, 9))
    wait(24h)
    tab = meg.open_tab("/")
    expect tab.has_text(css("main"), "L1 should be back on the road by now.")
    expect tab.texts(css(".case h3")) == ["Kim"]
    expect bar_label(tab, 1, "off_road") == "Off the road: Tue, Mar 2 – Mon, Mar 15"
  })
}

test "each link in the top bar opens its screen, even while the book is empty" {
  play(() => {
    tab = invited("ann").0.open_tab("/account")
    for (link, heading) in [
      ("Board", "Board"), ("Today", "Today"), ("Calls", "Your calls"),
      ("Reservations", "Reservations"), ("Fleet", "Fleet"),
    ] {
      tab.click(link)
      expect tab.texts(css("h1")) == [heading]
        and tab.texts(css("header nav [aria-current]")) == [link]
    }
  })
}

test "a customer who misses their pickup stays on the desk until their days have passed" {
  play(() => {
    meg = manager_of(2)
    _ = (reserve(meg, "Kim", stay(1, 1)), reserve(meg, "Lee", stay(1, 2)))
    wait(24h)
    tab = meg.open_tab("/today")
    expect tab.texts(css("#leaving a")) == ["Lee"] and tab.is_visible("Pickup passed")
  })
}
