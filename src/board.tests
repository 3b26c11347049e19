import test_tabs { css }
import server/scenarios { becomes_true, wait }
import ../share/dates { march, stay, Stay }
import ./main { play }
import ./people { invited }
import ./scenes { lend, manager_of, reserve, set_car_status }

with scenarios, test_tabs

test "an empty book tells each person what comes first" {
  play(() => {
    (office, desk) = (manager_of(0).open_tab("/"), invited("ann").0.open_tab("/"))
    expect office.is_visible("List your loaners") and office.is_visible("Choose your time zone")
    expect desk.is_visible("Ask your service manager to list them.")
    expect not desk.is_visible("Choose your time zone")
  })
}

test "an open board names whom a colleague's delay leaves short, soonest first" {
  play(() => {
    (meg, (ann, _)) = (manager_of(3), invited("ann"))
    set_car_status(meg, "L3", :retired)
    kim = lend(meg, "Kim", "L1", stay(1, 2))
    _ = (
      reserve(ann, "Lee", stay(3, 6)),
      reserve(ann, "Max", stay(5, 6)),
      reserve(meg, "Noa", stay(3, 3)),
    )
    tab = ann.open_tab("/")
    expect tab.is_visible("Every coming reservation has a car.")

    _ = scenes.delay(meg, kim, march(5))
    expect becomes_true(5s, () => tab.texts(css(".case h3")) == ["Noa", "Max"])
    expect tab.texts(css(".trouble")) == ["No car on Wed, Mar 3", "No car on Fri, Mar 5"]
    expect tab.texts(css(".stats dd")) == ["1", "1", "0", "2"]

    // Noa is the manager's customer, so Ann can only read those dates. Sunday is closed.
    expect tab.texts(css("div.offer span")) == ["Tue, Mar 2", "Mon, Mar 8"]
    expect tab.texts(css("button.offer span"))
      == ["Mon, Mar 1 – Tue, Mar 2", "Mon, Mar 8 – Tue, Mar 9", "Sat, Mar 6"]
    tab.click("Part of the stay: Sat, Mar 6")
    tab.click("Move it")
    expect tab.texts(css(".case h3")) == ["Noa"]
  })
}

test "a board that's left open recounts at midnight, however far off the shortage is" {
  play(() => {
    meg = manager_of(1)
    june = Date.of(2027, 6, 1) else never
    _ = (lend(meg, "Kim", "L1", stay(1, 1)), reserve(meg, "Lee", Stay { first: june, last: june }))
    wait(14h + 55m)
    tab = meg.open_tab("/")
    expect tab.texts(css(".stats dd")) == ["0", "1", "0", "0"]
    wait(7m)
    expect tab.texts(css(".stats dd")) == ["0", "1", "1", "1"]
      and tab.is_visible("No car on Tue, Jun 1")
    expect tab.has_text(css("main"), "A return date from Kim may clear some of these.")
  })
}
