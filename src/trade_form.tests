// Trading dates, through the page.
import test_tabs { BrowserTab, css }
import server/scenarios { TestClient, wait }
import ../share/dates { stay }
import ./main { play }
import ./scenes { give_hal_to_bo, hal, kim, kim_and_hal, record, reserve, stays, Team }

with scenarios, test_tabs

fn kims_form(user: TestClient) -> BrowserTab {
  tab = user.open_tab("/reservations/{kim}")
  tab.click("Trade dates")
  tab
}

fn matches(tab: BrowserTab, search: Str) -> List<Text> {
  tab.type("Trade with", search)
  tab.texts(css("[role=option] span"))
}

fn pick(tab: BrowserTab, search: Str) {
  expect matches(tab, search).size == 1
  tab.click(css("[role=option]"))
}

test "an adviser picks the other customer by name or number, and sees both new dates first" {
  search = each("hal", "1002", "#1002")
  play(() => {
    Team { ann, .. } = kim_and_hal()
    _ = reserve(ann, "Ida", stay(10, 11))
    tab = kims_form(ann)
    expect not tab.is_visible("Trade them")
    pick(tab, search)
    expect tab.texts(css(".new-dates p"))
      == ["Kim gets Mon, Mar 8 – Tue, Mar 9", "Hal gets Wed, Mar 3 – Fri, Mar 5"]
    expect stays(ann) == (stay(3, 5), stay(8, 9))
    tab.click("Trade them")
    expect stays(ann) == (stay(8, 9), stay(3, 5)) and tab.count(css("dialog")) == 0
    expect tab.texts(css(".history p"))[0]
      == "Moved to Mon, Mar 8 – Tue, Mar 9, in a trade with Hal (1002)"

    // Her own trade isn't taken for someone else's change.
    tab.click("Trade dates")
    pick(tab, search)
    tab.click("Trade them")
    expect stays(ann) == (stay(3, 5), stay(8, 9))
  })
}

test "the button and the list have only waiting reservations that the user may move" {
  play(() => {
    Team { meg, ann, bo } = kim_and_hal()
    give_hal_to_bo(meg)
    (lee, max) = (scenes.lend(ann, "Lee", "L1", stay(1, 1)), reserve(ann, "Max", stay(10, 11)))
    scenes.cancel(ann, max)
    expect matches(kims_form(ann), "100").is_empty()
    _ = reserve(ann, "Ida", stay(6, 6))
    expect matches(kims_form(ann), "100") == ["Ida #1005"]
    expect matches(kims_form(meg), "100") == ["Ida #1005", "Hal #1002"]
    for (user, number) in [(bo, kim), (ann, lee), (ann, max)] {
      expect not user.open_tab("/reservations/{number}").is_visible("Trade dates")
    }
  })
}

test "typing again takes back the pick, so that Enter can't trade with the wrong customer" {
  play(() => {
    Team { ann, .. } = kim_and_hal()
    tab = kims_form(ann)
    pick(tab, "Hal")
    expect matches(tab, "Ida").is_empty()
    expect tab.is_visible("No reservation that you may move matches that.")
    tab.press_in("Trade with", "enter")
    expect not tab.is_visible("Trade them") and stays(ann) == (stay(3, 5), stay(8, 9))
  })
}

test "a trade from a screen that hasn't caught up is refused, and the form says why" {
  is_canceled = each(false, true)
  play(() => {
    Team { meg, ann, .. } = kim_and_hal()
    tab = kims_form(ann)
    pick(tab, "Hal")
    tab.set_network(:late_request(2s))
    tab.click("Trade them")
    if is_canceled { scenes.cancel(meg, hal) } else { scenes.move(meg, hal, stay(10, 11)) }
    wait(10s)
    reason = if is_canceled {
      "This reservation has been canceled."
    } else {
      "Someone has just changed"
    }

    expect tab.has_text(css("dialog"), "Hal (1002): {reason}")
    expect record(ann, kim).entry.stay == stay(3, 5) and record(ann, kim).history.size == 1
  })
}

test "if either changes under an open form, it shows the new dates and stops the next press" {
  moved = each(kim, hal)
  play(() => {
    Team { meg, ann, .. } = kim_and_hal()
    tab = kims_form(ann)
    pick(tab, "Hal")
    scenes.move(meg, moved, stay(10, 11))
    wait(5s)
    gainer = if moved == kim { "Hal" } else { "Kim" }
    expect tab.texts(css(".new-dates p")).has("{gainer} gets Wed, Mar 10 – Thu, Mar 11")
    before = stays(ann)
    tab.click("Trade them")
    expect stays(ann) == before
    tab.click("Trade them")
    expect stays(ann) == (before.1, before.0)
  })
}
