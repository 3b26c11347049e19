// The calls to customers whose standby is ready.
import test_tabs { BrowserTab, css }
import server/scenarios { move_clock, wait }
import ../share/dates { march, stay }
import ./main { play }
import ./people
import ./scenes {
  cards, full_week, id_of, kim_on_standby, priya, record, record_return, reserve, stand_by, standby,
  standbys, Team,
}
import ./standing_by

with scenarios, test_tabs

const graces_card: List<Text> = ["Grace", "A loaner is free for Wed, Mar 3 – Fri, Mar 5"]

fn badge(tab: BrowserTab) -> List<Text> { tab.texts(css("nav .count")) }

test "a standby comes up to call when a car is back early, and goes once it's booked" {
  play(() => {
    Team { meg, ann, bo } = full_week()
    (grace, tab) = (stand_by(ann, "Grace", stay(3, 5)), ann.open_tab("/calls"))
    expect tab.is_visible("There's nobody to call.") and badge(tab).is_empty()
    expect record_return(bo, priya).is_empty()
    expect cards(tab, "to-call") == graces_card and badge(tab) == ["1"]
    expect tab.is_visible("555-0100") and not tab.is_visible("There's nobody to call.")
    for other in [bo, meg] { expect cards(other.open_tab("/calls"), "to-call").is_empty() }
    expect cards(meg.open_tab("/calls/everyone"), "to-call") == graces_card

    tab.click("Book Grace")
    tab.click("Book it")
    expect cards(tab, "to-call").is_empty() and badge(tab).is_empty()
    expect record(ann, 1002).entry.stay == stay(3, 5)
    expect scenes.book(ann, grace) fails e and e.message == "This standby has already been booked."
  })
}

test "a card goes when its standby is withdrawn, or lapses" {
  play(() => {
    Team { ann, bo, .. } = full_week()
    _ = stand_by(ann, "Grace", stay(3, 5))
    move_clock(48h)
    _ = record_return(bo, priya)
    tab = ann.open_tab("/calls")
    expect cards(tab, "to-call") == graces_card
    if each(true, false) {
      tab.click("Withdraw the standby for Grace")
      tab.click("Withdraw it")
    } else {
      move_clock(24h)
      wait(1m)
    }

    expect cards(tab, "to-call").is_empty() and badge(tab).is_empty()
  })
}

test "a colleague only sees a standby, and a manager calls for an adviser who is disabled" {
  play(() => {
    Team { meg, ann, bo } = full_week()
    grace = stand_by(ann, "Grace", stay(3, 5))
    _ = record_return(bo, priya)
    colleague = bo.open_tab("/standbys/{grace}")
    expect colleague.is_visible("Ready") and not colleague.screen().contains("555")
    refusal = "Only Ann or a manager can change this standby."
    expect scenes.book(bo, grace) fails e and e.message == refusal
    expect scenes.withdraw(bo, grace) fails e and e.message == refusal
    expect bo.send(Server.standing_by.record_no_answer(grace, "")) fails e and e.message == refusal

    _ = meg.send(Server.people.set_disabled(id_of(meg, "Ann"), true))
    tab = meg.open_tab("/calls")
    tab.click("Log unanswered call to Grace")
    tab.type("Note for the team", "Left a message")
    tab.click("Save")
    expect cards(tab, "to-call") == graces_card and badge(tab) == ["1"]
    expect tab.has_text(css(".latest"), "Left a message")
    line = copy standby(bo, grace).history[0]
    expect (line.author, line.summary)
      == (
        "Service manager",
        "Called about the standby for Wed, Mar 3 – Fri, Mar 5, and didn't reach them",
      )
  })
}

test "an unanswered call can be saved after its card has gone, until the standby ends" {
  play(() => {
    Team { ann, bo, .. } = full_week()
    (grace, _) = (stand_by(ann, "Grace", stay(3, 5)), record_return(bo, priya))
    (tab, has_ended) = (ann.open_tab("/calls"), each(true, false))
    tab.click("Log unanswered call to Grace")
    tab.type("Note for the team", "Left a message")
    if has_ended { scenes.withdraw(ann, grace) } else { _ = reserve(bo, "Hal", stay(5, 6)) }
    expect cards(tab, "to-call").is_empty()
    tab.click("Save")
    expect tab.is_visible("This standby has been withdrawn.") == has_ended
    expect (standby(ann, grace).history[0].note == "Left a message") == not has_ended
  })
}

test "a customer may have a card for their standby and another for their reservation" {
  play(() => {
    Team { meg, ann, bo } = full_week()
    (kim, max) = (reserve(ann, "Kim", stay(8, 9)), reserve(bo, "Max", stay(11, 12)))
    _ = (scenes.stand_by_for(meg, kim, stay(11, 12)), stand_by(ann, "Grace", stay(7, 8)))
    scenes.cancel(bo, max)
    _ = scenes.delay(bo, priya, march(9))
    tab = ann.open_tab("/calls")
    expect cards(tab, "to-call") == [
      "Kim",
      "No car on Mon, Mar 8 – Tue, Mar 9",
      "Kim",
      "A loaner is free for Thu, Mar 11 – Fri, Mar 12",
    ]
    expect badge(tab) == ["2"]

    // Being told of the one says nothing of the other.
    tab.click("Log call to Kim")
    tab.click("I told them")
    tab.click("Save")
    expect cards(tab, "to-call").size == 2 and badge(tab) == ["1"]
  })
}

test "a card and its form say whether booking moves the customer, or adds them to the line" {
  play(() => {
    Team { ann, bo, .. } = kim_on_standby()
    _ = (stand_by(ann, "Hal", stay(2, 2)), record_return(bo, priya))
    tab = ann.open_tab("/calls")
    expect tab.texts(css("#to-call h3")) == ["Hal", "Kim"]
    moves = "They're reserved for Mon, Mar 8 – Tue, Mar 9, and booking would move them."
    expect tab.texts(css(".case")).map(card => card.contains(moves)) == [false, true]

    tab.click("Book Kim")
    expect tab.texts(css("dialog p")) == [
      "This gives up Mon, Mar 8 – Tue, Mar 9, so agree it with them first. They keep their place in line.",
    ]
    tab.click("Book it")
    expect tab.is_visible("The standby is booked, as reservation 1002.")

    tab.click("Book Hal")
    expect tab.texts(css("dialog p")) == ["They'll get a reservation, at the back of the line."]
    tab.click("Book it")
    expect tab.is_visible("The standby is booked, as reservation 1003.")
  })
}
