// What becomes of a card on the Calls screen, and of its open form, when its news changes.
import test_tabs { BrowserTab, css }
import server/scenarios { wait }
import ../share/dates { march, stay }
import ./car { Details }
import ./customers
import ./fleet
import ./main { play }
import ./scenes {
  cards, delay, grace, id_of, late_repair, log_call, manager_of, priya, record, record_return,
  reserve, Team,
}

with scenarios, test_tabs

const turned_up = "A car has turned up for Tue, Mar 2 – Sat, Mar 6"
const good_news = "Good news: they have a car for Tue, Mar 2 – Sat, Mar 6 after all"

// Fills in the form, but doesn't save it.
fn begin_log(tab: BrowserTab) {
  tab.click("Log call to Grace")
  tab.click("I told them")
  tab.type("Note for the team", "She'll rent one")
}

test "a card stays when a car turns up, and logging the call brings up the good news" {
  play(() => {
    Team { ann, bo, .. } = late_repair()
    tab = ann.open_tab("/calls")
    _ = record_return(bo, priya)
    expect cards(tab, "to-call") == ["Grace", turned_up]
    log_call(tab, "Grace")
    expect record(ann, grace).history[0].summary == "Told them that there's no car"
    expect cards(tab, "to-call") == ["Grace", good_news]
  })
}

test "if the customer never heard of the shortage, there's nobody to call once the card is gone" {
  play(() => {
    Team { ann, bo, .. } = late_repair()
    tab = ann.open_tab("/calls")
    _ = record_return(bo, priya)
    wait(5m)
    expect cards(tab, "to-call") == ["Grace", turned_up]
    match each("dismiss", "no answer", "leave") {
      "dismiss" => tab.click("Dismiss Grace")
      "no answer" => log_call(tab, "Grace", "I didn't reach them")
      else => for link in ["Fleet", "Calls"] { tab.click(link) }
    }

    expect cards(tab, "to-call").is_empty() and tab.is_visible("There's nobody to call.")
  })
}

test "a call is saved with the days that its form opened with" {
  play(() => {
    Team { ann, bo, .. } = late_repair()
    tab = ann.open_tab("/calls")
    begin_log(tab)
    _ = delay(bo, priya, march(3))
    wait(5s)
    tab.click("Save")
    expect record(ann, grace).history[0].note == "She'll rent one"
    expect cards(tab, "to-call")
      == ["Grace", "No car on Tue, Mar 2 – Wed, Mar 3", "Thu, Mar 4 – Sat, Mar 6 have come back"]
  })
}

test "however a shortage ends, and whenever the form opens, the customer is rung back" {
  set_time_limit(5m)
  (relief, is_form_open) = (each("return", "earlier date", "new car"), each(true, false))
  (was_told, has_begun) = (each(true, false), each(true, false))
  play(() => {
    Team { meg, ann, bo } = late_repair()

    // She may have heard of a shorter shortage, and her pickup day may have passed.
    if was_told {
      _ = delay(bo, priya, march(4))
      log_call(ann.open_tab("/calls"), "Grace")
      _ = delay(bo, priya, march(6))
    }

    if has_begun { scenarios.move_clock(48h) }
    tab = if each(true, false) { ann.open_tab("/calls") } else { meg.open_tab("/calls/everyone") }
    if is_form_open { begin_log(tab) }
    match relief {
      "earlier date" if not has_begun => _ = delay(bo, priya, march(1))
      "new car" => meg.send(Server.fleet.add(Details { tag: "L2", model: "Camry" }))
      else => _ = record_return(bo, priya)
    }

    days = stay(if has_begun { 3 } else { 2 }, 6).label()
    expect cards(tab, "to-call") == ["Grace", "A car has turned up for {days}"]
    if not is_form_open { begin_log(tab) }
    tab.click("Save")
    expect record(ann, grace).history[0].note == "She'll rent one"
    expect cards(tab, "to-call") == ["Grace", "Good news: they have a car for {days} after all"]
  })
}

test "a form stays open when its card moves to another heading, and logs what was said" {
  play(() => {
    Team { ann, bo, .. } = late_repair()
    tab = ann.open_tab("/calls")
    log_call(tab, "Grace")
    _ = record_return(bo, priya)
    expect cards(tab, "to-call") == ["Grace", good_news]
    begin_log(tab)
    _ = scenes.undo_return(bo, priya)
    expect cards(tab, "told").size == 2
    tab.click("Save")
    expect record(ann, grace).history[0].note == "She'll rent one"
    expect cards(tab, "to-call") == ["Grace", "No car on Tue, Mar 2 – Sat, Mar 6"]
  })
}

test "no card stays and no call is logged once the reservation has changed hands or dates" {
  change = each("cancel", "move", "move and move back", "hand over", "reassign")
  is_noticed = each(true, false)
  play(() => {
    Team { meg, ann, bo } = late_repair()
    tab = ann.open_tab("/calls")
    begin_log(tab)
    if change is "move and move back" | "hand over" or is_noticed { _ = record_return(bo, priya) }
    if is_noticed { expect cards(tab, "to-call") == ["Grace", turned_up] }
    match change {
      "cancel" => scenes.cancel(meg, grace)
      "move" => scenes.move(meg, grace, stay(8, 9))
      "move and move back" => for days in [stay(8, 9), stay(2, 6)] { scenes.move(meg, grace, days) }
      "hand over" => scenes.hand_over(meg, grace, "L1", march(6))
      else => meg.send(Server.customers.reassign(scenes.seen(meg, grace), id_of(meg, "Bo")))
    }

    before = record(meg, grace).history
    expect cards(tab, "to-call").is_empty()
    tab.click("Save")
    expect tab.has_text(css("dialog"), match change {
      "cancel" => "This reservation has been canceled."
      "hand over" => "This customer already has a car out."
      "reassign" => "Only Bo or a manager can change this reservation."
      else => "This reservation has been moved since the call began."
    })

    expect tab.value("Note for the team") == "She'll rent one"
    expect record(meg, grace).history == before
  })
}

test "a call is logged once, even if the screen hasn't yet heard that a car has turned up" {
  play(() => {
    Team { ann, bo, .. } = late_repair()
    tab = ann.open_tab("/calls")
    begin_log(tab)
    tab.set_network(:offline)
    _ = record_return(bo, priya)
    tab.set_network(each(:ok, :lost_reply(1), :late_request(2s)))
    tab.click("Save")
    wait(45s)
    expect cards(tab, "to-call") == ["Grace", good_news]
    expect record(ann, grace).history.size == 2
  })
}

test "a card follows a car that turns up and goes again, and stays past midnight" {
  play(() => {
    Team { ann, bo, .. } = late_repair()
    tab = ann.open_tab("/calls")
    _ = record_return(bo, priya)
    expect cards(tab, "to-call") == ["Grace", turned_up]
    _ = (scenes.undo_return(bo, priya), delay(bo, priya, march(2)))
    expect cards(tab, "to-call") == ["Grace", "No car on Tue, Mar 2"]
    _ = record_return(bo, priya)
    expect cards(tab, "to-call") == ["Grace", turned_up]

    scenarios.move_clock(48h)
    wait(1m)
    expect cards(tab, "to-call") == ["Grace", "A car has turned up for Wed, Mar 3 – Sat, Mar 6"]
    tab.click("Dismiss Grace")
    expect cards(tab, "to-call") == ["Grace", "Pickup was due on Tue, Mar 2"]
  })
}

test "no car has turned up if the days without one have merely passed" {
  play(() => {
    meg = manager_of(2)
    _ = (reserve(meg, "Kim", stay(1, 1)), reserve(meg, "Grace", stay(1, 3)))
    scenes.set_car_status(meg, "L2", :off_road(none))
    tab = meg.open_tab("/calls")
    expect cards(tab, "to-call") == ["Grace", "No car on Mon, Mar 1"]
    scenarios.move_clock(24h)
    wait(1m)
    missed = "Pickup was due on Mon, Mar 1"
    expect cards(tab, "to-call") == ["Kim", missed, "Grace", missed]
  })
}

test "one customer's note isn't offered for the next" {
  play(() => {
    Team { ann, .. } = late_repair()
    _ = reserve(ann, "Kim", stay(8, 9))
    scenarios.move_clock(24h * 6)
    tab = ann.open_tab("/calls")
    begin_log(tab)
    tab.reload()
    tab.click("Log call to Kim")
    expect tab.value("Note for the team") == "" and not tab.is_checked("I told them")
  })
}
