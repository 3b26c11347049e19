// One late repair, and the calls and history that follow from it.
import test_tabs { BrowserTab, css }
import server/scenarios { wait }
import ../share/dates { march, stay }
import ./car { Details }
import ./customers
import ./fleet
import ./main { play }
import ./people
import ./scenes {
  cards, delay, grace, id_of, late_repair, lend, log_call, manager_of, priya, record, record_return,
  reserve, Team, team_with,
}

with scenarios, test_tabs

const turned_up = "A car has turned up for Tue, Mar 2 – Sat, Mar 6"
const good_news = "Good news: they have a car for Tue, Mar 2 – Sat, Mar 6 after all"

// Fills in the form, but doesn't save it.
fn begin_log(tab: BrowserTab) {
  tab.click("Log call to Grace")
  tab.click("I told them")
  tab.type("Note for the team", "She'll rent one")
}

test "a customer is called when some of their days come back, but not if they go again" {
  play(() => {
    Team { ann, bo, .. } = late_repair()
    tab = ann.open_tab("/calls")
    log_call(tab, "Grace")
    _ = delay(bo, priya, march(2))
    expect cards(tab, "to-call")
      == ["Grace", "No car on Tue, Mar 2", "Wed, Mar 3 – Sat, Mar 6 have come back"]

    _ = delay(bo, priya, march(6))
    expect cards(tab, "told") == ["Grace", "No car on Tue, Mar 2 – Sat, Mar 6"]
    expect tab.is_visible("There's nobody to call.")
  })
}

test "a day that merely passes needs no new call" {
  play(() => {
    Team { ann, .. } = late_repair()
    log_call(ann.open_tab("/calls"), "Grace")
    scenarios.move_clock(72h)
    tab = ann.open_tab("/calls")
    expect cards(tab, "told") == ["Grace", "No car on Thu, Mar 4 – Sat, Mar 6"]
    expect tab.is_visible("There's nobody to call.")
  })
}

test "a customer whose days without a car have passed isn't told of one after all" {
  play(() => {
    Team { ann, bo, .. } = late_repair()
    _ = delay(bo, priya, march(2))
    log_call(ann.open_tab("/calls"), "Grace")
    scenarios.move_clock(48h)
    _ = record_return(bo, priya)
    tab = ann.open_tab("/calls")
    expect cards(tab, "to-call") == ["Grace", "They have a car for Wed, Mar 3 – Sat, Mar 6"]
    log_call(tab, "Grace")
    expect record(ann, grace).history[0].summary == "Told them that there's a car"
  })
}

test "good news names the days that are left, and says \"after all\" only of one that's back" {
  set_time_limit(5m)
  (last_short, today) = (each(2..=6), each(1..=6))
  play(() => {
    Team { ann, bo, .. } = late_repair()
    if last_short < 6 { _ = delay(bo, priya, march(last_short)) }
    log_call(ann.open_tab("/calls"), "Grace")
    scenarios.move_clock(24h * (today - 1))
    _ = record_return(bo, priya)

    (tab, is_back) = (ann.open_tab("/calls"), today <= last_short)
    news = copy cards(tab, "to-call")[1]
    expect news.contains("after all") == is_back
    expect news.contains("have a car for {stay(max(today, 2), 6).label()}")
    log_call(tab, "Grace")
    expect record(ann, grace).history[0].summary.contains("after all") == is_back
  })
}

test "a card stays when a car turns up, and logging the call brings up the good news" {
  play(() => {
    Team { ann, bo, .. } = late_repair()
    tab = ann.open_tab("/calls")
    _ = record_return(bo, priya)
    expect cards(tab, "to-call") == ["Grace", turned_up]
    log_call(tab, "Grace")
    expect record(ann, grace).history[0].summary == "Told them that there's no car"
    expect cards(tab, "to-call") == ["Grace", good_news]
  })
}

test "if the customer never heard of the shortage, there's nobody to call once the card is gone" {
  play(() => {
    Team { ann, bo, .. } = late_repair()
    tab = ann.open_tab("/calls")
    _ = record_return(bo, priya)
    wait(5m)
    expect cards(tab, "to-call") == ["Grace", turned_up]
    match each("dismiss", "no answer", "leave") {
      "dismiss" => tab.click("Dismiss Grace")
      "no answer" => log_call(tab, "Grace", "I didn't reach them")
      else => for link in ["Fleet", "Calls"] { tab.click(link) }
    }

    expect cards(tab, "to-call").is_empty() and tab.is_visible("There's nobody to call.")
  })
}

test "a call is saved with the days that its form opened with" {
  play(() => {
    Team { ann, bo, .. } = late_repair()
    tab = ann.open_tab("/calls")
    begin_log(tab)
    _ = delay(bo, priya, march(3))
    wait(5s)
    tab.click("Save")
    expect record(ann, grace).history[0].note == "She'll rent one"
    expect cards(tab, "to-call")
      == ["Grace", "No car on Tue, Mar 2 – Wed, Mar 3", "Thu, Mar 4 – Sat, Mar 6 have come back"]
  })
}

test "however a shortage ends, and whenever the form opens, the customer is rung back" {
  set_time_limit(5m)
  (relief, is_form_open) = (each("return", "earlier date", "new car"), each(true, false))
  (was_told, has_begun) = (each(true, false), each(true, false))
  play(() => {
    Team { meg, ann, bo } = late_repair()

    // She may have heard of a shorter shortage, and her pickup day may have passed.
    if was_told {
      _ = delay(bo, priya, march(4))
      log_call(ann.open_tab("/calls"), "Grace")
      _ = delay(bo, priya, march(6))
    }

    if has_begun { scenarios.move_clock(48h) }
    tab = if each(true, false) { ann.open_tab("/calls") } else { meg.open_tab("/calls/everyone") }
    if is_form_open { begin_log(tab) }
    match relief {
      "earlier date" if not has_begun => _ = delay(bo, priya, march(1))
      "new car" => meg.send(Server.fleet.add(Details { tag: "L2", model: "Camry" }))
      else => _ = record_return(bo, priya)
    }

    days = stay(if has_begun { 3 } else { 2 }, 6).label()
    expect cards(tab, "to-call") == ["Grace", "A car has turned up for {days}"]
    if not is_form_open { begin_log(tab) }
    tab.click("Save")
    expect record(ann, grace).history[0].note == "She'll rent one"
    expect cards(tab, "to-call") == ["Grace", "Good news: they have a car for {days} after all"]
  })
}

test "a form stays open when its card moves to another heading, and logs what was said" {
  play(() => {
    Team { ann, bo, .. } = late_repair()
    tab = ann.open_tab("/calls")
    log_call(tab, "Grace")
    _ = record_return(bo, priya)
    expect cards(tab, "to-call") == ["Grace", good_news]
    begin_log(tab)
    _ = scenes.undo_return(bo, priya)
    expect cards(tab, "told").size == 2
    tab.click("Save")
    expect record(ann, grace).history[0].note == "She'll rent one"
    expect cards(tab, "to-call") == ["Grace", "No car on Tue, Mar 2 – Sat, Mar 6"]
  })
}

test "no card stays and no call is logged once the reservation has changed hands or dates" {
  change = each("cancel", "move", "move and move back", "hand over", "reassign")
  is_noticed = each(true, false)
  play(() => {
    Team { meg, ann, bo } = late_repair()
    tab = ann.open_tab("/calls")
    begin_log(tab)
    if change is "move and move back" | "hand over" or is_noticed { _ = record_return(bo, priya) }
    if is_noticed { expect cards(tab, "to-call") == ["Grace", turned_up] }
    match change {
      "cancel" => scenes.cancel(meg, grace)
      "move" => scenes.move(meg, grace, stay(8, 9))
      "move and move back" => for days in [stay(8, 9), stay(2, 6)] { scenes.move(meg, grace, days) }
      "hand over" => scenes.hand_over(meg, grace, "L1", march(6))
      else => meg.send(Server.customers.reassign(scenes.seen(meg, grace), id_of(meg, "Bo")))
    }

    before = record(meg, grace).history
    expect cards(tab, "to-call").is_empty()
    tab.click("Save")
    expect tab.has_text(css("dialog"), match change {
      "cancel" => "This reservation has been canceled."
      "hand over" => "This customer already has a car out."
      "reassign" => "Only Bo or a manager can change this reservation."
      else => "This reservation has been moved since the call began."
    })

    expect tab.value("Note for the team") == "She'll rent one"
    expect record(meg, grace).history == before
  })
}

test "a call is logged once, even if the screen hasn't yet heard that a car has turned up" {
  play(() => {
    Team { ann, bo, .. } = late_repair()
    tab = ann.open_tab("/calls")
    begin_log(tab)
    tab.set_network(:offline)
    _ = record_return(bo, priya)
    tab.set_network(each(:ok, :lost_reply(1), :late_request(2s)))
    tab.click("Save")
    wait(45s)
    expect cards(tab, "to-call") == ["Grace", good_news]
    expect record(ann, grace).history.size == 2
  })
}

test "a card follows a car that turns up and goes again, and stays past midnight" {
  play(() => {
    Team { ann, bo, .. } = late_repair()
    tab = ann.open_tab("/calls")
    _ = record_return(bo, priya)
    expect cards(tab, "to-call") == ["Grace", turned_up]
    _ = (scenes.undo_return(bo, priya), delay(bo, priya, march(2)))
    expect cards(tab, "to-call") == ["Grace", "No car on Tue, Mar 2"]
    _ = record_return(bo, priya)
    expect cards(tab, "to-call") == ["Grace", turned_up]

    scenarios.move_clock(48h)
    wait(1m)
    expect cards(tab, "to-call") == ["Grace", "A car has turned up for Wed, Mar 3 – Sat, Mar 6"]
    tab.click("Dismiss Grace")
    expect cards(tab, "to-call") == ["Grace", "Pickup was due on Tue, Mar 2"]
  })
}

test "no car has turned up if the days without one have merely passed" {
  play(() => {
    meg = manager_of(2)
    _ = (reserve(meg, "Kim", stay(1, 1)), reserve(meg, "Grace", stay(1, 3)))
    scenes.set_car_status(meg, "L2", :off_road(none))
    tab = meg.open_tab("/calls")
    expect cards(tab, "to-call") == ["Grace", "No car on Mon, Mar 1"]
    scenarios.move_clock(24h)
    wait(1m)
    missed = "Pickup was due on Mon, Mar 1"
    expect cards(tab, "to-call") == ["Kim", missed, "Grace", missed]
  })
}

test "a customer for whom there was no car isn't blamed for their pickup" {
  play(() => {
    Team { ann, bo, .. } = team_with(1)
    (_, kim) = (lend(bo, "Priya", "L1", stay(1, 1)), reserve(ann, "Kim", stay(3, 5)))
    if each(true, false) { _ = delay(bo, priya, march(10)) } else { _ = record_return(bo, priya) }
    scenarios.move_clock(24h * 5)
    tab = ann.open_tab("/calls")
    expect cards(tab, "to-call") == ["Kim", "Pickup was due on Wed, Mar 3"]
    tab.click("Log call to Kim")
    tab.click("I told them")
    tab.click("Save")

    tab.visit("/reservations/{kim}")
    expect tab.texts(css(".badge")) == ["Pickup passed"]
    expect tab.texts(css(".history p"))[0] == "Spoke to them about the pickup that was due"
  })
}

// The book can't tell why a pickup day passed, so no screen may say.
test "whatever kept a customer from their pickup, every screen says only that it has passed" {
  play(() => {
    Team { meg, ann, bo } = late_repair()
    match each("the car was there", "it came late", "they were told", "it was off the road") {
      "the car was there" => _ = record_return(bo, priya)
      "it came late" => _ = delay(bo, priya, march(2))
      "they were told" => log_call(ann.open_tab("/calls"), "Grace")
      else => {
        _ = record_return(bo, priya)
        scenes.set_car_status(meg, "L1", :off_road(march(2)))
      }
    }

    // By then there's a car for the rest of the stay, or the stay is over.
    day = each(4, 7)
    scenarios.move_clock(24h * (day - 1))
    _ = record_return(bo, priya) catch _ { [] }
    scenes.set_car_status(meg, "L1", :in_service)
    tab = ann.open_tab("/calls")
    if cards(tab, "to-call")[1].starts_with("Good news") { log_call(tab, "Grace") }
    expect tab.is_visible("Pickup was due on Tue, Mar 2")
    log_call(tab, "Grace")
    expect record(ann, grace).history[0].summary == "Spoke to them about the pickup that was due"

    for address in ["/", "/today", "/calls", "/reservations", "/reservations/{grace}"] {
      tab.visit(address)
      shown = tab.screen().lower_ascii()
      expect not ["didn't pick", "not picked", "missed", "no-show"].any(it => shown.contains(it))
      has_badge = address.starts_with("/reservations") or (address == "/today" and day == 4)
      expect tab.is_visible("Pickup passed") == has_badge
    }
  })
}

test "one customer's note isn't offered for the next" {
  play(() => {
    Team { ann, .. } = late_repair()
    _ = reserve(ann, "Kim", stay(8, 9))
    scenarios.move_clock(24h * 6)
    tab = ann.open_tab("/calls")
    begin_log(tab)
    tab.reload()
    tab.click("Log call to Kim")
    expect tab.value("Note for the team") == "" and not tab.is_checked("I told them")
  })
}

test "a disabled adviser's customer is in the manager's own list, until someone else can call" {
  play(() => {
    Team { meg, bo, .. } = late_repair()
    (tab, ann_id) = (meg.open_tab("/calls"), id_of(meg, "Ann"))
    expect tab.is_visible("There's nobody to call.")
    _ = meg.send(Server.people.set_disabled(ann_id, true))
    expect cards(tab, "to-call") == ["Grace", "No car on Tue, Mar 2 – Sat, Mar 6"]
    expect tab.texts(css(".case-heading small")) == ["Tue, Mar 2 – Sat, Mar 6 · Ann"]
    expect tab.texts(css("nav .count")) == ["1"]
    expect bo.open_tab("/calls").count(css(".case")) == 0

    log_call(tab, "Grace")
    expect cards(tab, "told") == ["Grace", "No car on Tue, Mar 2 – Sat, Mar 6"]
    expect tab.count(css("nav .count")) == 0 and record(meg, grace).entry.adviser == "Ann"
    if each(true, false) {
      _ = meg.send(Server.people.set_disabled(ann_id, false))
    } else {
      meg.send(Server.customers.reassign(scenes.seen(meg, grace), id_of(meg, "Bo")))
    }

    expect cards(tab, "told").is_empty() and tab.count(css(".case")) == 0
  })
}

test "the history has a correction's names but not its numbers, and says whom a delay left short" {
  play(() => {
    Team { ann, bo, .. } = late_repair()
    form = ann.open_tab("/reservations/{grace}")
    form.click("Edit details")
    form.type("Name", "Gwen")
    form.type("Phone", "555-0199")
    form.click("Save")

    tab = bo.open_tab("/reservations/{grace}")
    expect tab.texts(css(".history p"))[0]
      == "Changed the name from “Grace” to “Gwen”, and the phone number"
    expect not tab.screen().contains("555")
    tab.visit("/reservations/{priya}")
    expect tab.texts(css(".history p"))[0]
      == "Now due back Sat, Mar 6, instead of Mon, Mar 1. That left Grace (1002) short"
  })
}
