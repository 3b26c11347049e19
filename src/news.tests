// When a customer who has been told of a shortage needs another call, and what it says.
import test_tabs
import server/scenarios
import ../share/dates { march, stay }
import ./main { play }
import ./scenes { cards, delay, grace, late_repair, log_call, priya, record, record_return, Team }

with scenarios, test_tabs

test "a customer is called when some of their days come back, but not if they go again" {
  play(() => {
    Team { ann, bo, .. } = late_repair()
    tab = ann.open_tab("/calls")
    log_call(tab, "Grace")
    _ = delay(bo, priya, march(2))
    expect cards(tab, "to-call")
      == ["Grace", "No car on Tue, Mar 2", "Wed, Mar 3 – Sat, Mar 6 have come back"]

    _ = delay(bo, priya, march(6))
    expect cards(tab, "told") == ["Grace", "No car on Tue, Mar 2 – Sat, Mar 6"]
    expect tab.is_visible("There's nobody to call.")
  })
}

test "a day that merely passes needs no new call" {
  play(() => {
    Team { ann, .. } = late_repair()
    log_call(ann.open_tab("/calls"), "Grace")
    scenarios.move_clock(72h)
    tab = ann.open_tab("/calls")
    expect cards(tab, "told") == ["Grace", "No car on Thu, Mar 4 – Sat, Mar 6"]
    expect tab.is_visible("There's nobody to call.")
  })
}

test "a customer whose days without a car have passed isn't told of one after all" {
  play(() => {
    Team { ann, bo, .. } = late_repair()
    _ = delay(bo, priya, march(2))
    log_call(ann.open_tab("/calls"), "Grace")
    scenarios.move_clock(48h)
    _ = record_return(bo, priya)
    tab = ann.open_tab("/calls")
    expect cards(tab, "to-call") == ["Grace", "They have a car for Wed, Mar 3 – Sat, Mar 6"]
    log_call(tab, "Grace")
    expect record(ann, grace).history[0].summary == "Told them that there's a car"
  })
}

test "good news names the days that are left, and says \"after all\" only of one that's back" {
  set_time_limit(5m)
  (last_short, today) = (each(2..=6), each(1..=6))
  play(() => {
    Team { ann, bo, .. } = late_repair()
    if last_short < 6 { _ = delay(bo, priya, march(last_short)) }
    log_call(ann.open_tab("/calls"), "Grace")
    scenarios.move_clock(24h * (today - 1))
    _ = record_return(bo, priya)

    (tab, is_back) = (ann.open_tab("/calls"), today <= last_short)
    news = copy cards(tab, "to-call")[1]
    expect news.contains("after all") == is_back
    expect news.contains("have a car for {stay(max(today, 2), 6).label()}")
    log_call(tab, "Grace")
    expect record(ann, grace).history[0].summary.contains("after all") == is_back
  })
}
