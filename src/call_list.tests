import test_tabs { css }
import server/scenarios { becomes_true, TestClient, wait }
import ../share/dates { march, stay }
import ./call_list
import ./customers
import ./main { play }
import ./people
import ./scenes {
  cards, grace, id_of, invited, late_repair, lend, log_call, manager_of, record, reserve,
  set_car_status, Team, team_with,
}

with scenarios

fn still_to_call(user: TestClient) -> List<(Text, News)> {
  user.send(Server.call_list.mine()).calls
    .filter(it => not it.is_told)
    .map(it => (Text(it.entry.customer.name), it.topic.news))
}

fn tell_everyone(user: TestClient) {
  for call in user.send(Server.call_list.mine()).calls {
    user.send(Server.call_list.record(Seen.of(call.topic), true, ""))
  }
}

test "each adviser has only their own calls, and a manager may see everyone's" with test_tabs {
  play(() => {
    (meg, (ann, _), (bo, _)) = (manager_of(1), invited("ann"), invited("bo"))
    _ = (
      reserve(ann, "Kim", stay(4, 4)),
      reserve(bo, "Lee", stay(3, 3)),
      reserve(ann, "Max", stay(9, 9)),
    )
    set_car_status(meg, "L1", :off_road(march(5)))
    expect ann.open_tab("/calls").texts(css(".case h3")) == ["Kim"]
    expect bo.open_tab("/calls").texts(css(".case h3")) == ["Lee"]

    office = meg.open_tab("/calls")
    expect office.is_visible("There's nobody to call.")
    office.click("Everyone's calls")
    expect office.texts(css(".case h3")) == ["Lee", "Kim"]

    kims = Seen.of(ann.send(Server.call_list.mine()).calls[0].topic)
    expect bo.send(Server.call_list.record(kims, true, "")) fails e and e.kind is :forbidden
    expect scenarios.anonymous().send(Server.call_list.record(kims, true, "")) fails e
      and e.kind is :signed_out
    expect bo.send(Server.call_list.everyones()) fails e and e.kind is :forbidden
  })
}

test "a list stays one's own, however many people are disabled" {
  play(() => {
    (meg, (ann, _), (bo, _)) = (manager_of(1), invited("ann"), invited("bo"))
    _ = (reserve(ann, "Kim", stay(3, 3)), reserve(bo, "Lee", stay(4, 4)))
    set_car_status(meg, "L1", :off_road(none))
    for n in 1..=5 {
      _ = meg.send(Server.people.set_disabled(invited("leaver{n}").1, true))
      expect still_to_call(ann) == [("Kim", :no_car([march(3)]))] and still_to_call(meg).is_empty()
    }
  })
}

test "every manager has the calls of anyone who is disabled, even another manager" {
  play(() => {
    (meg, (ann, _)) = (manager_of(1), invited("ann"))
    ((bo, _), (cy, cy_id)) = (invited("bo", :manager), invited("cy", :manager))
    _ = (reserve(cy, "Kim", stay(3, 3)), reserve(ann, "Lee", stay(4, 4)))
    set_car_status(meg, "L1", :off_road(none))
    _ = meg.send(Server.people.set_disabled(cy_id, true))
    for manager in [meg, bo] {
      expect still_to_call(manager) == [("Kim", :no_car([march(3)]))]
    }

    expect still_to_call(ann) == [("Lee", :no_car([march(4)]))]
  })
}

test "a disabled adviser's customer is in the manager's own list, until someone else can call"
    with test_tabs {
  play(() => {
    Team { meg, bo, .. } = late_repair()
    (tab, ann_id) = (meg.open_tab("/calls"), id_of(meg, "Ann"))
    expect tab.is_visible("There's nobody to call.")
    _ = meg.send(Server.people.set_disabled(ann_id, true))
    expect cards(tab, "to-call") == ["Grace", "No car on Tue, Mar 2 – Sat, Mar 6"]
    expect tab.texts(css(".case-heading small")) == ["Tue, Mar 2 – Sat, Mar 6 · Ann"]
    expect tab.texts(css("nav .count")) == ["1"]
    expect bo.open_tab("/calls").count(css(".case")) == 0

    log_call(tab, "Grace")
    expect cards(tab, "told") == ["Grace", "No car on Tue, Mar 2 – Sat, Mar 6"]
    expect tab.count(css("nav .count")) == 0 and record(meg, grace).entry.adviser == "Ann"
    if each(true, false) {
      _ = meg.send(Server.people.set_disabled(ann_id, false))
    } else {
      meg.send(Server.customers.reassign(scenes.seen(meg, grace), id_of(meg, "Bo")))
    }

    expect cards(tab, "told").is_empty() and tab.count(css(".case")) == 0
  })
}

test "a customer is called until they're reached, and again if a car turns up" with test_tabs {
  play(() => {
    (meg, (ann, _)) = (manager_of(1), invited("ann"))
    _ = reserve(ann, "Kim", stay(3, 4))
    set_car_status(meg, "L1", :off_road(march(3)))
    tab = ann.open_tab("/calls")
    expect tab.is_visible("555-0100") and tab.is_visible("No car on Wed, Mar 3")
    for outcome in ["I didn't reach them", "I told them"] {
      expect tab.texts(css("#to-call h3")) == ["Kim"] and tab.texts(css("nav .count")) == ["1"]
      tab.click("Log call to Kim")
      tab.click(outcome)
      tab.click("Save")
    }

    expect tab.texts(css("#told h3")) == ["Kim"] and tab.count(css("nav .count")) == 0
    set_car_status(meg, "L1", :in_service)
    good_news = "Good news: they have a car for Wed, Mar 3 – Thu, Mar 4 after all"
    expect becomes_true(5s, () => tab.is_visible(good_news))
    tell_everyone(ann)
    expect ann.send(Server.call_list.mine()).calls.is_empty()
  })
}

test "a shortage that grows needs another call, which the old news doesn't settle" {
  play(() => {
    meg = manager_of(1)
    _ = reserve(meg, "Kim", stay(3, 4))
    set_car_status(meg, "L1", :off_road(march(3)))
    old_news = Seen.of(meg.send(Server.call_list.mine()).calls[0].topic)
    tell_everyone(meg)
    set_car_status(meg, "L1", :off_road(march(4)))
    meg.send(Server.call_list.record(old_news, true, ""))
    expect still_to_call(meg) == [("Kim", :no_car([march(3), march(4)]))]
  })
}

test "an overdue car and a missed pickup need a call each day until they're settled" {
  play(() => {
    meg = manager_of(2)
    (kim, lee) = (lend(meg, "Kim", "L1", stay(1, 1)), reserve(meg, "Lee", stay(1, 2)))
    expect still_to_call(meg).is_empty()
    for _ in 0..2 {
      wait(24h)
      expect still_to_call(meg) == [("Kim", :overdue), ("Lee", :missed_pickup)]
      tell_everyone(meg)
      expect still_to_call(meg).is_empty()
    }

    expect scenes.record(meg, lee).offers.map(it => it.stay) == [stay(3, 4)]
    scenes.move(meg, lee, stay(3, 4))
    _ = scenes.record_return(meg, kim)
    expect meg.send(Server.call_list.mine()).calls.is_empty()
  })
}

test "an overdue car's card says what to ask, and nothing is offered until it's answered"
    with test_tabs {
  play(() => {
    Team { ann, bo, .. } = team_with(1)
    _ = (lend(bo, "Priya", "L1", stay(1, 1)), reserve(ann, "Kim", stay(3, 5)))
    scenarios.move_clock(48h)
    tab = bo.open_tab("/calls")
    expect tab.texts(css("#to-call .trouble")) == ["L1 is 2 days overdue"]
    expect tab.is_visible(
      "Ask when it will be back, and record that as a delay. Until then, nobody else can count on it."
    )
    tab.click("Log call to Priya")
    expect tab.texts(css("dialog p")) == ["What it was about: L1 is 2 days overdue"]
    tab.click("I told them")
    tab.click("Save")
    expect tab.texts(css("section :is(h2, h3)")) == ["Told, but not settled", "Priya"]

    anns = ann.open_tab("/calls")
    expect anns.texts(css(".case .offers p"))
      == ["No other dates would work until a car comes back, or is given a date when it will."]
    anns.click("Hand over to Kim")
    expect anns.is_visible("There are none. Record a return first.")
  })
}

test "a customer who has agreed to new dates isn't called again" {
  play(() => {
    meg = manager_of(1)
    kim = reserve(meg, "Kim", stay(3, 4))
    set_car_status(meg, "L1", :off_road(march(3)))
    tell_everyone(meg)
    scenes.move(meg, kim, stay(4, 5))
    expect meg.send(Server.call_list.mine()).calls.is_empty()
  })
}

test "a shortage that's passing needs no new call, and one that has passed isn't good news" {
  play(() => {
    meg = manager_of(1)
    _ = reserve(meg, "Kim", stay(1, 2))
    set_car_status(meg, "L1", :off_road(none))
    tell_everyone(meg)
    wait(24h)
    expect still_to_call(meg).is_empty()
    wait(24h)
    expect still_to_call(meg) == [("Kim", :missed_pickup)]
  })
}

test "a call can't be logged with news that the reservation couldn't have had" {
  news = each<News>(
    :no_car([]),
    :no_car([march(2), march(3)]),
    :no_car([march(4), march(3)]),
    :no_car([march(3), march(3)]),
    :overdue,
    :missed_pickup,
  )
  play(() => {
    meg = manager_of(1)
    topic = Topic {
      booking: Booking { number: reserve(meg, "Kim", stay(3, 4)), move_count: 0 },
      news,
    }

    expect meg.send(Server.call_list.record(Seen.of(topic), true, "")) fails e
      and e.message == "This customer no longer needs that call."
  })
}

test "a slow call about a missed pickup doesn't hide that they've since been told of no car" {
  play(() => {
    meg = manager_of(1)
    _ = reserve(meg, "Kim", stay(1, 4))
    wait(24h)
    missed = Seen.of(meg.send(Server.call_list.mine()).calls[0].topic)
    set_car_status(meg, "L1", :off_road(none))
    tell_everyone(meg)
    set_car_status(meg, "L1", :in_service)
    expect meg.send(Server.call_list.record(missed, true, "")) fails e and e.kind is :invalid
    expect still_to_call(meg) == [("Kim", :has_car_again)]
  })
}
