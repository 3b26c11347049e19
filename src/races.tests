// What happens between people: two who act at once, a screen that's behind, and a server that dies.
import sim
import tasks
import test_tabs { css }
import server/scenarios { kill, start, wait }
import ../share/dates { march, stay }
import ./board
import ./call_list
import ./car
import ./fleet
import ./lending
import ./main { play }
import ./people
import ./reserving
import ./scenes { contact, id_of, invited, lend, loaner, manager_of, record, reserve, seen }
import ./standing_by
import ./trading

with scenarios

// A scene is too long for one simulation to try many orders. So each race takes a seed, and each of
// the 128 seeds runs in an order of its own.
test "four advisers race for two cars, and exactly two get one" (_seed: sim.Seed) {
  play(() => {
    (meg, advisers) = (manager_of(2), ["ann", "bo", "cy", "di"].map(name => invited(name).0))
    call = Server.reserving.reserve(contact("Kim"), stay(3, 4))
    replies =
      simulate(only: [], () => tasks.map_index(advisers.size, i => advisers[i].post_call(call)))
    expect replies.count(reply => reply.status() == 200) == 2
    expect replies.count(reply => reply.contains("No loaner is free on Wed, Mar 3.")) == 2
    expect meg.send(Server.board.overview(0)).entries.map(it => it.number) == [1001, 1002]
  })
}

test "two advisers reach for the same keys, and only one car leaves" (_seed: sim.Seed) {
  play(() => {
    (meg, advisers) = (manager_of(2), ["ann", "bo"].map(name => invited(name).0))
    departures = advisers.map(adviser => {
      number = reserve(adviser, "Kim", stay(1, 2))
      Server.lending.hand_over(seen(adviser, number), loaner(meg, "L1").id, march(2))
    })

    replies = simulate(
      only: [],
      () => tasks.map_index(advisers.size, i => advisers[i].post_call(departures[i])),
    )
    expect replies.count(reply => reply.contains("L1 isn't on the lot any more.")) == 1
    expect meg.send(Server.board.overview(0)).entries.count(it => it.standing is :out) == 1
  })
}

test "a reservation, a move and a longer loan race for one day, and one gets it" (_seed: sim.Seed) {
  play(() => {
    meg = manager_of(1)
    (kim, lee) = (reserve(meg, "Kim", stay(1, 2)), reserve(meg, "Lee", stay(8, 9)))
    requests = [
      meg.new_call(Server.lending.hand_over(seen(meg, kim), loaner(meg, "L1").id, march(3))),
      meg.new_call(Server.reserving.move(seen(meg, lee), stay(3, 4))),
      meg.new_call(Server.reserving.reserve(contact("Max"), stay(3, 3))),
    ]

    replies = simulate(only: [], () => tasks.map_index(requests.size, i => requests[i].send()))
    expect replies.count(reply => reply.contains("No loaner is free on Wed, Mar 3.")) == 2
    winner = ["Kim", "Lee", "Max"][
      replies.find_where(reply => reply.status() == 200) else panic("one is accepted")
    ]
    shown = meg.send(Server.board.overview(0))
    holders = shown.entries.filter(it => it.stay.first <= march(3) <= it.stay.last)
    expect holders.map(it => it.customer.name) == [winner] and shown.shortages.is_empty()
  })
}

test "two managers disable each other at once, and one is left with every call" (_seed: sim.Seed) {
  play(() => {
    (meg, (ann, ann_id)) = (manager_of(1), invited("ann", :manager))
    _ = (reserve(meg, "Kim", stay(3, 3)), reserve(ann, "Lee", stay(4, 4)))
    scenes.set_car_status(meg, "L1", :off_road(none))
    requests = [
      meg.new_call(Server.people.set_disabled(ann_id, true)),
      ann.new_call(Server.people.set_disabled(id_of(meg, "admin"), true)),
    ]

    _ = simulate(only: [], () => tasks.map_index(requests.size, i => requests[i].send()))
    lists = [meg, ann].filter_map(user => some(user.send(Server.call_list.mine())) catch _ { none })
    expect lists.map(list => list.calls.size) == [2]
  })
}

test "a move that's overtaken by the manager's doesn't undo it" with test_tabs {
  play(() => {
    (meg, (ann, _)) = (manager_of(1), invited("ann"))
    kim = reserve(ann, "Kim", stay(3, 4))
    tab = ann.open_tab("/reservations/{kim}")
    tab.click("Change dates for Kim")
    tab.type("Return", "2027-03-05")
    tab.set_network(:late_request(2s))
    tab.click("Move it")
    scenes.move(meg, kim, stay(8, 9))
    wait(10s)
    expect tab.has_text(css("body"), "Someone has just changed this reservation.")
    expect record(meg, kim).entry.stay == stay(8, 9)
  })
}

test "a stale delay or return is refused, even if the car is out again" {
  play(() => {
    meg = manager_of(1)
    kim = lend(meg, "Kim", "L1", stay(1, 2))
    stale = seen(meg, kim)
    _ = scenes.record_return(meg, kim)
    expect meg.send(Server.lending.record_return(stale)) fails e
      and e.message == "This customer's car has already been returned."
    _ = scenes.undo_return(meg, kim)
    expect meg.send(Server.lending.record_return(stale)) fails e and e.code == "changed_elsewhere"
    expect meg.send(Server.lending.delay(stale, march(5), "")) fails e
      and e.code == "changed_elsewhere"
  })
}

test "a reservation is made once, whatever the network does" with test_tabs {
  play(() => {
    meg = manager_of(2)
    tab = meg.open_tab("/reserve")
    tab.type("Name", "Kim")
    tab.type("Phone", "555-0100")
    tab.set_network(each(:lost_request(1), :lost_reply(1), :repeat(5s)))
    tab.click("Reserve")
    wait(45s)
    expect meg.send(Server.board.overview(0)).entries.size == 1
      and tab.address() == "/reservations/1001"
  })
}

test "a delay is saved once, even if the server crashes or its disk fails" {
  play(() => {
    meg = manager_of(1)
    (kim, _) = (lend(meg, "Kim", "L1", stay(1, 2)), reserve(meg, "Lee", stay(3, 4)))
    same_call = meg.with_header("idempotency-key", "one-delay")
    delaying = Server.lending.delay(seen(meg, kim), march(3), "")
    _ = simulate(() => same_call.post_call(delaying))
    expect same_call.send(delaying) == ["Lee"] and record(meg, kim).history.size == 3
  })
}

test "a restart keeps the book, and everyone's place in line" {
  play(() => {
    meg = manager_of(2)
    (kim, _) = (lend(meg, "Kim", "L1", stay(1, 2)), reserve(meg, "Lee", stay(3, 4)))
    before = meg.send(Server.board.overview(0))
    kill()
    start([])
    expect meg.send(Server.board.overview(0)) == before
    _ = reserve(meg, "Max", stay(3, 4))
    expect scenes.delay(meg, kim, march(3)) == ["Max"]
  })
}

test "two bookings of one standby race a reservation for its car, and one gets it" (
  _seed: sim.Seed,
) {
  play(() => {
    (meg, (ann, _)) = (manager_of(0), invited("ann"))
    booking =
      Server.standing_by.book(scenes.seen_standby(ann, scenes.stand_by(ann, "Kim", stay(3, 4))))
    meg.send(Server.fleet.add(car.Details { tag: "L1", model: "Camry" }))
    requests = [
      ann.new_call(booking),
      meg.new_call(booking),
      meg.new_call(Server.reserving.reserve(contact("Max"), stay(4, 5))),
    ]

    replies = simulate(only: [], () => tasks.map_index(requests.size, i => requests[i].send()))
    is_booked = replies[2].status() != 200
    expect replies.count(reply => reply.status() == 200) == 1
    expect replies.count(reply => reply.contains("has already been booked")) == Int(is_booked)
    expect meg.send(Server.board.overview(0)).entries.map(it => it.customer.name)
      == [if is_booked { "Kim" } else { "Max" }]
    expect scenes.standbys(ann) == if is_booked { [] } else { [("Kim", [4])] }
  })
}

test "standbys keep their order through a restart, and one is booked once despite a crash" {
  play(() => {
    meg = manager_of(0)
    (kim, _) = (scenes.stand_by(meg, "Kim", stay(3, 4)), scenes.stand_by(meg, "Lee", stay(4, 5)))
    meg.send(Server.fleet.add(car.Details { tag: "L1", model: "Camry" }))
    kill()
    start([])
    expect scenes.standbys(meg) == [("Kim", []), ("Lee", [4])]
    same_call = meg.with_header("idempotency-key", "one-booking")
    booking = Server.standing_by.book(scenes.seen_standby(meg, kim))
    _ = simulate(() => same_call.post_call(booking))
    expect same_call.send(booking) == 1001 and scenes.standbys(meg) == [("Lee", [4])]
    expect meg.send(Server.board.overview(0)).entries.size == 1
  })
}

test "two trades and a move race for one customer, and just one is made, whole" (_seed: sim.Seed) {
  play(() => {
    (meg, (ann, _)) = (manager_of(1), invited("ann"))
    (kim, hal) = (reserve(ann, "Kim", stay(3, 5)), reserve(ann, "Hal", stay(8, 9)))
    ida = reserve(ann, "Ida", stay(10, 10))
    requests = [
      ann.new_call(Server.trading.trade(seen(ann, kim), seen(ann, hal))),
      meg.new_call(Server.trading.trade(seen(meg, hal), seen(meg, ida))),
      meg.new_call(Server.reserving.move(seen(meg, hal), stay(15, 16))),
    ]

    replies = simulate(only: [], () => tasks.map_index(requests.size, i => requests[i].send()))
    expect replies.count(reply => reply.contains("Someone has just changed")) == 2
    winner = replies.find_where(reply => reply.status() == 200) else panic("one is accepted")
    expect [kim, hal, ida].map(number => record(meg, number).entry.stay) == match winner {
      0 => [stay(8, 9), stay(3, 5), stay(10, 10)]
      1 => [stay(3, 5), stay(10, 10), stay(8, 9)]
      else => [stay(3, 5), stay(15, 16), stay(10, 10)]
    }
  })
}

test "a crash leaves a trade whole or not begun, and sending it again doesn't trade back" {
  play(() => {
    meg = manager_of(1)
    numbers = [reserve(meg, "Kim", stay(3, 5)), reserve(meg, "Hal", stay(8, 9))]
    same_call = meg.with_header("idempotency-key", "one-trade")
    trade = Server.trading.trade(seen(meg, numbers[0]), seen(meg, numbers[1]))
    _ = simulate(() => same_call.post_call(trade))
    expect numbers.map(number => record(meg, number).entry.stay.first.day).sorted() == [3, 8]
    same_call.send(trade)
    expect numbers.map(number => record(meg, number).entry.stay) == [stay(8, 9), stay(3, 5)]
    expect numbers.all(number => record(meg, number).history.size == 2)
  })
}
