import server/scenarios { move_clock, TestClient }
import ../share/dates { march, stay }
import ./board
import ./call_list
import ./car { Details }
import ./fleet
import ./lookup { Record }
import ./main { play }
import ./scenes {
  give_hal_to_bo, hal, kim, kim_and_hal, record, reserve, seen, stand_by_for, standby, standbys,
  stays, Team,
}

with scenarios

fn add_second_car(meg: TestClient) {
  meg.send(Server.fleet.add(Details { tag: "L2", model: "Camry" }))
}

fn both(user: TestClient) -> (Record, Record) { (record(user, kim), record(user, hal)) }

// Returns why the trade is refused, having checked that it changes nothing.
fn refusal(user: TestClient, number: Int, other: Int) -> Text {
  before = (record(user, number), record(user, other))
  scenes.trade(user, number, other) catch error {
    expect (record(user, number), record(user, other)) == before
    return error.message
  }

  "accepted"
}

test "two customers trade dates in a full week, and a second trade puts them back" {
  play(() => {
    Team { ann, .. } = kim_and_hal()
    (before, counts) = (both(ann), ann.send(Server.board.overview(0)).days)
    scenes.trade(ann, kim, hal)
    expect stays(ann) == (stay(8, 9), stay(3, 5))
    expect ann.send(Server.board.overview(0)).days == counts
    expect ann.send(Server.call_list.mine()).calls.is_empty()
    for (was, now) in [(before.0, record(ann, kim)), (before.1, record(ann, hal))] {
      expect now.entry.customer == was.entry.customer and now.phone == was.phone
      expect now.history[1..] == was.history
    }

    expect record(ann, kim).history[0].summary
      == "Moved to Mon, Mar 8 – Tue, Mar 9, in a trade with Hal (1002)"
    expect record(ann, hal).history[0].summary
      == "Moved to Wed, Mar 3 – Fri, Mar 5, in a trade with Kim (1001)"
    scenes.trade(ann, kim, hal)
    expect stays(ann) == (stay(3, 5), stay(8, 9))
  })
}

test "only the adviser of both or a manager may trade, and each keeps their adviser" {
  play(() => {
    Team { meg, ann, bo } = kim_and_hal()
    give_hal_to_bo(meg)
    for (one, other) in [(kim, hal), (hal, kim)] {
      expect refusal(ann, one, other)
        == "Hal (1002): Only Bo or a manager can change this reservation."
      expect refusal(bo, one, other)
        == "Kim (1001): Only Ann or a manager can change this reservation."
    }

    scenes.trade(meg, kim, hal)
    expect stays(meg) == (stay(8, 9), stay(3, 5))
    expect record(meg, kim).entry.adviser == "Ann" and record(meg, hal).entry.adviser == "Bo"
  })
}

test "a traded customer keeps their place in line" {
  play(() => {
    Team { meg, ann, bo } = kim_and_hal()
    add_second_car(meg)
    ida = reserve(bo, "Ida", stay(8, 9))
    scenes.trade(ann, kim, hal)
    scenes.set_car_status(meg, "L2", :off_road(none))
    expect record(bo, ida).entry.short_days == [8, 9].map(march)
    expect record(ann, kim).entry.standing is :reserved
  })
}

test "a trade is refused if either customer would have no car" {
  play(() => {
    Team { ann, bo, .. } = kim_and_hal()
    _ = scenes.delay(bo, scenes.lend(bo, "Priya", "L1", stay(1, 2)), march(3))
    expect refusal(ann, kim, hal) == "Hal (1002) would have no car on Wed, Mar 3."
    expect refusal(ann, hal, kim) == "Hal (1002) would have no car on Wed, Mar 3."
  })
}

test "that includes a day that they already lacked" {
  play(() => {
    Team { meg, ann, .. } = kim_and_hal()
    add_second_car(meg)
    scenes.move(ann, hal, stay(5, 6))
    scenes.set_car_status(meg, "L2", :off_road(none))
    expect refusal(ann, kim, hal) == "Hal (1002) would have no car on Fri, Mar 5."
  })
}

test "a trade is refused if it would take a third customer's car" {
  play(() => {
    // Hal has the car on March 8–9, and Ida has none. Kim would go ahead of him.
    Team { meg, ann, .. } = kim_and_hal()
    add_second_car(meg)
    ida = reserve(ann, "Ida", stay(8, 9))
    scenes.set_car_status(meg, "L2", :off_road(none))
    expect refusal(ann, kim, ida) == "That would take a car from Hal (1002)."
    expect refusal(ann, ida, kim) == "That would take a car from Hal (1002)."

    // Ida is short either way, which doesn't stop the other two.
    scenes.trade(ann, kim, hal)
    expect record(ann, ida).entry.short_days == [8, 9].map(march)
  })
}

test "a trade ends a standby for the very dates that it gives, and no other" {
  (one, other) = each((kim, hal), (hal, kim))
  play(() => {
    Team { ann, .. } = kim_and_hal()
    (kims, _) = (stand_by_for(ann, kim, stay(8, 9)), stand_by_for(ann, hal, stay(4, 5)))
    scenes.trade(ann, one, other)
    expect standby(ann, kims).entry.ending == :moved and standbys(ann) == [("Hal", [])]
  })
}

test "a trade is accepted on a pickup day, and refused after it" {
  play(() => {
    Team { ann, .. } = kim_and_hal()
    move_clock(48h)
    if each(true, false) {
      scenes.trade(ann, kim, hal)
      expect stays(ann) == (stay(8, 9), stay(3, 5))
    } else {
      move_clock(24h)
      expect refusal(ann, kim, hal) == "Kim (1001): The pickup day, Wed, Mar 3, has passed."
      expect refusal(ann, hal, kim) == "Kim (1001): The pickup day, Wed, Mar 3, has passed."
    }
  })
}

test "a trade takes two waiting reservations with different dates" {
  play(() => {
    Team { meg, ann, .. } = kim_and_hal()
    add_second_car(meg)
    (ida, lee) = (reserve(ann, "Ida", stay(3, 5)), scenes.lend(ann, "Lee", "L2", stay(1, 2)))
    scenes.cancel(ann, hal)
    refusals: List<(Int, Str)> = [
      (kim, "A reservation can't trade dates with itself."),
      (ida, "The two already have the same dates."),
      (hal, "Hal (1002): This reservation has been canceled."),
      (lee, "Lee (1004): This customer already has a car out."),
    ]
    for (other, reason) in refusals {
      expect refusal(ann, kim, other) == reason and refusal(ann, other, kim) == reason
    }
  })
}

test "a trade is refused if either has changed since it was seen" {
  changed = each(kim, hal)
  play(() => {
    Team { meg, ann, .. } = kim_and_hal()
    stale = Server.trading.trade(seen(ann, kim), seen(ann, hal))
    scenes.move(meg, changed, stay(10, 11))
    before = both(ann)
    expect ann.send(stale) fails e and e.code == "changed_elsewhere"
    expect both(ann) == before
  })
}

test "a trade forgets what each was told, and a call that began before it can't be logged" {
  play(() => {
    Team { meg, ann, .. } = kim_and_hal()
    scenes.set_car_status(meg, "L1", :off_road(none))
    topics = ann.send(Server.call_list.mine()).calls.map(it => it.topic)
    for topic in topics { ann.send(Server.call_list.record(Seen.of(topic), true, "")) }
    scenes.set_car_status(meg, "L1", :in_service)
    expect ann.send(Server.call_list.mine()).calls.size == 2
    scenes.trade(ann, kim, hal)
    expect ann.send(Server.call_list.mine()).calls.is_empty()
    for topic in topics {
      expect ann.send(Server.call_list.record(Seen.of(topic), true, "")) fails e
        and e.message == "This reservation has been moved since the call began."
    }
  })
}
