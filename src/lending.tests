import server/scenarios { wait }
import ../share/dates { march, stay }
import ./main { play }
import ./people { invited }
import ./scenes { manager_of, record, reserve, set_car_status }

with scenarios

test "a delay falls on the newest reservation, and a return mends it" {
  play(() => {
    meg = manager_of(2)
    kim = scenes.lend(meg, "Kim", "L1", stay(1, 2))
    (lee, max) = (reserve(meg, "Lee", stay(4, 5)), reserve(meg, "Max", stay(3, 6)))
    expect scenes.delay(meg, kim, march(3)).is_empty()
    expect scenes.delay(meg, kim, march(4)) == ["Max"]
    expect record(meg, max).entry.short_days == [march(4)]
    expect record(meg, lee).entry.standing is :reserved
    expect scenes.record_return(meg, kim) == ["Max"]
    expect record(meg, max).entry.standing is :reserved
  })
}

test "an overdue car counts as out on every day, until it has a new date or is back" {
  play(() => {
    meg = manager_of(1)
    (kim, lee) = (scenes.lend(meg, "Kim", "L1", stay(1, 2)), reserve(meg, "Lee", stay(29, 30)))
    wait(24h)
    expect record(meg, kim).entry.standing is :out and record(meg, lee).entry.standing is :reserved
    wait(24h)
    expect record(meg, kim).entry.standing is :overdue
    expect record(meg, lee).entry.short_days == [march(29), march(30)]
      and record(meg, lee).offers.is_empty()
    expect reserve(meg, "Max", stay(15, 15)) fails e and e.message.contains("No loaner is free")
    expect scenes.delay(meg, kim, march(1)) fails e and e.message.contains("has already passed")
    _ = scenes.delay(meg, kim, march(5))
    expect record(meg, lee).entry.standing is :reserved
  })
}

test "a car on the lot isn't handed to someone who would take an earlier customer's day" {
  play(() => {
    meg = manager_of(2)
    (_, lee) = (reserve(meg, "Kim", stay(3, 4)), reserve(meg, "Lee", stay(2, 3)))
    set_car_status(meg, "L2", :off_road(none))
    expect scenes.hand_over(meg, lee, "L1", march(3)) fails e and e.message.contains("Wed, Mar 3")
    expect scenes.hand_over(meg, lee, "L2", march(2)) fails e
      and e.message.contains("L2 isn't on the lot")

    // Lee comes a day early, and takes just the days that are spare.
    scenes.hand_over(meg, lee, "L1", march(2))
    expect record(meg, lee).entry.stay == stay(1, 2)
  })
}

test "a car that's out can't be lent again or retired, and its reservation can't move or end" {
  play(() => {
    meg = manager_of(2)
    (kim, lee) = (scenes.lend(meg, "Kim", "L1", stay(1, 2)), reserve(meg, "Lee", stay(1, 2)))
    expect scenes.hand_over(meg, lee, "L1", march(2)) fails e
      and e.message.contains("L1 isn't on the lot")
    expect set_car_status(meg, "L1", :retired) fails e
      and e.message == "L1 is out with Kim. Record its return first."
    refusal = "This customer already has a car out."
    expect scenes.hand_over(meg, kim, "L2", march(2)) fails e and e.message == refusal
    expect scenes.move(meg, kim, stay(8, 9)) fails e and e.message == refusal
    expect scenes.cancel(meg, kim) fails e and e.message == refusal
    expect scenes.record_return(meg, lee) fails e
      and e.message == "This customer's car hasn't left yet."
    expect scenes.delay(meg, lee, march(9)) fails e
      and e.message == "This customer's car hasn't left yet."
  })
}

test "a colleague may record a return, but not a departure or a delay" {
  play(() => {
    (_, (ann, _), (bo, _)) = (manager_of(1), invited("ann"), invited("bo"))
    kim = reserve(ann, "Kim", stay(1, 4))
    expect scenes.hand_over(bo, kim, "L1", march(4)) fails e and e.kind is :forbidden
    scenes.hand_over(ann, kim, "L1", march(4))
    expect scenes.delay(bo, kim, march(5)) fails e and e.kind is :forbidden
    _ = scenes.record_return(bo, kim)
    expect record(ann, kim).entry.stay == stay(1, 1) and record(ann, kim).history[0].author == "bo"
  })
}

test "a return can be undone that day, unless the car has gone out again" {
  play(() => {
    meg = manager_of(1)
    kim = scenes.lend(meg, "Kim", "L1", stay(1, 2))
    _ = scenes.record_return(meg, kim)
    lee = reserve(meg, "Lee", stay(1, 1))
    expect scenes.undo_return(meg, kim) == ["Lee"]

    _ = scenes.record_return(meg, kim)
    scenes.hand_over(meg, lee, "L1", march(1))
    expect scenes.undo_return(meg, kim) fails e and e.message.contains("has left the lot since")
    _ = scenes.record_return(meg, lee)
    wait(24h)
    expect scenes.undo_return(meg, lee) fails e and e.message.contains("on the same day")
  })
}
