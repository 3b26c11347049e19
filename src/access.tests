import calls { Edit, Seen }
import server/access_test { Customer }
import server/scenarios { anonymous, move_clock }
import server/two_worlds
import ../share/dates { march, stay, Stay }
import ./main { play }
import ./people
import ./scenes { contact, invited, manager_of, seen, signed_in }
import ./reserving
import ./customers
import ./fleet
import ./car
import ./call_list { Booking, Topic }
import ./department
import ./availability
import ./lending
import ./lookup
import ./standby_lookup

// The whole team works in one book, so this is about roles, and those who have signed out or left.
// It finds each export by itself.
test "each route refuses those who may not use it" with scenarios {
  set_time_limit(5m)
  access_test.run(play, set_up_users, [:shared("/*")])
}

// This plays a scene twice, changing only a secret, and fails if any route then sends an outsider
// something different.
test "only a manager can tell what a colleague's email address is" with scenarios {
  set_time_limit(5m)
  two_worlds.run(play, worlds => {
    (manager, (bo, _)) = (manager_of(1), invited("bo"))
    _ = worlds.secretly_either(
      owner: manager,
      outsiders: [bo, anonymous()],
      () => manager.post_call(Server.people.invite("Ann", "ann@example.com", :adviser)),
      () => manager.post_call(Server.people.invite("Ann", "amy@example.com", :adviser)),
    )

    // The test can't make up these requests by itself.
    kim = scenes.reserve(bo, "Kim", stay(3, 4))
    lee = scenes.lend(bo, "Lee", "L1", stay(1, 2))
    _ = scenes.delay(bo, lee, march(3))
    topic = copy bo.send(Server.call_list.mine()).calls[0].topic
    settings = manager.send(Server.department.settings())
    for outsider in [bo, anonymous()] {
      _ = outsider.post_call(Server.customers.correct(kim, Edit.of(contact("Kim"), contact("Kay"))))
      _ = outsider.post_call(Server.department.change_settings(Edit.of(settings, settings)))
      _ = outsider.post_call(Server.call_list.record(Seen.of(topic), true, "ann@example.com"))
      _ = outsider.post_call(Server.lending.delay(seen(bo, lee), march(4), "ann@example.com"))
      _ = outsider.post_call(Server.customers.reassign(seen(bo, kim), "ann@example.com"))
      _ = outsider.post_call(Server.availability.check(kim, stay(3, 5)))
      _ = outsider.post_call(Server.reserving.move(seen(bo, kim), stay(8, 9)))
      _ = outsider.post_call(Server.lending.record_return(seen(bo, lee)))
      _ = outsider.post_call(Server.lending.undo_return(seen(bo, lee)))
    }
  })
}

test "a colleague can't tell what a customer's phone number is" with scenarios {
  set_time_limit(5m)
  two_worlds.run(play, worlds => {
    (_, (ann, _), (bo, bo_id)) = (manager_of(1), invited("ann"), invited("bo"))
    _ = worlds.secretly_either(
      owner: ann,
      outsiders: [bo, anonymous()],
      () => ann.post_call(Server.reserving.reserve(contact("Kim", "555-0111"), stay(3, 4))),
      () => ann.post_call(Server.reserving.reserve(contact("Kim", "555-0222"), stay(3, 4))),
    )

    // Nor does it help to guess the number, or to try to take the customer over.
    _ = bo.post_call(
      Server.customers.correct(1001, Edit.of(contact("Kim", "555-0111"), contact("Kim")))
    )
    _ = bo.post_call(Server.customers.reassign(seen(bo, 1001), bo_id))

    // The test can't make up these requests by itself.
    lee = scenes.lend(bo, "Lee", "L1", stay(1, 2))
    for outsider in [bo, anonymous()] {
      _ = outsider.post_call(Server.lending.record_return(seen(bo, lee)))
      _ = outsider.post_call(Server.lending.undo_return(seen(bo, lee)))
    }
  })
}

test "nor can they tell from the history what it was corrected to" with scenarios {
  set_time_limit(5m)
  two_worlds.run(play, worlds => {
    (_, (ann, _), (bo, _)) = (manager_of(1), invited("ann"), invited("bo"))
    kim = scenes.reserve(ann, "Kim", stay(3, 4))
    corrections =
      ["555-0111", "555-0222"].map(phone => Edit.of(contact("Kim"), contact("Kay", phone)))
    _ = worlds.secretly_either(
      owner: ann,
      outsiders: [bo, anonymous()],
      () => ann.post_call(Server.customers.correct(kim, corrections[0])),
      () => ann.post_call(Server.customers.correct(kim, corrections[1])),
    )

    // The test can't make up these requests by itself.
    topic = Topic { booking: Booking { number: kim, move_count: 0 }, news: :has_car_again }
    lee = scenes.lend(bo, "Lee", "L1", stay(1, 2))
    for outsider in [bo, anonymous()] {
      _ = outsider.post_call(Server.lookup.one(kim))
      _ = outsider.post_call(Server.call_list.record(Seen.of(topic), true, "555-0111"))
      _ = outsider.post_call(Server.lending.record_return(seen(bo, lee)))
      _ = outsider.post_call(Server.lending.undo_return(seen(bo, lee)))
    }
  })
}

test "nor can they tell a standby's phone number, before or after it's booked" with scenarios {
  set_time_limit(5m)
  two_worlds.run(play, worlds => {
    (meg, (ann, _), (bo, bo_id)) = (manager_of(0), invited("ann"), invited("bo"))
    (kim, lee) = (scenes.stand_by(ann, "Kim", stay(3, 4)), scenes.stand_by(ann, "Lee", stay(8, 9)))
    meg.send(Server.fleet.add(car.Details { tag: "L1", model: "Camry" }))
    for id in [kim, lee] {
      corrections = ["555-0111", "555-0222"].map(phone => {
        Edit.of(contact(if id == kim { "Kim" } else { "Lee" }), contact("Kay", phone))
      })

      _ = worlds.secretly_either(
        owner: ann,
        outsiders: [bo, anonymous()],
        () => ann.post_call(Server.customers.correct_standby(id, corrections[0])),
        () => ann.post_call(Server.customers.correct_standby(id, corrections[1])),
      )
    }

    _ = scenes.book(ann, lee)
    guess = Edit.of(contact("Kay", "555-0111"), contact("Kim"))
    for id in [kim, lee] {
      _ = bo.post_call(Server.standby_lookup.one(id))
      _ = bo.post_call(Server.customers.correct_standby(id, guess))
      _ = bo.post_call(Server.customers.reassign_standby(scenes.seen_standby(bo, id), bo_id))
    }
  })
}

const needs_an_account =
  "/_calls/* except /_calls/account/sign_in /_calls/reset/* /_calls/session /_calls/sign_out"

// This is called for each of two advisers, on one server.
fn set_up_users(name: Str) -> Customer {
  ((adviser, _), (signed_out, _)) = (invited(name), invited("old-{name}"))
  (manager, (leaver, leaver_id)) = (signed_in("admin"), invited("left-{name}", :manager))
  expect signed_out.post("/_calls/sign_out", "").status() == 204
  _ = manager.send(Server.people.set_disabled(leaver_id, true))

  // The test repeats its requests, so it needs cars to spare, and a reservation at each stage.
  for n in 1..=12 {
    manager.send(Server.fleet.add(car.Details { tag: "{name}{n}", model: "Camry" }))
  }

  scenes.set_car_status(manager, "{name}1", :in_service)
  _ = scenes.reserve(adviser, name, stay(3, 4))
  _ = scenes.delay(adviser, scenes.lend(adviser, name, "{name}3", stay(1, 2)), march(3))
  _ = scenes.record_return(adviser, scenes.lend(adviser, name, "{name}2", stay(1, 2)))

  // With cars to spare nobody is short, so the call is to someone who missed yesterday's pickup.
  move_clock(-24h)
  missed =
    scenes.reserve(adviser, name, Stay { first: march(1).plus_days(-1) else never, last: march(2) })
  move_clock(24h)
  adviser.send(
    Server.call_list.record(
      Seen.of(Topic { booking: Booking { number: missed, move_count: 0 }, news: :missed_pickup }),
      false,
      name,
    )
  )
  Customer {
    people: [adviser],
    staff: [manager],
    staff_only: [
      "/_calls/people/*",
      "/_calls/customers/reassign",
      "/_calls/customers/reassign_standby",
      "/_calls/call_list/everyones",
      "/_calls/fleet/* except /_calls/fleet/list /_calls/fleet/on_lot",
      "/_calls/department/* except /_calls/department/today",
    ],
    refused: [(signed_out, needs_an_account), (leaver, needs_an_account)],
  }
}
