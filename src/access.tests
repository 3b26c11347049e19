import server/access_test { Customer }
import server/scenarios { anonymous }
import server/two_worlds
import ./account { signed_in }
import ./main { play }
import ./people { invited }

// The whole team works in one book, so this is about roles, and those who have signed out or left.
// It finds each export by itself.
test "each route refuses those who may not use it" with scenarios {
  set_time_limit(5m)
  access_test.run(play, set_up_users, [:shared("/*")])
}

// This plays a scene twice, changing only a secret, and fails if any route then sends an outsider
// something different.
test "only a manager can tell what a colleague's email address is" with scenarios {
  set_time_limit(5m)
  two_worlds.run(play, worlds => {
    (manager, (bo, _)) = (signed_in("admin"), invited("bo"))
    _ = worlds.secretly_either(
      owner: manager,
      outsiders: [bo, anonymous()],
      () => manager.post_call(Server.people.invite("Ann", "ann@example.com", :adviser)),
      () => manager.post_call(Server.people.invite("Ann", "amy@example.com", :adviser)),
    )
  })
}

const needs_an_account =
  "/_calls/* except /_calls/account/sign_in /_calls/reset/* /_calls/session /_calls/sign_out"

// This is called for each of two advisers, on one server.
fn set_up_users(name: Str) -> Customer {
  ((adviser, _), (signed_out, _)) = (invited(name), invited("old-{name}"))
  (manager, (leaver, leaver_id)) = (signed_in("admin"), invited("left-{name}", :manager))
  expect signed_out.post("/_calls/sign_out", "").status() == 204
  manager.send(Server.people.set_disabled(leaver_id, true))
  Customer {
    people: [adviser],
    staff: [manager],
    staff_only: [
      "/_calls/people/*",
      "/_calls/fleet/* except /_calls/fleet/list /_calls/fleet/on_lot",
      "/_calls/department/* except /_calls/department/today",
    ],
    refused: [(signed_out, needs_an_account), (leaver, needs_an_account)],
  }
}
