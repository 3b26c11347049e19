// These tests break each rule on purpose. The mutations never do, so nothing else would notice if a
// rule were weakened or removed.
import ../share/dates { march, stay, Stay }
import ../share/ending { Ending }
import ./reservation { Customer, Event, Reservation, Return, Stage }

// There are two cars. Ann's first customer has car A until the 2nd, and her next two want cars on
// the 3rd and 4th.
fn sample_state() -> State {
  var db = State {}
  for tag in ["A", "B"] {
    db.cars.insert(tag, Car { details: car.Details { tag, model: "Camry" } })
  }

  force_reservation(edit db, 1001, "ann", stay(1, 2), :out("A"))
  for number in [1002, 1003] { force_reservation(edit db, number, "ann", stay(3, 4)) }
  db
}

fn force_reservation(
  edit db: State,
  number: Int,
  adviser_id: Str,
  days: Stay,
  stage: Stage = :reserved,
) {
  db.reservations.put(number, Reservation {
    adviser_id,
    customer: Customer { name: "Kim" },
    stay: days,
    stage,
  })

  db.phones.put(number, Private<Phone>.new(adviser_id, "555-0100"))
  db.last_number = max(db.last_number, number)
  add_event(edit db, number)
}

fn add_event(edit db: State, number: Int) {
  event = Event { at: Moment.epoch(), user_id: "ann", summary: "Changed", note: "" }
  db.history.put((number, db.history.count_under(number)), event)
}

// Returns the name of the rule that this edit breaks, if any. Meg is the manager.
fn broken_by(user_id: Str, make_edit: fn(edit State)) -> Text? {
  broken_from(sample_state(), user_id, make_edit)
}

fn broken_from(before: State, user_id: Str, make_edit: fn(edit State)) -> Text? {
  role = if user_id == "meg" { Role.manager } else { Role.adviser }
  var after = copy before, tx = saved_state.fake_tx(user_id, march(1).start_of_day(), role.rank())
  make_edit(edit after)
  saved_state.run_rules(before, after, edit tx)
  tx.broken_rule.map(error => Text("{error.text()}"))
}

// The same for an edit of one reservation, which is put in its history.
fn broken_by_edit(user_id: Str, number: Int, make_edit: fn(edit Reservation)) -> Text? {
  broken_by(user_id, db => {
    _ = db.reservations.update(number, row => make_edit(edit row))
    add_event(edit db, number)
  })
}

test "only a manager changes the fleet, the settings or someone else's name" {
  user = each("meg", "bo")
  expect (broken_by(user, db => db.cars.remove("B")) is none) == (user == "meg")
  expect (broken_by(user, db => { db.calendar.zone = "Asia/Tokyo" }) is none) == (user == "meg")
  expect (broken_by(user, db => db.names.put("ann", "Ann")) is none) == (user == "meg")
  expect broken_by(user, db => db.names.put(user, "Me")) is none
}

test "only its adviser or a manager changes a reservation" {
  user = each("ann", "meg", "bo")
  expected: Text? = if user == "bo" {
    "only its adviser or a manager changes a reservation"
  } else {
    none
  }

  expect broken_by_edit(user, 1002, row => { row.stay = stay(8, 9) }) == expected
  expect broken_by_edit(user, 1002, row => { row.stage = :canceled }) == expected
  expect broken_by_edit(user, 1001, row => { row.stay = stay(1, 9) }) == expected
}

test "anyone may record a return, but can change nothing else with it" {
  back = Stage.returned(Return { car_id: "A", date: march(1) })
  expect broken_by_edit("bo", 1001, row => { row.stage = back }) is none
  expect broken_by_edit("bo", 1001, row => {
    row.stage = back
    row.stay = stay(1, 1)
  }) is not none
}

test "only a manager gives someone else a customer" {
  number = each(1002, 1004)
  expect broken_by("meg", db => force_reservation(edit db, number, "bo", stay(8, 9))) is none
  expect broken_by("ann", db => force_reservation(edit db, number, "bo", stay(8, 9)))
    == "only a manager gives someone else a customer"
}

test "a phone number stays with the customer's adviser" {
  expect broken_by("bo", db => db.phones.put(1002, Private<Phone>.new("ann", "555-0199")))
    == "only its adviser or a manager changes a phone number"
  expect broken_by_edit("meg", 1002, row => { row.adviser_id = "bo" })
    == "a phone number belongs to the customer's adviser"
}

test "an open invitation is from a manager who can sign in" {
  expect broken_by("meg", db => db.inviters.put("sam", "someone-who-left"))
    == "an open invitation is from a manager who can sign in"
}

test "a car is out until its return is recorded" {
  stage = each(Stage.reserved, Stage.canceled, Stage.out("B"))
  expect broken_by_edit("meg", 1001, row => { row.stage = stage })
    == "a car is out until its return is recorded"
}

test "a reservation joins the back of the line, and stays" {
  rule = "a reservation joins the back of the line, and stays"
  expect broken_by("meg", db => force_reservation(edit db, 7, "ann", stay(8, 9))) == rule
  expect broken_by("meg", db => db.reservations.remove(1002)) == rule
  expect broken_by("meg", db => { db.last_number = 5 }) == rule
}

test "nobody takes another customer's car" {
  rule = "nobody takes another customer's car"
  expect broken_by("meg", db => force_reservation(edit db, 1004, "bo", stay(4, 5))) == rule
  expect broken_by("meg", db => force_reservation(edit db, 1004, "bo", stay(1, 3), :out("B")))
    == rule
  expect broken_by("meg", db => force_reservation(edit db, 1004, "bo", stay(1, 2), :out("B")))
    is none
  expect broken_by("meg", db => {
    for number in [1002, 1003] { force_reservation(edit db, number, "ann", stay(2, 4)) }
  }) == rule
}

test "a reservation that has ended can't come back for a newer customer's car" {
  ended = each(Stage.canceled, Stage.returned(Return { car_id: "A", date: march(1) }))
  revived = each(Stage.reserved, Stage.out("B"))
  var before = sample_state()
  force_reservation(edit before, 1002, "ann", stay(3, 4), ended)
  force_reservation(edit before, 1004, "bo", stay(3, 4))
  expect broken_from(
    before,
    "meg",
    db => force_reservation(edit db, 1002, "ann", stay(3, 4), revived),
  ) == "nobody takes another customer's car"
}

test "undoing a return may leave someone short, but can't take more days with it" {
  var before = sample_state()
  back = Stage.returned(Return { car_id: "A", date: march(1) })
  force_reservation(edit before, 1001, "ann", stay(1, 3), back)
  expect broken_from(
    before,
    "meg",
    db => force_reservation(edit db, 1001, "ann", stay(1, 3), :out("A")),
  ) is none
  expect broken_from(
    before,
    "meg",
    db => force_reservation(edit db, 1001, "ann", stay(1, 4), :out("A")),
  ) == "nobody takes another customer's car"
}

// Car B is spare on these days, so no step here costs anyone a car.
test "a reservation takes its stages in order, and only that day's return is undone" {
  stages: [(Str, Stage)] = [
    ("reserved", :reserved),
    ("out", :out("B")),
    ("returned", :returned(Return { car_id: "B", date: march(1) })),
    (
      "returned earlier",
      :returned(Return { car_id: "B", date: march(1).plus_days(-1) else never }),
    ),
    ("returned tomorrow", :returned(Return { car_id: "B", date: march(2) })),
    ("canceled", :canceled),
  ]

  var allowed = List<Text>()
  for (old_name, was) in stages {
    var before = sample_state()
    force_reservation(edit before, 1002, "ann", stay(1, 2), was)
    for (new_name, now) in stages {
      broken =
        broken_from(before, "meg", db => force_reservation(edit db, 1002, "ann", stay(1, 2), now))
      if was == now {
        expect broken is none
      } else if broken is none {
        allowed.push("{old_name} to {new_name}")
      }
    }
  }

  expect allowed == [
    "reserved to out",
    "reserved to canceled",
    "out to returned",
    "out to returned earlier",
    "returned to out",
  ]
}

test "every change is in the history, which is never rewritten" {
  expect broken_by("meg", db => {
    _ = db.reservations.update(1002, row => { row.stage = :canceled })
  }) == "every change is in the history"

  expect broken_by("meg", db => db.history.remove((1002, 0))) == "the history is never rewritten"
}

test "a car that's out is in service" {
  rule = "a car that's out is in service"
  expect broken_by("meg", db => {
    _ = db.cars.update("A", row => { row.status = :retired })
  }) == rule

  expect broken_by_edit("meg", 1002, row => { row.stage = :out("Z") }) == rule
}

test "a car can't be out with two customers" {
  var before = sample_state()
  expect before.reservations.has_conflict(1002, before.reservations.get(1001) else never)
  force_reservation(
    edit before,
    1002,
    "ann",
    stay(1, 1),
    :returned(Return { car_id: "A", date: march(1) }),
  )
  expect broken_from(
    before,
    "meg",
    db => force_reservation(edit db, 1002, "ann", stay(1, 1), :out("A")),
  ) == "a car is out with one customer at a time"
}

// ## Standbys

// Ann's new customer has standby 1, and her reservation 1002 has standby 2.
fn with_standbys() -> State {
  var db = sample_state()
  force_standby(edit db, 1, Standby { holder: newcomer_of("ann"), stay: stay(2, 3) })
  force_standby(edit db, 2, Standby { holder: :reservation(1002), stay: stay(1, 2) })
  db
}

fn newcomer_of(adviser_id: Str) -> standby.Holder {
  :newcomer(Party { adviser_id, customer: Customer { name: "Lee" } })
}

fn force_standby(edit db: State, id: Int, row: Standby) {
  db.standbys.put(id, row)
  db.last_standby = max(db.last_standby, id)
  match row.holder {
    :reservation(number) => add_event(edit db, number)
    :newcomer(party) => {
      db.standby_phones.put(id, Private<Phone>.new(party.adviser_id, "555-0100"))
      event = Event { at: Moment.epoch(), user_id: "ann", summary: "Changed", note: "" }
      db.standby_history.put((id, db.standby_history.count_under(id)), event)
    }
  }
}

fn edit_standby(edit db: State, id: Int, make_edit: fn(edit Standby)) {
  var row = db.standbys.get(id) else panic("no such standby")
  make_edit(edit row)
  force_standby(edit db, id, row)
}

fn broken_by_standby(user_id: Str, id: Int, make_edit: fn(edit Standby)) -> Text? {
  broken_from(with_standbys(), user_id, db => edit_standby(edit db, id, row => make_edit(edit row)))
}

test "only its adviser or a manager changes a standby, or gives it to someone else" {
  (rule, id) = ("only its adviser or a manager changes a standby", each(1, 2))
  for user in ["ann", "meg"] {
    expect broken_by_standby(user, id, row => { row.ending = :withdrawn }) is none
  }

  expect broken_by_standby("bo", id, row => { row.ending = :withdrawn }) == rule
  expect broken_by_standby("meg", 1, row => { row.holder = newcomer_of("bo") }) is none
  expect broken_by_standby(each("ann", "bo"), 1, row => { row.holder = newcomer_of("bo") }) == rule
  theirs = Standby { holder: :reservation(1003), stay: stay(1, 2) }
  expect broken_by("bo", db => force_standby(edit db, 1, theirs)) == rule
}

test "a standby's phone number stays with its adviser" {
  bos = Private<Phone>.new("bo", "555-0199")
  expect broken_from(with_standbys(), "bo", db => db.standby_phones.put(1, bos))
    == "only its adviser or a manager changes a phone number"
  expect broken_from(with_standbys(), "meg", db => db.standby_phones.put(each(1, 2), bos))
    == "a phone number belongs to the customer's adviser"
}

test "a new standby is the youngest, and stays" {
  (rule, row) = (
    "a new standby is the youngest, and stays",
    Standby { holder: newcomer_of("ann"), stay: stay(2, 3) },
  )
  expect broken_from(with_standbys(), "meg", db => force_standby(edit db, 3, row)) is none
  expect broken_from(with_standbys(), "meg", db => force_standby(edit db, 0, row)) == rule
  expect broken_from(with_standbys(), "meg", db => { db.last_standby = 1 }) == rule
  expect broken_from(with_standbys(), "meg", db => {
    force_standby(edit db, 1, row)
    db.standbys.remove(1)
  }) == rule
}

test "a standby keeps its dates, and ends for good" {
  rule = "a standby keeps its dates, and ends for good"
  expect broken_by_standby("meg", 1, row => { row.stay = stay(2, 4) }) == rule
  expect broken_by_standby("meg", 2, row => { row.ending = :lapsed }) == rule

  var before = with_standbys()
  edit_standby(edit before, 1, row => { row.ending = :withdrawn })
  ending: Ending? = each(none, some(Ending.replaced))
  expect broken_from(before, "meg", db => edit_standby(edit db, 1, row => { row.ending = ending }))
    == rule
}

// Car B is spare on the 2nd, but both cars are reserved on the 3rd.
test "a standby is only booked while it's ready" {
  expect broken_by_standby("meg", 1, row => { row.ending = :booked })
    == "a standby is only booked while it's ready"
  expect broken_by_standby("meg", 2, row => { row.ending = :booked }) is none
}

test "a reservation only has a standby while it waits for other dates" {
  rule = "a reservation only has a standby while it waits for other dates"
  (days, stage) =
    each((stay(3, 4), Stage.canceled), (stay(1, 1), Stage.out("B")), (stay(1, 2), Stage.reserved))
  expect broken_from(
    with_standbys(),
    "meg",
    db => force_reservation(edit db, 1002, "ann", days, stage),
  ) == rule
  unsuited = Standby { holder: :reservation(each(1001, 1003, 1004)), stay: stay(3, 4) }
  expect broken_by("meg", db => force_standby(edit db, 1, unsuited)) == rule
}

test "every change to a standby is in a history, which is never rewritten" {
  expect broken_from(with_standbys(), "meg", db => {
    _ = db.standbys.update(each(1, 2), row => { row.ending = :withdrawn })
  }) == "every change to a standby is in a history"

  expect broken_from(with_standbys(), "meg", db => db.standby_history.remove((1, 0)))
    == "the history is never rewritten"
}
