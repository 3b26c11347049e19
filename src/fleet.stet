// The dealership's loaners. Everyone may list them, and only a manager may change them.
import calls { Edit, Seen }
import time { Date }
import unicode
import extra/text_order
import server/backend { Now, Staff, Tx, User }
import ./calendar
import ./car { Car, Details, Status }
import ./impact
import ./recount
import ./state { State }

pub data Loan { number: Int, customer: Text, due: Date }

pub data Loaner { key id: Text, details: Details, status: Status, loan: Loan? }

export query list(_user: User, db: State) -> List<Loaner> { all(db) }

// The cars that could be handed over right now.
export query on_lot(_user: User, db: State) -> List<Loaner> {
  all(db).filter(loaner => is_on_lot(db, loaner.id))
}

export mutation add(_: Staff, edit db: State, edit tx: Tx, details: Details) {
  id = tx.new_id()
  check_tag_is_free(db, id, details.tag)
  db.cars.insert(id, Car { details })
}

export mutation update(_: Staff, edit db: State, id: Text, change: Edit<Details>) -> Details {
  saved = find(db, id)
  details = change.over(saved.details)
  check_tag_is_free(db, id, details.tag)
  db.cars.put(id, Car { ..saved, details })
  details
}

// Returns the names of the customers whom this leaves short.
export mutation set_status(
  _: Staff,
  edit db: State,
  now: Now,
  seen: Seen<Loaner>,
  status: Status,
) -> List<Text> {
  (id, today) = (seen.value.id, db.calendar.date_at(now))
  saved = find(db, id)
  if recount.loan_of(db, id) is some((_, loan)) {
    fail calls.invalid(
      "{saved.details.tag} is out with {loan.customer.name}. Record its return first."
    )
  }

  seen.check_unchanged(Loaner(db, id, saved))
  if status is :off_road(some(date)) { calendar.check_upcoming(date, today, "through") }

  // Keeping a car off the road is a delay, so if it's late, the message names everyone whom that
  // leaves short. Putting it back or retiring it gives no new date.
  was_due: Date? = match (saved.status, status) {
    (:off_road(through), :off_road(_)) => through
    else => none
  }

  changed = Car { ..saved, status }
  effect = impact.of_change(edit db, today, it => it.cars.put(id, changed), was_due: was_due)
  effect.losers(db).map(it => it.name)
}

pub fn find(db: State, id: Str) -> Car {
  db.cars.get(id) else fail calls.not_found("There's no such car.")
}

pub fn is_on_lot(db: State, id: Str) -> Bool {
  db.cars.get(id)?.status is some(:in_service) and recount.loan_of(db, id) is none
}

pub fn all(db: State) -> List<Loaner> {
  var loaners = db.cars.all().map(row => Loaner(db, row.key(), row.value()))
  text_order.sort_by(edit loaners, loaner => loaner.details.tag)
  loaners
}

fn Loaner.new(db: State, id: Str, saved: Car) -> Loaner {
  loan = recount.loan_of(db, id)
    .map(((number, it)) => Loan { number, customer: it.customer.name, due: it.stay.last })
  Loaner { id, details: saved.details, status: saved.status, loan }
}

fn check_tag_is_free(db: State, id: Str, tag: Str) {
  if db.cars.find(it => it.tag, unicode.name_key(tag)) is some((other_id, _)) and other_id != id {
    fail calls.invalid("Another car already has that tag.", field: "tag")
  }
}
