// Making a reservation, and changing it before its car leaves.
import calls { Seen }
import server/backend { Tx, User }
import server/private_rows { Private }
import ../share/dates { Stay }
import ./access
import ./availability
import ./calendar
import ./entry { Version }
import ./history
import ./reservation { Customer, Phone, Reservation }
import ./standing_by
import ./state { State }

pub data Contact { customer: Customer, phone: Phone }

// Returns the new reservation's number.
export mutation reserve(
  user: User,
  edit db: State,
  edit tx: Tx,
  contact: Contact,
  stay: Stay,
) -> Int {
  calendar.check_stay(stay, db.calendar.date_at(tx.now))
  made = Reservation { adviser_id: user.id, customer: contact.customer, stay }
  join_line(edit db, tx, made, contact.phone, "Reserved for {stay.label()}")
}

// Saves a new reservation if its dates work, and returns its number.
pub fn join_line(
  edit db: State,
  tx: Tx,
  take made: Reservation,
  phone: Phone,
  summary: Str,
) -> Int {
  number = db.last_number + 1
  availability.check_fits(db, db.calendar.date_at(tx.now), number, made.stay)

  if db.reservations.has(number) { panic("a number is only given out once") }
  db.last_number = number
  db.phones.insert(number, Private(made.adviser_id, phone))
  history.save(edit db, tx, number, made, summary)
  number
}

// With `stands_by`, the customer goes on standby for the dates that they give up.
export mutation move(
  user: User,
  edit db: State,
  edit tx: Tx,
  seen: Seen<Version>,
  stay: Stay,
  stands_by: Bool = false,
) {
  (number, today) = (seen.value.number, db.calendar.date_at(tx.now))
  saved = waiting_reservation(db, user, seen)
  if stay == saved.stay {
    fail calls.invalid("The reservation already has those dates.")
  }

  calendar.check_stay(stay, today)
  change_dates(edit db, tx, number, saved, stay)
  standing_by.end_if_met(edit db, tx, number, stay)
  if stands_by {
    _ = standing_by.join(edit db, tx, :reservation(number), saved.stay)
  }
}

pub fn change_dates(edit db: State, tx: Tx, number: Int, saved: Reservation, stay: Stay) {
  availability.check_fits(db, db.calendar.date_at(tx.now), number, stay)
  save_move(edit db, tx, number, saved, stay)
}

// A reservation keeps its number, and so its place in line. `cause` ends its line in the history.
pub fn save_move(
  edit db: State,
  tx: Tx,
  number: Int,
  saved: Reservation,
  stay: Stay,
  cause: Str = "",
) {
  moved = Reservation { ..saved, stay, told: none, move_count: saved.move_count + 1 }
  history.save(edit db, tx, number, moved, "Moved to {stay.label()}{cause}")
}

export mutation cancel(user: User, edit db: State, edit tx: Tx, seen: Seen<Version>) {
  canceled = Reservation { ..waiting_reservation(db, user, seen), stage: :canceled }
  history.save(edit db, tx, seen.value.number, canceled, "Canceled")
  standing_by.end_for(edit db, tx, seen.value.number, :canceled)
}

// Returns the reservation that the user saw, if they may change it and its car hasn't left.
pub fn waiting_reservation(db: State, user: User, seen: Seen<Version>) -> Reservation {
  saved = access.reservation_to_change(db, user, seen.value.number)
  if saved.stage is not :reserved { fail calls.invalid(saved.stage.explanation()) }
  entry.check_unchanged(db, seen)
  saved
}
