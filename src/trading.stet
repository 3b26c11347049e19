// Two customers trading dates, which counts as a move of each.
import calls { CallError, Seen }
import text_search
import time { Date }
import server/backend { Tx, User }
import ../share/dates { Stay }
import ./access
import ./entry { Version }
import ./forecast { Request }
import ./recount
import ./reservation { Reservation }
import ./reserving
import ./standing_by
import ./state { State }

// A reservation that the form lists.
pub data Partner { number: Int, name: Text, stay: Stay }

const max_listed = 50  // Typing more finds the rest.

// The other waiting reservations that the user may move, by their pickup day.
export query partners(user: User, db: State, number: Int, search: Text) -> List<Partner> {
  var found = List<Partner>()
  for other_number, other in recount.open_reservations(db) {
    label: Text = "{other.customer.name} #{other_number}"
    if other_number != number
        and other.stage is :reserved
        and access.may_change(user, other.adviser_id)
        and search.words().all(word => text_search.contains(label, word)) {
      found.push(Partner { number: other_number, name: other.customer.name, stay: other.stay })
    }
  }

  found.sort_by(it => (it.stay.first, it.number))
  found.truncate(max_listed)
  found
}

// Each gets the other's pickup and return days.
export mutation trade(
  user: User,
  edit db: State,
  edit tx: Tx,
  seen: Seen<Version>,
  other_seen: Seen<Version>,
) {
  (number, other_number) = (seen.value.number, other_seen.value.number)
  if number == other_number {
    fail calls.invalid("A reservation can't trade dates with itself.")
  }

  today = db.calendar.date_at(tx.now)
  (saved, other) = (tradable(db, user, seen, today), tradable(db, user, other_seen, today))
  if saved.stay == other.stay { fail calls.invalid("The two already have the same dates.") }
  check_cars(
    db,
    user,
    today,
    recount.request(number, other.stay),
    recount.request(other_number, saved.stay),
  )

  give_dates(edit db, tx, number, saved, other_number, other)
  give_dates(edit db, tx, other_number, other, number, saved)
}

fn give_dates(
  edit db: State,
  tx: Tx,
  number: Int,
  saved: Reservation,
  giver_number: Int,
  giver: Reservation,
) {
  cause = ", in a trade with {giver.customer.name} ({giver_number})"
  reserving.save_move(edit db, tx, number, saved, giver.stay, cause: cause)
  standing_by.end_if_met(edit db, tx, number, giver.stay)
}

// Returns the reservation that the user saw. A refusal says which of the two it's about.
fn tradable(db: State, user: User, seen: Seen<Version>, today: Date) -> Reservation {
  name = name_of(db, user, seen.value.number)
  saved = reserving.waiting_reservation(db, user, seen) catch refusal {
    fail CallError { ..refusal, message: "{name}: {refusal.message}" }
  }

  if saved.stay.first < today {
    fail calls.invalid("{name}: The pickup day, {dates.label(saved.stay.first)}, has passed.")
  }

  saved
}

// Refuses new dates on which either would have no car, or would take someone else's. Each is in the
// other's way until both have moved, so the two can't be checked as separate moves.
fn check_cars(db: State, user: User, today: Date, one: Request, other: Request) {
  book = recount.of(db, today)
  traded = book.after_taking(one).after_taking(other)
  for moved in [one, other] {
    if traded.short_days(moved).first() is some(day) {
      date = dates.label(Date.from_day_number(day))
      fail calls.invalid("{name_of(db, user, moved.number)} would have no car on {date}.")
    }
  }

  // The older of the two may go ahead of someone whom the newer was behind.
  if traded.worse_off_than(book).first() is some(loser) {
    fail calls.invalid("That would take a car from {name_of(db, user, loser.number)}.")
  }
}

// Two customers may share a name, so this adds the number.
fn name_of(db: State, user: User, number: Int) -> Text {
  "{access.any_reservation(db, user, number).customer.name} ({number})"
}
