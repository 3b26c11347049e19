// Two customers trading dates, which counts as a move of each.
import calls { CallError, Seen }
import time { Date, DayNumber }
import server/backend { Tx, User }
import ../share/dates { Stay }
import ./access
import ./entry { Version }
import ./forecast { Forecast, Request }
import ./proofs/granting
import ./recount
import ./reservation { Reservation }
import ./reserving
import ./searching
import ./standby { Standby }
import ./standing_by
import ./state { State }

part proofs/trading

// A reservation that the form lists.
pub data Partner { number: Int, name: Text, stay: Stay }

const max_listed = 50  // Typing more finds the rest.

// The other waiting reservations that the user may move, by their pickup day.
export query partners(user: User, db: State, number: Int, search: Text) -> List<Partner> {
  words = search.words().list().map(word => Text(word))
  var found = List<Partner>()
  for other_number, other in recount.open_reservations(db) {
    if other_number != number
        and other.stage is :reserved
        and access.may_change(user, other.adviser_id)
        and searching.has_words("{other.customer.name} #{other_number}", words) {
      found.push(Partner { number: other_number, name: other.customer.name, stay: other.stay })
    }
  }

  found.sort_by(it => (it.stay.first, it.number))
  found.truncate(max_listed)
  found
}

// Each gets the other's pickup and return days.
export mutation trade(
  user: User,
  edit db: State,
  edit tx: Tx,
  seen: Seen<Version>,
  other_seen: Seen<Version>,
) {
  spec one = seen.value.number
  spec two = other_seen.value.number
  spec date = (old db).calendar.date_at(old tx.now)
  spec earlier = recount.of(old db, date)

  // Both customers are moved, or neither is.
  claim if succeeds { is_trade(old db, db, one, two) } else { identical(db, old db) }

  // Each history grows, and a standby ends as it would with any move.
  claim if succeeds {
    db.history.count_in(:under(one)) > (old db).history.count_in(:under(one))
  }

  claim if succeeds {
    db.history.count_in(:under(two)) > (old db).history.count_in(:under(two))
  }

  claim if succeeds { ends_the_met_standbys(old db, db, date) }

  // No day's counts change, and nobody pays for the trade with their car.
  claim if succeeds and recount.of(db, date) returns later {
    has_the_same_counts(later, earlier) and harms_nobody(later, earlier, one, two)
  }

  (number, other_number) = (seen.value.number, other_seen.value.number)
  if number == other_number {
    fail calls.invalid("A reservation can't trade dates with itself.")
  }

  today = db.calendar.date_at(tx.now)
  (saved, other) = (tradable(db, user, seen, today), tradable(db, user, other_seen, today))
  if saved.stay == other.stay { fail calls.invalid("The two already have the same dates.") }

  // Each is in the other's way until both have moved, so they can't be checked as separate moves.
  book = recount.of(db, today)
  traded = book.after_trading(
    recount.request(number, saved.stay),
    recount.request(other_number, other.stay),
  )
  check_cars(db, user, book, traded, number, other_number)

  spec before = db
  give_dates(edit db, tx, number, saved, other_number, other)
  give_dates(edit db, tx, other_number, other, number, saved)
  prove every later: Forecast {
    if later.today == book.today and recount.has_the_rows(later, db) {
      has_the_same_counts(later, book) and harms_nobody(later, book, number, other_number)
    }
  } by {
    a_trade_is_as_forecast(before, db, book, traded, later, number, other_number)
  }
}

fn give_dates(
  edit db: State,
  tx: Tx,
  number: Int,
  saved: Reservation,
  giver_number: Int,
  giver: Reservation,
) {
  proved require db.reservations.row(number) == saved and saved.stay != giver.stay

  // The store's rules are too large to prove of a whole trade without this summary of a half.
  claim identical(db, State {
    ..old db,
    reservations: db.reservations,
    history: db.history,
    standbys: db.standbys,
  })

  claim db.reservations.differs_only_at((old db).reservations, number)
  claim db.reservations.row(number) is some(now)
    and now == Reservation { ..saved, stay: giver.stay, told: none, move_count: now.move_count }
  claim ends_the_met_standbys(old db, db, (old db).calendar.date_at(tx.now))
  claim db.history.count_in(:under(number)) > (old db).history.count_in(:under(number))
  claim every other: Int {
    db.history.count_in(:under(other)) >= (old db).history.count_in(:under(other))
  }

  claim every key: (Int, Int) {
    if (old db).history.row(key) is some(line) { db.history.row(key) == line }
  }

  cause = ", in a trade with {giver.customer.name} ({giver_number})"
  reserving.save_move(edit db, tx, number, saved, giver.stay, cause: cause)
  standing_by.end_if_met(edit db, tx, number, giver.stay)
}

// Returns the reservation that the user saw. A refusal says which of the two it's about.
fn tradable(db: State, user: User, seen: Seen<Version>, today: Date) -> Reservation {
  name = name_of(db, user, seen.value.number)
  saved = reserving.waiting_reservation(db, user, seen) catch refusal {
    fail CallError { ..refusal, message: "{name}: {refusal.message}" }
  }

  if saved.stay.first < today {
    fail calls.invalid("{name}: The pickup day, {dates.label(saved.stay.first)}, has passed.")
  }

  saved
}

// Refuses a trade after which either would lack a car, or anyone else would have lost theirs.
fn check_cars(db: State, user: User, book: Forecast, traded: Forecast, number: Int, other: Int) {
  claim succeeds == harms_nobody(traded, book, number, other)

  for moved in traded.requests {
    if moved.number != number and moved.number != other { continue }
    if traded.short_days(moved).first() is some(day) {
      date = dates.label(Date.from_day_number(day))
      fail calls.invalid("{name_of(db, user, moved.number)} would have no car on {date}.")
    }
  }

  // The older of the two may go ahead of someone whom the newer was behind.
  if traded.worse_off_than(book).first() is some(loser) {
    fail calls.invalid("That would take a car from {name_of(db, user, loser.number)}.")
  }
}

// Two customers may share a name, so this adds the number.
fn name_of(db: State, user: User, number: Int) -> Text {
  "{access.any_reservation(db, user, number).customer.name} ({number})"
}
