// A car's departure, any delay, and its return.
import calls { Seen }
import time { Date }
import server/backend { Now, Tx, User }
import ../share/dates { Stay }
import ./access
import ./availability
import ./calendar
import ./entry { Entry, Version }
import ./fleet
import ./forecast { Forecast, Request }
import ./history
import ./impact { Gain }
import ./recount
import ./reservation { Note, Reservation, Return }
import ./reserving
import ./standing_by
import ./state { State }

// The car leaves today, whichever day was reserved, and is due back on `last`. So this is checked
// as a move is. A car that's standing on the lot may be promised to someone else.
export mutation hand_over(
  user: User,
  edit db: State,
  edit tx: Tx,
  seen: Seen<Version>,
  car_id: Text,
  last: Date,
) {
  (number, today) = (seen.value.number, db.calendar.date_at(tx.now))
  saved = reserving.waiting_reservation(db, user, seen)
  calendar.check_upcoming(last, today, "last")
  tag = fleet.find(db, car_id).details.tag
  if not fleet.is_on_lot(db, car_id) {
    fail calls.invalid("{tag} isn't on the lot any more. Choose another car.")
  }

  stay = Stay { first: today, last }
  availability.check_fits(db, today, number, stay)
  lent = Reservation { ..saved, stay, stage: :out(car_id) }
  history.save(edit db, tx, number, lent, "Left in {tag}, due back {dates.label(last)}")
  standing_by.end_for(edit db, tx, number, :handed_over)
}

// A repair takes as long as it takes, so this is never refused for the shortage that it causes. It
// returns the names of the customers whom it leaves short. The new date may also be an earlier one.
export mutation delay(
  user: User,
  edit db: State,
  edit tx: Tx,
  seen: Seen<Version>,
  last: Date,
  note: Note,
) -> List<Text> {
  (number, today) = (seen.value.number, db.calendar.date_at(tx.now))
  saved = access.reservation_to_change(db, user, number)
  if saved.stage is not :out(_) { fail calls.invalid(saved.stage.explanation()) }
  entry.check_unchanged(db, seen)
  calendar.check_upcoming(last, today, "last")
  if last == saved.stay.last {
    fail calls.invalid("The car is already due back that day.", field: "last")
  }

  delayed = Reservation { ..saved, stay: saved.stay.ending(last) }
  summary = "Now due back {dates.label(last)}, instead of {dates.label(saved.stay.last)}"
  save_with_its_cost(edit db, tx, number, delayed, summary, note, was_due: saved.stay.last)
}

// The reservations that would lose a day if this one's car came back on `last`, as they'd be then.
export query cost_of_delay(
  user: User,
  db: State,
  now: Now,
  number: Int,
  last: Date,
) -> List<Entry> {
  // For an overdue car, it has everyone whom the lateness leaves without a car, and nobody else.
  claim if succeeds and recount.of(db, db.calendar.date_at(now)) returns present {
    if db.reservations.row(number) is some(loan) and loan.stay.last.day_number() < present.today {
      result.map(it => it.number)
        == present.requests
          .filter(it => present.waits_for_late_car(it, last.day_number()))
          .map(it => it.number)
    }
  }

  (saved, today) = (access.any_reservation(db, user, number), db.calendar.date_at(now))
  if saved.stage is not :out(_) { fail calls.invalid(saved.stage.explanation()) }
  calendar.check_upcoming(last, today, "last")

  (book, due) = (recount.of(db, today), saved.stay.last.day_number())
  delayed = book.with_car(due, :away(last.day_number()))
  proof forecast.lateness_costs_the_next_in_line(book, due, last.day_number())
  entries_of(db, user, delayed, delayed.worse_off_than(book.if_on_time(due)))
}

// Whoever is handed the keys may record this.
export mutation record_return(
  user: User,
  edit db: State,
  edit tx: Tx,
  seen: Seen<Version>,
) -> List<Gain> {
  (number, today) = (seen.value.number, db.calendar.date_at(tx.now))
  saved = access.any_reservation(db, user, number)
  :out(car_id) = saved.stage else fail calls.invalid(saved.stage.explanation())
  entry.check_unchanged(db, seen)

  returned = Reservation { ..saved, stage: :returned(Return { car_id, date: today }) }
  summary = "Returned {fleet.find(db, car_id).details.tag}"
  effect =
    impact.of_change(edit db, today, it => history.save(edit it, tx, number, returned, summary))
  effect.gains(db)
}

// For a return that was recorded by mistake. It returns the names of those who are left short.
export mutation undo_return(
  user: User,
  edit db: State,
  edit tx: Tx,
  seen: Seen<Version>,
) -> List<Text> {
  (number, today) = (seen.value.number, db.calendar.date_at(tx.now))
  saved = access.any_reservation(db, user, number)
  :returned(back) = saved.stage else fail calls.invalid(saved.stage.explanation())
  entry.check_unchanged(db, seen)
  if back.date != today {
    fail calls.invalid("A return can only be undone on the same day.")
  }

  if not fleet.is_on_lot(db, back.car_id) {
    fail calls.invalid("That car has left the lot since, so its return can't be undone.")
  }

  out_again = Reservation { ..saved, stage: :out(back.car_id) }
  save_with_its_cost(edit db, tx, number, out_again, "Undid the return")
}

// Saves a change that may leave customers short. Its line names them, and it returns their names.
// `was_due` is as for `impact.of_change`.
fn save_with_its_cost(
  edit db: State,
  tx: Tx,
  number: Int,
  changed: Reservation,
  summary: Str,
  note: Note = "",
  was_due: Date? = none,
) -> List<Text> {
  today = db.calendar.date_at(tx.now)
  effect =
    impact.of_change(edit db, today, it => it.reservations.put(number, changed), was_due: was_due)
  losers = effect.losers(db)
  named = losers.map(it => Text("{it.name} ({it.number})"))
  cost: Text = if named.is_empty() { "" } else { ". That left {named.join(", ")} short" }
  history.add_line(edit db, tx, number, "{summary}{cost}", note)
  losers.map(it => it.name)
}

fn entries_of(db: State, user: User, book: Forecast, requests: [Request]) -> List<Entry> {
  claim if succeeds { result.map(it => it.number) == requests.map(it => it.number) }

  requests.map(it => Entry(db, user, book, it.number, access.any_reservation(db, user, it.number)))
}
