// The customers whom each adviser should call. The list follows from the recount, so a customer
// leaves it as soon as their trouble is over. This file has the routes, and what they send.
import calls { Seen }
import time { Date }
import server/backend { Now, Request, Staff, Tx, User }
import ./access
import ./availability { Offer }
import ./entry { Entry }
import ./forecast { Forecast }
import ./history { HistoryLine }
import ./news { can_be_logged, covers, days_back, news_for, summary_of }
import ./people
import ./readiness { Prospect }
import ./recount
import ./reservation { News, Note, Reservation, Told }
import ./roles { Role }
import ./standby_entry { StandbyEntry }
import ./state { database, State }

part whom_to_call, proofs/call_list

// A reservation, for as long as it isn't moved.
pub data Booking { number: Int, move_count: Int }

pub data Topic { booking: Booking, news: News }

pub data Call {
  entry: Entry,
  topic: Topic,
  is_told: Bool,
  days_back: List<Date>,  // The coming days that they were told they'd lack, and now have.
  phone: Text,
  offers: List<Offer>,
  latest: HistoryLine,
}

// To a customer whose standby is ready.
pub data StandbyCall { entry: StandbyEntry, phone: Text, latest: HistoryLine }

// `with_a_car` has the list's waiting customers who have a car on each of their coming days. By
// that, an open screen tells a shortage that has ended from a customer who has been moved or has
// gone.
pub data CallList {
  today: Date,
  calls: List<Call>,
  with_a_car: List<Booking>,
  standbys: List<StandbyCall>,
}

// This reads the accounts, so it can't take `db`.
export query mine(request: Request, user: User, now: Now) -> CallList {
  claim if succeeds {
    any people.disabled_ids() returned disabled {
      list(user: user, now: now, whose: Whose.own(disabled)) returned result
    }
  }

  whose = Whose.own(people.disabled_ids())
  database.read(request, db => list(db, user, now, whose))
}

export query everyones(staff: Staff, db: State, now: Now) -> CallList {
  claim if succeeds {
    is_call_list(
      result.calls,
      db,
      recount.of(db, db.calendar.date_at(now)),
      User.of_staff(staff),
      :everyones,
    )
  }

  claim if succeeds {
    has_the_ready(
      result.standbys,
      db,
      recount.of(db, db.calendar.date_at(now)),
      User.of_staff(staff),
      :everyones,
    )
  }

  list(db, User.of_staff(staff), now, :everyones)
}

// The call is saved with the news that the adviser gave, which may be out of date by now. The list
// then compares that with the present news, as it does any earlier call.
//
// A call that wasn't answered goes in the history, and the customer still has to be called.
export mutation record(
  user: User,
  edit db: State,
  edit tx: Tx,
  seen: Seen<Topic>,
  was_reached: Bool,
  note: Note,
) {
  claim if succeeds and was_reached {
    db.reservations.row(seen.value.booking.number)?.told?.news == seen.value.news
  }

  (number, news, today) = (seen.value.booking.number, seen.value.news, db.calendar.date_at(tx.now))
  saved = access.reservation_to_change(db, user, number)
  if news is not :overdue and saved.stage is not :reserved {
    fail calls.invalid(saved.stage.explanation())
  }

  seen.check_unchanged(
    Topic { booking: Booking { number, move_count: saved.move_count }, news },
    message: "This reservation has been moved since the call began.",
  )
  if not can_be_logged(news, saved, today) {
    fail calls.invalid("This customer no longer needs that call.")
  }

  told = if was_reached { some(Told { news, date: today }) } else { saved.told }
  has_days_back = not days_back(saved.told, news, today).is_empty()
  summary = if was_reached {
    summary_of(news, has_days_back)
  } else {
    "Called, and didn't reach them"
  }

  history.save(edit db, tx, number, Reservation { ..saved, told }, summary, note)
}
