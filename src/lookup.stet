// Finding reservations.
import time { Date }
import server/backend { Now, User }
import ./access
import ./availability { Offer }
import ./entry { Entry }
import ./history { HistoryLine }
import ./recount
import ./reservation { Phone }
import ./state { State }

// `phone` is none for someone who may not see it.
pub data Record {
  entry: Entry,
  phone: Phone?,
  offers: List<Offer>,
  history: List<HistoryLine>,
  today: Date,
}

export query one(user: User, db: State, now: Now, number: Int) -> Record {
  (saved, today) = (access.any_reservation(db, user, number), db.calendar.date_at(now))
  book = recount.of(db, today)
  shown = Entry(db, user, book, number, saved)
  Record {
    entry: shown,
    phone: access.phone(db, user, number),
    offers: availability.offers_if_needed(db, book, shown),
    history: history.newest_first(db, number),
    today,
  }
}
