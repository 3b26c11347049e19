// The recount, as the whole team sees it.
import time { Date }
import server/backend { Now, User }
import ../share/dates { max_days_ahead }
import ./availability { Offer }
import ./entry { Entry }
import ./forecast { Forecast }
import ./recount
import ./state { State }

// `cars` leaves out those that will still be away, and `reserved` those that have already left.
pub data DayCount { key date: Date, is_open: Bool, cars: Int, reserved: Int }

pub data Shortage { entry: Entry, offers: List<Offer> }

// Only `days` is limited to the two weeks that were asked for.
pub data Board {
  today: Date,
  has_zone: Bool,
  days: List<DayCount>,
  entries: List<Entry>,
  shortages: List<Shortage>,
}

const days_shown = 14

// `week` is how many weeks from today the days begin.
export query overview(user: User, db: State, now: Now, week: Int) -> Board {
  today = db.calendar.date_at(now)
  book = recount.of(db, today)
  start = book.today + 7 * week.clamp(0, max_days_ahead / 7)
  entries = entry.all_open(db, user, book)
  short =
    entries.filter(it => it.standing is :no_car).sorted_by(it => (it.short_days[0], it.number))
  openings = availability.openings(db, book)
  Board {
    today,
    has_zone: db.calendar.zone is not none,
    days: List.filled_by(days_shown, i => count_day(db, book, start + i)),
    entries,
    shortages: short.map(it => Shortage {
      entry: it,
      offers: availability.offers_if_needed(openings, it),
    }),
  }
}

fn count_day(db: State, book: Forecast, day: time.DayNumber) -> DayCount {
  date = Date.from_day_number(day)
  DayCount {
    date,
    is_open: db.calendar.open_days.has(dates.weekday(date)),
    cars: book.cars_on(day),
    reserved: book.wanted_on(day),
  }
}
