// A reservation as the page gets it.
import calls { Seen }
import time { Date }
import server/backend { User }
import ../share/dates { Stay }
import ../share/standing { Standing }
import ./access
import ./account
import ./forecast { Forecast }
import ./recount
import ./reservation { Customer, Reservation }
import ./state { State }

// A button passes back the version that was on the screen, so that nobody acts on old news.
pub data Version { number: Int, revision: Int }

// A reservation's standby, which hasn't ended.
pub data OwnStandby { id: Int, stay: Stay }

pub data Entry {
  key number: Int,
  version: Version,
  customer: Customer,
  adviser: Text,
  is_own: Bool,
  may_change: Bool,
  stay: Stay,  // Once the car is back, this ends on the day that it came.
  standing: Standing,
  car_tag: Text?,
  short_days: List<Date>,
  standby: OwnStandby?,
}

pub fn Entry.new(db: State, user: User, book: Forecast, number: Int, saved: Reservation) -> Entry {
  claim result.number == number and result.shows(user, book, saved)

  short_days = short_days_of(book, number, saved)
  Entry {
    number,
    version: version_of(db, number),
    customer: saved.customer,
    adviser: account.name_of(db, saved.adviser_id),
    is_own: access.is_own(user, saved),
    may_change: access.may_change(user, saved.adviser_id),
    stay: if saved.stage is :returned(back) { saved.stay.ending(back.date) } else { saved.stay },
    standing: standing_of(
      saved,
      Date.from_day_number(book.today),
      is_short: not short_days.is_empty(),
    ),
    car_tag: car_tag_of(db, saved),
    short_days,
    standby: standby_of(db, number, Date.from_day_number(book.today)),
  }
}

// Whether this entry tells the truth about a saved reservation, in all that a call depends on.
pub spec fn Entry.shows(self, user: User, book: Forecast, saved: Reservation) -> Bool {
  today = Date.from_day_number(book.today)
  has_short_days = every date: Date {
    @short_days.has(date) == lacks_a_car(book, @number, saved, date)
  }

  has_car = saved.stage is :reserved and @short_days.is_empty()
  @customer == saved.customer
    and @is_own == (saved.adviser_id == user.id)
    and (saved.stage is :returned(_) or @stay == saved.stay)
    and has_short_days
    and (@standing is :no_car) == (not @short_days.is_empty())
    and (@standing is :reserved) == (has_car and today <= saved.stay.first)
    and (@standing is :not_picked_up) == (has_car and saved.stay.first < today)
    and (@standing is :overdue) == (saved.stage is :out(_) and saved.stay.last < today)
}

// Whether this is a coming day on which a waiting reservation wants a car, and has none.
pub spec fn lacks_a_car(book: Forecast, number: Int, saved: Reservation, date: Date) -> Bool {
  (wanted, day) = (recount.request(number, saved.stay), date.day_number())
  saved.stage is :reserved
    and day >= book.today
    and wanted.span.has(day)
    and not book.has_car(wanted, day)
}

// The reservations that are waiting or out, by their pickup day.
pub fn all_open(db: State, user: User, book: Forecast) -> List<Entry> {
  claim result.all_distinct(it => it.number)
  claim every it in result {
    db.reservations.row(it.number) is some(saved)
      and saved.stage is :reserved | :out(_)
      and it.shows(user, book, saved)
  }

  claim every number: Int {
    if db.reservations.row(number)?.stage is some(:reserved | :out(_)) {
      any it in result { it.number == number }
    }
  }

  entries =
    recount.open_reservations(db).map((number, saved) => Entry(db, user, book, number, saved))
  entries.sorted_by(it => (it.stay.first, it.number))
}

pub fn check_unchanged(db: State, seen: Seen<Version>) {
  seen.check_unchanged(
    version_of(db, seen.value.number),
    message: "Someone has just changed this reservation. Check it, and try again.",
  )
}

// Every change adds a line to the history, so its length serves as a revision.
fn version_of(db: State, number: Int) -> Version {
  Version { number, revision: db.history.count_under(number) }
}

fn short_days_of(book: Forecast, number: Int, saved: Reservation) -> List<Date> {
  claim every date: Date { result.has(date) == lacks_a_car(book, number, saved, date) }

  if saved.stage is not :reserved { return [] }
  book.short_days(recount.request(number, saved.stay)).map(day => Date.from_day_number(day))
}

fn standing_of(saved: Reservation, today: Date, is_short: Bool) -> Standing {
  match saved.stage {
    :reserved if is_short => :no_car
    :reserved => if saved.stay.first < today { :not_picked_up } else { :reserved }
    :out(_) => if saved.stay.last < today { :overdue } else { :out }
    :returned(_) => :returned
    :canceled => :canceled
  }
}

fn standby_of(db: State, number: Int, today: Date) -> OwnStandby? {
  (id, saved) = try db.standby_of(number)
  if saved.ending_by(today) is none { OwnStandby { id, stay: saved.stay } } else { none }
}

fn car_tag_of(db: State, saved: Reservation) -> Text? {
  match saved.stage {
    :out(car_id) => db.cars.get(car_id)?.details.tag
    :returned(back) => db.cars.get(back.car_id)?.details.tag
    :reserved | :canceled => none
  }
}
