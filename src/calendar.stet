// What day it is at the dealership, and which days it's open.
import calls
import time { Date }
import tzdata
import ../share/dates { max_days_ahead, Stay, Weekday }

pub type OpenDays = List<Weekday> where 1 <= it.size <= 7, "Choose at least one day."

pub data Calendar {
  zone: Text? = none,  // This is none until a manager chooses one.
  open_days: OpenDays = [:monday, :tuesday, :wednesday, :thursday, :friday, :saturday],
}

pub fn Calendar.date_at(self, now: Moment) -> Date {
  name = @zone else return time.date(now)
  zone = tzdata.load(name) else panic("only a known zone is saved")
  zone.to_local(now).date
}

// Refuses a date that someone has entered in `field`, unless it's within the coming year.
pub fn check_upcoming(date: Date, today: Date, field: Str) {
  if date < today {
    fail calls.invalid("{dates.label_with_year(date)} has already passed.", field: field)
  }

  if time.days_between(today, date) > max_days_ahead {
    fail calls.invalid("That's more than a year away. Check the year.", field: field)
  }
}

pub fn check_stay(stay: Stay, today: Date) {
  check_upcoming(stay.first, today, "first")
  check_upcoming(stay.last, today, "last")
}
