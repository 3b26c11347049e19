// Sentences that several screens use.
import time { Date }
import ../../share/dates
import ../../src/entry { Entry }

pub fn days(in_order: [Date]) -> Text { dates.runs(in_order).map(run => run.label()).join(" and ") }

// What has gone wrong with a reservation, if anything.
pub fn trouble(entry: Entry, today: Date) -> Text? {
  match entry.standing {
    :no_car => "No car on {days(entry.short_days)}"
    :overdue => {
      late = time.days_between(entry.stay.last, today).with_noun("day", "days")
      "{entry.car_tag else "The car"} is {late} overdue"
    }
    :not_picked_up => "Pickup was due on {dates.label(entry.stay.first)}"
    else => none
  }
}
