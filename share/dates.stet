// Dates, and how both the page and the server's messages write them.
import time { Date }

// The days on which a customer has a car. Both the first and the last count.
pub data Stay { first: Date, last: Date }
  where first <= last, "The return can't be before the pickup."

// How far ahead a date may be entered. This catches a mistyped year.
pub const max_days_ahead = 365

pub table Weekday | label: Str {
  monday          | "Mon"
  tuesday         | "Tue"
  wednesday       | "Wed"
  thursday        | "Thu"
  friday          | "Fri"
  saturday        | "Sat"
  sunday          | "Sun"
}

pub fn weekday(date: Date) -> Weekday { Weekday.all[date.weekday() - 1] }

pub fn month_and_day(date: Date) -> Text {
  "{time.month_names[date.month - 1].first_bytes(3)} {date.day}"
}

// As in "Mon, Mar 1".
pub fn label(date: Date) -> Text { "{weekday(date).label}, {month_and_day(date)}" }

pub fn label_with_year(date: Date) -> Text { "{label(date)}, {date.year}" }

pub fn Stay.label(self) -> Text {
  if @first == @last { label(@first) } else { "{label(@first)} – {label(@last)}" }
}

// The same stay with another last day. After a change of time zone, today can be before the day on
// which a car left.
pub fn Stay.ending(self, last: Date) -> Stay { Stay { first: min(@first, last), last } }

pub fn Stay.day_count(self) -> Int { time.days_between(@first, @last) + 1 }

// Joins each run of consecutive days into a stay.
pub fn runs(in_order: [Date]) -> List<Stay> {
  var stays = List<Stay>()
  for day in in_order {
    if stays.last() is some(run) and time.days_between(run.last, day) == 1 {
      stays[stays.size - 1] = Stay { first: run.first, last: day }
    } else {
      stays.push(Stay { first: day, last: day })
    }
  }

  stays
}
