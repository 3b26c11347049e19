// Sentences that several screens use.
import locale
import time { Date }
import widgets/toasts
import ../../share/dates
import ../../src/entry { Entry }
import ../../src/impact { Gain }

// Says that something was saved. If it left customers short, the toast stays until it's dismissed.
pub fn announce(news: Str, left_short: [Text]) {
  if left_short.is_empty() { return toasts.show(news, kind: :success) }
  toasts.show(
    "{news} That leaves {locale.list(left_short)} without a car.",
    kind: :warning,
    duration: 0s,
  )
}

// If someone whom it names still lacks a day, this toast stays too.
pub fn announce_return(tag: Str, gains: [Gain]) {
  var news: Text = "{tag} is back."
  freed = gains.filter(it => it.lacking.is_empty()).map(it => it.name)
  if not freed.is_empty() { news.add(" That frees it for {locale.list(freed)}.") }
  if freed.size == gains.size { return toasts.show(news, kind: :success) }
  for gain in gains.filter(it => not it.lacking.is_empty()) {
    news.add(" {gain.name} gains some days, but still has no car on {days(gain.lacking)}.")
  }

  toasts.show(news, kind: :warning, duration: 0s)
}

pub fn days(in_order: [Date]) -> Text { dates.runs(in_order).map(run => run.label()).join(" and ") }

// What has gone wrong with a reservation, if anything.
pub fn trouble(entry: Entry, today: Date) -> Text? {
  match entry.standing {
    :no_car => "No car on {days(entry.short_days)}"
    :overdue => {
      late = time.days_between(entry.stay.last, today).with_noun("day", "days")
      "{entry.car_tag else "The car"} is {late} overdue"
    }
    :not_picked_up => "Pickup was due on {dates.label(entry.stay.first)}"
    else => none
  }
}
