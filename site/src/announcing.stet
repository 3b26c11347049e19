// The toasts that say who has lost or gained by a change.
import locale
import widgets/toasts
import ../../src/impact { Gain }
import ./wording

// Says that something was saved. If it left customers short, the toast stays until it's dismissed.
pub fn announce(news: Str, left_short: [Text]) {
  if left_short.is_empty() { return toasts.show(news, kind: :success) }
  toasts.show(
    "{news} That leaves {locale.list(left_short)} without a car.",
    kind: :warning,
    duration: 0s,
  )
}

// If someone whom it names still lacks a day, this toast stays too.
pub fn announce_return(tag: Str, gains: [Gain]) {
  var news: Text = "{tag} is back."
  freed = gains.filter(it => it.lacking.is_empty()).map(it => it.name)
  if not freed.is_empty() { news.add(" That frees it for {locale.list(freed)}.") }
  if freed.size == gains.size { return toasts.show(news, kind: :success) }
  for gain in gains.filter(it => not it.lacking.is_empty()) {
    news.add(" {gain.name} gains some days, but still has no car on {wording.days(gain.lacking)}.")
  }

  toasts.show(news, kind: :warning, duration: 0s)
}
