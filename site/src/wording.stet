// Sentences that several screens use.
import locale
import widgets/toasts

// Says that something was saved. If it left customers short, the toast stays until it's dismissed.
pub fn announce(news: Str, left_short: [Text]) {
  if left_short.is_empty() { return toasts.show(news, kind: :success) }
  toasts.show(
    "{news} That leaves {locale.list(left_short)} without a car.",
    kind: :warning,
    duration: 0s,
  )
}
