import ../share/dates { march }
import ./forecast { crowded_book, NearDay, request }

fn in_march(first: Int, last: Int) -> Span {
  Span { first: march(first).day_number(), last: march(last).day_number() }
}

test "offers step over full days, and don't begin or end on a closed one" {
  requests: List<Request> = [
    Request { number: 1, span: in_march(9, 11) },
    Request { number: 2, span: in_march(11, 12) },
  ]
  book = Forecast(today: march(1).day_number(), cars: [:on_lot], requests: requests)
  search = Openings(book, [:monday, :tuesday, :wednesday, :thursday, :friday]).search(requests[1])

  expect search.earlier() == in_march(4, 5)
  expect search.later() == in_march(15, 16)
  expect search.longest_part() == in_march(12, 12)
}

test "nothing is offered while the only car is overdue" {
  book = Forecast(today: 10, cars: [:away(9)], requests: [])
  search = Openings(book, Weekday.all).search(request(1, 20, 21))
  expect search.earlier() is none and search.later() is none and search.longest_part() is none
}

test "nothing is offered that's too far ahead to reserve" {
  book = Forecast(today: 0, cars: [:away(364)], requests: [])
  expect Openings(book, Weekday.all).search(request(1, 0, 0)).later()
    == Span { first: 365, last: 365 }
  expect Openings(book, Weekday.all).search(request(1, 0, 1)).later() is none
}

test "part of a stay is offered even if a change of zone has put it over a year away" {
  book = Forecast(today: 0, cars: [:away(364)], requests: [request(1, 364, 366)])
  expect Openings(book, Weekday.all).search(book.requests[0]).longest_part()
    == Span { first: 365, last: 366 }
}

// The offers' claims take `is_open` at its word.
test "a day's number gives the calendar's weekday" (date: time.Date, open_days: OpenDays) {
  search = Openings(Forecast(0, [], []), open_days).search(request(1, 0, 0))
  expect search.is_open(date.day_number()) == open_days.has(dates.weekday(date))
}

// Makes the move in a copy of the book, and recounts.
fn is_harmless(book: Forecast, place: Size, span: Span) -> Bool {
  var requests = book.requests
  requests[place].span = span
  moved = Forecast(book.today, book.cars, requests)
  moved.short_days(moved.requests[place]).is_empty()
    and moved.requests.all(
      other => moved.short_days(other).all(day => book.short_days(other).has(day))
    )
}

test "the offers are the best that trying every move can find" (
  today: NearDay,
  dues: [NearDay?; 3],
  stays: [(NearDay, NearDay); 5],
) {
  (book, place) = (crowded_book(today, dues, stays), each(0..5))
  own = book.requests[place].span
  var harmless = List<Span>()
  for first in today..=13 {
    for last in first..=first + own.last - own.first {
      if is_harmless(book, place, Span { first, last }) { harmless.push(Span { first, last }) }
    }
  }

  whole = harmless.filter(span => span.last - span.first == own.last - own.first)
  parts = harmless.filter(span => own.first <= span.first and span.last <= own.last)
  search = Openings(book, Weekday.all).search(book.requests[place])
  expect search.earlier() == whole.last_where(span => span.first < own.first)
  expect search.later() == whole.first_where(span => span.first > own.first)
  expect search.longest_part() == parts.min_by(span => (span.first - span.last, span.first))
}
