pub fn request(number: Int, first: DayNumber, last: DayNumber) -> Request {
  Request { number, span: Span { first, last } }
}

// Generated books use just a few days, so that reservations often compete.
pub type NearDay = Int where 0 <= it <= 12

pub fn crowded_book(today: NearDay, dues: [NearDay?], stays: [(NearDay, NearDay)]) -> Forecast {
  var book = Forecast { today, cars: [], requests: [] }
  for due in dues {
    book.cars.push(if due is some(day) { :away(day) } else { :on_lot })
  }

  for number, (a, b) in stays { book.requests.push(request(number, min(a, b), max(a, b))) }
  book
}

test "a car is counted from the day after it's due, unless it's overdue" {
  book = Forecast {
    today: 10,
    cars: [:on_lot, :away(9), :away(10), :away(12), :away(none)],
    requests: [],
  }

  expect [10, 11, 12, 13, 9_000].map(day => book.cars_on(day)) == [1, 2, 2, 3, 3]
}

test "the newest reservation goes short, even if it starts first and is listed first" {
  (older, newer) = (request(1, 12, 13), request(2, 10, 14))
  book = Forecast { today: 10, cars: [:on_lot], requests: [newer, older] }
  expect book.short_days(older).is_empty() and book.short_days(newer) == [12, 13]
}

test "days that have passed are never short" {
  book = Forecast { today: 10, cars: [], requests: [request(1, 8, 10)] }
  expect book.short_days(request(1, 8, 10)) == [10]
}

test "a reservation may keep its own days on a full day, but can't take a newer one's" {
  book = Forecast { today: 10, cars: [:on_lot], requests: [request(1, 10, 11), request(2, 11, 12)] }
  expect [11, 12].map(day => book.is_free_for(1, day)) == [true, false]
  expect [11, 12, 13].map(day => book.is_free_for(2, day)) == [false, true, true]
}

test "only those who lose a coming day are worse off, even if fewer days are short" {
  requests: List<Request> = [
    request(1, 8, 9), request(2, 10, 10), request(3, 10, 11), request(4, 12, 12),
  ]
  (earlier, later) = (Forecast(10, [:away(10)], requests), Forecast(10, [:away(11)], requests))
  expect later.worse_off_than(earlier) == [request(3, 10, 11)]
  expect earlier.worse_off_than(later).is_empty()

  moved = Forecast(10, [], [request(1, 11, 11)])
  expect moved.worse_off_than(Forecast(10, [], [request(1, 12, 13)])) == moved.requests
}

test "the recount matches handing out each day's keys one by one" (
  today: NearDay,
  dues: List<NearDay?>,
  stays: List<(NearDay, NearDay)>,
) {
  book = crowded_book(today, dues, stays)
  for day in today..=12 {
    var keys: Int = dues.size
    for due in dues {
      if due is some(last) and (last < today or day <= last) { keys -= 1 }
    }

    for waiting in book.requests {
      if day < waiting.span.first or day > waiting.span.last { continue }
      expect book.short_days(waiting).has(day) == (keys <= 0)
      keys -= 1
    }
  }
}
