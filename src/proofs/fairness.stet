// What the recount promises to customers. `stet prove` shows these for every fleet and every book.
import time { DayNumber }
import ../forecast { ahead_of, Forecast, is_in_order, Request, rivals_of }
import ../readiness { is_judged, needs_a_spare, Prospect, spares_needed }

// If a reservation has a car on some day, so does every earlier one that wants that day.
pub proof fn shortages_fall_on_the_newest(
  book: Forecast,
  older: Request,
  newer: Request,
  day: Int,
) {
  require older.number < newer.number and older.span.has(day)
  claim if book.has_car(newer, day) { book.has_car(older, day) }
}

// No day promises more cars than it has, and nobody goes without while one is spare.
pub proof fn each_car_is_promised_once(book: Forecast, day: Int) {
  require is_in_order(book.requests)
  claim book.requests.count(request => book.has_car(request, day))
    == min(book.wanted_on(day), book.cars_on(day))

  first_in_line_are_served(book, day, book.requests.size)
}

// A reservation may take a day that's free for it, by moving there or by driving off. Anyone else
// who had a car that day still has one, even if the taker now comes before them.
pub proof fn a_free_day_costs_nobody(book: Forecast, taker: Int, other: Request, day: Int) {
  require book.requests.has(other) and other.number != taker
  claim if book.is_free_for(taker, day) and book.has_car(other, day) {
    book.requests.count(it => it.number != taker and it.number < other.number and it.span.has(day))
        + 1
      < book.cars_on(day)
  }
}

// There are cars enough for all the ready standbys at once. On a day when any of them needs a spare
// car, there's one for each of those, and for every reservation too.
pub proof fn ready_standbys_all_fit(book: Forecast, line: [Prospect], day: DayNumber) {
  require is_judged(book, line)
  claim spares_needed(book, line, day) == 0
    or book.wanted_on(day) + spares_needed(book, line, day) <= book.cars_on(day)

  if line.size > 0 { ready_standbys_all_fit(book, line[..line.size - 1], day) }
}

// The `count` oldest standbys lack the same days, whichever younger ones there are.
pub proof fn younger_standbys_cost_nothing(
  book: Forecast,
  line: [Prospect],
  other: [Prospect],
  count: Size,
) {
  require is_judged(book, line) and is_judged(book, other) and count <= min(line.size, other.size)
  require every i in 0..count { line[i].wish == other[i].wish }
  claim every i in 0..count {
    every day: DayNumber { line[i].lacking.has(day) == other[i].lacking.has(day) }
  }

  claim every day: Int {
    spares_needed(book, line[..count], day) == spares_needed(book, other[..count], day)
  }

  if count > 0 { younger_standbys_cost_nothing(book, line, other, count - 1) }
}

proof fn first_in_line_are_served(book: Forecast, day: Int, size: Size) {
  require is_in_order(book.requests) and size <= book.requests.size
  claim book.requests[..size].count(request => book.has_car(request, day))
    == min(book.requests[..size].count(request => request.span.has(day)), book.cars_on(day))

  if size > 0 {
    first_in_line_are_served(book, day, size - 1)
    prove ahead_of(book.requests, book.requests[size - 1].number, day)
      == book.requests[..size - 1].count(request => request.span.has(day))
  }
}
