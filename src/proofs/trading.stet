// What a trade is claimed to do, and why.
part of trading

// Whether these two waiting reservations have each other's dates, and their own adviser and
// details, and no car or other reservation has changed.
spec fn is_trade(before: State, after: State, number: Int, other: Int) -> Bool {
  is_the_only_change = after.cars.entries() == before.cars.entries() and every third: Int {
    third == number
      or third == other
      or after.reservations.row(third) == before.reservations.row(third)
  }

  is_the_only_change
    and number != other
    and identical(after.phones, before.phones)
    and has_taken_dates(before, after, number, other)
    and has_taken_dates(before, after, other, number)
}

spec fn has_taken_dates(before: State, after: State, number: Int, giver: Int) -> Bool {
  (some(was), some(now)) =
    (before.reservations.row(number), after.reservations.row(number)) else return false
  was.stage is :reserved
    and now.stage is :reserved
    and now.stay == before.reservations.row(giver)?.stay
    and now.adviser_id == was.adviser_id
    and now.customer == was.customer
}

spec fn has_the_same_counts(later: Forecast, earlier: Forecast) -> Bool {
  every day: Int {
    later.cars_on(day) == earlier.cars_on(day) and later.wanted_on(day) == earlier.wanted_on(day)
  }
}

// These two have a car on each of their coming days, and nobody is short who wasn't on that day.
spec fn harms_nobody(later: Forecast, earlier: Forecast, number: Int, other: Int) -> Bool {
  have_cars = every day: DayNumber {
    day < later.today or not (later.is_short(number, day) or later.is_short(other, day))
  }

  have_cars and every it in later.requests { not later.is_newly_short(it.number, earlier) }
}

// A standby has ended if its reservation has been moved to its very dates. No other has changed.
spec fn ends_the_met_standbys(before: State, after: State, today: Date) -> Bool {
  every id: Int {
    was = before.standbys.row(id)
    if was is some(wish)
        and wish.ending is none
        and wish.holder is :reservation(number)
        and before.reservations.row(number)?.stay != wish.stay
        and after.reservations.row(number)?.stay == wish.stay {
      after.standbys.row(id) == Standby { ..wish, ending: wish.ending_by(today) else :moved }
    } else {
      after.standbys.row(id) == was
    }
  }
}

// What `check_cars` found of its forecast is true of the book that's saved.
proof fn a_trade_is_as_forecast(
  before: State,
  after: State,
  earlier: Forecast,
  traded: Forecast,
  later: Forecast,
  number: Int,
  other: Int,
) {
  require recount.has_the_rows(earlier, before) and recount.has_the_rows(later, after)
  require earlier.today == later.today and is_trade(before, after, number, other)
  require recount.waiting_request(before, number) is some(one)
    and recount.waiting_request(before, other) is some(two)
    and traded.is_trade_of(earlier, one, two)
  require harms_nobody(traded, earlier, number, other)
  claim has_the_same_counts(later, earlier)
  claim harms_nobody(later, earlier, number, other)

  the_cars_stay(before, after, earlier, later, number, other)
  prove every it in later.requests { traded.requests.has(it) }
  prove every it in traded.requests { recount.waiting_request(after, it.number) == it }
  prove every it in traded.requests { later.requests.has(it) }
  the_order_is_no_matter(later, traded)
}

proof fn the_cars_stay(
  before: State,
  after: State,
  earlier: Forecast,
  later: Forecast,
  number: Int,
  other: Int,
) {
  require recount.has_the_cars(earlier, before) and recount.has_the_cars(later, after)
  require is_trade(before, after, number, other)
  claim later.cars == earlier.cars

  fleet = before.cars.entries()
  prove every i in 0..fleet.size { later.cars[i] == earlier.cars[i] } by {
    prove every loan: Int {
      recount.due_from(after, loan, fleet[i].0) == recount.due_from(before, loan, fleet[i].0)
    }
  }
}

// A place in line goes by a reservation's number, and not by where it's listed.
proof fn the_order_is_no_matter(book: Forecast, same: Forecast) {
  require book.cars == same.cars and book.today == same.today
  require every it in book.requests { same.requests.has(it) }
  require every it in same.requests { book.requests.has(it) }
  claim every day: Int { book.wanted_on(day) == same.wanted_on(day) }
  claim every number: Int {
    every day: Int { book.is_short(number, day) == same.is_short(number, day) }
  }

  prove every day: Int { book.wanted_on(day) == same.wanted_on(day) } by {
    granting.fewer_count_less(book.requests, same.requests, it => it.span.has(day))
    granting.fewer_count_less(same.requests, book.requests, it => it.span.has(day))
  }

  prove every number: Int {
    every day: Int {
      forecast.ahead_of(book.requests, number, day) == forecast.ahead_of(same.requests, number, day)
    }
  } by {
    granting.fewer_count_less(
      book.requests,
      same.requests,
      it => it.number < number and it.span.has(day),
    )
    granting.fewer_count_less(
      same.requests,
      book.requests,
      it => it.number < number and it.span.has(day),
    )
  }
}
