// Why `is_free_for` is the right test. It only counts, and `could_grant` tries the change.
part of forecast

pub proof fn only_free_days_can_be_granted(book: Forecast, taken: Request) {
  about book.could_grant(taken)
  claim book.could_grant(taken)
    == every day in taken.span.first..=taken.span.last { book.is_free_for(taken.number, day) }

  prove every day: Int {
    if taken.span.has(day) {
      book.is_free_for(taken.number, day)
        == (book.would_have_car(taken, taken, day) and book.costs_nobody(taken, day))
    }
  } by {
    a_free_day_is_harmless(book, taken, day)
    a_full_day_does_harm(book, taken, day)
  }
}

proof fn a_free_day_is_harmless(book: Forecast, taken: Request, day: Int) {
  require taken.span.has(day)
  claim if book.is_free_for(taken.number, day) { book.would_have_car(taken, taken, day) }
  claim if book.is_free_for(taken.number, day) { book.costs_nobody(taken, day) }
}

// If the taker gets a car on a full day, it's that of the last customer who had one.
proof fn a_full_day_does_harm(book: Forecast, taken: Request, day: Int) {
  claim if book.would_have_car(taken, taken, day) and book.costs_nobody(taken, day) {
    book.is_free_for(taken.number, day)
  }

  if book.would_have_car(taken, taken, day) and not book.is_free_for(taken.number, day) {
    prove ahead_of(book.requests, taken.number, day) < book.cars_on(day)
    each_place_is_held(book, day, book.cars_on(day) - 1, Int.max_value())
    prove every last in book.requests {
      if last.span.has(day) and ahead_of(book.requests, last.number, day) == book.cars_on(day) - 1 {
        last.number != taken.number
          and book.has_car(last, day)
          and not book.would_have_car(taken, last, day)
      }
    } by {
      the_taker_pushes_back(book, taken, last, day)
    }
  }
}

// On a day that's new to the taker, everyone behind it moves back one place.
proof fn the_taker_pushes_back(book: Forecast, taken: Request, other: Request, day: Int) {
  require taken.span.has(day) and book.requests.has(other) and other.span.has(day)
  require every own in book.requests { own.number != taken.number or not own.span.has(day) }
  require ahead_of(book.requests, taken.number, day) <= ahead_of(book.requests, other.number, day)
  claim book.would_have_car(taken, other, day)
    == (ahead_of(book.requests, other.number, day) + 1 < book.cars_on(day))

  prove taken.number < other.number
}

// A day's line has no gaps, among the reservations that are numbered up to `newest`.
proof fn each_place_is_held(book: Forecast, day: Int, place: Size, newest: Int) {
  require place < book.requests.count(it => it.number <= newest and it.span.has(day))
  claim any holder in book.requests {
    holder.span.has(day) and ahead_of(book.requests, holder.number, day) == place
  }

  decreases newest - Int.min_value()

  if place < ahead_of(book.requests, newest, day) {
    each_place_is_held(book, day, place, newest - 1)
  } else {
    // Only one reservation has this number, so it holds the place.
    prove book.requests.count(it => it.number == newest) <= 1
    prove ahead_of(book.requests, newest, day) == place
  }
}

proof fn one_request_is_apart(book: Forecast, own: Request, day: Int) {
  require book.requests.has(own)
  claim book.wanted_on(day) == rivals_of(book.requests, own.number, day) + Int(own.span.has(day))
}

pub proof fn lateness_costs_the_next_in_line(book: Forecast, due: DayNumber, last: DayNumber) {
  require book.cars.has(:away(due)) and book.today <= last
  claim if due < book.today {
    book.with_car(due, :away(last)).worse_off_than(book.if_on_time(due))
      == book.requests.filter(it => book.waits_for_late_car(it, last))
  }

  if due >= book.today { return }
  (delayed, on_time) = (book.with_car(due, :away(last)), book.if_on_time(due))
  prove every it in book.requests {
    delayed.is_newly_short(it.number, on_time) == book.waits_for_late_car(it, last)
  }
}
