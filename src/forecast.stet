// The recount: how many cars each coming day has, and which reservations get them.
//
// Reservations aren't tied to cars. A car that has come back is never expected to leave the fleet
// again, so a reservation that has a car on each of its days can keep the same one throughout.
import time { DayNumber }

part proofs/forecast

// Both the first day and the last count.
pub data Span { first: DayNumber, last: DayNumber }

pub fn Span.has(self, day: Int) -> Bool { @first <= day <= @last }

// A reservation that's waiting for a car. One that was made later has a higher number.
pub data Request { number: Int, span: Span }

// A car is away if it's with a customer or off the road. It may have no day when it's due.
pub type Presence = on_lot | away(due: DayNumber?)

pub type Forecast {
  pub readonly today: DayNumber,
  pub cars: List<Presence>,
  pub readonly requests: List<Request>,
}
  // No two reservations share a place in line.
  claim @requests.all_distinct(it => it.number)

pub fn Forecast.new(
  today: DayNumber,
  take cars: List<Presence>,
  take requests: List<Request>,
) -> Forecast {
  proved require requests.all_distinct(it => it.number)

  Forecast { today, cars, requests }
}

// The book once `taken` is in it, in place of any reservation with the same number.
pub fn Forecast.after_taking(self, taken: Request) -> Forecast {
  Forecast(@today, @cars, @requests.filter(it => it.number != taken.number) + [taken])
}

// The book once a car that's due on `due` is somewhere else. Cars that are due on the same day are
// all alike.
pub fn Forecast.with_car(self, due: DayNumber, elsewhere: Presence) -> Forecast {
  claim result.today == @today and result.requests == @requests
  claim every day: Int {
    result.cars_on(day) + Int(Presence.away(due).is_expected(day, @today))
      == @cars_on(day) + Int(elsewhere.is_expected(day, @today))
  }

  var book = copy self
  book.cars[@cars.find(:away(due)) else panic("no car is due that day")] = elsewhere
  book
}

// What a new date for a car that's due on `due` is compared with. An overdue car is already missing
// from every day, so next to this book no date would seem to cost anything.
pub fn Forecast.if_on_time(self, due: DayNumber) -> Forecast {
  if due < @today { @with_car(due, :on_lot) } else { self }
}

// The book once these two reservations have each other's days.
pub fn Forecast.after_trading(self, one: Request, other: Request) -> Forecast {
  proved require @requests.has(one) and @requests.has(other) and one.number != other.number
  claim result.is_trade_of(self, one, other)

  halfway = @after_taking(Request { number: one.number, span: other.span })
  prove halfway.requests.has(other)
  traded = halfway.after_taking(Request { number: other.number, span: one.span })
  prove every day: Int { traded.wanted_on(day) == @wanted_on(day) } by {
    one_request_is_apart(self, one, day)
    prove halfway.wanted_on(day) == rivals_of(@requests, one.number, day) + Int(other.span.has(day))
    one_request_is_apart(halfway, other, day)
    prove traded.wanted_on(day)
      == rivals_of(halfway.requests, other.number, day) + Int(one.span.has(day))
  }

  traded
}

pub spec fn Forecast.is_trade_of(self, earlier: Forecast, one: Request, other: Request) -> Bool {
  has_the_requests = every it: Request {
    @requests.has(it)
      == if it.number == one.number {
        it.span == other.span
      } else if it.number == other.number {
        it.span == one.span
      } else {
        earlier.requests.has(it)
      }
  }

  has_the_requests
    and @today == earlier.today
    and @cars == earlier.cars
    and every day: Int { @wanted_on(day) == earlier.wanted_on(day) }
}

pub spec fn is_in_order(requests: [Request]) -> Bool {
  every i in 0..requests.size {
    every j in 0..i { requests[j].number < requests[i].number }
  }
}

pub fn Presence.is_expected(self, day: Int, today: Int) -> Bool {
  claim if self is :on_lot { result }

  // A car that's overdue, or has no date, isn't counted on for any day.
  claim if self is :away(some(due)) and due < today { not result }
  claim if self is :away(none) { not result }

  // Nor is one that's away counted on for today, whenever it's due.
  claim if self is :away(_) and day == today { not result }
  claim if self is :away(some(due)) and due >= today { result == (day > due) }

  match self {
    :on_lot => true
    :away(some(due)) => today <= due < day
    :away(none) => false
  }
}

pub fn Forecast.cars_on(self, day: Int) -> Size {
  // The other claims take this count at its word. It has the cars on the lot, and of those that are
  // away, only the ones that aren't overdue and are due before that day.
  claim result
    == @cars.count(car => car is :on_lot)
      + @cars.count(car => car is :away(some(due)) and due >= @today and due < day)

  @cars.count(car => car.is_expected(day, @today))
}

pub fn Forecast.wanted_on(self, day: Int) -> Size {
  @requests.count(request => request.span.has(day))
}

pub fn Forecast.has_spare_on(self, day: Int) -> Bool { @wanted_on(day) < @cars_on(day) }

// How many of the reservations that want this day were made before reservation `number`.
pub fn ahead_of(requests: [Request], number: Int, day: Int) -> Size {
  requests.count(request => request.number < number and request.span.has(day))
}

// How many reservations want this day, apart from reservation `number`.
pub fn rivals_of(requests: [Request], number: Int, day: Int) -> Size {
  requests.count(request => request.number != number and request.span.has(day))
}

// Each day's cars go to its reservations in the order that they were made.
pub fn Forecast.has_car(self, request: Request, day: Int) -> Bool {
  request.span.has(day) and ahead_of(@requests, request.number, day) < @cars_on(day)
}

// The coming days on which this reservation has no car, in order.
pub fn Forecast.short_days(self, request: Request) -> List<DayNumber> {
  claim every day: DayNumber {
    result.has(day) == (day >= @today and request.span.has(day) and not @has_car(request, day))
  }

  var days = List<DayNumber>()
  for day in max(@today, request.span.first)..=request.span.last {
    if not @has_car(request, day) { days.push(day) }
  }

  days
}

// Whether `request` would have a car that day, once `taken` was put in the book. That replaces any
// reservation with the same number.
pub spec fn Forecast.would_have_car(self, taken: Request, request: Request, day: Int) -> Bool {
  line = @requests.filter(it => it.number != taken.number) + [taken]
  request.span.has(day)
    and line.count(it => it.number < request.number and it.span.has(day)) < @cars_on(day)
}

// Whether `taken` would have a car on each of its days, and everyone else would keep theirs.
pub spec fn Forecast.could_grant(self, taken: Request) -> Bool {
  opaque
  is_served = every day in taken.span.first..=taken.span.last { @would_have_car(taken, taken, day) }
  is_served and every day: Int { @costs_nobody(taken, day) }
}

pub spec fn Forecast.costs_nobody(self, taken: Request, day: Int) -> Bool {
  every other in @requests {
    if other.number != taken.number and @has_car(other, day) { @would_have_car(taken, other, day) }
  }
}

// Whether reservation `number`, which may be a new one, could have a car that day at nobody's cost.
// Either one is spare, or the reservation already has one.
pub fn Forecast.is_free_for(self, number: Int, day: Int) -> Bool {
  rivals_of(@requests, number, day) < @cars_on(day)
    or @requests.any(own => own.number == number and @has_car(own, day))
}

pub spec fn Forecast.is_short(self, number: Int, day: Int) -> Bool {
  any own in @requests {
    own.number == number and own.span.has(day) and not @has_car(own, day)
  }
}

pub spec fn Forecast.is_newly_short(self, number: Int, earlier: Forecast) -> Bool {
  any day: DayNumber {
    day >= @today and @is_short(number, day) and not earlier.is_short(number, day)
  }
}

// Whether a car that's overdue, and so isn't counted, costs this reservation a day by staying away
// until `last`. It does if they're the very next in line on one of those days.
pub spec fn Forecast.waits_for_late_car(self, request: Request, last: Int) -> Bool {
  any day: DayNumber {
    @today <= day <= last
      and request.span.has(day)
      and ahead_of(@requests, request.number, day) == @cars_on(day)
  }
}

// The reservations that are short on some day when they weren't in `earlier`.
pub fn Forecast.worse_off_than(self, earlier: Forecast) -> List<Request> {
  claim result == @requests.filter(request => @is_newly_short(request.number, earlier))

  // Nobody loses a car without being named, and nobody is named who has a car on all their days.
  claim every request in @requests {
    every day in @today..=request.span.last {
      if earlier.requests.has(request) and earlier.has_car(request, day) {
        @has_car(request, day) or result.has(request)
      }
    }
  }

  claim every request in result {
    any day in request.span.first..=request.span.last { not @has_car(request, day) }
  }

  @requests.filter(request => @loses_a_day(request, earlier))
}

fn Forecast.loses_a_day(self, request: Request, earlier: Forecast) -> Bool {
  claim if @requests.has(request) { result == @is_newly_short(request.number, earlier) }

  was = earlier.requests.first_where(it => it.number == request.number)
  @short_days(request)
    .any(day => not (was is some(own) and own.span.has(day) and not earlier.has_car(own, day)))
}
