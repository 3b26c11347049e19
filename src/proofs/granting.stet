// Why a reservation, a move or a departure leaves nobody newly short, once `check_fits` has passed.
// The rule in rules/book.stet is proved from this.
import time { Date, DayNumber }
import ./fairness
import ../forecast { ahead_of, Forecast, Request }
import ../recount
import ../state { State }

// Whether all that has changed is that this reservation has taken days that could be granted.
pub spec fn is_grant(before: State, after: State, earlier: Forecast, number: Int) -> Bool {
  saved = after.reservations.row(number) else return false
  is_the_only_change = after.cars.entries() == before.cars.entries() and every other: Int {
    other == number or after.reservations.row(other) == before.reservations.row(other)
  }

  is_the_only_change
    and before.reservations.row(number)?.stage is none | some(:reserved)
    and (saved.stage is :reserved
      or (saved.stage is :out(_) and saved.stay.first.day_number() == earlier.today))
    and earlier.could_grant(recount.request(number, saved.stay))
}

pub proof fn a_grant_leaves_nobody_short(
  before: State,
  after: State,
  earlier: Forecast,
  later: Forecast,
  number: Int,
) {
  require recount.has_the_rows(earlier, before) and recount.has_the_rows(later, after)
  require earlier.today == later.today and is_grant(before, after, earlier, number)
  claim every it in later.requests { not later.is_newly_short(it.number, earlier) }

  saved = after.reservations.row(number) else return
  (taken, has_left) = (recount.request(number, saved.stay), saved.stage is :out(_))

  // Apart from this reservation, everyone in line was there before, for the same days.
  prove every it in later.requests {
    if it.number == number { it == taken and not has_left } else { earlier.requests.has(it) }
  }

  prove every it in later.requests {
    every day: DayNumber {
      if day >= later.today and it.span.has(day) {
        later.has_car(it, day) or earlier.is_short(it.number, day)
      }
    }
  } by {
    only_its_own_car_leaves(before, after, earlier, later, number, day)
    keeps_its_car(earlier, later, taken, has_left, it, day)
  }
}

// A departure takes one car from each day until it's due. A reservation or a move takes none.
proof fn only_its_own_car_leaves(
  before: State,
  after: State,
  earlier: Forecast,
  later: Forecast,
  number: Int,
  day: DayNumber,
) {
  require recount.has_the_cars(earlier, before) and recount.has_the_cars(later, after)
  require earlier.today == later.today
    and day >= later.today
    and is_grant(before, after, earlier, number)
  claim after.reservations.row(number) is some(saved)
    and later.cars_on(day) + Int(saved.stage is :out(_) and day <= saved.stay.last.day_number())
      >= earlier.cars_on(day)

  saved = after.reservations.row(number) else return
  fleet = before.cars.entries()
  prove every i in 0..fleet.size {
    if saved.stage != :out(fleet[i].0) { later.cars[i] == earlier.cars[i] }
  } by {
    prove every other: Int {
      recount.due_from(after, other, fleet[i].0) == recount.due_from(before, other, fleet[i].0)
    }
  }

  if fleet.find_where(it => saved.stage == :out(it.0)) is some(at) {
    prove later.cars == earlier.cars.with_item_at(at, later.cars[at])
  }
}

// The taker either stands in line or has driven off, so it uses up one car at most.
proof fn keeps_its_car(
  earlier: Forecast,
  later: Forecast,
  taken: Request,
  has_left: Bool,
  own: Request,
  day: Int,
) {
  require earlier.could_grant(taken) and later.requests.has(own) and own.span.has(day)
  require every it in later.requests {
    if it.number == taken.number { it == taken and not has_left } else { earlier.requests.has(it) }
  }

  require later.cars_on(day) + Int(has_left and taken.span.has(day)) >= earlier.cars_on(day)
  claim later.has_car(own, day) or earlier.is_short(own.number, day)

  forecast.only_free_days_can_be_granted(earlier, taken)
  fewer_count_less(
    later.requests,
    earlier.requests,
    it => it.number != taken.number and it.number < own.number and it.span.has(day),
  )
  others = earlier.requests.count(
    it => it.number != taken.number and it.number < own.number and it.span.has(day)
  )
  if own.number == taken.number {
    prove earlier.is_free_for(taken.number, day)
    prove ahead_of(later.requests, own.number, day) <= others
    prove others < earlier.cars_on(day)
  } else {
    fairness.a_free_day_costs_nobody(earlier, taken.number, own, day)
    stands_in_line_once(later, taken.number, day)
    prove later.requests.count(it => it.number == taken.number and it.span.has(day))
      <= Int(not has_left and taken.span.has(day))
    the_taker_or_someone_else(later.requests, taken.number, own.number, day)
    prove ahead_of(later.requests, own.number, day)
      <= others + Int(not has_left and taken.span.has(day))
    prove others <= ahead_of(earlier.requests, own.number, day)
  }
}

proof fn stands_in_line_once(book: Forecast, number: Int, day: Int) {
  claim book.requests.count(it => it.number == number and it.span.has(day)) <= 1
}

proof fn the_taker_or_someone_else(requests: [Request], taker: Int, number: Int, day: Int) {
  claim ahead_of(requests, number, day)
    <= requests.count(it => it.number != taker and it.number < number and it.span.has(day))
      + requests.count(it => it.number == taker and it.span.has(day))
}

pub proof fn fewer_count_less(fewer: [Request], all: [Request], is_counted: fn(Request) -> Bool) {
  require fewer.all_distinct(it => it.number) and every it in fewer {
    if is_counted(it) { all.has(it) }
  }

  claim fewer.count(is_counted) <= all.count(is_counted)

  pigeonhole(fewer.filter(is_counted), it => it, all.filter(is_counted))
}
