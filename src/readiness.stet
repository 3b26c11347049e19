// Which standbys are ready. They only get the cars that the recount leaves spare, oldest first.
import time { DayNumber }
import ./forecast { Forecast, Request, Span }

// A standby that hasn't ended. A younger one has a higher id. A new customer has no reservation.
pub data Wish { id: Int, reservation: Int?, span: Span }

pub data Prospect { wish: Wish, lacking: List<DayNumber> }

pub fn Prospect.is_ready(self) -> Bool { @lacking.is_empty() }

// It wants this day, and its reservation doesn't already have a car then.
pub spec fn needs_a_spare(book: Forecast, wish: Wish, day: Int) -> Bool {
  wish.span.has(day)
    and every own in book.requests { own.number != wish.reservation or not book.has_car(own, day) }
}

// How many of the ready ones need a spare car that day.
pub spec fn spares_needed(book: Forecast, line: [Prospect], day: Int) -> Int {
  line.count(it => it.lacking.is_empty() and needs_a_spare(book, it.wish, day))
}

// It lacks just the days on which it needs a spare car, and the older ready ones leave none.
pub spec fn is_judged_after(book: Forecast, older: [Prospect], own: Prospect) -> Bool {
  every day: DayNumber {
    own.lacking.has(day)
      == (needs_a_spare(book, own.wish, day)
        and book.wanted_on(day) + spares_needed(book, older, day) >= book.cars_on(day))
  }
}

pub spec fn is_judged(book: Forecast, line: [Prospect]) -> Bool {
  every i in 0..line.size { is_judged_after(book, line[..i], line[i]) }
}

// `wishes` are in order of age, and so is the result.
pub fn judge(book: Forecast, wishes: [Wish]) -> List<Prospect> {
  require every wish in wishes { book.today <= wish.span.first }
  claim result.size == wishes.size and every i in 0..wishes.size { result[i].wish == wishes[i] }
  claim is_judged(book, result)

  // Each day is only counted once, however many standbys want it. The list begins with today.
  size = max(0, wishes.map(wish => wish.span.last - book.today + 1).max() else 0)
  var spare =
    List.filled_by(size, i => Int(book.cars_on(book.today + i)) - book.wanted_on(book.today + i))
  var line = List<Prospect>()
  for at, wish in wishes {
    invariant line.size == at and every i in 0..at { line[i].wish == wishes[i] }
    invariant is_judged(book, line)
    invariant spare.size == size and every day in book.today..book.today + size {
      spare[day - book.today]
        == book.cars_on(day) - book.wanted_on(day) - spares_needed(book, line, day)
    }

    needed = days_needed(book, wish)
    lacking = needed.filter(day => spare[day - book.today] <= 0)
    if lacking.is_empty() {
      spare = List.filled_by(size, i => spare[i] - Int(needed.any(day => day == book.today + i)))
    }

    line.push(Prospect { wish, lacking })
  }

  line
}

// The standbys that would stop being ready if a reservation took these days, which have to work for
// it. Days that it gives up may go to an older standby, at a younger one's cost, so this judges
// them all again. With `ends_own`, its own standby ends. One that gets its very dates has lost
// nothing.
pub fn displaced_by(
  book: Forecast,
  line: [Prospect],
  taken: Request,
  ends_own: Bool,
) -> List<Wish> {
  unmet = line.filter(it => it.wish.reservation != taken.number or it.wish.span != taken.span)
  staying =
    unmet.map(it => it.wish).filter(wish => not ends_own or wish.reservation != taken.number)
  later = judge(book.after_taking(taken), staying)
  still_ready = Set.of(later.filter(it => it.is_ready()).map(it => it.wish.id))
  unmet.filter(it => it.is_ready() and not still_ready.has(it.wish.id)).map(it => it.wish)
}

// The days on which it needs a spare car, in order.
fn days_needed(book: Forecast, wish: Wish) -> List<DayNumber> {
  claim every day: DayNumber { result.has(day) == needs_a_spare(book, wish, day) }

  own = wish.reservation.map(number => book.requests.first_where(it => it.number == number))
    else none
  var days = List<DayNumber>()
  for day in wish.span.first..=wish.span.last {
    if not (own is some(request) and book.has_car(request, day)) { days.push(day) }
  }

  days
}
