// Which standbys are ready. They only get the cars that the recount leaves spare, oldest first.
import time { DayNumber }
import ./forecast { Forecast, Request, Span }

// A standby that hasn't ended. A younger one has a higher id. A new customer has no reservation.
pub data Wish { id: Int, reservation: Int?, span: Span }

pub data Prospect { wish: Wish, lacking: List<DayNumber> }

pub fn Prospect.is_ready(self) -> Bool { @lacking.is_empty() }

// `wishes` are in order of age, and so is the result.
pub fn judge(book: Forecast, wishes: [Wish]) -> List<Prospect> {
  require every wish in wishes { book.today <= wish.span.first }

  // Each day is only counted once, however many standbys want it. The list begins with today.
  size = max(0, wishes.map(wish => wish.span.last - book.today + 1).max() else 0)
  var spare =
    List.filled_by(size, i => Int(book.cars_on(book.today + i)) - book.wanted_on(book.today + i))
  var line = List<Prospect>()
  for wish in wishes {
    needed = days_needed(book, wish)
    lacking = needed.filter(day => spare[day - book.today] <= 0)
    if lacking.is_empty() {
      for day in needed { spare[day - book.today] -= 1 }
    }

    line.push(Prospect { wish, lacking })
  }

  line
}

// The standbys that would stop being ready if a reservation took these days, which have to work for
// it. Days that it gives up may go to an older standby, at a younger one's cost, so this judges
// them all again. With `ends_own`, its own standby ends. One that gets its very dates has lost
// nothing.
pub fn displaced_by(
  book: Forecast,
  line: [Prospect],
  taken: Request,
  ends_own: Bool,
) -> List<Wish> {
  unmet = line.filter(it => it.wish.reservation != taken.number or it.wish.span != taken.span)
  staying =
    unmet.map(it => it.wish).filter(wish => not ends_own or wish.reservation != taken.number)
  later = judge(book.after_taking(taken), staying)
  still_ready = Set.of(later.filter(it => it.is_ready()).map(it => it.wish.id))
  unmet.filter(it => it.is_ready() and not still_ready.has(it.wish.id)).map(it => it.wish)
}

// The days on which it needs a spare car, in order.
fn days_needed(book: Forecast, wish: Wish) -> List<DayNumber> {
  own = wish.reservation.map(number => book.requests.first_where(it => it.number == number))
    else none
  var days = List<DayNumber>()
  for day in wish.span.first..=wish.span.last {
    if not (own is some(request) and book.has_car(request, day)) { days.push(day) }
  }

  days
}
