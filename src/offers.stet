// Finds the nearest dates that would work for a customer whose own don't.
import time { DayNumber }
import ../share/dates { max_days_ahead, Weekday }
import ./calendar { OpenDays }
import ./forecast { Forecast, Request, Span }

part proofs/offers

const days_searched = max_days_ahead + 1  // Today counts too.

// What a query's searches share, so that each day of the coming year is only counted once. Its
// list begins with today, and so does a Search's.
pub type Openings { pub readonly book: Forecast, open_days: OpenDays, has_spare: List<Bool> }
  claim @has_spare.size == days_searched
  claim every i in 0..days_searched { @has_spare[i] == @book.has_spare_on(@book.today + i) }

pub fn Openings.new(book: Forecast, open_days: OpenDays) -> Openings {
  has_spare = List.filled_by(days_searched, i => book.has_spare_on(book.today + i))
  Openings { book, open_days, has_spare }
}

// A search on behalf of one reservation, which needn't be in the book yet. The board makes one for
// every customer who is short, so only its proofs can read the book, and its code looks days up.
pub type Search {
  book: ProofOnly<Forecast>,
  today: DayNumber,
  open_days: OpenDays,
  wanted: Request,
  is_free: List<Bool>,
}
  claim @today == @book.today
  claim @is_free.size >= days_searched and @today + @is_free.size > @wanted.span.last
  claim every day in @today..@today + @is_free.size {
    @is_free[day - @today] == @book.is_free_for(@wanted.number, day)
  }

pub fn Openings.search(self, wanted: Request) -> Search {
  // After a change of time zone, the wanted days may end more than a year away.
  (today, size) = (@book.today, max(days_searched, wanted.span.last - @book.today + 1))

  // Apart from the days that it's already in line for, a reservation needs a car that's spare.
  own = @book.requests.first_where(it => it.number == wanted.number)
  is_free = List.filled_by(size, i => {
    needs_counting = i >= days_searched or own?.span.has(today + i) == true
    if needs_counting { @book.is_free_for(wanted.number, today + i) } else { @has_spare[i] }
  })

  Search { book: proof_only(@book), today, open_days: @open_days, wanted, is_free }
}

// Day 0 was a Thursday.
fn Search.is_open(self, day: DayNumber) -> Bool {
  @open_days.has(Weekday.all[(day + 3).floor_mod(7)])
}

fn Search.starting(self, first: Int) -> Span? {
  claim (result is not none) == @would_work(first)
  claim if result is some(span) {
    span.first == first and span.last - span.first == @wanted.span.last - @wanted.span.first
  }

  start = try DayNumber.of(first)
  span = Span {
    first: start,
    last: try DayNumber.of(start + (@wanted.span.last - @wanted.span.first)),
  }

  if span.first < @today or span.last > @today + max_days_ahead { return none }
  if not (@is_open(span.first) and @is_open(span.last)) { return none }
  for day in span.first..=span.last {
    if not @is_free[day - @today] { return none }
  }

  span
}

pub fn Search.earlier(self) -> Span? {
  claim if result is some(span) {
    span.first < @wanted.span.first
      and @would_work(span.first)
      and span.last - span.first == @wanted.span.last - @wanted.span.first
  }

  claim every first in @today..@wanted.span.first {
    if @would_work(first) { result is some(span) and span.first >= first }
  }

  for first in reverse @today..@wanted.span.first {
    if @starting(first) is some(span) { return span }
  }

  none
}

pub fn Search.later(self) -> Span? {
  claim if result is some(span) {
    span.first > @wanted.span.first
      and @would_work(span.first)
      and span.last - span.first == @wanted.span.last - @wanted.span.first
  }

  claim every first in @wanted.span.first + 1..=@today + max_days_ahead {
    if @would_work(first) { result is some(span) and span.first <= first }
  }

  for first in max(@wanted.span.first + 1, @today)..=@today + max_days_ahead {
    if @starting(first) is some(span) { return span }
  }

  none
}

// The longest run of the wanted days that has a car. Of two that tie, it's the earlier.
pub fn Search.longest_part(self) -> Span? {
  claim if result is some(span) { @part_would_work(span) }
  claim every other: Span {
    if @part_would_work(other) { result is some(span) and is_as_good(span, other) }
  }

  start = max(@today, @wanted.span.first)
  var best: Span? = none, run_start: DayNumber? = none
  for day in start..=@wanted.span.last {
    invariant if best is some(span) { @part_would_work(span) and span.last < day }
    invariant every other: Span {
      if @part_would_work(other) and other.last < day {
        best is some(span) and is_as_good(span, other)
      }
    }

    invariant if run_start is some(first) {
      start <= first < day
        and @is_open(first)
        and every past in first..day { @book.is_free_for(@wanted.number, past) }
    }

    invariant every other: Span {
      if @part_would_work(other) and other.first < day <= other.last {
        run_start is some(first) and first <= other.first
      }
    }

    if not @is_free[day - @today] {
      run_start = none
    } else if @is_open(day) {
      first = run_start else day
      run_start = first
      if best is some(span) and span.last - span.first >= day - first { continue }
      best = Span { first, last: day }
    }
  }

  best
}
