// What it means for an offer to work, and to be the best.
part of offers

// Whether a stay of the wanted length could begin on `first`.
spec fn Search.would_work(self, first: Int) -> Bool {
  last = first + (@wanted.span.last - @wanted.span.first)
  DayNumber.of(first) is some(pickup)
    and DayNumber.of(last) is some(due)
    and @today <= pickup
    and due <= @today + max_days_ahead
    and @is_open(pickup)
    and @is_open(due)
    and @book.could_grant(Request {
      number: @wanted.number,
      span: Span { first: pickup, last: due },
    })
}

// Whether these are some of the wanted days, and the customer could have a car for just those.
spec fn Search.part_would_work(self, part: Span) -> Bool {
  max(@today, @wanted.span.first) <= part.first <= part.last <= @wanted.span.last
    and @is_open(part.first)
    and @is_open(part.last)
    and @book.could_grant(Request { number: @wanted.number, span: part })
}

spec fn is_as_good(best: Span, other: Span) -> Bool {
  extra_days = (best.last - best.first) - (other.last - other.first)
  extra_days > 0 or (extra_days == 0 and best.first <= other.first)
}
