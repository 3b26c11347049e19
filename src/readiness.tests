import ./forecast { crowded_book, NearDay, request }

fn wish(id: Int, first: DayNumber, last: DayNumber, reservation: Int? = none) -> Wish {
  Wish { id, reservation, span: Span { first, last } }
}

fn lacking(book: Forecast, wishes: [Wish]) -> List<List<DayNumber>> {
  judge(book, wishes).map(it => it.lacking)
}

test "an older standby goes first, but holds up nobody unless it's ready" {
  wishes = [wish(1, 2, 4), wish(2, 4, 5), wish(3, 5, 6)]
  expect lacking(Forecast(1, [:away(3)], []), wishes) == [[2, 3], [], [5]]
  expect lacking(Forecast(1, [:on_lot], []), wishes) == [[], [4], []]
  expect lacking(Forecast(1, [:on_lot, :on_lot], []), wishes) == [[], [], []]
  expect lacking(Forecast(1, [], []), []).is_empty()
}

test "a standby needs no spare car on a day when its reservation has one" {
  wishes = [wish(1, 3, 5, reservation: 7), wish(2, 3, 3)]
  expect lacking(Forecast(1, [:on_lot], [request(7, 2, 4)]), wishes) == [[], [3]]
  expect lacking(Forecast(1, [:on_lot, :on_lot], [request(7, 2, 4)]), wishes) == [[], []]

  // Being in line for a day isn't enough.
  expect lacking(Forecast(1, [:on_lot], [request(6, 4, 4), request(7, 2, 4)]), wishes) == [[4], [3]]
}

test "days that a booking would give up aren't spare" {
  book = Forecast(1, [:on_lot], [request(7, 10, 11)])
  expect lacking(book, [wish(1, 8, 9, reservation: 7), wish(2, 11, 11)]) == [[], [11]]
}

test "all the ready standbys can be booked at once, and no younger one matters" (
  dues: List<NearDay?>,
  stays: List<(NearDay, NearDay)>,
  wanted: List<(NearDay, NearDay, Bool)>,
) {
  book = crowded_book(0, dues, stays)
  var wishes = List<Wish>()
  for id, (a, b, has_reservation) in wanted {
    reservation = if has_reservation and id < stays.size { some(Int(id)) } else { none }
    wishes.push(wish(id, min(a, b), max(a, b), reservation: reservation))
  }

  line = judge(book, wishes)
  for count in 0..wishes.size { expect judge(book, wishes[..count]) == line[..count] }

  booked = line.filter(it => it.is_ready()).map(it => forecast.Request {
    number: it.wish.reservation else (stays.size + it.wish.id),
    span: it.wish.span,
  })

  others = book.requests.filter(it => booked.all(taken => taken.number != it.number))
  after = Forecast(0, book.cars, others + booked)
  expect after.worse_off_than(book).is_empty() and booked.all(it => after.short_days(it).is_empty())
}

test "days that a move gives up may go to an older standby, at a younger one's cost" {
  book = Forecast(1, [:on_lot], [request(7, 2, 2)])
  line = judge(book, [wish(1, 2, 3), wish(2, 3, 4)])
  expect displaced_by(book, line, request(7, 9, 9), false) == [wish(2, 3, 4)]
  expect displaced_by(book, line, request(8, 9, 9), false).is_empty()
}

test "a reservation's own standby is displaced if it ends, unless it gets its dates" {
  book = Forecast(1, [:on_lot], [request(7, 2, 2)])
  line = judge(book, [wish(1, 4, 5, reservation: 7)])
  expect displaced_by(book, line, request(7, 5, 6), false).is_empty()
  expect displaced_by(book, line, request(7, 5, 6), true).size == 1
  expect displaced_by(book, line, request(7, 4, 5), each(true, false)).is_empty()
}
