// Turns the saved fleet and reservations into a forecast. Nothing of it is saved, so it can't go
// stale when a day passes.
import time { Date }
import ../share/dates { Stay }
import ./car { Status }
import ./forecast { Forecast, is_in_order, Presence, Request, Span }
import ./readiness { Prospect, Wish }
import ./reservation { Reservation }
import ./standby { Standby }
import ./state { State }

pub fn request(number: Int, stay: Stay) -> Request {
  claim result.number == number
  claim every date: Date {
    result.span.has(date.day_number()) == (stay.first <= date <= stay.last)
  }

  Request { number, span: Span { first: stay.first.day_number(), last: stay.last.day_number() } }
}

pub fn of(db: State, today: Date) -> Forecast {
  claim result.today == today.day_number() and has_the_rows(result, db)

  open = open_reservations(db)
  var requests = List<Request>()
  for number, saved in open {
    invariant every done: Int {
      if waiting_request(db, done) is some(it) and not _rest.has(done) { requests.has(it) }
    }

    if saved.stage is :reserved { requests.push(request(number, saved.stay)) }
  }

  requests.sort_by(it => it.number)
  cars = db.cars.all().to_list().map(((id, saved)) => presence(db, id, saved.status))
  Forecast(today.day_number(), cars, requests)
}

// The reservations that are waiting or out, by number. An index may list a row twice, as far as a
// proof knows, but a Map can't.
pub fn open_reservations(db: State) -> Map<Int, Reservation> {
  claim every number: Int {
    saved = db.reservations.row(number)
    result.get(number) == if saved?.stage is some(:reserved | :out(_)) { saved } else { none }
  }

  db.reservations.all_by(it => it.open).to_map()
}

// The standbys that haven't ended, oldest first, with the days that each of them lacks.
pub fn standbys(db: State, book: Forecast) -> List<Prospect> {
  claim has_the_standbys(result, db, book) and readiness.is_judged(book, result)

  readiness.judge(book, wishes(db, book))
}

fn wishes(db: State, book: Forecast) -> List<Wish> {
  claim every it in result { open_wish(db, book, it.id) == it }
  claim every id: Int {
    if open_wish(db, book, id) is some(it) { result.has(it) }
  }

  claim every i in 0..result.size {
    every j in 0..i { result[j].id < result[i].id }
  }

  open = open_standbys(db, book.today)
  var found = List<Wish>()
  for id, saved in open {
    invariant every done: Int {
      if open_wish(db, book, done) is some(it) and not _rest.has(done) { found.has(it) }
    }

    invariant every it in found { not _rest.has(it.id) }
    invariant found.all_distinct(it => it.id)

    found.push(Wish { id, reservation: saved.reservation(), span: request(id, saved.stay).span })
  }

  found.sort_by(it => it.id)
  found
}

fn open_standbys(db: State, today: Int) -> Map<Int, Standby> {
  claim every id: Int {
    saved = db.standbys.row(id)
    result.get(id)
      == if saved is some(it) and it.ending is none and it.stay.first.day_number() >= today {
        saved
      } else {
        none
      }
  }

  db.standbys.all_by(it => it.pickup).from(today).to_map()
}

pub fn standby_in_line(db: State, id: Int) -> Standby {
  db.standbys.get(id) else panic("the line only has saved standbys")
}

pub fn is_ready(db: State, today: Date, id: Int) -> Bool {
  standbys(db, of(db, today)).any(it => it.wish.id == id and it.is_ready())
}

// It has each standby that hasn't ended once, oldest first, and no other.
pub spec fn has_the_standbys(line: [Prospect], db: State, book: Forecast) -> Bool {
  has_no_others = every it in line { open_wish(db, book, it.wish.id) == it.wish }
  has_all = every id: Int {
    if open_wish(db, book, id) is not none {
      any it in line { it.wish.id == id }
    }
  }

  has_all and has_no_others and every i in 0..line.size {
    every j in 0..i { line[j].wish.id < line[i].wish.id }
  }
}

// What the saved standby with this id asks for, unless it has ended or its pickup day has passed.
pub spec fn open_wish(db: State, book: Forecast, id: Int) -> Wish? {
  saved = try db.standbys.row(id)
  if saved.ending is not none or saved.stay.first.day_number() < book.today { return none }
  reservation: Int? = if saved.holder is :reservation(number) { number } else { none }
  Wish { id, reservation, span: request(id, saved.stay).span }
}

pub spec fn has_the_rows(book: Forecast, db: State) -> Bool {
  has_the_cars(book, db) and has_the_requests(book, db)
}

// It has each saved car once, and no other.
pub spec fn has_the_cars(book: Forecast, db: State) -> Bool {
  fleet = db.cars.entries()
  book.cars.size == fleet.size
    and every i in 0..fleet.size { is_where(db, fleet[i].0, fleet[i].1.status, book.cars[i]) }
}

// It has each waiting reservation once, in the order that they were made, and no other.
pub spec fn has_the_requests(book: Forecast, db: State) -> Bool {
  has_no_others = every it in book.requests { waiting_request(db, it.number) == it }
  has_all = every number: Int {
    if waiting_request(db, number) is some(it) { book.requests.has(it) }
  }

  has_all and has_no_others and is_in_order(book.requests)
}

// A car is away for as long as any reservation has it out, whatever the dates are. Otherwise its
// status says where it is.
pub spec fn is_where(db: State, car_id: Str, status: Status, found: Presence) -> Bool {
  is_lent = any number: Int { due_from(db, number, car_id) is not none }
  if is_lent {
    return every number: Int {
      if due_from(db, number, car_id) is some(due) { found == :away(due.day_number()) }
    }
  }

  match status {
    :in_service => found is :on_lot
    :off_road(some(date)) => found == :away(date.day_number())
    :off_road(none) | :retired => found is :away(none)
  }
}

// When this car is due back, if this reservation has it out.
pub spec fn due_from(db: State, number: Int, car_id: Str) -> Date? {
  saved = try db.reservations.row(number)
  if saved.stage is :out(id) and id == car_id { saved.stay.last } else { none }
}

// What the saved reservation with this number asks for, if it's still waiting for its car.
pub spec fn waiting_request(db: State, number: Int) -> Request? {
  saved = try db.reservations.row(number)
  if saved.stage is :reserved { request(number, saved.stay) } else { none }
}

// The reservation that has this car out, and its number.
pub fn loan_of(db: State, car_id: Str) -> (Int, Reservation)? {
  db.reservations.find(it => it.car, car_id)
}

fn presence(db: State, car_id: Str, status: Status) -> Presence {
  claim is_where(db, car_id, status, result)

  if loan_of(db, car_id) is some((_, loan)) { return :away(loan.stay.last.day_number()) }
  match status {
    :in_service => :on_lot
    :off_road(through) => :away(through.map(date => date.day_number()))
    :retired => :away(none)
  }
}
