// Whether some dates would work, and which would if they don't.
import calls
import time { Date }
import server/backend { Now, User }
import ../share/dates { Stay }
import ./account
import ./calendar
import ./entry { Entry }
import ./forecast { Forecast, Request, Span }
import ./offers { Openings }
import ./readiness
import ./recount
import ./state { State }

pub type OfferKind = earlier | later | shorter

pub data Offer { key kind: OfferKind, stay: Stay }

// A standby that would stop being ready.
pub data Displaced { key id: Int, name: Text, adviser: Text, stay: Stay }

// The dates work if `full_days` is empty.
pub data Availability { full_days: List<Date>, offers: List<Offer>, displaced: List<Displaced> }

// `number` is the reservation that would move, or none for a new one. A departure takes the same
// days as a move would, and `ends_standby` says that the reservation's standby would end with it.
export query check(
  _user: User,
  db: State,
  now: Now,
  number: Int?,
  stay: Stay,
  ends_standby: Bool = false,
) -> Availability {
  today = db.calendar.date_at(now)
  calendar.check_stay(stay, today)
  (book, wanted) = (recount.of(db, today), recount.request(number else (db.last_number + 1), stay))
  full_days = full_days_for(book, wanted.number, stay)
  if not full_days.is_empty() {
    return Availability { full_days, offers: offers_for(openings(db, book), wanted), displaced: [] }
  }

  losers = readiness.displaced_by(book, recount.standbys(db, book), wanted, ends_standby)
  Availability { full_days, offers: [], displaced: losers.map(wish => Displaced(db, wish.id)) }
}

fn Displaced.new(db: State, id: Int) -> Displaced {
  saved = recount.standby_in_line(db, id)
  party = db.party_of(saved)
  Displaced {
    id,
    name: party.customer.name,
    adviser: account.name_of(db, party.adviser_id),
    stay: saved.stay,
  }
}

// This counts a year of the book, so a query calls it once, however many customers are short.
pub fn openings(db: State, book: Forecast) -> Openings { Openings(book, db.calendar.open_days) }

// The other dates for a customer who has no car, or has missed their pickup.
pub fn offers_if_needed(counted: Openings, shown: Entry) -> List<Offer> {
  if shown.standing is not :no_car | :not_picked_up { return [] }
  offers_for(counted, recount.request(shown.number, shown.stay))
}

fn offers_for(counted: Openings, wanted: Request) -> List<Offer> {
  claim every offer in result {
    counted.book.could_grant(recount.request(wanted.number, offer.stay))
  }

  search = counted.search(wanted)
  found: List<(OfferKind, Span?)> = [
    (:earlier, search.earlier()), (:later, search.later()), (:shorter, search.longest_part()),
  ]
  found.filter_map(((kind, span)) => span.map(it => Offer {
    kind,
    stay: Stay { first: Date.from_day_number(it.first), last: Date.from_day_number(it.last) },
  }))
}

// Refuses dates on which this reservation would have no car, or would take someone else's.
pub fn check_fits(db: State, today: Date, number: Int, stay: Stay) {
  claim succeeds == recount.of(db, today).could_grant(recount.request(number, stay))

  if full_days_for(recount.of(db, today), number, stay).first() is some(day) {
    fail calls.invalid("No loaner is free on {dates.label(day)}. Choose other dates.")
  }
}

// Refuses a standby for dates that would work.
pub fn check_is_full(db: State, today: Date, number: Int, stay: Stay) {
  claim fails == recount.of(db, today).could_grant(recount.request(number, stay))

  if full_days_for(recount.of(db, today), number, stay).is_empty() {
    fail calls.invalid("A loaner is free for {stay.label()}, so there's no need for a standby.")
  }
}

fn full_days_for(book: Forecast, number: Int, stay: Stay) -> List<Date> {
  claim result.is_empty() == book.could_grant(recount.request(number, stay))

  // Each day that's named would be refused by itself, and no other would.
  claim every day: Date {
    result.has(day)
      == (stay.first <= day <= stay.last
        and not book.could_grant(recount.request(number, Stay { first: day, last: day })))
  }

  full_days =
    stay.first.through(stay.last).filter(day => not book.is_free_for(number, day.day_number()))
  prove every day in stay.first.day_number()..=stay.last.day_number() {
    book.is_free_for(number, day) or not full_days.is_empty()
  } by {
    prove Date.from_day_number(day).day_number() == day
  }

  full_days
}
