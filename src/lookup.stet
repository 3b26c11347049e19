// Finding reservations.
import fields
import time { Date }
import extra/data_table { Query, ServerPage }
import extra/text_order
import server/backend { Now, User }
import ../share/standing { Standing }
import ./access
import ./availability { Offer }
import ./entry { Entry }
import ./history { HistoryLine }
import ./recount
import ./reservation { Phone }
import ./searching
import ./state { State }

// `phone` is none for someone who may not see it.
pub data Record {
  entry: Entry,
  phone: Phone?,
  offers: List<Offer>,
  history: List<HistoryLine>,
  today: Date,
}

export query one(user: User, db: State, now: Now, number: Int) -> Record {
  (saved, today) = (access.any_reservation(db, user, number), db.calendar.date_at(now))
  book = recount.of(db, today)
  shown = Entry(db, user, book, number, saved)
  Record {
    entry: shown,
    phone: access.phone(db, user, number),
    offers: availability.offers_if_needed(availability.openings(db, book), shown),
    history: history.newest_first(db, number),
    today,
  }
}

pub data Listed {
  number: Int,
  customer: Text,
  vehicle: Text,
  repair_order: Text,
  standing: Standing,
  first: Date,
  last: Date,
  car_tag: Text,
  adviser: Text,
}

pub Listed is fields.Fields

export query search(user: User, db: State, now: Now, query: Query) -> ServerPage<Listed> {
  book = recount.of(db, db.calendar.date_at(now))
  (words, standings) = (query.search_words(), query.filter_values("standing"))
  var found =
    db.reservations.all().map(row => Listed(Entry(db, user, book, row.key(), row.value())))
  if not standings.is_empty() { found.retain(row => standings.has(row.standing.name)) }
  if not words.is_empty() {
    found.retain(row => searching.has_words(row.searched_text(), words))
  }

  order = query.order("-number")
  match order.field {
    "customer" => text_order.sort_by(edit found, row => row.customer)
    "adviser" => text_order.sort_by(edit found, row => row.adviser)
    "car_tag" => text_order.sort_by(edit found, row => row.car_tag)
    "standing" => found.sort_by(row => Int(row.standing))
    "first" => found.sort_by(row => row.first)
    "last" => found.sort_by(row => row.last)
    else => {}  // They're in the order of their numbers already.
  }

  if order.is_descending { found.reverse() }
  query.page_of(found)
}

fn Listed.new(shown: Entry) -> Listed {
  Listed {
    number: shown.number,
    customer: shown.customer.name,
    vehicle: shown.customer.vehicle,
    repair_order: shown.customer.repair_order,
    standing: shown.standing,
    first: shown.stay.first,
    last: shown.stay.last,
    car_tag: shown.car_tag else "",
    adviser: shown.adviser,
  }
}

fn Listed.searched_text(self) -> Text {
  "#{@number} {@customer} {@vehicle} {@repair_order} {@car_tag} {@adviser}"
}
