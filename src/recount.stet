// Turns the saved fleet and reservations into a forecast. Nothing of it is saved, so it can't go
// stale when a day passes.
import time { Date }
import ../share/dates { Stay }
import ./car { Status }
import ./forecast { Forecast, Presence, Request, Span }
import ./reservation { Reservation }
import ./state { State }

pub fn request(number: Int, stay: Stay) -> Request {
  Request { number, span: Span { first: stay.first.day_number(), last: stay.last.day_number() } }
}

pub fn of(db: State, today: Date) -> Forecast {
  var requests = List<Request>()
  for row in db.reservations.all_by(it => it.open) {
    saved = row.value()
    if saved.stage is :reserved { requests.push(request(row.key(), saved.stay)) }
  }

  requests.sort_by(it => it.number)
  cars = db.cars.all().map(row => presence(db, row.key(), row.value().status))
  Forecast { today: today.day_number(), cars, requests }
}

pub fn customer_names(db: State, requests: [Request]) -> List<Text> {
  requests.filter_map(it => db.reservations.get(it.number)?.customer.name)
}

// The reservation that has this car out, and its number.
pub fn loan_of(db: State, car_id: Str) -> (Int, Reservation)? {
  db.reservations.find(it => it.car, car_id)
}

fn presence(db: State, car_id: Str, status: Status) -> Presence {
  // A car is away for as long as any reservation has it out, whatever the dates are.
  claim every number: Int {
    if db.reservations.row(number) is some(loan) and loan.stage is :out(id) and id == car_id {
      result == :away(loan.stay.last.day_number())
    }
  }

  if loan_of(db, car_id) is some((_, loan)) { return :away(loan.stay.last.day_number()) }
  match status {
    :in_service => :on_lot
    :off_road(through) => :away(through.map(date => date.day_number()))
    :retired => :away(none)
  }
}
