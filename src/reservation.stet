// A reservation, as it's saved. It's kept under its number, which is its place in line.
import time { Date }
import server/store
import ../share/dates { Stay }

pub type CustomerName = Text
  where not it.is_blank() and it.char_count() <= 80, "Enter a name of up to 80 characters."

pub type Phone = Text
  where it.char_count() <= 40 and it.bytes.count(byte => byte.is_digit()) >= 7,
    "Enter a phone number of 7 digits or more, in up to 40 characters."

pub type Detail = Text where it.char_count() <= 60, "Keep this to 60 characters."
pub type Note = Text where it.char_count() <= 300, "Keep the note to 300 characters."

// Every adviser may see this. The phone number is in a private table of its own.
pub data Customer { name: CustomerName, vehicle: Detail = "", repair_order: Detail = "" }

pub data Return { car_id: Text, date: Date }

pub type Stage = reserved | out(car_id: Text) | returned(Return) | canceled

// What a customer has to be called about.
pub type News = no_car(days: List<Date>) | has_car_again | overdue | missed_pickup

// The last news that reached the customer.
pub data Told { news: News, date: Date }

// Once the car has left, `stay` runs from that day to the day when it's due back.
pub data Reservation {
  adviser_id: Text,
  customer: Customer,
  stay: Stay,
  stage: Stage = :reserved,
  told: Told? = none,
  move_count: Int = 0,  // This shows that it has been moved during a call, even there and back.
}

// `open` has the reservations that haven't ended, by adviser, and `car` those that have a car out.
pub data ReservationIndexes { open: store.Index<Text>, car: store.Index<Text> }

pub ReservationIndexes is store.Indexes<Int, Reservation> {
  fn add_keys(edit self, _number: Int, reservation: Reservation) {
    if reservation.stage is :reserved | :out(_) { @open.add(reservation.adviser_id) }
    if reservation.stage is :out(car_id) { @car.add_unique(car_id) }
  }
}

// A line of a reservation's history.
pub data Event { at: Moment, user_id: Text, summary: Text, note: Note }

// What to tell someone who has tried something that this stage doesn't allow.
pub table Stage.explanation(self) -> Str {
  :reserved    => "This customer's car hasn't left yet."
  :out(_)      => "This customer already has a car out."
  :returned(_) => "This customer's car has already been returned."
  :canceled    => "This reservation has been canceled."
}
