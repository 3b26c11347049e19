// Going on standby, and coming off it.
import calls { Seen }
import time { Date }
import server/backend { Tx, User }
import server/private_rows { Private }
import ../share/dates { Stay }
import ./access
import ./availability
import ./calendar
import ./history
import ./recount
import ./reservation { Reservation }
import ./reserving { Contact }
import ./standby { Holder, Party, Standby }
import ./standby_entry { StandbyVersion }
import ./state { State }

// For a new customer. It returns the standby's id.
export mutation add(user: User, edit db: State, edit tx: Tx, contact: Contact, stay: Stay) -> Int {
  id = join(edit db, tx, :newcomer(Party { adviser_id: user.id, customer: contact.customer }), stay)
  db.standby_phones.insert(id, Private(user.id, contact.phone))
  id
}

// Returns the number of the customer's reservation.
export mutation book(user: User, edit db: State, edit tx: Tx, seen: Seen<StandbyVersion>) -> Int {
  (id, today) = (seen.value.id, db.calendar.date_at(tx.now))
  saved = open_standby(db, user, id, today)
  if not recount.is_ready(db, today, id) {
    fail calls.invalid("This standby isn't ready, since one of its days has no car to spare.")
  }

  standby_entry.check_unchanged(db, seen, saved)
  party = db.party_of(saved)
  phone = access.standby_phone(db, user, id, saved) else panic("they may change this standby")
  made = Reservation { adviser_id: party.adviser_id, customer: party.customer, stay: saved.stay }
  number =
    reserving.join_line(edit db, tx, made, phone, "Reserved for {saved.stay.label()}, from standby")
  booked = Standby { ..saved, ending: :booked }
  history.save_standby(edit db, tx, id, booked, "Booked as reservation {number}")

  // From now on it has the reservation's details, so a former adviser isn't left with the phone.
  db.standbys.put(id, Standby { ..booked, holder: :reservation(number) })
  db.standby_phones.remove(id)
  number
}

export mutation withdraw(user: User, edit db: State, edit tx: Tx, seen: Seen<StandbyVersion>) {
  saved = open_standby(db, user, seen.value.id, db.calendar.date_at(tx.now))
  standby_entry.check_unchanged(db, seen, saved)
  summary = "Withdrew the standby for {saved.stay.label()}"
  history.save_standby(edit db, tx, seen.value.id, Standby { ..saved, ending: :withdrawn }, summary)
}

// A new time zone can bring yesterday back, so this is called before the zone changes.
pub fn save_lapses(edit db: State, today: Date) {
  for id in db.standbys.all_by(it => it.pickup).before(today).keys() {
    _ = db.standbys.update(id, row => { row.ending = row.ending_by(today) })
  }
}

// Returns the standby, if the user may change it and it hasn't ended.
fn open_standby(db: State, user: User, id: Int, today: Date) -> Standby {
  saved = access.standby_to_change(db, user, id)
  if saved.ending_by(today) is some(ending) { fail calls.invalid(ending.explanation()) }
  saved
}

fn join(edit db: State, tx: Tx, take holder: Holder, stay: Stay) -> Int {
  (id, today) = (db.last_standby + 1, db.calendar.date_at(tx.now))
  made = Standby { holder, stay }
  calendar.check_stay(stay, today)
  availability.check_is_full(db, today, made.reservation() else (db.last_number + 1), stay)

  if db.standbys.has(id) { panic("an id is only given out once") }
  db.last_standby = id
  history.save_standby(edit db, tx, id, made, "Put on standby for {stay.label()}")
  id
}
